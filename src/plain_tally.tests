// A slow, plain model of a run's releases, skips and ticks, for tests. It finds them from the
// outlines, and not as tally.stet does.
import math { pi, tau }
import ./design { Design, Side }
import ./motion { Mechanism }
import ./outline
import ./parts { Parts }
import ./run { Run }
import ./tally { Release, Tick }
import ./timing { Micros, micros, seconds }

// The wheel's angle as a tooth's tip passes the end of a face.
pub data Passing { wheel: F64, side: Side, tooth: Int }

// Those in the turn after `start`, in order. They're worked out from the outlines alone.
pub fn passings(parts: Parts, start: F64) -> List<Passing> {
  var found = List<Passing>()
  pivot = parts.pivot.length()
  for piece in parts.pieces.filter(each_piece => each_piece.kind == :pallet) {
    // Teeth leave the entry pallet at its nearest to the pivot, and the exit at its furthest.
    end = piece.outline.corners.max_by(at => piece.side.sign * at.length()) else panic("no corners")
    for index, tooth in parts.teeth {
      tip = tooth.corners[2]
      cosine =
        (pivot * pivot + tip.length_squared() - end.length_squared()) / (2.0 * pivot * tip.length())
      wheel = cosine.acos().copysign(end.x) - tip.x.atan2(-tip.y)
      found.push(Passing {
        wheel: start + (wheel - start).floor_mod(tau),
        side: piece.side,
        tooth: index + 1,
      })
    }
  }

  found.sorted_by(passing => passing.wheel)
}

// The tooth that's next to pass a face, for each face that starts out touching it.
pub fn resting_teeth(mechanism: Mechanism) -> List<Passing> {
  turn = passings(mechanism.parts, mechanism.pose.wheel)
  next = Side.all.filter_map(side => turn.find_where(passing => passing.side == side))
  next.sorted().map(at => turn[at]).filter(passing => {
    mechanism.contacts.any(found => found.side == passing.side and found.tooth == passing.tooth - 1)
  })
}

// Those in the turn that begins with the first tooth to be counted.
fn first_turn(mechanism: Mechanism) -> List<Passing> {
  resting = resting_teeth(mechanism)
  start = if resting.first() is some(first) { first.wheel - 1e-9 } else { mechanism.pose.wheel }
  passings(mechanism.parts, start)
}

// The moments at which the film first shows each tip passing a face, in microseconds.
pub fn filmed_passings(run: Run) -> List<F64> {
  turn = first_turn(Mechanism(run.design))
  var times = List<F64>()
  for at in 1..run.track.frames.size {
    (from, to) = (run.track.frames[at - 1], run.track.frames[at])
    loop {
      wheel = turn[times.size % turn.size].wheel + tau * F64(times.size / turn.size)
      if to.pose.wheel < wheel { break }
      share = (wheel - from.pose.wheel) / (to.pose.wheel - from.pose.wheel)
      times.push(1e6 * (from.seconds + share * (to.seconds - from.seconds)))
    }
  }

  times
}

// Finds a lock from the outlines alone, by turning the catch until its corner is on the tip's
// circle.
fn measure_lock(mechanism: Mechanism, side: Side, tooth: Int) -> F64 {
  parts = mechanism.parts
  pallet = parts.pieces.first_where(piece => piece.side == side and piece.kind == :pallet)
  corners = pallet?.outline.corners else panic("each side has a pallet")

  // The slanted end joins the outline's first corner to its last, and teeth leave by the other one.
  ends = [corners[0], corners[corners.size - 1]]
  corner = ends.min_by(at => side.sign * at.length()) else panic("no corners")
  radius = parts.teeth[tooth - 1].corners[2].length()
  var inside = -(corner.x.atan2(corner.y) - mechanism.pose.anchor).abs(), outside = inside + pi
  for _ in 0..50 {
    middle = (inside + outside) / 2.0
    place = parts.pivot + corner.rotate(outline.turn(mechanism.pose.anchor - side.sign * middle))
    if place.length() < radius { inside = middle } else { outside = middle }
  }

  inside.to_degrees()
}

pub data Log {
  releases: List<Release> = [],
  ticks: List<Tick> = [],
  last_rim_press: Micros? = none,
}

// Follows the rules in NOTES.md. It runs a mechanism of its own.
pub fn tally_plainly(design: Design, length: Micros) -> Log {
  var mechanism = Mechanism(design), log = Log {}, swing = 0, direction = 0.0
  var held = Set.of(resting_teeth(mechanism).map(passing => (passing.side, passing.tooth)))
  turn = first_turn(mechanism)
  while micros(mechanism.time) < length {
    (start, start_wheel) = (micros(mechanism.time), mechanism.pose.wheel)
    pressed = mechanism.advance().pressed
    time = micros(mechanism.time)
    if mechanism.speed.anchor * direction < 0.0 { swing += 1 }
    if mechanism.speed.anchor != 0.0 { direction = mechanism.speed.anchor }

    for found in pressed {
      if found.tooth is none { log.last_rim_press = time }
      var next = log.releases.size
      while turn[next % turn.size].side != found.side { next += 1 }
      tooth = turn[next % turn.size].tooth
      if found.tooth == tooth - 1 and not held.has((found.side, tooth)) {
        held.add((found.side, tooth))
        if log.releases.is_empty() { continue }
        latest = log.releases.size - 1
        released_at = turn[latest % turn.size].wheel + tau * F64(latest / turn.size)
        log.ticks.push(Tick {
          time,
          side: found.side,
          tooth,
          lock_degrees: measure_lock(mechanism, found.side, tooth),
          drop_mm: (mechanism.pose.wheel - released_at) * mechanism.parts.radius,
        })
      }
    }

    loop {
      Passing { wheel, side, tooth } = turn[log.releases.size % turn.size]
      gate = wheel + tau * F64(log.releases.size / turn.size)
      if mechanism.pose.wheel < gate { break }
      share = (gate - start_wheel) / (mechanism.pose.wheel - start_wheel)
      was_held = held.has((side, tooth))
      is_returning = if side == :entry { direction < 0.0 } else { direction > 0.0 }
      is_late =
        is_returning and swing > 0 and log.releases.all(earlier => earlier.swing < swing - 1)
      own = if is_late { swing - 1 } else { swing }
      is_second = log.releases.any(earlier => earlier.swing == own and not earlier.is_skip)
      log.releases.push(Release {
        time: start + micros(seconds(time - start) * share),
        side,
        tooth,
        swing: own,
        was_held,
        is_skip: is_second or not was_held,
      })

      held.retain(((face, _)) => face != side)
    }
  }

  log
}

// The model finds each angle by other arithmetic, so a time may round the other way.
pub fn Log.check(self, run: Run) {
  expect run.ticks.size == @ticks.size and run.ledger.releases.size == @releases.size
  expect run.last_rim_press == @last_rim_press
  for at, tick in run.ticks {
    expect tick.lock_degrees.is_near(@ticks[at].lock_degrees, 1e-6)
    expect tick.drop_mm.is_near(@ticks[at].drop_mm, 1e-6)
    expect tick == Tick { ..@ticks[at], lock_degrees: tick.lock_degrees, drop_mm: tick.drop_mm }
  }

  for at, release in run.ledger.releases {
    expect (release.time - @releases[at].time).abs() <= 1
    expect release == Release { ..@releases[at], time: release.time }
  }
}
