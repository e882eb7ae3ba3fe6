import math { tau }
import random
import ./design { Anchor, Face, Pendulum, Tooth, Wear, Wheel }
import ./film
import ./inspection
import ./outline
import ./parts { Parts }
import ./samples { any_design, has_room, likely_design, unheld_design, with_faces, worn_clock }
import ./tally { Release }

test "a healthy clock ticks evenly, once a second" {
  run = simulate(Design {})
  expect run.verdict() == :even and run.ending == :settled
  expect run.last_beats().size == 60
  expect run.last_beats().all(beat => 999_000 < beat.length < 1_002_000)
  expect run.ledger.releases.size == run.length / 1_000_000 and run.knocks.is_empty()
}

test "without friction, the swing is what the drive's work can keep up" {
  run = simulate(Design { friction: 0.0 })

  // At each beat, the drive pushes a tooth along 1.4 mm of face, and the air takes pi / Q of the
  // pendulum's energy.
  energy = 0.08 * 0.0014 * 200.0 / pi
  swing = (2.0 * energy / (0.3 * 9.80665 * 0.994)).sqrt().to_degrees()
  expect run.reach.swing().is_near(swing, 0.02 * swing)
}

test "a tilted catch limps by as much as the geometry says" {
  run = simulate(Design { anchor: Anchor { tilt_degrees: 0.6 } })
  expect run.verdict() == :limps

  // The faces let go when the pendulum is at 1.3 - 0.6 and at -1.3 - 0.6 degrees.
  share = ((1.9 / run.reach.swing()).asin() - (0.7 / run.reach.swing()).asin()) / pi
  expect F64(run.limp()?.mean else 0).is_near(share * 10_000.0, 30.0)
}

test "a weak drive lets the swing die until a face no longer lets go" {
  run = simulate(Design { drive_newtons: 0.01 })
  expect run.verdict() == :stops and run.ledger.releases.size > 100
  expect Side.all.any(side => run.reach.withdrawal(side) < 1.3)
}

test "a clock that dies slowly isn't taken for one that has settled" {
  set_time_limit(120s)
  run = simulate(Design { drive_newtons: 0.001, pendulum: Pendulum { quality: 2000.0 } })
  expect run.verdict() == :stops and seconds(run.length) > 1000.0
}

// Its swing settles at 1.302 degrees, which clears the faces' depth.
test "a clock that's about to catch a face on a tooth's tip isn't said to tick evenly" {
  set_time_limit(120s)
  expect simulate(Design { drive_newtons: each(0.011529, 0.01153) }).verdict() == :stops
}

test "a clock that barely clears its faces and goes on is reported as it was when it settled" {
  set_time_limit(120s)
  run = simulate(Design { drive_newtons: 0.0116 })
  expect barely_clears(run.design, run.reach)
  expect run.verdict() == :even and run.length / 1_000_000 == 600
}

test "a healthy clock isn't watched any longer" { expect not simulate(Design {}).needs_watching() }

// Closes in on the least drive with which the clock isn't said to stop.
fn with_least_drive(design: Design) -> Design {
  var low = 0.0, high = 6.0 / design.pendulum.quality
  for _ in 0..14 {
    drive_newtons = (low + high) / 2.0
    if simulate(Design { ..design, drive_newtons }).verdict() == :stops {
      low = drive_newtons
    } else {
      high = drive_newtons
    }
  }

  Design { ..design, drive_newtons: high }
}

// Each clock takes many runs, so there's a fixed number of them.
test "a clock that's said to tick evenly goes on for 3 Q periods, with the least drive that will do" {
  set_time_limit(120s)
  var rng = random.new(each(0..16))
  center = rng.float() - 0.5
  design = with_least_drive(Design {
    wheel: Wheel { inertia_grams: 40.0 + 2000.0 * rng.float() },
    tooth: Tooth { tip_mm: 0.1 + 0.3 * rng.float() },
    anchor: Anchor {
      tilt_degrees: center,
      entry: Face { depth_degrees: 1.3 + center },
      exit: Face { depth_degrees: 1.3 - center },
    },
    pendulum: Pendulum { quality: 30.0 + 50.0 * rng.float(), start_degrees: 1.6 },
  })

  run = simulate(design)
  expect run.verdict() is :even | :limps
  if run.verdict() == :even {
    var runner = Runner(design)
    end = seconds(run.length) + 3.0 * design.pendulum.quality * design.period()
    while runner.mechanism.time < end and runner.breakdown() is none { runner.step() }
    expect runner.breakdown() is none
  }
}

// A plain model of the watch, from the rule in NOTES.md. It films the whole of it, and then looks
// back. Returns the verdict, if the clock was watched.
fn check_watch(design: Design) -> Verdict? {
  var runner = Runner(design)
  (before, run) = (runner.run_until_settled(), simulate(design))
  has_little = barely_clears(design, before.reach)
    or before.ticks.last_items(2 * design.wheel.teeth).any(tick => tick.lock_degrees < 0.2)
    or before.reach.high - design.anchor.entry.depth_degrees < 0.5
    or -before.reach.low - design.anchor.exit.depth_degrees < 0.5
  if before.verdict() != :even or not has_little {
    expect run == before
    return none
  }

  for _ in 0..max_rounds(design) { _ = runner.run_round() }
  whole = runner.finish(runner.breakdown() else run.ending, run.reach)
  expect runner.breakdown() is not none
    or seconds(whole.length - before.length) >= 3.0 * design.pendulum.quality * design.period()

  times = whole.ticks.map(tick => tick.time)
  stumbles = List.filled_by(times.size, at => at).filter(at => {
    at >= before.ticks.size
      and 100 * (times[at] - 2 * times[at - 1] + times[at - 2]).abs() > times[at] - times[at - 2]
  })

  if runner.breakdown() is not none or not whole.ledger.skips().is_empty() {
    expect run.verdict()
      == if runner.breakdown() == :stopped { Verdict.stops } else { Verdict.skips }
    expect run == whole and not inspection.inspect(run).passes()
  } else if stumbles.first() is some(at) {
    expect run.verdict() == :limps and run.ticks == whole.ticks[..at + 1]
    expect run.length == times[at]
      and run.track.frames.last().map(frame => micros(frame.seconds)) == times[at]
    window = film.choose_window(run, none, none)
    expect window.from <= times[at - 2] and window.to == times[at]

    // The swing is measured over a whole round, wherever the run ends.
    expect Side.all.all(side => run.reach.withdrawal(side) > design.face(side).depth_degrees)
  } else {
    expect run == before
  }

  run.verdict()
}

// Its teeth land on the slanted ends, and the wheel may halt the pendulum now and then.
fn shallow_clock(edit rng: random.Rng) -> Design {
  quality = 15.0 + 35.0 * rng.float()
  Design {
    ..with_faces(Face { depth_degrees: 0.15 + 0.2 * rng.float() }),
    pendulum: Pendulum { quality, start_degrees: 1.0 },
    drive_newtons: (8.0 + 16.0 * rng.float()) / quality,
  }
}

// It has plenty of lock, but so little swing to spare that it's on the edge of stopping.
fn clock_without_lift(edit rng: random.Rng) -> Design {
  face = Face { width_mm: 3.3, lift_degrees: 0.0 }
  Design {
    wheel: Wheel { teeth: 15 },
    anchor: Anchor { span_teeth: 3.5, entry: face, exit: face },
    pendulum: Pendulum { bob_grams: 380.0 + 20.0 * rng.float() },
  }
}

// Each clock takes a long run, so there's a fixed number of them.
test "an even clock with little to spare is judged by the worst that happens in its watch" {
  set_time_limit(480s)
  var rng = random.new(0), verdicts = List<Verdict?>()
  is_shallow = each(true, false)
  for _ in 0..8 {
    verdicts.push(
      check_watch(if is_shallow { shallow_clock(edit rng) } else { clock_without_lift(edit rng) })
    )
  }

  // Otherwise this could pass with no clock that's watched.
  expect verdicts.has(:limps) and verdicts.has(if is_shallow { :even } else { :stops })
}

test "a clock of any size and shape is watched and judged as the plain model says" (seed: u32) {
  set_time_limit(120s)
  var rng = random.new(seed)
  design = likely_design(edit rng)
  if has_room(design) { _ = check_watch(design) }
}

test "every skip in a watch is logged, whether or not the wheel runs away" {
  set_time_limit(120s)
  (inertia_grams, drive_newtons, depth_degrees, ending) =
    each((2442.0, 0.0274, -0.055, Ending.unsettled), (2323.0, 0.0265, -0.052, Ending.ran_away))
  design = Design {
    ..with_faces(Face { depth_degrees, width_mm: 0.6 }),
    wheel: Wheel { inertia_grams },
    pendulum: Pendulum { quality: 53.0, start_degrees: 4.0 },
    drive_newtons,
  }

  expect check_watch(design) == :skips and simulate(design).ending == ending
}

// The air takes the swing toward a size at which one face falls just short of letting go.
test "a swing hasn't settled while it's on its way to falling short of either face" (seed: u32) {
  var rng = random.new(seed)
  for at in 0..40 {
    (design, side) = (likely_design(edit rng), Side.all[at % 2])
    (entry, exit) = (design.anchor.entry.depth_degrees, design.anchor.exit.depth_degrees)
    middle = (entry - exit) / 2.0 + side.sign * 0.5 * entry * rng.float()
    needed = design.face(side).depth_degrees + side.sign * middle
    last = needed * (1.0 - 0.004 * rng.float() - 0.0001)
    kept = (-pi * F64(design.wheel.teeth) / design.pendulum.quality).exp()
    var excess = 0.004 * needed / kept
    while last + excess * kept > needed {
      reaches = [excess, excess * kept].map(more => {
        Reach { low: middle - last - more, high: middle + last + more }
      })

      expect not has_settled(design, reaches[0], reaches[1])
      excess *= 0.9
    }
  }
}

test "faces too wide to leave any drop jam the clock" {
  run = simulate(with_faces(Face { width_mm: 2.1 }))
  expect run.verdict() == :stops and not run.knocks.is_empty()
}

test "a press on the rim is noticed, even if it's too gentle to be a knock" {
  run = simulate(Design { tooth: Tooth { height_mm: 1.54 } })
  tally_plainly(run.design, run.length).check(run)
  pressed = run.last_rim_press else panic("the rim was never pressed")
  expect run.knocks.all(knock => knock < 1_000_000) and pressed > run.length - 2_000_000

  parts = Parts(run.design)
  anchor = track.pose_at(run.track.frames, seconds(pressed)).anchor
  center = (-parts.pivot).rotate(outline.turn(-anchor))
  expect parts.pieces.any(piece => piece.outline.nearness(center).distance.is_near(parts.rim, 0.01))
  expect simulate(Design {}).last_rim_press is none
}

test "a worn tooth skips on every turn, and the count gains just what was logged" {
  run = simulate(worn_clock)
  expect run.verdict() == :skips
  skips = run.ledger.skips()
  expect skips.size >= run.ledger.releases.size / 60
  expect run.ledger.releases.size - skips.size == run.length / 1_000_000
}

test "a trial ends at the first skip" {
  (short, whole) = (trial(worn_clock), simulate(worn_clock))
  expect short.verdict() == :skips and short.ledger.skips() == whole.ledger.skips().first_items(1)
  expect short.length - short.ledger.skips()[0].time < 2000
}

test "a trial that has no skip is the whole run, without its track" {
  design = Design { tooth: Tooth { height_mm: 1.54 }, drive_newtons: each(0.08, 0.01) }
  (short, whole) = (trial(design), simulate(design))
  expect short.track.frames.size == 1 and short.track.spans.is_empty()
  expect (short.ending, short.reach, short.ticks) == (whole.ending, whole.reach, whole.ticks)
  expect short.last_rim_press == whole.last_rim_press
}

test "a wheel that the faces never reach runs away, and every tooth is logged" {
  run = simulate(with_faces(Face { depth_degrees: -5.0 }))
  expect run.verdict() == :skips and run.ending == :ran_away
  expect run.ledger.skips().size == 60 and run.ticks.is_empty()
}

test "the first tooth is no skip, even if the wheel is too slow to follow the face out" {
  clock = Design {
    ..with_faces(Face { recoil_degrees: 40.0 }),
    wheel: Wheel { inertia_grams: 15_000.0 },
  }

  first = simulate(clock).ledger.releases[0]
  expect first.tooth == 1 and not first.is_skip
}

// The wheel's angle as a tooth's tip passes the end of a face.
data Passing { wheel: F64, side: Side, tooth: Int }

// Those in the turn after `start`, in order. They're worked out from the outlines alone.
fn passings(parts: Parts, start: F64) -> List<Passing> {
  var found = List<Passing>()
  pivot = parts.pivot.length()
  for piece in parts.pieces.filter(each_piece => each_piece.kind == :pallet) {
    // Teeth leave the entry pallet at its nearest to the pivot, and the exit at its furthest.
    end = piece.outline.corners.max_by(at => piece.side.sign * at.length()) else panic("no corners")
    for index, tooth in parts.teeth {
      tip = tooth.corners[2]
      cosine =
        (pivot * pivot + tip.length_squared() - end.length_squared()) / (2.0 * pivot * tip.length())
      wheel = cosine.acos().copysign(end.x) - tip.x.atan2(-tip.y)
      found.push(Passing {
        wheel: start + (wheel - start).floor_mod(tau),
        side: piece.side,
        tooth: index + 1,
      })
    }
  }

  found.sorted_by(passing => passing.wheel)
}

// The tooth that's next to pass a face, for each face that starts out touching it.
fn resting_teeth(mechanism: Mechanism) -> List<Passing> {
  turn = passings(mechanism.parts, mechanism.pose.wheel)
  next = Side.all.filter_map(side => turn.find_where(passing => passing.side == side))
  next.sorted().map(at => turn[at]).filter(passing => {
    mechanism.contacts.any(found => found.side == passing.side and found.tooth == passing.tooth - 1)
  })
}

test "the count begins with the tooth that rests on a face, or else with the first to pass" (
  seed: u32,
) {
  set_time_limit(120s)
  var rng = random.new(seed)
  for _ in 0..20 {
    design = any_design(edit rng)
    if not has_room(design) { continue }

    var runner = Runner(design)
    resting = resting_teeth(runner.mechanism)
    due = (resting + passings(runner.mechanism.parts, runner.mechanism.pose.wheel))[0]
    while runner.mechanism.pose.wheel < due.wheel and runner.mechanism.time < design.period() {
      expect runner.tally.ledger.releases.is_empty()
      runner.step()
    }

    if runner.mechanism.pose.wheel >= due.wheel {
      releases = runner.tally.ledger.releases
      first =
        releases.first_where(release => (release.side, release.tooth) == (due.side, due.tooth))
      expect first is some(release) and (resting.is_empty() or release.was_held)
    }
  }
}

data Log { releases: List<Release> = [], ticks: List<Tick> = [], last_rim_press: Micros? = none }

// Those in the turn that begins with the first tooth to be counted.
fn first_turn(mechanism: Mechanism) -> List<Passing> {
  resting = resting_teeth(mechanism)
  start = if resting.first() is some(first) { first.wheel - 1e-9 } else { mechanism.pose.wheel }
  passings(mechanism.parts, start)
}

// The moments at which the film first shows each tip passing a face, in microseconds.
fn filmed_passings(run: Run) -> List<F64> {
  turn = first_turn(Mechanism(run.design))
  var times = List<F64>()
  for at in 1..run.track.frames.size {
    (from, to) = (run.track.frames[at - 1], run.track.frames[at])
    loop {
      wheel = turn[times.size % turn.size].wheel + tau * F64(times.size / turn.size)
      if to.pose.wheel < wheel { break }
      share = (wheel - from.pose.wheel) / (to.pose.wheel - from.pose.wheel)
      times.push(1e6 * (from.seconds + share * (to.seconds - from.seconds)))
    }
  }

  times
}

// Finds a lock from the outlines alone, by turning the catch until its corner is on the tip's
// circle.
fn measure_lock(mechanism: Mechanism, side: Side, tooth: Int) -> F64 {
  parts = mechanism.parts
  pallet = parts.pieces.first_where(piece => piece.side == side and piece.kind == :pallet)
  corners = pallet?.outline.corners else panic("each side has a pallet")

  // The slanted end joins the outline's first corner to its last, and teeth leave by the other one.
  ends = [corners[0], corners[corners.size - 1]]
  corner = ends.min_by(at => side.sign * at.length()) else panic("no corners")
  radius = parts.teeth[tooth - 1].corners[2].length()
  var inside = -(corner.x.atan2(corner.y) - mechanism.pose.anchor).abs(), outside = inside + pi
  for _ in 0..50 {
    middle = (inside + outside) / 2.0
    place = parts.pivot + corner.rotate(outline.turn(mechanism.pose.anchor - side.sign * middle))
    if place.length() < radius { inside = middle } else { outside = middle }
  }

  inside.to_degrees()
}

// A plain model of the tally, from the rules in NOTES.md. It runs a mechanism of its own.
fn tally_plainly(design: Design, length: Micros) -> Log {
  var mechanism = Mechanism(design), log = Log {}, swing = 0, direction = 0.0
  var held = Set.of(resting_teeth(mechanism).map(passing => (passing.side, passing.tooth)))
  turn = first_turn(mechanism)
  while micros(mechanism.time) < length {
    (start, start_wheel) = (micros(mechanism.time), mechanism.pose.wheel)
    pressed = mechanism.advance().pressed
    time = micros(mechanism.time)
    if mechanism.speed.anchor * direction < 0.0 { swing += 1 }
    if mechanism.speed.anchor != 0.0 { direction = mechanism.speed.anchor }

    for found in pressed {
      if found.tooth is none { log.last_rim_press = time }
      var next = log.releases.size
      while turn[next % turn.size].side != found.side { next += 1 }
      tooth = turn[next % turn.size].tooth
      if found.tooth == tooth - 1 and not held.has((found.side, tooth)) {
        held.add((found.side, tooth))
        if log.releases.is_empty() { continue }
        latest = log.releases.size - 1
        released_at = turn[latest % turn.size].wheel + tau * F64(latest / turn.size)
        log.ticks.push(Tick {
          time,
          side: found.side,
          tooth,
          lock_degrees: measure_lock(mechanism, found.side, tooth),
          drop_mm: (mechanism.pose.wheel - released_at) * mechanism.parts.radius,
        })
      }
    }

    loop {
      Passing { wheel, side, tooth } = turn[log.releases.size % turn.size]
      gate = wheel + tau * F64(log.releases.size / turn.size)
      if mechanism.pose.wheel < gate { break }
      share = (gate - start_wheel) / (mechanism.pose.wheel - start_wheel)
      was_held = held.has((side, tooth))
      is_returning = if side == :entry { direction < 0.0 } else { direction > 0.0 }
      is_late =
        is_returning and swing > 0 and log.releases.all(earlier => earlier.swing < swing - 1)
      own = if is_late { swing - 1 } else { swing }
      is_second = log.releases.any(earlier => earlier.swing == own and not earlier.is_skip)
      log.releases.push(Release {
        time: start + micros(seconds(time - start) * share),
        side,
        tooth,
        swing: own,
        was_held,
        is_skip: is_second or not was_held,
      })

      held.retain(((face, _)) => face != side)
    }
  }

  log
}

// The model finds each angle by other arithmetic, so a time may round the other way.
fn Log.check(self, run: Run) {
  expect run.ticks.size == @ticks.size and run.ledger.releases.size == @releases.size
  expect run.last_rim_press == @last_rim_press
  for at, tick in run.ticks {
    expect tick.lock_degrees.is_near(@ticks[at].lock_degrees, 1e-6)
    expect tick.drop_mm.is_near(@ticks[at].drop_mm, 1e-6)
    expect tick == Tick { ..@ticks[at], lock_degrees: tick.lock_degrees, drop_mm: tick.drop_mm }
  }

  for at, release in run.ledger.releases {
    expect (release.time - @releases[at].time).abs() <= 1
    expect release == Release { ..@releases[at], time: release.time }
  }
}

test "a whole run's releases, skips and ticks are those that a plain model and the film see" (
  seed: u32,
) {
  set_time_limit(120s)
  var rng = random.new(seed)
  design = likely_design(edit rng)
  if not has_room(design) { return }

  run = simulate(design)
  log = tally_plainly(design, run.length)
  log.check(run)

  filmed = filmed_passings(run)
  expect filmed.size == run.ledger.releases.size
  for at, release in run.ledger.releases { expect F64(release.time).is_near(filmed[at], 1.0) }

  // Whatever the rules for a skip and a stop, an even clock lets one tooth go at every swing.
  if run.verdict() == :even {
    expect log.releases.size >= 2 * design.wheel.teeth
    for at, release in log.releases { expect release.swing == at }
    expect seconds(run.length - log.releases[log.releases.size - 1].time) < design.period()
  }
}

// The stump's tip is so far back that the next tooth's passes each face before it does.
test "a broken tooth doesn't hold up the count, or get the next one blamed" {
  face = Face { depth_degrees: 0.7, lift_degrees: 1.0 }
  design = Design {
    wheel: Wheel { teeth: 60, radius_mm: 40.0, worn: [Wear { tooth: 3, shorter_mm: 6.0 }] },
    tooth: Tooth { height_mm: 7.0, lean_degrees: 35.0 },
    anchor: Anchor { span_teeth: 14.5, entry: face, exit: face },
    pendulum: Pendulum { start_degrees: 1.6, bob_grams: 1000.0 },
  }

  run = simulate(design)
  tally_plainly(design, run.length).check(run)
  at_entry = run.ledger.releases.filter(release => release.side == :entry).first_items(5)
  expect at_entry.map(release => (release.tooth, release.was_held))
    == [(1, true), (2, true), (4, true), (3, false), (5, true)]
}

// Otherwise the generated tests could pass on clocks that all stop at once.
test "the likely designs have every verdict, and most run for over a minute" {
  set_time_limit(120s)
  var rng = random.new(0), runs = List<Run>()
  for _ in 0..24 {
    runs.push(simulate(likely_design(edit rng)) catch _ { continue })
  }

  expect Verdict.all.all(verdict => runs.any(run => run.verdict() == verdict))
  expect runs.count(run => seconds(run.length) > 60.0) > 8
}

// The wheel is so slow that a tip passes the entry face after the pendulum has turned around.
test "a heavy wheel that lets one tooth go for each swing doesn't skip" {
  design = Design {
    wheel: Wheel { inertia_grams: 2400.0 },
    pendulum: Pendulum { length_mm: 248.0 },
  }

  run = simulate(design)
  tally_plainly(design, run.length).check(run)
  expect run.ledger.releases.all(release => release.was_held)
  expect run.ledger.releases.size <= run.ledger.swing + 1
  expect run.ledger.skips().is_empty() and run.verdict() == :limps
}

// Each face is wider than the way from one release to the next, so a tooth that rests on the entry
// face's locking part has pushed another back under the exit face.
test "a clock with wide faces doesn't skip for having been let go from further out" {
  face = Face { width_mm: 2.38, lift_degrees: 3.85 }
  run = simulate(Design {
    ..with_faces(face),
    tooth: Tooth { lean_degrees: 22.0 },
    pendulum: Pendulum { quality: 77.0, start_degrees: each(2.0, 3.0) },
  })

  expect run.ledger.skips().is_empty() and run.verdict() == :even
}

// At a wide tolerance, the film takes long shortcuts where the wheel is slow.
test "the hand moves just as the film shows a tip passing a face" {
  design = Design { tolerance_mm: each(0.01, 0.1), drive_newtons: each(0.08, 0.01) }
  run = simulate(design)
  for release in run.ledger.releases.filter(each_one => each_one.side == :entry).first_items(30) {
    gate = parts.release_angle(design, :entry, release.tooth - 1)
    expect track.pose_at(run.track.frames, seconds(release.time - 1)).wheel <= gate
    expect track.pose_at(run.track.frames, seconds(release.time + 1)).wheel >= gate
  }
}

test "a wheel that's slow to get going hasn't stopped, and the teeth that it skips are logged" {
  run = simulate(Design {
    ..with_faces(Face { depth_degrees: -5.0 }),
    wheel: Wheel { inertia_grams: 100_000.0 },
    pendulum: Pendulum { length_mm: 50.0 },
    drive_newtons: 0.0001,
  })

  expect run.verdict() == :skips and run.ledger.skips() == run.ledger.releases
}

test "whatever its weight and drive, a wheel that nothing can hold skips" (seed: u32) {
  set_time_limit(120s)
  var rng = random.new(seed)
  design = unheld_design(edit rng)
  run = simulate(design)
  expect run.verdict() == :skips
  expect run.ledger.skips() == run.ledger.releases and run.ticks.is_empty()
  expect run.ledger.releases.size <= 2 * design.wheel.teeth
}

// The front of each tooth lies almost flat against a face, and the tolerance lets it sink in.
fn upright_clock(edit rng: random.Rng) -> Design {
  loop {
    likely = likely_design(edit rng)
    tooth = Tooth { ..likely.tooth, lean_degrees: 3.0 * rng.float() }
    design = Design { ..likely, tooth, tolerance_mm: 0.1 }
    if design.flaw() is none { return design }
  }
}

// Few such clocks get wedged, but this one does, whatever the length of its stump.
fn wedging_clock(edit rng: random.Rng) -> Design {
  stump = Wear { tooth: 19, shorter_mm: 1.1 + 0.3 * rng.float() }
  worn: List<Wear> = [stump, Wear { tooth: 8, shorter_mm: 0.301 }]
  Design {
    wheel: Wheel { teeth: 20, radius_mm: 20.8, inertia_grams: 2.0, worn },
    tooth: Tooth { height_mm: 3.346, tip_mm: 0.32, root_mm: 2.339, lean_degrees: 1.634 },
    anchor: Anchor {
      span_teeth: 3.5,
      tilt_degrees: 0.18,
      entry: Face { width_mm: 1.346, depth_degrees: 1.589, lift_degrees: 3.425 },
      exit: Face { width_mm: 2.947, depth_degrees: 2.015, lift_degrees: 1.335 },
    },
    pendulum: Pendulum {
      length_mm: 743.419,
      bob_grams: 726.816,
      quality: 204.833,
      start_degrees: 4.3,
    },
    drive_newtons: 0.097,
    friction: 0.133,
    tolerance_mm: 0.08 + 0.02 * rng.float(),
  }
}

// These wheels are light enough to drop in a small part of a beat. The test goes by releases alone,
// whatever the wheel's speed or phase is said to be.
test "a clock that releases nothing for fifty periods has been said to stop by then" (seed: u32) {
  set_time_limit(120s)
  var rng = random.new(seed)
  design = if each(true, false) { wedging_clock(edit rng) } else { upright_clock(edit rng) }
  if not has_room(design) { return }

  var runner = Runner(design)
  while runner.breakdown() is none and runner.mechanism.time < 100.0 * design.period() {
    runner.step()
    last = seconds(runner.tally.ledger.releases.last()?.time else 0)
    expect runner.mechanism.time - last < 50.0 * design.period()
  }
}

test "a clock that's said to stop releases nothing in the next ten periods" (seed: u32) {
  set_time_limit(120s)
  var rng = random.new(seed)
  for _ in 0..4 {
    design = any_design(edit rng)
    if not has_room(design) { continue }

    var runner = Runner(design)
    while runner.breakdown() is none and runner.mechanism.time < 10.0 * design.period() {
      runner.step()
    }

    if runner.breakdown() != :stopped { continue }

    (released, end) =
      (runner.tally.ledger.releases.size, runner.mechanism.time + 10.0 * design.period())
    while runner.mechanism.time < end { runner.step() }
    expect runner.tally.ledger.releases.size == released
  }
}
