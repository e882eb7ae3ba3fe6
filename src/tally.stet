// Counts the teeth that get past the catch, and tells a skip from a proper release.
import ./contact { Contact }
import ./design { Design, Side }
import ./parts { release_angle, unlocking_angle }
import ./timing { Micros }

// Teeth are numbered from 1. `swing` is the one that let the tooth go, and swings count from 0.
pub data Release { time: Micros, side: Side, tooth: Int, swing: Int, was_held: Bool, is_skip: Bool }

// The sound of a tooth landing on a face.
pub data Tick {
  time: Micros,
  side: Side,
  tooth: Int,
  lock_degrees: F64,  // How far the catch has yet to turn before the slanted end comes to the tip.
  drop_mm: F64,       // How far the wheel has turned since the latest release, at its full radius.
}

pub spec fn are_in_order(releases: [Release]) -> Bool {
  every i in 0..releases.size {
    every j in 0..i { releases[j].time <= releases[i].time }
  }
}

pub type Ledger {
  pub readonly releases: List<Release> = [],
  pub readonly swing: Int = 0,
  has_swing_released: Bool = false,
}
  claim are_in_order(@releases)

  // A tooth that its face never held is always a skip.
  claim every release in @releases { release.was_held or release.is_skip }

  // So is every tooth but one in any swing, so the hand can't gain on the pendulum unlogged.
  claim every i in 0..@releases.size {
    every j in 0..i {
      @releases[i].is_skip or @releases[j].is_skip or @releases[j].swing < @releases[i].swing
    }
  }
  claim every i in 0..@releases.size {
    every j in 0..i { @releases[j].swing <= @releases[i].swing }
  }
  claim every release in @releases { 0 <= release.swing <= @swing }
  claim @swing >= 0
  claim @has_swing_released
    == any release in @releases { release.swing == @swing and not release.is_skip }

pub fn Ledger.turn_around(edit self) {
  claim @releases == old @releases
  claim @swing == old @swing + 1

  @swing += 1
  @has_swing_released = false
}

// A slow wheel's tooth may get past just after the pendulum has turned around, while its face is
// returning. It then belongs to the swing before, if that released nothing.
pub fn Ledger.record(
  edit self,
  time: Micros,
  side: Side,
  tooth: Int,
  was_held: Bool,
  is_returning: Bool,
) {
  require (@releases.last()?.time else time) <= time

  spec is_owed = old @swing > 0
    and every earlier in old @releases { earlier.swing < old @swing - 1 }
  spec its_swing = if is_returning and is_owed { old @swing - 1 } else { old @swing }
  spec is_second = any earlier in old @releases {
    earlier.swing == its_swing and not earlier.is_skip
  }

  claim @releases
    == old @releases + [
      Release { time, side, tooth, swing: its_swing, was_held, is_skip: is_second or not was_held },
    ]

  claim @swing == old @swing

  is_late = is_returning and (@releases.last()?.swing else -1) < @swing - 1
  swing = if is_late { @swing - 1 } else { @swing }
  is_skip = @has_swing_released or not was_held
  @releases.push(Release { time, side, tooth, swing, was_held, is_skip })
  if not is_skip and not is_late { @has_swing_released = true }
}

pub fn Ledger.skips(self) -> List<Release> {
  claim every release in @releases { result.has(release) == release.is_skip }

  @releases.filter(release => release.is_skip)
}

// The teeth in the order in which they'll pass a face. That's the order of their numbers, unless
// one is worn down so far that its neighbor's tip gets there first. A tooth that recoils back under
// the face isn't awaited again, so it's counted only once.
type Gate {
  side: Side,
  passings: Deque<Int>,
  opens_at: F64,          // For the first of them.
  is_held: Bool = false,  // Whether the face has touched that one.
}

fn Gate.new(design: Design, side: Side, wheel: F64, touching: [Contact]) -> Gate {
  coming = List.filled_by(design.wheel.teeth, index => {
    var passing = index - design.wheel.teeth
    while release_angle(design, side, passing) <= wheel { passing += design.wheel.teeth }
    passing
  })

  var passings = Deque<Int>()
  for passing in coming.sorted_by(each => release_angle(design, side, each)) {
    passings.push_back(passing)
  }

  var gate = Gate { side, opens_at: release_angle(design, side, passings[0]), passings }
  gate.is_held = gate.is_touched(design, touching)
  gate
}

// The index of the tooth that's to pass next.
fn Gate.awaited(self, design: Design) -> Int { @passings[0].floor_mod(design.wheel.teeth) }

fn Gate.is_touched(self, design: Design, contacts: [Contact]) -> Bool {
  contacts.any(found => found.side == @side and found.tooth == @awaited(design))
}

// The awaited tooth's landing, which is seen at the end of a step.
fn Gate.tick(self, design: Design, sight: Sight, released_at: F64) -> Tick {
  index = @awaited(design)
  Tick {
    time: sight.time,
    side: @side,
    tooth: index + 1,
    lock_degrees: (
      @side.sign * (sight.anchor - unlocking_angle(design, @side, index))
    ).to_degrees(),
    drop_mm: (sight.wheel - released_at) * design.wheel.radius_mm,
  }
}

fn Gate.let_pass(edit self, design: Design) {
  passed = @passings.pop_front() else panic("a wheel has teeth")
  @passings.push_back(passed + design.wheel.teeth)
  @opens_at = release_angle(design, @side, @passings[0])
  @is_held = false
}

// Notes the releases and ticks of a running clock.
pub type Tally {
  pub readonly ledger: Ledger = Ledger {},
  pub readonly ticks: List<Tick> = [],
  gates: [Gate; 2],
  direction: F64 = 0.0,
  released_at: F64? = none,  // The wheel's angle at the latest release.

  // At the start of the step.
  time: Micros = 0,
  wheel: F64,
}

// A tooth that starts on a face was held, even if the face leaves faster than it can follow. The
// count begins with it. Any tooth that will pass the other face sooner has only been pushed back
// there, as it will be at every swing, so it was released already.
pub fn Tally.new(design: Design, wheel: F64, touching: [Contact]) -> Tally {
  var gates = [Gate(design, :entry, wheel, touching), Gate(design, :exit, wheel, touching)]
  if gates.filter_map(gate => if gate.is_held { gate.opens_at } else { none }).min()
      is some(first) {
    for edit gate in gates {
      while gate.opens_at < first { gate.let_pass(design) }
    }
  }

  Tally { gates, wheel }
}

// What the clock is doing at the end of a step.
pub data Sight { time: Micros, wheel: F64, anchor: F64, anchor_speed: F64, pressed: [Contact] }

pub fn Tally.observe(edit self, design: Design, sight: Sight) {
  if sight.anchor_speed * @direction < 0.0 { @ledger.turn_around() }
  if sight.anchor_speed != 0.0 { @direction = sight.anchor_speed.sign() }

  for edit gate in @gates {
    if not gate.is_held and gate.is_touched(design, sight.pressed) {
      gate.is_held = true

      // The first tooth is taken to start out on its face, so it makes no sound.
      if @released_at is some(wheel) { @ticks.push(gate.tick(design, sight, wheel)) }
    }
  }

  loop {
    edit gate = @gates[if @gates[0].opens_at <= @gates[1].opens_at { 0 } else { 1 }]
    if sight.wheel < gate.opens_at { break }

    // The wheel turns steadily during a step.
    share = (gate.opens_at - @wheel) / (sight.wheel - @wheel)
    wait = (F64(sight.time - @time) * share).round().to_int() else panic("the wheel has turned")

    // A clockwise swing dips the exit face among the teeth, and lifts the entry face out.
    is_returning = gate.side.sign == @direction
    @ledger.record(@time + wait, gate.side, gate.awaited(design) + 1, gate.is_held, is_returning)
    @released_at = gate.opens_at
    gate.let_pass(design)
  }

  @time = sight.time
  @wheel = sight.wheel
}
