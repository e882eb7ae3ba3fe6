import ./contact { Angles }

const clock = Design {}

// A tally whose first tooth is on its way to the entry face.
fn fresh() -> Tally { Tally(clock, release_angle(clock, :entry, 0) - 0.08, []) }

fn Tally.hold(edit self, side: Side, tooth: Int, anchor_speed: F64) {
  still = Angles { wheel: 0.0, anchor: 0.0 }
  contact = Contact {
    side,
    tooth: tooth - 1,
    gap: 0.0,
    opening: still,
    sliding: still,
    can_press: true,
  }

  @observe(clock, Sight { time: 0, wheel: -9.0, anchor: 0.0, anchor_speed, pressed: [contact] })
}

// Turns the wheel to this many half teeth past its first release.
fn Tally.turn_to(edit self, halves: F64) {
  wheel = release_angle(clock, :entry, 0) + halves * clock.pitch() / 2.0
  @observe(clock, Sight { time: 0, wheel, anchor: 0.0, anchor_speed: 0.0, pressed: [] })
}

fn Tally.log(self) -> List<(Side, Int, Bool)> {
  @ledger.releases.map(release => (release.side, release.tooth, release.is_skip))
}

test "teeth that are held and let go in turn are no skips" {
  var tally = fresh()
  tally.hold(:entry, 1, 1.0)
  tally.turn_to(0.1)
  tally.hold(:exit, 24, -1.0)
  tally.turn_to(1.1)
  expect tally.log() == [(:entry, 1, false), (:exit, 24, false)]
  expect tally.ticks.map(tick => tick.side) == [:exit]
}

test "a tooth is a skip if its face touched only some other tooth" {
  var tally = fresh()
  tally.hold(:entry, 30, 1.0)
  tally.hold(:exit, 1, 1.0)
  tally.turn_to(0.1)
  expect tally.log() == [(:entry, 1, true)]
}

test "a second tooth in one swing is a skip, even if it was touched" {
  var tally = fresh()
  tally.hold(:entry, 1, 1.0)
  tally.turn_to(0.1)
  tally.hold(:exit, 24, 1.0)
  tally.turn_to(1.1)
  expect tally.ledger.skips().map(skip => skip.tooth) == [24]
}

test "however the wheel goes back and forth, each tooth is counted once at each face" (
  stops: List<u8>,
) {
  var tally = fresh()
  for stop in stops { tally.turn_to(F64(stop) + 0.5) }
  expect tally.ledger.releases.size
    == if stops.max() is some(furthest) { Int(furthest) + 1 } else { 0 }
}

// What becomes of the tooth that a swing lets go. A late one passes after the pendulum has turned
// around. A missed one waits for a whole period. Two more teeth may slip by, just touching a face.
data Escape { is_missed: Bool, passing: Passing }
type Passing = in_time | late | with_two_more

// The face and the tooth of the release with this number.
fn nth_release(count: Int) -> (Side, Int) {
  if count % 2 == 0 { (:entry, count / 2 % 30 + 1) } else { (:exit, (23 + count / 2) % 30 + 1) }
}

fn Tally.hold_next(edit self, anchor_speed: F64) {
  (side, tooth) = nth_release(@ledger.releases.size)
  @hold(side, tooth, anchor_speed)
}

test "the log has just the teeth by which the hand gains on the pendulum" (escapes: List<Escape>) {
  var tally = fresh(), direction = 1.0, gained = List<Bool>()
  for escape in escapes {
    tally.hold_next(direction)
    if escape.is_missed {
      tally.hold_next(-direction)
      tally.hold_next(direction)
    }

    teeth = if escape.passing == :with_two_more { 3 } else { 1 }
    for tooth in 0..teeth {
      tally.hold_next(if escape.passing == :late { -direction } else { direction })
      tally.turn_to(F64(gained.size) + 0.1)
      gained.push(tooth > 0)
    }

    direction = -direction
  }

  expect tally.ledger.releases.map(release => release.is_skip) == gained
}
