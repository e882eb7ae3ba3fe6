import ./contact { Angles }

const clock = Design {}

// A tally whose first tooth is on its way to the entry face.
fn fresh() -> Tally { Tally(clock, release_angle(clock, :entry, 0) - 0.08) }

fn Tally.hold(edit self, side: Side, tooth: Int, anchor_speed: F64) {
  still = Angles { wheel: 0.0, anchor: 0.0 }
  contact = Contact {
    side,
    tooth: tooth - 1,
    gap: 0.0,
    opening: still,
    sliding: still,
    can_press: true,
  }

  @observe(clock, Sight { time: 0, wheel: -9.0, anchor_speed, pressed: [contact] })
}

// Turns the wheel to this many half teeth past its first release.
fn Tally.turn_to(edit self, halves: F64) {
  wheel = release_angle(clock, :entry, 0) + halves * clock.pitch() / 2.0
  @observe(clock, Sight { time: 0, wheel, anchor_speed: 0.0, pressed: [] })
}

fn Tally.log(self) -> List<(Side, Int, Bool)> {
  @ledger.releases.map(release => (release.side, release.tooth, release.is_skip))
}

test "teeth that are held and let go in turn are no skips" {
  var tally = fresh()
  tally.hold(:entry, 1, 1.0)
  tally.turn_to(0.1)
  tally.hold(:exit, 24, -1.0)
  tally.turn_to(1.1)
  expect tally.log() == [(:entry, 1, false), (:exit, 24, false)]
  expect tally.ticks.map(tick => tick.side) == [:exit]
}

test "a tooth is a skip if its face touched only some other tooth" {
  var tally = fresh()
  tally.hold(:entry, 30, 1.0)
  tally.hold(:exit, 1, 1.0)
  tally.turn_to(0.1)
  expect tally.log() == [(:entry, 1, true)]
}

test "a second tooth in one swing is a skip, even if it was touched" {
  var tally = fresh()
  tally.hold(:entry, 1, 1.0)
  tally.turn_to(0.1)
  tally.hold(:exit, 24, 1.0)
  tally.turn_to(1.1)
  expect tally.ledger.skips().map(skip => skip.tooth) == [24]
}

test "however the wheel goes back and forth, each tooth is counted once at each face" (
  stops: List<u8>,
) {
  var tally = fresh()
  for stop in stops { tally.turn_to(F64(stop) + 0.5) }
  expect tally.ledger.releases.size
    == if stops.max() is some(furthest) { Int(furthest) + 1 } else { 0 }
}
