import ./contact { Angles }
import ./design { Anchor, Design, Face, Wheel }
import ./reach { Reach }
import ./run { Ending }
import ./tally { Tally }
import ./track { Track }

// These land a second apart, on each face in turn. Each is given as its tooth and its lock.
fn ticks_of(locks: [(Int, F64)]) -> List<Tick> {
  List.filled_by(locks.size, at => Tick {
    time: 1_000_000 * at,
    side: Side.all[at % 2],
    tooth: locks[at].0,
    lock_degrees: locks[at].1,
    drop_mm: 1.0 + F64(at),
  })
}

// A made-up run of a wheel of 8 teeth, so the last 16 landings are inspected.
fn run_of(ticks: [Tick]) -> Run {
  still = Angles { wheel: 0.0, anchor: 0.0 }
  Run {
    design: Design {
      wheel: Wheel { teeth: 8 },
      anchor: Anchor {
        span_teeth: 2.5,
        entry: Face { depth_degrees: 1.0 },
        exit: Face { depth_degrees: 2.0 },
      },
    },
    ending: :settled,
    length: 1_000_000 * ticks.size,
    ledger: Tally(Design {}, 0.0, []).ledger,
    ticks,
    knocks: [],
    last_rim_press: none,
    last_holder: none,
    track: Track(still, still),
    reach: Reach { low: -2.5, high: 3.0 },
    deepest_sink: 0.0,
  }
}

pub fn sound_run(landings: Int) -> Run { run_of(ticks_of(List.filled(landings, (1, 0.8)))) }

test "only the last turn's landings are inspected, or all if there are fewer" {
  var locks = List.filled(20, (1, 0.8))
  locks[3] = (2, -1.0)
  locks[4] = (3, 0.5)
  found = inspect(run_of(ticks_of(locks)))
  expect found.passes()
  expect found.measures == Measures {
    landings: 16,
    least_lock: BothFaces { entry: 0.5, exit: 0.8 },
    least_drop: BothFaces { entry: 5.0, exit: 6.0 },
    spare_swing: BothFaces { entry: 2.0, exit: 0.5 },
  }

  expect inspect(sound_run(5)).measures?.landings == 5
}

test "a lock of 0.20 degrees is enough, and each tooth with less is named once, in order" {
  under = (0.2).nextafter(0.0)
  locks = [(7, under), (2, 0.2), (3, -0.1), (4, 0.1), (7, 0.0), (5, 0.8)]
  expect inspect(run_of(ticks_of(locks))).faults
    == [:little_lock(:entry, [3, 7]), :little_lock(:exit, [4])]
}

test "each face needs 0.20 degrees of spare swing" {
  expect inspect(Run { ..sound_run(4), reach: Reach { low: -2.201, high: 1.201 } }).passes()
  expect inspect(Run { ..sound_run(4), reach: Reach { low: -2.199, high: 1.201 } }).faults
    == [:little_swing(:exit)]
  expect inspect(Run { ..sound_run(4), reach: Reach { low: -2.201, high: 1.199 } }).faults
    == [:little_swing(:entry)]
}

test "a clock that stopped or ran away has no spare swing to check" {
  (ending, fault) = each((Ending.stopped, Fault.stops), (Ending.ran_away, Fault.skips))
  found = inspect(Run { ..sound_run(4), ending, reach: Reach { low: 0.0, high: 0.0 } })
  expect found.faults == [fault]
    and found.measures is some(measures)
    and measures.spare_swing is none
}

test "the rim counts from the first landing that's inspected" {
  expect inspect(Run { ..sound_run(20), last_rim_press: 3_999_999 }).passes()
  expect inspect(Run { ..sound_run(20), last_rim_press: 4_000_000 }).faults == [:touches_rim]
}

test "a limp alone doesn't fail a clock, and nor does a swing that hasn't settled" {
  var limping = sound_run(6)
  limping.ticks[3].time += 300_000
  expect limping.verdict() == :limps and inspect(limping).passes()
  expect inspect(Run { ..sound_run(6), ending: :unsettled }).passes()
}

test "faults come in order, and a clock that skips and then stops only stops" {
  var bad = Run {
    ..run_of(ticks_of([(1, 0.0), (2, 0.0)])),
    reach: Reach { low: 0.0, high: 0.0 },
    last_rim_press: 0,
  }

  bad.ledger.record(0, :entry, 1, was_held: false, is_returning: false)
  locks: List<Fault> = [:little_lock(:entry, [1]), :little_lock(:exit, [2])]
  expect inspect(bad).faults
    == [Fault.skips] + locks + [:little_swing(:entry), :little_swing(:exit), :touches_rim]
  expect inspect(Run { ..bad, ending: :stopped }).faults == [Fault.stops] + locks + [:touches_rim]
}

test "a clock fails if a face has none of the last landings, and only its verdict says why" {
  var one_sided = Run { ..run_of(ticks_of(List.filled(20, (1, 0.0)))), last_rim_press: 19_000_000 }
  side = each(Side.all)
  for edit tick in one_sided.ticks[4..] { tick.side = side }
  found = inspect(each(one_sided, sound_run(0), sound_run(1)))
  expect found == Inspection { measures: none, faults: [] } and not found.passes()
  expect inspect(Run { ..one_sided, ending: :stopped }).faults == [:stops]
}
