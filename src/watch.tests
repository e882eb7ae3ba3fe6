import random
import ./design { Anchor, Face, Pendulum, Tooth, Wheel }
import ./film
import ./inspection { sound_run }
import ./run { Ending, Verdict, simulate }
import ./samples { has_room, likely_design, with_faces }
import ./timing { micros, seconds }

// A plain model of the watch, from the rule in NOTES.md. It films the whole of it, and then looks
// back. Returns the verdict, if the clock was watched.
fn check_watch(design: Design) -> Verdict? {
  var runner = Runner(design)
  (before, run) = (settling.run_until_settled(edit runner), simulate(design))
  has_little = barely_clears(design, before.reach)
    or before.ticks.last_items(2 * design.wheel.teeth).any(tick => tick.lock_degrees < 0.2)
    or before.reach.high - design.anchor.entry.depth_degrees < 0.5
    or -before.reach.low - design.anchor.exit.depth_degrees < 0.5
  if before.verdict() != :even or not has_little {
    expect run == before
    return none
  }

  for _ in 0..max_rounds(design) { _ = runner.run_round() }
  whole = runner.finish(runner.breakdown() else run.ending, run.reach)
  expect runner.breakdown() is not none
    or seconds(whole.length - before.length) >= 3.0 * design.pendulum.quality * design.period()

  times = whole.ticks.map(tick => tick.time)
  stumbles = List.filled_by(times.size, at => at).filter(at => {
    at >= before.ticks.size
      and 100 * (times[at] - 2 * times[at - 1] + times[at - 2]).abs() > times[at] - times[at - 2]
  })

  if runner.breakdown() is not none or not whole.ledger.skips().is_empty() {
    expect run.verdict()
      == if runner.breakdown() == :stopped { Verdict.stops } else { Verdict.skips }
    expect run == whole and not inspection.inspect(run).passes()
  } else if stumbles.first() is some(at) {
    expect run.verdict() == :limps and run.ticks == whole.ticks[..at + 1]
    expect run.length == times[at]
      and run.track.frames.last().map(frame => micros(frame.seconds)) == times[at]
    window = film.choose_window(run, none, none)
    expect window.from <= times[at - 2] and window.to == times[at]

    // The swing is measured over a whole round, wherever the run ends.
    expect Side.all.all(side => run.reach.withdrawal(side) > design.face(side).depth_degrees)
  } else {
    expect run == before
  }

  run.verdict()
}

// Its teeth land on the slanted ends, and the wheel may halt the pendulum now and then.
fn shallow_clock(edit rng: random.Rng) -> Design {
  quality = 15.0 + 35.0 * rng.float()
  Design {
    ..with_faces(Face { depth_degrees: 0.15 + 0.2 * rng.float() }),
    pendulum: Pendulum { quality, start_degrees: 1.0 },
    drive_newtons: (8.0 + 16.0 * rng.float()) / quality,
  }
}

// It has plenty of lock, but so little swing to spare that it's on the edge of stopping.
fn clock_without_lift(edit rng: random.Rng) -> Design {
  face = Face { width_mm: 3.3, lift_degrees: 0.0 }
  Design {
    wheel: Wheel { teeth: 15 },
    anchor: Anchor { span_teeth: 3.5, entry: face, exit: face },
    pendulum: Pendulum { bob_grams: 380.0 + 20.0 * rng.float() },
  }
}

// Closes in on the least drive with which the clock isn't said to stop.
fn with_least_drive(design: Design) -> Design {
  var low = 0.0, high = 6.0 / design.pendulum.quality
  for _ in 0..14 {
    drive_newtons = (low + high) / 2.0
    if simulate(Design { ..design, drive_newtons }).verdict() == :stops {
      low = drive_newtons
    } else {
      high = drive_newtons
    }
  }

  Design { ..design, drive_newtons: high }
}

test "a healthy clock isn't watched any longer" { expect not is_needed(simulate(Design {})) }

test "an even clock is watched if either face has under 0.20 degrees of lock or 0.50 of spare swing" {
  var enough = Run { ..sound_run(20), reach: Reach { low: -2.5, high: 1.5 } }
  for edit tick in enough.ticks { tick.lock_degrees = 0.2 }
  enough.ticks[3].lock_degrees = -1.0  // It isn't one of the last landings.
  expect not is_needed(enough)

  expect is_needed(Run { ..enough, reach: Reach { low: -2.499, high: 1.5 } })
  expect is_needed(Run { ..enough, reach: Reach { low: -2.5, high: 1.499 } })
  var short = copy enough
  short.ticks[each(4, 19)].lock_degrees = (0.2).nextafter(0.0)
  expect is_needed(short)

  short.ticks[10].time += 300_000
  expect short.verdict() == :limps and not is_needed(short)
}

// Its swing settles at 1.302 degrees, which clears the faces' depth.
test "a clock that's about to catch a face on a tooth's tip isn't said to tick evenly" {
  set_time_limit(120s)
  expect simulate(Design { drive_newtons: each(0.011529, 0.01153) }).verdict() == :stops
}

test "a clock that barely clears its faces and goes on is reported as it was when it settled" {
  set_time_limit(120s)
  run = simulate(Design { drive_newtons: 0.0116 })
  expect barely_clears(run.design, run.reach)
  expect run.verdict() == :even and run.length / 1_000_000 == 600
}

// Each clock takes many runs, so there's a fixed number of them.
test "a clock that's said to tick evenly goes on for 3 Q periods, with the least drive that will do" {
  set_time_limit(120s)
  var rng = random.new(each(0..16))
  center = rng.float() - 0.5
  design = with_least_drive(Design {
    wheel: Wheel { inertia_grams: 40.0 + 2000.0 * rng.float() },
    tooth: Tooth { tip_mm: 0.1 + 0.3 * rng.float() },
    anchor: Anchor {
      tilt_degrees: center,
      entry: Face { depth_degrees: 1.3 + center },
      exit: Face { depth_degrees: 1.3 - center },
    },
    pendulum: Pendulum { quality: 30.0 + 50.0 * rng.float(), start_degrees: 1.6 },
  })

  run = simulate(design)
  expect run.verdict() is :even | :limps
  if run.verdict() == :even {
    var runner = Runner(design)
    end = seconds(run.length) + 3.0 * design.pendulum.quality * design.period()
    while runner.mechanism.time < end and runner.breakdown() is none { runner.step() }
    expect runner.breakdown() is none
  }
}

// Each clock takes a long run, so there's a fixed number of them.
test "an even clock with little to spare is judged by the worst that happens in its watch" {
  set_time_limit(480s)
  var rng = random.new(0), verdicts = List<Verdict?>()
  is_shallow = each(true, false)
  for _ in 0..8 {
    verdicts.push(
      check_watch(if is_shallow { shallow_clock(edit rng) } else { clock_without_lift(edit rng) })
    )
  }

  // Otherwise this could pass with no clock that's watched.
  expect verdicts.has(:limps) and verdicts.has(if is_shallow { :even } else { :stops })
}

test "a clock of any size and shape is watched and judged as the plain model says" (seed: u32) {
  set_time_limit(120s)
  var rng = random.new(seed)
  design = likely_design(edit rng)
  if has_room(design) { _ = check_watch(design) }
}

test "every skip in a watch is logged, whether or not the wheel runs away" {
  set_time_limit(120s)
  (inertia_grams, drive_newtons, depth_degrees, ending) =
    each((2442.0, 0.0274, -0.055, Ending.unsettled), (2323.0, 0.0265, -0.052, Ending.ran_away))
  design = Design {
    ..with_faces(Face { depth_degrees, width_mm: 0.6 }),
    wheel: Wheel { inertia_grams },
    pendulum: Pendulum { quality: 53.0, start_degrees: 4.0 },
    drive_newtons,
  }

  expect check_watch(design) == :skips and simulate(design).ending == ending
}
