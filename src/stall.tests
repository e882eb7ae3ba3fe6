import random
import ./design { Anchor, Face, Pendulum, Tooth, Wear, Wheel }
import ./run { simulate }
import ./runner { Runner }
import ./samples { any_design, has_room, likely_design, unheld_design, with_faces }
import ./timing { seconds }

// The front of each tooth lies almost flat against a face, and the tolerance lets it sink in.
fn upright_clock(edit rng: random.Rng) -> Design {
  loop {
    likely = likely_design(edit rng)
    tooth = Tooth { ..likely.tooth, lean_degrees: 3.0 * rng.float() }
    design = Design { ..likely, tooth, tolerance_mm: 0.1 }
    if design.flaw() is none { return design }
  }
}

// Few such clocks get wedged, but this one does, whatever the length of its stump.
fn wedging_clock(edit rng: random.Rng) -> Design {
  stump = Wear { tooth: 19, shorter_mm: 1.1 + 0.3 * rng.float() }
  worn: List<Wear> = [stump, Wear { tooth: 8, shorter_mm: 0.301 }]
  Design {
    wheel: Wheel { teeth: 20, radius_mm: 20.8, inertia_grams: 2.0, worn },
    tooth: Tooth { height_mm: 3.346, tip_mm: 0.32, root_mm: 2.339, lean_degrees: 1.634 },
    anchor: Anchor {
      span_teeth: 3.5,
      tilt_degrees: 0.18,
      entry: Face { width_mm: 1.346, depth_degrees: 1.589, lift_degrees: 3.425 },
      exit: Face { width_mm: 2.947, depth_degrees: 2.015, lift_degrees: 1.335 },
    },
    pendulum: Pendulum {
      length_mm: 743.419,
      bob_grams: 726.816,
      quality: 204.833,
      start_degrees: 4.3,
    },
    drive_newtons: 0.097,
    friction: 0.133,
    tolerance_mm: 0.08 + 0.02 * rng.float(),
  }
}

test "a wheel that's slow to get going hasn't stopped, and the teeth that it skips are logged" {
  run = simulate(Design {
    ..with_faces(Face { depth_degrees: -5.0 }),
    wheel: Wheel { inertia_grams: 100_000.0 },
    pendulum: Pendulum { length_mm: 50.0 },
    drive_newtons: 0.0001,
  })

  expect run.verdict() == :skips and run.ledger.skips() == run.ledger.releases
}

test "whatever its weight and drive, a wheel that nothing can hold skips" (seed: u32) {
  set_time_limit(120s)
  var rng = random.new(seed)
  design = unheld_design(edit rng)
  run = simulate(design)
  expect run.verdict() == :skips
  expect run.ledger.skips() == run.ledger.releases and run.ticks.is_empty()
  expect run.ledger.releases.size <= 2 * design.wheel.teeth
}

// These wheels are light enough to drop in a small part of a beat. The test goes by releases alone,
// whatever the wheel's speed or phase is said to be.
test "a clock that releases nothing for fifty periods has been said to stop by then" (seed: u32) {
  set_time_limit(120s)
  var rng = random.new(seed)
  design = if each(true, false) { wedging_clock(edit rng) } else { upright_clock(edit rng) }
  if not has_room(design) { return }

  var runner = Runner(design)
  while runner.breakdown() is none and runner.mechanism.time < 100.0 * design.period() {
    runner.step()
    last = seconds(runner.tally.ledger.releases.last()?.time else 0)
    expect runner.mechanism.time - last < 50.0 * design.period()
  }
}

test "a clock that's said to stop releases nothing in the next ten periods" (seed: u32) {
  set_time_limit(120s)
  var rng = random.new(seed)
  for _ in 0..4 {
    design = any_design(edit rng)
    if not has_room(design) { continue }

    var runner = Runner(design)
    while runner.breakdown() is none and runner.mechanism.time < 10.0 * design.period() {
      runner.step()
    }

    if runner.breakdown() != :stopped { continue }

    (released, end) =
      (runner.tally.ledger.releases.size, runner.mechanism.time + 10.0 * design.period())
    while runner.mechanism.time < end { runner.step() }
    expect runner.tally.ledger.releases.size == released
  }
}
