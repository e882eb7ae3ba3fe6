import random
import ./design { Anchor, Face, Pendulum }
import ./motion
import ./samples { worn_clock, worn_wheel }

fn advice_for(clock: Design) -> Advice? { suggest(run.simulate(clock)) }

test "a tilted catch is set level again" {
  advice =
    advice_for(Design {}.with_tilt(each(-1.6, -0.2, 0.6))) else panic("no tilt was suggested")
  expect advice.degrees.is_near(0.0, 0.011) and advice.limp.is_even()
}

test "a face that's too deep is made up for by half of the difference" {
  clock = Design { anchor: Anchor { exit: Face { depth_degrees: 1.9 } } }
  advice = advice_for(clock) else panic("no tilt was suggested")
  expect advice.degrees.is_near(-0.3, 0.021) and advice.limp.is_even()
}

test "a clock that stops for being out of beat is set going" {
  clock = Design { drive_newtons: 0.04 }.with_tilt(1.3)
  expect run.simulate(clock).verdict() == :stops
  advice = advice_for(clock) else panic("no tilt was suggested")
  expect run.simulate(clock.with_tilt(advice.degrees)).verdict() == :even
}

test "no tilt is suggested for an even clock, or where it wouldn't leave a working one" {
  expect advice_for(Design {}) is none
  expect advice_for(Design { drive_newtons: 0.0 }) is none
  expect advice_for(Design { drive_newtons: 0.01 }.with_tilt(0.6)) is none
  expect advice_for(worn_clock.with_tilt(each(0.0, 0.3))) is none
}

test "a tilt is suggested even if the catch has no room to start at the best one" {
  clock = Design { pendulum: Pendulum { start_degrees: 8.8 } }
  expect run.simulate(clock) fails motion.Trouble.no_room
  advice = advice_for(clock.with_tilt(1.6)) else panic("no tilt was suggested")
  expect 0.0 < advice.degrees < 1.0
}

// Too wide a start leaves no room for the catch, and too narrow a one doesn't clear a face.
test "however it's started, a clock that a quarter of the right turn would help gets a tilt" (
  seed: u32,
) {
  set_time_limit(120s)
  var rng = random.new(seed)
  (best, error) = (2.0 * rng.float() - 1.0, 3.0 * rng.float() - 1.5)
  clock = Design {
    anchor: Anchor {
      entry: Face { depth_degrees: 1.3 + best },
      exit: Face { depth_degrees: 1.3 - best },
    },
    pendulum: Pendulum {
      quality: 30.0,
      start_degrees: 2.0 * rng.float() + (if rng.chance(0.5) { 1.0 } else { 8.0 }),
    },
    drive_newtons: 0.5,
  }

  original = run.simulate(clock.with_tilt(best + error)) catch _ { return }
  nearer = run.simulate(clock.with_tilt(best + 0.75 * error)) catch _ { return }
  if original.verdict() == :limps and nearer.verdict() is :even | :limps and error.abs() > 0.3 {
    expect suggest(original) is not none
  }
}

fn with_depths(entry: F64, exit: F64) -> Design {
  Design {
    anchor: Anchor { entry: Face { depth_degrees: entry }, exit: Face { depth_degrees: exit } },
  }
}

test "the centering tilt is half of the difference in depth, just as it's printed" {
  (entry, exit, printed) = each(
    (1.3, 1.3, "0.00"),
    (1.3, 1.304, "0.00"),
    (1.332, 1.3, "0.02"),
    (1.3, 1.328, "-0.01"),
    (3.1, 0.1, "1.50"),
    (15.0, -15.0, "15.00"),
    (-15.0, 15.0, "-15.00"),
  )
  degrees = centering_tilt(with_depths(entry, exit))
  expect degrees.to_fixed(2) == printed and printed.to_float()?.bits() == degrees.bits()
}

// With a low Q a run is short. This drive keeps up a swing of about 3 degrees.
fn quick_clock(center: F64) -> Design {
  Design {
    ..with_depths(1.3 + center, 1.3 - center),
    pendulum: Pendulum { quality: 30.0 },
    drive_newtons: 0.5,
  }
}

test "whichever way it's too far out of beat to start, a sound clock is given the centering tilt" (
  seed: u32,
) {
  set_time_limit(120s)
  var rng = random.new(seed)
  center = F64(rng.between(-100, 100)) / 100.0
  error = (2.2 + rng.float()) * (if rng.chance(0.5) { 1.0 } else { -1.0 })
  original = run.simulate(quick_clock(center).with_tilt(center + error))
  expect original.limp() is none
  expect suggest(original)?.degrees == center
}

test "however little drive it has to spare, a sound clock that's out of beat is made even" (
  seed: u32,
) {
  set_time_limit(120s)
  var rng = random.new(seed)
  center = F64(rng.between(-50, 50)) / 100.0
  error = (0.2 + 0.4 * rng.float()) * (if rng.chance(0.5) { 1.0 } else { -1.0 })
  clock = Design { ..quick_clock(center), drive_newtons: 0.08 + 0.01 * rng.float() }
  expect run.simulate(clock.with_tilt(center)).verdict() == :even
  advice = advice_for(clock.with_tilt(center + error)) else panic("no tilt was suggested")
  expect run.simulate(clock.with_tilt(advice.degrees)).verdict() == :even
}

test "an even tilt that the clock's own beats lead to comes before the centering tilt" {
  clock = Design { anchor: Anchor { span_teeth: 7.53 } }
  expect run.simulate(clock).verdict() == :even
  expect advice_for(clock.with_tilt(0.6))?.degrees == 0.02
}

test "a limping clock gets an even tilt that only the search from the center finds" {
  clock = Design {
    ..quick_clock(0.0),
    anchor: Anchor {
      span_teeth: 7.4,
      entry: Face { depth_degrees: 0.84, width_mm: 1.2 },
      exit: Face { depth_degrees: 1.76 },
    },
    drive_newtons: 0.093,
  }

  original = run.simulate(clock.with_tilt(-1.43))
  expect original.limp() is not none and search(original)?.limp.is_even() != true
  expect run.simulate(clock.with_tilt(-0.46)).verdict() != :even
  advice = suggest(original) else panic("no tilt was suggested")
  expect run.simulate(clock.with_tilt(advice.degrees)).verdict() == :even
}

test "a clock with too few beats gets no tilt at which it would limp, skip or have no room" {
  worn = worn_wheel(each(0.1, 1.0))
  original = run.simulate(Design { ..quick_clock(0.0), wheel: worn }.with_tilt(2.5))
  expect original.limp() is none and rerun(original.design, 0.0)?.verdict() is some(:limps | :skips)
  expect suggest(original) is none

  wide = run.simulate(Design { pendulum: Pendulum { start_degrees: 8.8 } }.with_tilt(8.0))
  expect wide.limp() is none and rerun(wide.design, 0.0) is none
  expect suggest(wide) is none
}
