import math { pi }
import random
import ./design { Anchor, Face, Tooth }
import ./samples { likely_design, with_faces, worn_clock }
import ./timing { seconds }

test "a healthy clock ticks evenly, once a second" {
  run = simulate(Design {})
  expect run.verdict() == :even and run.ending == :settled
  expect run.last_beats().size == 60
  expect run.last_beats().all(beat => 999_000 < beat.length < 1_002_000)
  expect run.ledger.releases.size == run.length / 1_000_000 and run.knocks.is_empty()
}

test "without friction, the swing is what the drive's work can keep up" {
  run = simulate(Design { friction: 0.0 })

  // At each beat, the drive pushes a tooth along 1.4 mm of face, and the air takes pi / Q of the
  // pendulum's energy.
  energy = 0.08 * 0.0014 * 200.0 / pi
  swing = (2.0 * energy / (0.3 * 9.80665 * 0.994)).sqrt().to_degrees()
  expect run.reach.swing().is_near(swing, 0.02 * swing)
}

test "a tilted catch limps by as much as the geometry says" {
  run = simulate(Design { anchor: Anchor { tilt_degrees: 0.6 } })
  expect run.verdict() == :limps

  // The faces let go when the pendulum is at 1.3 - 0.6 and at -1.3 - 0.6 degrees.
  share = ((1.9 / run.reach.swing()).asin() - (0.7 / run.reach.swing()).asin()) / pi
  expect F64(run.limp()?.mean else 0).is_near(share * 10_000.0, 30.0)
}

test "a weak drive lets the swing die until a face no longer lets go" {
  run = simulate(Design { drive_newtons: 0.01 })
  expect run.verdict() == :stops and run.ledger.releases.size > 100
  expect Side.all.any(side => run.reach.withdrawal(side) < 1.3)
}

test "faces too wide to leave any drop jam the clock" {
  run = simulate(with_faces(Face { width_mm: 2.1 }))
  expect run.verdict() == :stops and not run.knocks.is_empty()
}

test "a worn tooth skips on every turn, and the count gains just what was logged" {
  run = simulate(worn_clock)
  expect run.verdict() == :skips
  skips = run.ledger.skips()
  expect skips.size >= run.ledger.releases.size / 60
  expect run.ledger.releases.size - skips.size == run.length / 1_000_000
}

test "a trial ends at the first skip" {
  (short, whole) = (trial(worn_clock), simulate(worn_clock))
  expect short.verdict() == :skips and short.ledger.skips() == whole.ledger.skips().first_items(1)
  expect short.length - short.ledger.skips()[0].time < 2000
}

test "a trial that has no skip is the whole run, without its track" {
  design = Design { tooth: Tooth { height_mm: 1.54 }, drive_newtons: each(0.08, 0.01) }
  (short, whole) = (trial(design), simulate(design))
  expect short.track.frames.size == 1 and short.track.spans.is_empty()
  expect (short.ending, short.reach, short.ticks) == (whole.ending, whole.reach, whole.ticks)
  expect short.last_rim_press == whole.last_rim_press
}

test "a wheel that the faces never reach runs away, and every tooth is logged" {
  run = simulate(with_faces(Face { depth_degrees: -5.0 }))
  expect run.verdict() == :skips and run.ending == :ran_away
  expect run.ledger.skips().size == 60 and run.ticks.is_empty()
}

// Otherwise the generated tests could pass on clocks that all stop at once.
test "the likely designs have every verdict, and most run for over a minute" {
  set_time_limit(120s)
  var rng = random.new(0), runs = List<Run>()
  for _ in 0..24 {
    runs.push(simulate(likely_design(edit rng)) catch _ { continue })
  }

  expect Verdict.all.all(verdict => runs.any(run => run.verdict() == verdict))
  expect runs.count(run => seconds(run.length) > 60.0) > 8
}
