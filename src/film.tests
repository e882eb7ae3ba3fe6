import random
import ./design { Anchor, Design, Face }
import ./overlap { deepest_overlap }
import ./parts { Parts }
import ./samples { has_room, likely_design, with_faces, worn_clock }

test "the film shows the first skip, or the last release before a stop" {
  skipping = run.simulate(worn_clock)
  window = choose_window(skipping, none, none)
  expect window.from < skipping.ledger.skips()[0].time < window.to

  stopping = run.simulate(Design { drive_newtons: 0.01 })
  hand = shoot(stopping, choose_window(stopping, none, none)).hand
  expect hand.moves.size >= 2 and hand.start + hand.moves.size == stopping.ledger.releases.size
}

// The first two beats differ by more, but only the last two by over 1% of their sum.
test "the film shows an uneven pair of beats, even if a longer pair differs by more" {
  var limping = run.simulate(Design {})
  lengths = [1_010_000, 990_000] + List.filled(20, 990_000) + [970_300]
  limping.ticks.truncate(lengths.size + 1)
  limping.ticks[0].time = 0
  for at, length in lengths { limping.ticks[at + 1].time = limping.ticks[at].time + length }
  limping.length = lengths.sum()
  expect limping.verdict() == :limps and choose_window(limping, none, none).to == limping.length
}

test "a window is kept within the run" {
  short = run.simulate(Design { drive_newtons: 0.0 })
  expect choose_window(short, none, none).from == 0
  expect choose_window(short, 5_000_000, 9_000_000) == Window { from: 5_000_000, to: short.length }
  expect choose_window(short, none, 9_000_000) == Window { from: 0, to: short.length }
  expect choose_window(short, short.length, none) fails PastTheEnd { end: short.length }
}

// Looks so many times from each frame of the default film to the next.
fn check_sink(outcome: Run, looks: Int) {
  frames = shoot(outcome, choose_window(outcome, none, none)).frames
  shapes = Parts(outcome.design)
  for at in 1..frames.size {
    for look in 0..looks {
      pose =
        frames[at - 1].pose + (frames[at].pose - frames[at - 1].pose) * (F64(look) / F64(looks))
      expect deepest_overlap(shapes, pose.wheel, pose.anchor) <= outcome.design.tolerance_mm
    }
  }
}

test "between its frames, the film keeps the teeth out of the catch" {
  set_time_limit(120s)
  design = each(
    worn_clock,
    Design { tolerance_mm: 0.001 },
    Design { tolerance_mm: 0.1, anchor: Anchor { exit: Face { recoil_degrees: 30.0 } } },
    Design { drive_newtons: 3.0 },
    Design { anchor: Anchor { exit: Face { width_mm: 3.0 } } },
  )
  check_sink(run.simulate(design), looks: 4)
}

test "the default film of a clock of any size and shape keeps the teeth out of the catch" (
  seed: u32,
) {
  set_time_limit(120s)
  var rng = random.new(seed)
  design = likely_design(edit rng)
  if has_room(design) { check_sink(run.simulate(design), looks: 2) }
}

test "the hand and the wheel never part by a whole mark" {
  outcome = run.simulate(each(Design {}, worn_clock, with_faces(Face { depth_degrees: -1.0 })))
  film = shoot(outcome, Window { from: 0, to: outcome.length })
  for time in 0..outcome.length by 50_000 {
    turned = pose_at(film.frames, seconds(time)).wheel - film.frames[0].pose.wheel
    shown = film.hand.start + film.hand.moves.count(move => move.time <= time)

    // The first tooth starts two thirds of a mark before its release.
    expect -0.4 < turned.to_degrees() / 6.0 - F64(shown) < 0.8
  }
}
