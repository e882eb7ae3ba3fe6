import random
import ./design
import ./motion { Trouble }
import ./overlap { deepest_overlap }
import ./parts { Parts }
import ./samples { likely_design }

fn run_of(json: Str) -> Run { run.simulate(design.parse(json)) }

const worn = `{"wheel": {"worn": [{"tooth": 7, "shorter_mm": 1}]}}`

test "the film shows the first skip, or the last release before a stop" {
  skipping = run_of(worn)
  window = choose_window(skipping, none, none)
  expect window.from < skipping.ledger.skips()[0].time < window.to

  stopping = run_of(`{"drive_newtons": 0.01}`)
  hand = shoot(stopping, choose_window(stopping, none, none)).hand
  expect hand.moves.size >= 2 and hand.start + hand.moves.size == stopping.ledger.releases.size
}

// The first two beats differ by more, but only the last two by over 1% of their sum.
test "the film shows an uneven pair of beats, even if a longer pair differs by more" {
  var limping = run_of(`{}`)
  lengths = [1_010_000, 990_000] + List.filled(20, 990_000) + [970_300]
  limping.ticks.truncate(lengths.size + 1)
  limping.ticks[0].time = 0
  for at, length in lengths { limping.ticks[at + 1].time = limping.ticks[at].time + length }
  limping.length = lengths.sum()
  expect limping.verdict() == :limps and choose_window(limping, none, none).to == limping.length
}

test "a window is kept within the run" {
  short = run_of(`{"drive_newtons": 0}`)
  expect choose_window(short, none, none).from == 0
  expect choose_window(short, 5_000_000, 9_000_000) == Window { from: 5_000_000, to: short.length }
  expect choose_window(short, none, 9_000_000) == Window { from: 0, to: short.length }
  expect choose_window(short, short.length, none) fails PastTheEnd { end: short.length }
}

// Looks so many times from each frame of the default film to the next.
fn check_sink(outcome: Run, looks: Int) {
  frames = shoot(outcome, choose_window(outcome, none, none)).frames
  shapes = Parts(outcome.design)
  for at in 1..frames.size {
    for look in 0..looks {
      pose =
        frames[at - 1].pose + (frames[at].pose - frames[at - 1].pose) * (F64(look) / F64(looks))
      expect deepest_overlap(shapes, pose.wheel, pose.anchor) <= outcome.design.tolerance_mm
    }
  }
}

test "between its frames, the film keeps the teeth out of the catch" {
  set_time_limit(120s)
  outcome = run_of(
    each(
      worn,
      `{"tolerance_mm": 0.001}`,
      `{"tolerance_mm": 0.1, "catch": {"exit": {"recoil_degrees": 30}}}`,
      `{"drive_newtons": 3}`,
      `{"catch": {"exit": {"width_mm": 3}}}`,
    )
  )
  check_sink(outcome, looks: 4)
}

test "so does the default film of a clock of any size and shape" (seed: u32) {
  set_time_limit(120s)
  var rng = random.new(seed)
  outcome = run.simulate(likely_design(edit rng)) catch e {
    expect e == Trouble.no_room
    return
  }

  check_sink(outcome, looks: 2)
}

test "the hand and the wheel never part by a whole mark" {
  outcome = run_of(
    each(`{}`, worn, `{"catch": {"entry": {"depth_degrees": -1}, "exit": {"depth_degrees": -1}}}`)
  )
  film = shoot(outcome, Window { from: 0, to: outcome.length })
  for time in 0..outcome.length by 50_000 {
    turned = pose_at(film.frames, seconds(time)).wheel - film.frames[0].pose.wheel
    shown = film.hand.start + film.hand.moves.count(move => move.time <= time)

    // The first tooth starts two thirds of a mark before its release.
    expect -0.4 < turned.to_degrees() / 6.0 - F64(shown) < 0.8
  }
}
