// The watch is 3 Q periods more for an even clock that has little to spare, in case it stops, skips
// or limps after its swing has settled.
import math { pi }
import ./beats
import ./design { Design, Side }
import ./inspection
import ./reach { Reach }
import ./run { Run }
import ./runner { Cutoff, Runner }
import ./settling { has_settled, max_rounds }

// A clock needs this many degrees of each, on both faces, to go unwatched.
const safe_lock = 0.2
const safe_spare_swing = 0.5

// Whether it ticks evenly, but with so little to spare that the least change could upset it.
pub fn is_needed(run: Run) -> Bool {
  run.verdict() == :even
    and (barely_clears(run.design, run.reach)
      or not inspection.has_at_least(run, lock: safe_lock, swing: safe_spare_swing))
}

// A face has to stay clear while the whole tip of a tooth gets by, or it comes down on that tip.
// This is whether a swing that's 1% smaller might not give it the time, with the wheel starting
// from rest.
fn barely_clears(design: Design, reach: Reach) -> Bool {
  tip_seconds = (2.0 * design.tooth.tip_mm / design.wheel_acceleration()).sqrt()
  kept = (pi * min(tip_seconds / design.period(), 1.0)).cos()
  smaller = reach.narrowed(reach.swing() * (1.0 - 0.99 * kept))
  Side.all.any(side => smaller.spare_swing(design, side) <= 0.0)
}

// Watches the clock from the end of `before`, which is where the runner is. Returns the run to
// report, which is `before` itself if the clock comes through.
pub fn carry_out(edit runner: Runner, take before: Run) -> Run {
  // Most clocks come through, so the watch isn't filmed unless there's something to report.
  var scout = runner.unfilmed()
  ahead = run_on(edit scout, before, :first_skip)
  if ahead.verdict() is :stops | :skips { return run_on(edit runner, before, none) }

  count = ticks_to_first_stumble(before, ahead) else return before
  run_on(edit runner, before, :ticks(count))
}

// A beat runs from one tick to the next, and two neighbors share the tick between them.
const ticks_in_a_beat = 2
const ticks_in_a_pair = 3

// How many times the clock has ticked in all, by the end of the watch's first uneven pair of beats.
fn ticks_to_first_stumble(before: Run, ahead: Run) -> Int? {
  // The first pair in the watch begins with the last beat before it.
  from = before.ticks.size - ticks_in_a_beat
  pair_start = from + try beats.first_uneven(beats.between(ahead.ticks[from..]))
  pair_start + ticks_in_a_pair
}

// Carries on from the end of `before` for 3 Q periods. A round that's cut off says nothing about
// the swing.
fn run_on(edit runner: Runner, before: Run, cutoff: Cutoff?) -> Run {
  var ending = before.ending, previous = before.reach
  for _ in 0..max_rounds(before.design) {
    reach = runner.run_round(cutoff)
    if runner.breakdown() is some(cause) { return runner.finish(cause, reach) }
    if runner.has_reached(cutoff) { break }
    ending = if has_settled(before.design, previous, reach) { :settled } else { :unsettled }
    previous = reach
  }

  runner.finish(ending, previous)
}
