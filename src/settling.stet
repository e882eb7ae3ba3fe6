// Runs a clock until its swing has come to its final size.
import math { pi }
import ./design { Design, Side }
import ./reach { Reach }
import ./run { Run }
import ./runner { Cutoff, Runner }

// Enough rounds for 3 Q periods. The air alone takes a swing to its final size with a time constant
// of Q / pi periods, so that's ample for one that's ever going to settle.
pub fn max_rounds(design: Design) -> Int {
  3 + (3.0 * design.pendulum.quality).to_int_clamped() / design.wheel.teeth
}

pub fn run_until_settled(edit runner: Runner, cutoff: Cutoff? = none) -> Run {
  var previous = runner.run_round(cutoff)
  for _ in 0..max_rounds(runner.mechanism.design) {
    if runner.is_over(cutoff) { break }
    reach = runner.run_round(cutoff)
    if not runner.is_over(cutoff) and has_settled(runner.mechanism.design, previous, reach) {
      return runner.finish(:settled, reach)
    }

    previous = reach
  }

  runner.finish(runner.breakdown() else :unsettled, previous)
}

// Whether the change that's still to come is under 0.5% of the swing, and too little to decide
// whether the faces let go.
pub fn has_settled(design: Design, previous: Reach, latest: Reach) -> Bool {
  share_per_round = 1.0 - (-pi * F64(design.wheel.teeth) / design.pendulum.quality).exp()
  to_come = (latest.swing() - previous.swing()).abs() / share_per_round
  to_come <= 0.005 * latest.swing()
    and Side.all.all(side => to_come <= latest.spare_swing(design, side).abs() / 2.0)
}
