// Works out why a clock stopped, from what it did after its last release.
import ./design { Side }
import ./run { Run }

pub type Cause =
  | jammed
  | rests_on_tip(Side)  // This face let a tooth go, and then came down on its tip.
  | falls_short(Side)   // This face isn't drawn out far enough to let its tooth go.
  | unknown             // The swing is wide enough, so something else is wrong.

// A face that comes down on a tooth's tip holds the pendulum almost still. So a swing of under this
// many degrees, in all the time since that face let the tooth go, is taken to mean that it did.
const resting_swing = 0.05

pub fn cause_of_stop(run: Run) -> Cause {
  last = run.ledger.releases.last()
  if run.knocks.any(knock => knock >= (last?.time else 0)) { return :jammed }

  // The other face may fall short of its depth too, but it's holding nothing.
  holder = run.last_holder else return :unknown
  if last?.side == holder and run.reach.swing() < resting_swing { return :rests_on_tip(holder) }
  if run.reach.spare_swing(run.design, holder) < 0.0 { :falls_short(holder) } else { :unknown }
}
