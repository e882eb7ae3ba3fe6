// How far the catch swings, and whether that's enough for its faces to let go.
import ./design { Design, Side }

// The furthest that the catch turned each way, in degrees clockwise.
pub data Reach { low: F64, high: F64 }

pub const no_reach = Reach { low: F64.infinity(), high: -F64.infinity() }

pub fn Reach.including(self, degrees: F64) -> Reach {
  Reach { low: min(@low, degrees), high: max(@high, degrees) }
}

// The reach of a catch that turns this much less each way.
pub fn Reach.narrowed(self, degrees: F64) -> Reach {
  Reach { low: @low + degrees, high: @high - degrees }
}

pub fn Reach.swing(self) -> F64 { (@high - @low) / 2.0 }

// How far the catch turned in the direction that draws this face out of the wheel.
pub fn Reach.withdrawal(self, side: Side) -> F64 {
  if side == :entry { @high } else { -@low }
}

// How much further the catch drew this face out than it takes to let a tooth go. It's negative if
// the face fell short.
pub fn Reach.spare_swing(self, design: Design, side: Side) -> F64 {
  @withdrawal(side) - design.face(side).depth_degrees
}
