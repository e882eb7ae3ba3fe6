// Counts a turn of the catch in clicks of the beat screw. It's done in whole hundredths, since
// floats would make 0.60° just under one and a half clicks of 0.40°.
import ./design { Offset }
import ./run { Run }
import ./tilt

pub type Degrees = Decimal(2)
pub type Click = Degrees where 0.01 <= it <= 5, "must be 0.01 to 5"

// `tilt` is where the clicks leave the catch.
pub data Clicks { count: Int, is_clockwise: Bool, tilt: Degrees }

// A suggested tilt, in clicks of one size. There are none if the nearest wouldn't help.
pub data InClicks { click: Click, clicks: Clicks? }

// The nearest click can be far from the suggested tilt, so it has to pass a rerun of its own.
pub fn suggest(original: Run, aim: Offset, click: Click) -> InClicks {
  claim result.click == click

  // The nearest clicks are given just when they turn the catch to a tilt that helps.
  spec turn = nearest(click, original.design.anchor.tilt_degrees, aim)
  claim if turn.count > 0
      and Offset.of(F64(turn.tilt)) is some(degrees)
      and tilt.helps(original, degrees) {
    result.clicks == turn
  } else {
    result.clicks is none
  }

  clicks = nearest(click, original.design.anchor.tilt_degrees, aim)
  helps = clicks.count > 0
    and Offset.of(F64(clicks.tilt)) is some(degrees)
    and tilt.helps(original, degrees)
  InClicks { click, clicks: if helps { clicks } else { none } }
}

// The whole number of clicks that's nearest to the turn from one tilt to another.
fn nearest(click: Click, from: Offset, to: Offset) -> Clicks {
  // They fall short of the printed turn by less than half a click, or pass it by at most half.
  spec excess = result.count * click.units - printed(to - from).units.abs()
  claim -click.units < 2 * excess <= click.units

  claim result.is_clockwise == (to > from)

  // A clockwise turn adds to the tilt.
  spec moved = result.tilt.units - printed(from).units
  claim (if result.is_clockwise { moved } else { -moved }) == result.count * click.units

  change = to - from
  count =
    printed(change).abs().units.mul_div(1, click.units, :half_up) else panic("a click isn't 0")
  is_clockwise = change > 0.0
  turn = if is_clockwise { click * count } else { -click * count }
  Clicks { count, is_clockwise, tilt: printed(from) + turn }
}

// Goes by the text, since `Degrees.from_float` takes 0.605 to 0.61 where the report says 0.60.
fn printed(degrees: F64) -> Degrees {
  Degrees.read(degrees.to_fixed(2)) else panic("a tilt is a small number")
}
