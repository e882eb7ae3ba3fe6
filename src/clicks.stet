// Counts a turn of the catch in clicks of the beat screw. It's done in whole hundredths, since
// floats would make 0.60° just under one and a half clicks of 0.40°.
import ./design { Offset }
import ./hundredths { Hundredths, as_printed }
import ./run { Run }
import ./tilt

// The degrees that one click turns the catch.
pub type ClickSize = Hundredths where 0.01 <= it <= 5, "must be 0.01 to 5"

// A turn of the screw by `count` clicks, which leaves the catch at `tilt`.
pub data ScrewTurn { count: Int, is_clockwise: Bool, tilt: Hundredths }

// A suggested tilt, in clicks of one size. There's no turn if the nearest wouldn't help.
pub data ClickAdvice { click_size: ClickSize, turn: ScrewTurn? }

// The nearest click can be far from the suggested tilt, so it has to pass a rerun of its own.
pub fn suggest(original: Run, aim: Offset, click: ClickSize) -> ClickAdvice {
  claim result.click_size == click

  // The nearest clicks are given just when they turn the catch to a tilt that helps.
  spec wanted = nearest(click, original.design.anchor.tilt_degrees, aim)
  claim if wanted.count > 0
      and Offset.of(F64(wanted.tilt)) is some(degrees)
      and tilt.helps(original, degrees) {
    result.turn == wanted
  } else {
    result.turn is none
  }

  turn = nearest(click, original.design.anchor.tilt_degrees, aim)
  helps =
    turn.count > 0 and Offset.of(F64(turn.tilt)) is some(degrees) and tilt.helps(original, degrees)
  ClickAdvice { click_size: click, turn: if helps { turn } else { none } }
}

// The whole number of clicks that's nearest to the turn from one tilt to another.
fn nearest(click: ClickSize, from: Offset, to: Offset) -> ScrewTurn {
  // They fall short of the printed turn by less than half a click, or pass it by at most half.
  spec excess = result.count * click.units - as_printed(to - from).units.abs()
  claim -click.units < 2 * excess <= click.units

  claim result.is_clockwise == (to > from)

  // A clockwise turn adds to the tilt.
  spec moved = result.tilt.units - as_printed(from).units
  claim (if result.is_clockwise { moved } else { -moved }) == result.count * click.units

  change = to - from
  count =
    as_printed(change).abs().units.mul_div(1, click.units, :half_up) else panic("a click isn't 0")
  is_clockwise = change > 0.0
  angle = if is_clockwise { click * count } else { -click * count }
  ScrewTurn { count, is_clockwise, tilt: as_printed(from) + angle }
}
