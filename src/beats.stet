// Measures how even the time from tick to tick is.
import ./design { Side }
import ./tally { Micros, Tick }

// A beat is named for the face that holds the wheel during it.
pub data Beat { start: Micros, side: Side, length: Micros }

pub fn between(ticks: [Tick]) -> List<Beat> {
  claim result.size == max(ticks.size - 1, 0)
  claim every at, beat in result {
    beat.start == ticks[at].time and beat.start + beat.length == ticks[at + 1].time
  }

  List.filled_by(max(ticks.size - 1, 0), at => Beat {
    start: ticks[at].time,
    side: ticks[at].side,
    length: ticks[at + 1].time - ticks[at].time,
  })
}

// A limp is the difference between two neighboring beats, in hundredths of a percent of their sum.
pub data Limp { mean: Int, worst: Int }

pub const even_limit = 100

pub fn Limp.is_even(self) -> Bool { @worst <= even_limit }

// Returns none if there aren't two beats to compare.
pub fn limp(beats: [Beat]) -> Limp? {
  require every beat in beats { beat.length >= 0 }

  claim (result is none) == (beats.size < 2)
  claim if result is some(found) {
    found.is_even() == every at in 1..beats.size {
      100 * (beats[at].length - beats[at - 1].length).abs()
        <= beats[at].length + beats[at - 1].length
    }
  }

  if beats.size < 2 { return none }
  var total = 0, worst = 0
  for at in 1..beats.size {
    pair = pair_limp(beats[at - 1].length, beats[at].length)
    total += pair
    worst = max(worst, pair)
  }

  Limp { mean: total.ceil_div(beats.size - 1), worst }
}

// Rounds up, so that a limp is never made to look smaller.
fn pair_limp(first: Micros, second: Micros) -> Int {
  require first >= 0, second >= 0

  claim (result <= even_limit) == (100 * (second - first).abs() <= second + first)

  if first == second { 0 } else { (10_000 * (second - first).abs()).ceil_div(first + second) }
}

// The average length in seconds of the beats on one face, if it had any.
pub fn mean_seconds(beats: [Beat], side: Side) -> F64? {
  own = beats.filter(beat => beat.side == side)
  if own.is_empty() { none } else { F64(own.sum(beat => beat.length)) / 1e6 / F64(own.size) }
}
