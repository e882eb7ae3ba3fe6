// Measures how even the time from tick to tick is.
import ./design { Side }
import ./tally { Tick }
import ./timing { Micros, seconds }

// A beat is named for the face that holds the wheel during it.
pub data Beat { start: Micros, side: Side, length: Micros }

pub fn between(ticks: [Tick]) -> List<Beat> {
  claim result.size == max(ticks.size - 1, 0)
  claim every at, beat in result {
    beat.side == ticks[at].side
      and beat.start == ticks[at].time
      and beat.start + beat.length == ticks[at + 1].time
  }

  List.filled_by(max(ticks.size - 1, 0), at => Beat {
    start: ticks[at].time,
    side: ticks[at].side,
    length: ticks[at + 1].time - ticks[at].time,
  })
}

// A limp is the difference between two neighboring beats, in hundredths of a percent of their sum.
pub data Limp { mean: Int, worst: Int }

pub const even_limit = 100

pub fn Limp.is_even(self) -> Bool { @worst <= even_limit }

// Whether two beats differ by no more than `limit` hundredths of a percent of their sum.
spec fn is_within(first: Int, second: Int, limit: Int) -> Bool {
  10_000 * (second - first).abs() <= limit * (first + second)
}

pub spec fn are_within(beats: [Beat], limit: Int) -> Bool {
  every at in 1..beats.size { is_within(beats[at - 1].length, beats[at].length, limit) }
}

// The least whole limit that two beats are within.
spec fn least_limit(first: Int, second: Int) -> Int {
  claim result >= 0
  claim if first >= 0 and second >= 0 {
    is_within(first, second, result) and (result == 0 or not is_within(first, second, result - 1))
  }

  if first + second <= 0 { return 0 }
  (10_000 * (second - first).abs() + first + second - 1) / (first + second)
}

// The limps of the first `pairs` pairs of neighbors, added up.
spec fn total_limp(beats: [Beat], pairs: Int) -> Int {
  range_list(0, min(pairs, beats.size - 1))
    .sum(at => least_limit(beats[at].length, beats[at + 1].length))
}

pub spec fn average_within(beats: [Beat], limit: Int) -> Bool {
  total_limp(beats, beats.size - 1) <= limit * (beats.size - 1)
}

// Returns none if there aren't two beats to compare.
pub fn limp(beats: [Beat]) -> Limp? {
  require every beat in beats { beat.length >= 0 }

  claim (result is none) == (beats.size < 2)
  claim if result is some(found) {
    found.is_even() == every at in 1..beats.size {
      100 * (beats[at].length - beats[at - 1].length).abs()
        <= beats[at].length + beats[at - 1].length
    }
  }

  // The worst is the least limit that every pair is within.
  claim if result is some(found) {
    found.worst >= 0
      and are_within(beats, found.worst)
      and (found.worst == 0 or not are_within(beats, found.worst - 1))
  }

  // The mean is the average over every pair, rounded up.
  claim if result is some(found) {
    average_within(beats, found.mean) and not average_within(beats, found.mean - 1)
  }

  if beats.size < 2 { return none }
  var total = 0, worst = 0
  for at in 1..beats.size {
    invariant total == total_limp(beats, at - 1)

    pair = pair_limp(beats[at - 1].length, beats[at].length)
    total += pair
    worst = max(worst, pair)
  }

  Limp { mean: total.ceil_div(beats.size - 1), worst }
}

// The place of the first beat that differs from the next by more than 1% of their sum.
pub fn first_uneven(beats: [Beat]) -> Int? {
  require every beat in beats { beat.length >= 0 }

  claim (result is none) == are_within(beats, 100)
  claim if result is some(at) {
    0 <= at < beats.size - 1
      and are_within(beats[..at + 1], 100)
      and not is_within(beats[at].length, beats[at + 1].length, 100)
  }

  for at in 1..beats.size {
    if is_uneven(beats[at - 1], beats[at]) { return at - 1 }
  }

  none
}

// The place of the beat that differs most from the next. An uneven pair comes before any even one.
pub fn worst_pair(beats: [Beat]) -> Int? {
  changes = List.filled_by(max(beats.size - 1, 0), at => {
    (is_uneven(beats[at], beats[at + 1]), (beats[at + 1].length - beats[at].length).abs())
  })

  changes.find_max_by(change => change)
}

fn is_uneven(first: Beat, second: Beat) -> Bool {
  pair_limp(first.length, second.length) > even_limit
}

// Rounds up, so that a limp is never made to look smaller.
fn pair_limp(first: Micros, second: Micros) -> Int {
  require first >= 0, second >= 0

  claim result == least_limit(first, second)
  claim (result <= even_limit) == (100 * (second - first).abs() <= second + first)

  if first == second { 0 } else { (10_000 * (second - first).abs()).ceil_div(first + second) }
}

// The average length in seconds of the beats on one face, if it had any.
pub fn mean_seconds(beats: [Beat], side: Side) -> F64? {
  own = beats.filter(beat => beat.side == side)
  if own.is_empty() { none } else { seconds(own.sum(beat => beat.length)) / F64(own.size) }
}
