// Beats between ticks that take turns on the two faces, starting with the entry.
fn at_times(times: [Micros]) -> List<Beat> {
  between(List.filled_by(times.size, at => Tick {
    time: times[at],
    side: Side.all[at % 2],
    tooth: 1,
    lock_degrees: 0.8,
    drop_mm: 0.7,
  }))
}

test "a limp needs two beats" {
  expect limp(at_times([])) is none
  expect limp(at_times([0, 1000])) is none
  expect limp(at_times([5, 5, 5])) == Limp { mean: 0, worst: 0 }
}

test "a long beat and a short one in turn are a steady limp" {
  beats = at_times([0, 1_100_000, 2_000_000, 3_100_000, 4_000_000])
  expect limp(beats) == Limp { mean: 1000, worst: 1000 }
  expect mean_seconds(beats, :entry) == 1.1 and mean_seconds(beats, :exit) == 0.9
}

test "one stumble shows in the worst limp" {
  expect limp(at_times([0, 100, 200, 300, 400, 700])) == Limp { mean: 1250, worst: 5000 }
}

test "a limp of one percent is even, and any more isn't" {
  expect limp(at_times([0, 1_010_000, 2_000_000]))?.is_even() == true
  expect limp(at_times([0, 1_010_001, 2_000_000]))?.is_even() == false
}

test "a limp is rounded up, for each pair and then on average" {
  expect limp(at_times([0, 1_000_000, 2_000_001, 3_000_002])) == Limp { mean: 1, worst: 1 }
  expect limp(at_times([0, 0, 7, 14, 21])) == Limp { mean: 3334, worst: 10_000 }
}

test "the first uneven pair is found, and not the worst" {
  expect first_uneven(at_times([0, 100, 200, 310, 600])) == 1
  expect first_uneven(at_times([0, 1_010_001, 2_000_000])) == 0
  expect first_uneven(at_times([0, 1_010_000, 2_000_000])) is none
  expect first_uneven(at_times([0, 100])) is none and first_uneven([]) is none
}

test "the worst pair is the one that differs most, of the uneven ones if there are any" {
  expect worst_pair(at_times([0, 100, 200, 310, 600])) == 2
  expect worst_pair(at_times([0, 1000, 2001, 3007])) == 1
  expect worst_pair(at_times([0, 1_010_000, 2_000_000, 2_970_300])) == 1
  expect worst_pair(at_times([0, 100])) is none and worst_pair([]) is none
}
