// Runs a clock for as long as it takes to tell how it will go on, and gives the verdict.
import ./beats { Beat, Limp }
import ./design { Design, Side }
import ./reach { Reach }
import ./runner { Runner }
import ./settling { run_until_settled }
import ./tally { Ledger, Tick }
import ./timing { Micros }
import ./track { Track }
import ./watch

pub type Ending = settled | unsettled | stopped | ran_away

pub data Run {
  design: Design,
  ending: Ending,
  length: Micros,
  ledger: Ledger,
  ticks: List<Tick>,
  knocks: List<Micros>,
  last_rim_press: Micros?,  // When the catch last pressed on the wheel's rim, however gently.
  last_holder: Side?,       // The face that last held the wheel.
  track: Track,
  reach: Reach,  // In the last round, or if the clock stopped, since its last release.
  deepest_sink: F64,
}

// The whole run that's reported, with its watch if it needs one.
pub fn simulate(design: Design) -> Run {
  require design.flaw() is none

  claim if succeeds { identical(result.design, design) }
  claim if succeeds { result.deepest_sink <= design.tolerance_mm }

  var runner = Runner(design)
  run = run_until_settled(edit runner)
  if watch.is_needed(run) { watch.carry_out(edit runner, run) } else { run }
}

// Runs a clock only until its swing settles or a tooth skips, and leaves its track empty. One whose
// pendulum rattles can take minutes and gigabytes to film to the end.
pub fn trial(design: Design) -> Run {
  require design.flaw() is none

  var runner = Runner(design).unfilmed()
  run_until_settled(edit runner, :first_skip)
}

// The beats that the clock is judged by, which are those of the wheel's last turn.
pub fn Run.last_beats(self) -> List<Beat> {
  claim result.size == min(2 * @design.wheel.teeth, max(@ticks.size - 1, 0))
  claim every at, beat in result {
    beat.length
      == @ticks[@ticks.size - result.size + at].time
        - @ticks[@ticks.size - result.size + at - 1].time
  }

  beats.between(@ticks.last_items(@design.beats_per_turn() + 1))
}

// The landings that the clock is inspected on, which are those of the wheel's last turn.
pub fn Run.last_landings(self) -> [Tick] { @ticks.last_items(@design.beats_per_turn()) }

pub fn Run.limp(self) -> Limp? { beats.limp(@last_beats()) }

pub table Verdict | words: Str {
  even            | "ticks evenly"
  limps           | "limps"
  skips           | "skips"
  stops           | "stops"
}

pub fn Run.verdict(self) -> Verdict {
  claim (result == :stops) == (@ending == :stopped)
  claim (result == :even or result == :limps)
    == (@ending is :settled | :unsettled
      and every release in @ledger.releases { not release.is_skip })
  claim if result == :even { @limp() is some(limp) and limp.is_even() }
  claim if result == :even {
    @last_beats().size >= 2 and beats.are_within(@last_beats(), 100)
  }

  claim if result == :limps and @limp() is some(limp) { not limp.is_even() }

  if @ending == :stopped { return :stops }
  if @ending == :ran_away or @ledger.releases.any(release => release.is_skip) { return :skips }
  if @limp() is some(limp) and limp.is_even() { :even } else { :limps }
}
