// Runs a clock for as long as it takes to tell how it will go on.
import math { pi }
import ./beats { Beat, Limp }
import ./contact { Angles }
import ./design { Design, Side }
import ./inspection
import ./motion { Mechanism, Step }
import ./reach { Reach, no_reach }
import ./stall { Stall, idle_seconds }
import ./tally { Ledger, Sight, Tally, Tick }
import ./timing { Micros, micros, seconds }
import ./track { Frame, Span, Track }

pub type Ending = settled | unsettled | stopped | ran_away

pub data Run {
  design: Design,
  ending: Ending,
  length: Micros,
  ledger: Ledger,
  ticks: List<Tick>,
  knocks: List<Micros>,
  last_rim_press: Micros?,  // When the catch last pressed on the wheel's rim, however gently.
  last_holder: Side?,       // The face that last held the wheel.
  track: Track,
  reach: Reach,  // In the last round, or if the clock stopped, since its last release.
  deepest_sink: F64,
}

pub fn simulate(design: Design) -> Run {
  require design.flaw() is none

  claim if succeeds { identical(result.design, design) }
  claim if succeeds { result.deepest_sink <= design.tolerance_mm }

  var runner = Runner(design)
  run = runner.run_until_settled()
  if not run.needs_watching() { return run }

  // Most clocks come through, so the watch isn't filmed unless there's something to report.
  var scout = runner.unfilmed()
  ahead = scout.run_on(run, :first_skip)
  if ahead.verdict() is :stops | :skips { return runner.run_on(run, none) }

  // The first pair in the watch begins with the last beat before it.
  from = run.ticks.size - 2
  pair = beats.first_uneven(beats.between(ahead.ticks[from..])) else return run
  runner.run_on(run, :ticks(from + pair + 3))
}

// Whether it ticks evenly, but with so little to spare that the least change could upset it.
pub fn Run.needs_watching(self) -> Bool {
  @verdict() == :even
    and (barely_clears(@design, @reach) or not inspection.has_at_least(self, lock: 0.2, swing: 0.5))
}

// Runs a clock only until its swing settles or a tooth skips, and leaves its track empty. One whose
// pendulum rattles can take minutes and gigabytes to film to the end.
pub fn trial(design: Design) -> Run {
  require design.flaw() is none

  var runner = Runner(design).unfilmed()
  runner.run_until_settled(:first_skip)
}

// The clock is run in rounds, each about as long as a turn of the wheel, so that every tooth
// has its part in each. The air alone takes a swing to its final size with a time constant of Q /
// pi periods, so 3 Q periods are ample for one that's ever going to settle.
fn max_rounds(design: Design) -> Int {
  3 + (3.0 * design.pendulum.quality).to_int_clamped() / design.wheel.teeth
}

fn Runner.run_until_settled(edit self, cutoff: Cutoff? = none) -> Run {
  var previous = @run_round(cutoff)
  for _ in 0..max_rounds(@mechanism.design) {
    if @is_over(cutoff) { break }
    reach = @run_round(cutoff)
    if not @is_over(cutoff) and has_settled(@mechanism.design, previous, reach) {
      return @finish(:settled, reach)
    }

    previous = reach
  }

  @finish(@breakdown() else :unsettled, previous)
}

// Carries on from the end of `run` for 3 Q periods. A round that's cut off says nothing about the
// swing.
fn Runner.run_on(edit self, run: Run, cutoff: Cutoff?) -> Run {
  var ending = run.ending, previous = run.reach
  for _ in 0..max_rounds(@mechanism.design) {
    reach = @run_round(cutoff)
    if @breakdown() is some(cause) { return @finish(cause, reach) }
    if @has_reached(cutoff) { break }
    ending = if has_settled(@mechanism.design, previous, reach) { :settled } else { :unsettled }
    previous = reach
  }

  @finish(ending, previous)
}

// Whether the change that's still to come is under 0.5% of the swing, and too little to decide
// whether the faces let go.
fn has_settled(design: Design, previous: Reach, latest: Reach) -> Bool {
  share_per_round = 1.0 - (-pi * F64(design.wheel.teeth) / design.pendulum.quality).exp()
  to_come = (latest.swing() - previous.swing()).abs() / share_per_round
  to_come <= 0.005 * latest.swing()
    and Side.all.all(side => to_come <= latest.spare_swing(design, side).abs() / 2.0)
}

// A face has to stay clear while the whole tip of a tooth gets by, or it comes down on that tip.
// This is whether a swing that's 1% smaller might not give it the time, with the wheel starting
// from rest.
fn barely_clears(design: Design, reach: Reach) -> Bool {
  tip_seconds = (2.0 * design.tooth.tip_mm / design.wheel_acceleration()).sqrt()
  kept = (pi * min(tip_seconds / design.period(), 1.0)).cos()
  smaller = reach.narrowed(reach.swing() * (1.0 - 0.99 * kept))
  Side.all.any(side => smaller.spare_swing(design, side) <= 0.0)
}

type Runner {
  mechanism: Mechanism,
  tally: Tally,
  has_skipped: Bool = false,

  track: Track,
  is_filmed: Bool = true,

  // Both start again at each release.
  stall: Stall,
  since_release: Reach = no_reach,

  knocks: List<Micros> = [],
  last_rim_press: Micros? = none,
  last_holder: Side?,
  deepest_sink: F64 = 0.0,
}
  claim @deepest_sink <= @mechanism.design.tolerance_mm

// A point at which to leave off, though the clock would go on.
type Cutoff =
  | first_skip
  | ticks(Int)  // Once there have been this many in all.

// The simulation may use half of the tolerance. The track may stray by a fifth of it for each of
// the two parts, which leaves a tenth for rounding in the picture.
fn Runner.new(design: Design) -> Runner {
  mechanism = Mechanism(design)
  stray = design.tolerance_mm / 5.0
  allowance = Angles {
    wheel: stray / mechanism.parts.radius,
    anchor: stray / mechanism.parts.anchor_radius,
  }

  tally = Tally(design, mechanism.pose.wheel, mechanism.contacts)
  last_holder = contact.holder(mechanism.contacts)
  track = Track(mechanism.pose, allowance)
  Runner { tally, track, stall: Stall(mechanism), last_holder, mechanism }
}

// A runner that goes on from the same point, but adds nothing to its track.
fn Runner.unfilmed(self) -> Runner { Runner { ..self, is_filmed: false } }

// Whether the clock has stopped or its wheel has run away, and which.
fn Runner.breakdown(self) -> Ending? {
  design = @mechanism.design
  if @stall.has_stopped(design) { return :stopped }

  turn = @tally.ledger.releases.last_items(design.beats_per_turn())
  is_whole = turn.size == design.beats_per_turn()
  if is_whole and turn.all(release => release.is_skip) { :ran_away } else { none }
}

fn Runner.has_reached(self, cutoff: Cutoff?) -> Bool {
  match cutoff {
    none => false
    some(:first_skip) => @has_skipped
    some(:ticks(count)) => @tally.ticks.size >= count
  }
}

fn Runner.is_over(self, cutoff: Cutoff?) -> Bool {
  @breakdown() is not none or @has_reached(cutoff)
}

// While this is so, it's too soon to say whether the clock has stopped.
fn Runner.is_release_overdue(self) -> Bool {
  last = @tally.ledger.releases.last()?.time else 0
  @mechanism.time - seconds(last) > idle_seconds(@mechanism.design)
}

// Returns the reach of the catch over the round, which ends early if the clock breaks down or
// reaches the cutoff.
fn Runner.run_round(edit self, cutoff: Cutoff? = none) -> Reach {
  end = @mechanism.time + F64(@mechanism.design.wheel.teeth) * @mechanism.design.period()
  var reach = no_reach
  while (@mechanism.time < end or @is_release_overdue()) and not @is_over(cutoff) {
    @step()
    reach = reach.including(@mechanism.pose.anchor.to_degrees())
  }

  reach
}

fn Runner.step(edit self) {
  start = @mechanism.time
  step = @mechanism.advance()
  has_released = @count(step)
  if @is_filmed { @film(start, step, has_released) }
  @time_stall(step, has_released)
  @note_contacts(step)
}

// Returns whether the step released a tooth.
fn Runner.count(edit self, step: Step) -> Bool {
  earlier = @tally.ledger.releases.size
  @tally.observe(@mechanism.design, Sight {
    time: micros(@mechanism.time),
    wheel: @mechanism.pose.wheel,
    anchor: @mechanism.pose.anchor,
    anchor_speed: @mechanism.speed.anchor,
    pressed: step.pressed,
  })

  if @tally.ledger.releases[earlier..].any(release => release.is_skip) { @has_skipped = true }
  @tally.ledger.releases.size > earlier
}

fn Runner.film(edit self, start: F64, step: Step, has_released: Bool) {
  @track.add_span(Span {
    start: micros(start),
    phase: step.phase,
    side: step.pressed.first()?.side,
  })

  frame = Frame { seconds: @mechanism.time, pose: @mechanism.pose }
  if has_released {
    @track.add_exact_frame(frame)  // The tip has to be seen to pass just as the hand moves.
  } else {
    @track.add_frame(frame)
  }
}

fn Runner.time_stall(edit self, step: Step, has_released: Bool) {
  if has_released {
    @stall = Stall(@mechanism)
    @since_release = no_reach
  } else {
    @stall.observe(@mechanism, step.phase)
  }

  @since_release = @since_release.including(@mechanism.pose.anchor.to_degrees())
}

fn Runner.note_contacts(edit self, step: Step) {
  if step.is_knock { @knocks.push(micros(@mechanism.time)) }
  if step.pressed.any(found => found.tooth is none) { @last_rim_press = micros(@mechanism.time) }
  @last_holder = contact.holder(step.pressed) else @last_holder
  proof motion.stays_within_tolerance(@mechanism)
  @deepest_sink = max(@deepest_sink, contact.sink(@mechanism.contacts))
}

fn Runner.finish(self, ending: Ending, reach: Reach) -> Run {
  Run {
    design: @mechanism.design,
    ending,
    length: micros(@mechanism.time),
    ledger: @tally.ledger,
    ticks: @tally.ticks,
    knocks: @knocks,
    last_rim_press: @last_rim_press,
    last_holder: @last_holder,
    track: @track,
    reach: if ending == :stopped { @since_release } else { reach },
    deepest_sink: @deepest_sink,
  }
}

// The beats that the clock is judged by, which are those of the wheel's last turn.
pub fn Run.last_beats(self) -> List<Beat> {
  claim result.size == min(2 * @design.wheel.teeth, max(@ticks.size - 1, 0))
  claim every at, beat in result {
    beat.length
      == @ticks[@ticks.size - result.size + at].time
        - @ticks[@ticks.size - result.size + at - 1].time
  }

  beats.between(@ticks.last_items(@design.beats_per_turn() + 1))
}

// The landings that the clock is inspected on, which are those of the wheel's last turn.
pub fn Run.last_landings(self) -> [Tick] { @ticks.last_items(@design.beats_per_turn()) }

pub fn Run.limp(self) -> Limp? { beats.limp(@last_beats()) }

pub table Verdict | words: Str {
  even            | "ticks evenly"
  limps           | "limps"
  skips           | "skips"
  stops           | "stops"
}

pub fn Run.verdict(self) -> Verdict {
  claim (result == :stops) == (@ending == :stopped)
  claim (result == :even or result == :limps)
    == (@ending is :settled | :unsettled
      and every release in @ledger.releases { not release.is_skip })
  claim if result == :even { @limp() is some(limp) and limp.is_even() }
  claim if result == :even {
    @last_beats().size >= 2 and beats.are_within(@last_beats(), 100)
  }

  claim if result == :limps and @limp() is some(limp) { not limp.is_even() }

  if @ending == :stopped { return :stops }
  if @ending == :ran_away or @ledger.releases.any(release => release.is_skip) { return :skips }
  if @limp() is some(limp) and limp.is_even() { :even } else { :limps }
}
