// Runs a clock for as long as it takes to tell how it will go on.
import math { pi }
import ./beats { Beat, Limp }
import ./contact { Angles }
import ./design { Design, Side }
import ./inspection
import ./motion { Mechanism, Phase, Step }
import ./reach { Reach, no_reach }
import ./tally { Ledger, Sight, Tally, Tick }
import ./timing { Micros, micros, seconds }
import ./track { Frame, Span, Track }

pub type Ending = settled | unsettled | stopped | ran_away

pub data Run {
  design: Design,
  ending: Ending,
  length: Micros,
  ledger: Ledger,
  ticks: List<Tick>,
  knocks: List<Micros>,
  last_rim_press: Micros?,  // When the catch last pressed on the wheel's rim, however gently.
  last_holder: Side?,       // The face that last held the wheel.
  track: Track,
  reach: Reach,  // In the last round, or if the clock stopped, since its last release.
  deepest_sink: F64,
}

pub fn simulate(design: Design) -> Run {
  require design.flaw() is none

  claim if succeeds { identical(result.design, design) }
  claim if succeeds { result.deepest_sink <= design.tolerance_mm }

  var watch = Watch(design)
  run = watch.run_until_settled()
  if not run.needs_watching() { return run }

  // Most clocks come through, so the watch isn't filmed unless there's something to report.
  var scout = Watch { ..watch, is_trial: true }
  ahead = scout.run_on(run, none)
  if ahead.verdict() is :stops | :skips { return watch.run_on(run, none) }

  // The first pair in the watch begins with the last beat before it.
  from = run.ticks.size - 2
  pair = beats.first_uneven(beats.between(ahead.ticks[from..])) else return run
  watch.run_on(run, from + pair + 3)
}

// Whether it ticks evenly, but with so little to spare that the least change could upset it.
pub fn Run.needs_watching(self) -> Bool {
  @verdict() == :even
    and (barely_clears(@design, @reach) or not inspection.has_at_least(self, lock: 0.2, swing: 0.5))
}

// Runs a clock only until its swing settles or a tooth skips, and leaves its track empty. One whose
// pendulum rattles can take minutes and gigabytes to film to the end.
pub fn trial(design: Design) -> Run {
  require design.flaw() is none

  var watch = Watch(design)
  watch.is_trial = true
  watch.run_until_settled()
}

// The clock is watched in rounds, each about as long as a turn of the wheel, so that every tooth
// has its part in each. The air alone takes a swing to its final size with a time constant of Q /
// pi periods, so 3 Q periods are ample for one that's ever going to settle.
fn max_rounds(design: Design) -> Int {
  3 + (3.0 * design.pendulum.quality).to_int_clamped() / design.wheel.teeth
}

fn Watch.run_until_settled(edit self) -> Run {
  var previous = @run_round()
  for _ in 0..max_rounds(@mechanism.design) {
    if @breakdown is not none { break }
    reach = @run_round()
    if @breakdown is none and has_settled(@mechanism.design, previous, reach) {
      return @finish(:settled, reach)
    }

    previous = reach
  }

  @finish(@breakdown else :unsettled, previous)
}

// Carries on from the end of `run` for 3 Q periods, or until there have been `max_ticks` in all. A
// round that's cut short by that says nothing about the swing.
fn Watch.run_on(edit self, run: Run, max_ticks: Int?) -> Run {
  var ending = run.ending, previous = run.reach
  for _ in 0..max_rounds(@mechanism.design) {
    reach = @run_round(max_ticks)
    if @breakdown is some(cause) { return @finish(cause, reach) }
    if @has_ticked(max_ticks) { break }
    ending = if has_settled(@mechanism.design, previous, reach) { :settled } else { :unsettled }
    previous = reach
  }

  @finish(ending, previous)
}

fn Watch.has_ticked(self, times: Int?) -> Bool {
  times is some(count) and @tally.ticks.size >= count
}

// Whether the change that's still to come is under 0.5% of the swing, and too little to decide
// whether the faces let go.
fn has_settled(design: Design, previous: Reach, latest: Reach) -> Bool {
  share_per_round = 1.0 - (-pi * F64(design.wheel.teeth) / design.pendulum.quality).exp()
  to_come = (latest.swing() - previous.swing()).abs() / share_per_round
  to_come <= 0.005 * latest.swing()
    and Side.all.all(side => to_come <= latest.spare_swing(design, side).abs() / 2.0)
}

// A face has to stay clear while the whole tip of a tooth gets by, or it comes down on that tip.
// This is whether a swing that's 1% smaller might not give it the time, with the wheel starting
// from rest.
fn barely_clears(design: Design, reach: Reach) -> Bool {
  tip_seconds = (2.0 * design.tooth.tip_mm / wheel_acceleration(design)).sqrt()
  kept = (pi * min(tip_seconds / design.period(), 1.0)).cos()
  smaller = reach.narrowed(reach.swing() * (1.0 - 0.99 * kept))
  Side.all.any(side => smaller.spare_swing(design, side) <= 0.0)
}

// Of a free wheel's tips, in millimeters per second squared.
fn wheel_acceleration(design: Design) -> F64 {
  design.drive_newtons * 1e6 / design.wheel.inertia_grams
}

type Watch {
  mechanism: Mechanism,
  tally: Tally,
  track: Track,
  knocks: List<Micros> = [],
  last_rim_press: Micros? = none,
  last_holder: Side?,
  deepest_sink: F64 = 0.0,
  since_release: Reach = no_reach,
  stalled_seconds: F64 = 0.0,  // Since the last release.
  wedged_seconds: F64 = 0.0,   // The same, for a wheel that only seemed to be under way.
  breakdown: Ending? = none,
  is_trial: Bool = false,
}
  claim @deepest_sink <= @mechanism.design.tolerance_mm

// The simulation may use half of the tolerance. The track may stray by a fifth of it for each of
// the two parts, which leaves a tenth for rounding in the picture.
fn Watch.new(design: Design) -> Watch {
  mechanism = Mechanism(design)
  stray = design.tolerance_mm / 5.0
  allowance = Angles {
    wheel: stray / mechanism.parts.radius,
    anchor: stray / mechanism.parts.anchor_radius,
  }

  tally = Tally(design, mechanism.pose.wheel, mechanism.contacts)
  last_holder = contact.holder(mechanism.contacts)
  Watch { tally, track: Track(mechanism.pose, allowance), last_holder, mechanism }
}

// A wheel that's held gives the pendulum nothing, so a swing that's too short only gets shorter.
fn idle_seconds(design: Design) -> F64 { 3.0 * design.period() }

// A wheel that would take all of the idle time to go this far is as good as still.
const least_headway_mm = 0.0001

// A heavy wheel may take many periods to drop onto a face, or to push one aside. A free one is
// judged by its drive and not its speed, since it may have been knocked backward.
fn is_wheel_under_way(mechanism: Mechanism, phase: Phase) -> Bool {
  design = mechanism.design
  idle = idle_seconds(design)
  headway_mm = if phase == :dropping {
    wheel_acceleration(design) * idle * idle / 2.0
  } else {
    mechanism.speed.wheel * design.wheel.radius_mm * idle
  }

  headway_mm > least_headway_mm
}

// A wheel that has sunk into the catch is moved back out at each step. That can hold it still for
// good, though nothing presses on it, so it's judged by how far it really got.
fn is_wedged(design: Design, sink: F64, turned: F64, duration: F64) -> Bool {
  sink > 0.0
    and turned * design.wheel.radius_mm * idle_seconds(design) <= least_headway_mm * duration
}

// While this is so, it's too soon to say whether the clock has stopped.
fn Watch.is_release_overdue(self) -> Bool {
  last = @tally.ledger.releases.last()?.time else 0
  @mechanism.time - seconds(last) > idle_seconds(@mechanism.design)
}

// Returns the reach of the catch over the round, which ends early if the clock breaks down or
// has ticked `max_ticks` times.
fn Watch.run_round(edit self, max_ticks: Int? = none) -> Reach {
  end = @mechanism.time + F64(@mechanism.design.wheel.teeth) * @mechanism.design.period()
  var reach = no_reach
  while (@mechanism.time < end or @is_release_overdue()) and @breakdown is none {
    if @has_ticked(max_ticks) { break }
    @step()
    reach = reach.including(@mechanism.pose.anchor.to_degrees())
  }

  reach
}

fn Watch.step(edit self) {
  (start, wheel, sink) = (@mechanism.time, @mechanism.pose.wheel, contact.sink(@mechanism.contacts))
  step = @mechanism.advance()
  duration = @mechanism.time - start
  if not is_wheel_under_way(@mechanism, step.phase) {
    @stalled_seconds += duration
  } else if is_wedged(@mechanism.design, sink, @mechanism.pose.wheel - wheel, duration) {
    @wedged_seconds += duration
  }

  time = micros(@mechanism.time)
  released = @tally.ledger.releases.size
  @tally.observe(@mechanism.design, Sight {
    time,
    wheel: @mechanism.pose.wheel,
    anchor: @mechanism.pose.anchor,
    anchor_speed: @mechanism.speed.anchor,
    pressed: step.pressed,
  })

  has_released = @tally.ledger.releases.size > released
  if not @is_trial { @film(start, step, has_released) }
  if has_released {
    @since_release = no_reach
    @stalled_seconds = 0.0
    @wedged_seconds = 0.0
  }

  @since_release = @since_release.including(@mechanism.pose.anchor.to_degrees())
  if step.is_knock { @knocks.push(time) }
  if step.pressed.any(found => found.tooth is none) { @last_rim_press = time }
  @last_holder = contact.holder(step.pressed) else @last_holder
  proof motion.stays_within_tolerance(@mechanism)
  @deepest_sink = max(@deepest_sink, contact.sink(@mechanism.contacts))
  @breakdown = breakdown(@mechanism.design, @tally.ledger, max(@stalled_seconds, @wedged_seconds))
  if @is_trial and @tally.ledger.releases[released..].any(release => release.is_skip) {
    @breakdown = :unsettled
  }
}

fn Watch.film(edit self, start: F64, step: Step, has_released: Bool) {
  @track.add_span(Span {
    start: micros(start),
    phase: step.phase,
    side: step.pressed.first()?.side,
  })

  frame = Frame { seconds: @mechanism.time, pose: @mechanism.pose }
  if has_released {
    @track.add_exact_frame(frame)  // The tip has to be seen to pass just as the hand moves.
  } else {
    @track.add_frame(frame)
  }
}

fn breakdown(design: Design, ledger: Ledger, stalled_seconds: F64) -> Ending? {
  if stalled_seconds > idle_seconds(design) { return :stopped }

  turn = ledger.releases.last_items(design.beats_per_turn())
  is_whole = turn.size == design.beats_per_turn()
  if is_whole and turn.all(release => release.is_skip) { :ran_away } else { none }
}

fn Watch.finish(self, ending: Ending, reach: Reach) -> Run {
  Run {
    design: @mechanism.design,
    ending,
    length: micros(@mechanism.time),
    ledger: @tally.ledger,
    ticks: @tally.ticks,
    knocks: @knocks,
    last_rim_press: @last_rim_press,
    last_holder: @last_holder,
    track: @track,
    reach: if ending == :stopped { @since_release } else { reach },
    deepest_sink: @deepest_sink,
  }
}

// The beats that the clock is judged by, which are those of the wheel's last turn.
pub fn Run.last_beats(self) -> List<Beat> {
  claim result.size == min(2 * @design.wheel.teeth, max(@ticks.size - 1, 0))
  claim every at, beat in result {
    beat.length
      == @ticks[@ticks.size - result.size + at].time
        - @ticks[@ticks.size - result.size + at - 1].time
  }

  beats.between(@ticks.last_items(@design.beats_per_turn() + 1))
}

// The landings that the clock is inspected on, which are those of the wheel's last turn.
pub fn Run.last_landings(self) -> [Tick] { @ticks.last_items(@design.beats_per_turn()) }

pub fn Run.limp(self) -> Limp? { beats.limp(@last_beats()) }

pub table Verdict | words: Str {
  even            | "ticks evenly"
  limps           | "limps"
  skips           | "skips"
  stops           | "stops"
}

pub fn Run.verdict(self) -> Verdict {
  claim (result == :stops) == (@ending == :stopped)
  claim (result == :even or result == :limps)
    == (@ending is :settled | :unsettled
      and every release in @ledger.releases { not release.is_skip })
  claim if result == :even { @limp() is some(limp) and limp.is_even() }
  claim if result == :even {
    @last_beats().size >= 2 and beats.are_within(@last_beats(), 100)
  }

  claim if result == :limps and @limp() is some(limp) { not limp.is_even() }

  if @ending == :stopped { return :stops }
  if @ending == :ran_away or @ledger.releases.any(release => release.is_skip) { return :skips }
  if @limp() is some(limp) and limp.is_even() { :even } else { :limps }
}
