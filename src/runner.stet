// Steps a clock along, and records what it does.
import ./contact { Angles }
import ./design { Design, Side }
import ./motion { Mechanism, Step }
import ./reach { Reach, no_reach }
import ./run { Ending, Run }
import ./stall { Stall, idle_seconds }
import ./tally { Ledger, Sight, Tally }
import ./timing { Micros, micros, seconds }
import ./track { Frame, Span, Track }

pub type Runner {
  pub readonly mechanism: Mechanism,
  pub readonly tally: Tally,
  has_skipped: Bool = false,

  track: Track,
  is_filmed: Bool = true,

  // Both start again at each release.
  stall: Stall,
  since_release: Reach = no_reach,

  knocks: List<Micros> = [],
  last_rim_press: Micros? = none,
  last_holder: Side?,
  deepest_sink: F64 = 0.0,
}
  claim @deepest_sink <= @mechanism.design.tolerance_mm

// A point at which to leave off, though the clock would go on.
pub type Cutoff =
  | first_skip
  | ticks(Int)  // Once there have been this many in all.

// The simulation may use half of the tolerance. The track may stray by a fifth of it for each of
// the two parts, which leaves a tenth for rounding in the picture.
pub fn Runner.new(design: Design) -> Runner {
  mechanism = Mechanism(design)
  stray = design.tolerance_mm / 5.0
  allowance = Angles {
    wheel: stray / mechanism.parts.radius,
    anchor: stray / mechanism.parts.anchor_radius,
  }

  tally = Tally(design, mechanism.pose.wheel, mechanism.contacts)
  last_holder = contact.holder(mechanism.contacts)
  track = Track(mechanism.pose, allowance)
  Runner { tally, track, stall: Stall(mechanism), last_holder, mechanism }
}

// A runner that goes on from the same point, but adds nothing to its track.
pub fn Runner.unfilmed(self) -> Runner { Runner { ..self, is_filmed: false } }

// Whether the clock has stopped or its wheel has run away, and which.
pub fn Runner.breakdown(self) -> Ending? {
  if @stall.has_stopped(@mechanism.design) { return :stopped }
  if has_run_away(@mechanism.design, @tally.ledger) { :ran_away } else { none }
}

// Whether every tooth has skipped for a whole turn of the wheel.
fn has_run_away(design: Design, ledger: Ledger) -> Bool {
  turn = ledger.releases.last_items(design.beats_per_turn())
  turn.size == design.beats_per_turn() and turn.all(release => release.is_skip)
}

pub fn Runner.has_reached(self, cutoff: Cutoff?) -> Bool {
  match cutoff {
    none => false
    some(:first_skip) => @has_skipped
    some(:ticks(count)) => @tally.ticks.size >= count
  }
}

pub fn Runner.is_over(self, cutoff: Cutoff?) -> Bool {
  @breakdown() is not none or @has_reached(cutoff)
}

// While this is so, it's too soon to say whether the clock has stopped.
fn Runner.is_release_overdue(self) -> Bool {
  last = @tally.ledger.releases.last()?.time else 0
  @mechanism.time - seconds(last) > idle_seconds(@mechanism.design)
}

// A round is about as long as a turn of the wheel, so that every tooth has its part in it. It ends
// early if the clock breaks down or reaches the cutoff. Returns the catch's reach in that time.
pub fn Runner.run_round(edit self, cutoff: Cutoff? = none) -> Reach {
  end = @mechanism.time + F64(@mechanism.design.wheel.teeth) * @mechanism.design.period()
  var reach = no_reach
  while (@mechanism.time < end or @is_release_overdue()) and not @is_over(cutoff) {
    @step()
    reach = reach.including(@mechanism.pose.anchor.to_degrees())
  }

  reach
}

pub fn Runner.step(edit self) {
  start = @mechanism.time
  step = @mechanism.advance()
  has_released = @count(step)
  if @is_filmed { @film(start, step, has_released) }
  @time_stall(step, has_released)
  @note_contacts(step)
}

// Returns whether the step released a tooth.
fn Runner.count(edit self, step: Step) -> Bool {
  earlier = @tally.ledger.releases.size
  @tally.observe(@mechanism.design, Sight {
    time: micros(@mechanism.time),
    wheel: @mechanism.pose.wheel,
    anchor: @mechanism.pose.anchor,
    anchor_speed: @mechanism.speed.anchor,
    pressed: step.pressed,
  })

  if @tally.ledger.releases[earlier..].any(release => release.is_skip) { @has_skipped = true }
  @tally.ledger.releases.size > earlier
}

fn Runner.film(edit self, start: F64, step: Step, has_released: Bool) {
  @track.add_span(Span {
    start: micros(start),
    phase: step.phase,
    side: step.pressed.first()?.side,
  })

  frame = Frame { seconds: @mechanism.time, pose: @mechanism.pose }
  if has_released {
    @track.add_exact_frame(frame)  // The tip has to be seen to pass just as the hand moves.
  } else {
    @track.add_frame(frame)
  }
}

fn Runner.time_stall(edit self, step: Step, has_released: Bool) {
  if has_released {
    @stall = Stall(@mechanism)
    @since_release = no_reach
  } else {
    @stall.observe(@mechanism, step.phase)
  }

  @since_release = @since_release.including(@mechanism.pose.anchor.to_degrees())
}

fn Runner.note_contacts(edit self, step: Step) {
  if step.is_knock { @knocks.push(micros(@mechanism.time)) }
  if step.pressed.any(found => found.tooth is none) { @last_rim_press = micros(@mechanism.time) }
  @last_holder = contact.holder(step.pressed) else @last_holder
  proof motion.stays_within_tolerance(@mechanism)
  @deepest_sink = max(@deepest_sink, contact.sink(@mechanism.contacts))
}

pub fn Runner.finish(self, ending: Ending, reach: Reach) -> Run {
  Run {
    design: @mechanism.design,
    ending,
    length: micros(@mechanism.time),
    ledger: @tally.ledger,
    ticks: @tally.ticks,
    knocks: @knocks,
    last_rim_press: @last_rim_press,
    last_holder: @last_holder,
    track: @track,
    reach: if ending == :stopped { @since_release } else { reach },
    deepest_sink: @deepest_sink,
  }
}
