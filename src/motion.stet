// Moves the wheel and the pendulum through time. Units are millimeters, grams and seconds.
import math { tau }
import ./contact { Angles, Contact }
import ./design { Design, Side }
import ./impact { Collision }
import ./parts { Parts, release_angle }

pub table Phase | label: Str {
  locked        | "locked"
  pushing       | "pushing"
  dropping      | "dropping free"
}

pub table Trouble | message: LogLine {
  no_room         | "at the pendulum's starting swing, the catch doesn't fit between the teeth"
  too_deep        | "the simulation couldn't keep the teeth out of the catch, so it has no answer"
}

pub Trouble is Shown {
  fn text(self) -> LogLine { @message }
}

// What the simulation may use of the tolerance. The rest is for the picture, which takes shortcuts
// between poses.
pub fn sink_limit(design: Design) -> F64 { design.tolerance_mm / 2.0 }

pub type Mechanism {
  pub readonly design: Design,
  pub readonly parts: Parts,
  pub readonly time: F64,
  pub readonly pose: Angles,
  pub readonly speed: Angles,
  pub readonly contacts: List<Contact>,
  inertia: Angles,
  last_step: F64 = 0.0,
  phase: Phase = :dropping,

  // No corner moves further than this in a step, so none can reach an edge that isn't a contact.
  stride: F64,
}
  claim identical(@parts, Parts(@design))
  claim @pose.is_finite() and @stride >= 0.0
  claim identical(@contacts, contact.find(@parts, @pose, @stride))
  claim contact.sink(@contacts) <= sink_limit(@design)

// Whatever the limit is, no corner is further into the other part than the student was told.
pub proof fn stays_within_tolerance(mechanism: Mechanism) {
  claim contact.sink(mechanism.contacts) <= mechanism.design.tolerance_mm
  claim every found in mechanism.contacts { found.gap >= -mechanism.design.tolerance_mm }
}

// What happened in one step. A knock is a blow that takes most of the pendulum's speed.
pub data Step { phase: Phase, pressed: List<Contact>, is_knock: Bool }

// The pendulum starts at rest, pulled to the side that dips the entry face among the teeth.
fn starting_anchor(design: Design) -> F64 {
  (design.anchor.tilt_degrees - design.pendulum.start_degrees).to_radians()
}

// The wheel's angle when the first tooth is about to meet whichever face starts deeper.
fn starting_wheel(design: Design) -> F64 {
  turned = starting_anchor(design).to_degrees()
  is_entry = design.anchor.entry.depth_degrees - turned >= design.anchor.exit.depth_degrees + turned
  side: Side = if is_entry { :entry } else { :exit }
  release_angle(design, side, 0) - design.face(side).width_mm / design.wheel.radius_mm
}

// The wheel starts at rest against the catch, as it would be while someone holds the pendulum.
pub fn Mechanism.new(design: Design) -> Mechanism {
  require design.flaw() is none

  claim if succeeds { identical(result.design, design) }

  parts = Parts(design)
  stride = min(design.wheel.radius_mm / 2000.0, design.tooth.tip_mm / 2.0)
  fitted = fit(design, parts) else fail Trouble.no_room
  pose = take_up_slack(design, parts, fitted, stride) else fitted
  contacts = contact.find(parts, pose, stride)
  if not (contact.sink(contacts) <= sink_limit(design)) { fail Trouble.too_deep }

  inertia = Angles {
    wheel: design.wheel.inertia_grams * design.wheel.radius_mm.powi(2),
    anchor: design.pendulum.bob_grams * design.pendulum.length_mm.powi(2),
  }

  speed = Angles { wheel: 0.0, anchor: 0.0 }
  Mechanism { design, parts, time: 0.0, pose, speed, contacts, inertia, stride }
}

// Turns the wheel back from `starting_wheel` as far as it takes to make room for the catch.
fn fit(design: Design, parts: Parts) -> Angles? {
  for backed in 1..200 {
    pose = Angles {
      wheel: starting_wheel(design) - design.pitch() * F64(backed) / 200.0,
      anchor: starting_anchor(design),
    }

    if contact.is_clear(parts, pose) { return pose }
  }

  none
}

// Turns the wheel on until it touches the catch. Returns none if the catch is out of its way.
fn take_up_slack(design: Design, parts: Parts, from: Angles, stride: F64) -> Angles? {
  var pose = from
  while pose.wheel < from.wheel + design.pitch() {
    ahead = contact.find(parts, pose, stride).filter(found => found.opening.wheel < 0.0)
    room = ahead.map(found => found.gap).min() else stride
    if room < stride * 1e-4 { return pose }
    pose.wheel += room / parts.radius
  }

  none
}

// The pendulum's angle from straight down.
pub fn Mechanism.swing(self) -> F64 { @pose.anchor - @design.anchor.tilt_degrees.to_radians() }

const steps_per_period = 1000.0
const max_halvings = 40

// Takes one step, which is halved until it's short enough and leaves the teeth out of the catch.
pub fn Mechanism.advance(edit self) -> Step {
  claim identical(@design, old @design)

  acceleration = @acceleration()
  relief = @relief()
  obstacles = @contacts.filter(found => found.can_press)
  longest = min(@design.period() / steps_per_period, 0.8 * @stride / @travel(@speed))
  for halvings in 0..max_halvings {
    share = (0.5).powi(halvings)
    seconds = longest * share

    // The pendulum's speed belongs to the middle of its step. Otherwise, steps of changing length
    // would drain as much from it as the air does. The wheel's mustn't: one that has just been let
    // go would be paid for half of the long step in which it was held, and a light one would fly
    // off.
    free_speed = @speed + Angles {
      wheel: acceleration.wheel * seconds,
      anchor: acceleration.anchor * ((@last_step + seconds) / 2.0),
    }

    response = Collision {
      contacts: obstacles,
      free_speed,
      inertia: @inertia,
      friction: @design.friction,
      seconds,
    }.resolve()

    move = response.speed * seconds + relief * share
    if not (@travel(move) <= @stride) { continue }

    // Only parts that touch may press, or a corner that was going to miss would count as a hit.
    if response.pressed.any(found => found.gap > @stride / 100.0) { continue }

    pose = @pose + move
    contacts = contact.find(@parts, pose, @stride)
    if contact.sink(contacts) <= sink_limit(@design) {
      @phase = phase_of(response.pressed, response.speed, @phase)
      step = Step { phase: @phase, pressed: response.pressed, is_knock: @is_knock(response.speed) }

      @speed = @pay_for(relief * share, acceleration, response.speed)
      @time += seconds
      @last_step = seconds
      @pose = pose
      @contacts = contacts
      return step
    }
  }

  fail Trouble.too_deep
}

// What the drive, gravity and the air would do if nothing touched.
fn Mechanism.acceleration(self) -> Angles {
  frequency = tau / @design.period()
  Angles {
    wheel: @design.drive_newtons * 1e6 * @parts.radius / @inertia.wheel,
    anchor: -frequency * (frequency * @swing().sin() + @speed.anchor / @design.pendulum.quality),
  }
}

// Steps are straight and the parts move in circles, so they creep into each other. This is the
// least move that undoes that. It's kept out of the speeds, where it would add energy.
fn Mechanism.relief(self) -> Angles {
  if @contacts.min_by(found => found.gap) is some(deepest) and deepest.gap < 0.0 {
    deepest.opening * (-deepest.gap / deepest.opening.dot(deepest.opening))
  } else {
    Angles { wheel: 0.0, anchor: 0.0 }
  }
}

// Relief may wind the drive back or lift the bob. This slows both parts by as much energy as that
// takes, or a strong drive could keep a light pendulum going without turning the wheel.
fn Mechanism.pay_for(self, relief: Angles, acceleration: Angles, speed: Angles) -> Angles {
  cost = -@weighted_dot(acceleration, relief)
  if cost <= 0.0 { return speed }
  speed * max(0.0, 1.0 - cost / (@weighted_dot(speed, speed) / 2.0)).sqrt()
}

fn Mechanism.weighted_dot(self, a: Angles, b: Angles) -> F64 {
  @inertia.wheel * a.wheel * b.wheel + @inertia.anchor * a.anchor * b.anchor
}

// The most that this move shifts a point of the catch against a point of the wheel.
fn Mechanism.travel(self, move: Angles) -> F64 {
  move.wheel.abs() * @parts.radius + move.anchor.abs() * @parts.anchor_radius
}

// A pendulum that's about to turn around is so slow that friction can stop it, which is no knock.
// So the speed that it loses has to be enough for a swing of a fifth of a degree.
fn Mechanism.is_knock(self, new_speed: Angles) -> Bool {
  lost = (@speed.anchor - new_speed.anchor) * @speed.anchor.sign()
  lost > @speed.anchor.abs() / 2.0 and lost > (0.2).to_radians() * tau / @design.period()
}

// A face that's within about 3 degrees of dead only holds the tooth. The slope wavers along each of
// a face's flats, so it takes less to go on pushing than to start, or the label would flicker.
fn least_pushing_slope(previous: Phase) -> F64 {
  if previous == :pushing { 0.035 } else { 0.06 }
}

// A tooth is pushing if it presses the catch the way that the pendulum is going. One that's being
// forced back is still locked.
fn phase_of(pressed: [Contact], speed: Angles, previous: Phase) -> Phase {
  claim (result == :dropping) == pressed.is_empty()

  if pressed.is_empty() { return :dropping }
  is_pushing = pressed.any(found => {
    reach = found.opening.anchor.hypot(found.sliding.anchor)
    found.opening.anchor * speed.anchor.sign() > least_pushing_slope(previous) * reach
  })

  if is_pushing { :pushing } else { :locked }
}
