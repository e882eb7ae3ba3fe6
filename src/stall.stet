// Times how long the wheel has been getting nowhere, to tell when the clock has stopped.
import ./contact
import ./design { Design }
import ./motion { Mechanism, Phase }

pub type Stall {
  still_seconds: F64 = 0.0,
  wedged_seconds: F64 = 0.0,  // While the wheel only seemed to be under way.

  // At the start of the step.
  time: F64,
  wheel: F64,
  sink: F64,
}

// Starts timing from now.
pub fn Stall.new(mechanism: Mechanism) -> Stall {
  Stall {
    time: mechanism.time,
    wheel: mechanism.pose.wheel,
    sink: contact.sink(mechanism.contacts),
  }
}

// Adds the step that the mechanism has just taken.
pub fn Stall.observe(edit self, mechanism: Mechanism, phase: Phase) {
  duration = mechanism.time - @time
  if not is_wheel_under_way(mechanism, phase) {
    @still_seconds += duration
  } else if is_wedged(mechanism.design, @sink, mechanism.pose.wheel - @wheel, duration) {
    @wedged_seconds += duration
  }

  @time = mechanism.time
  @wheel = mechanism.pose.wheel
  @sink = contact.sink(mechanism.contacts)
}

pub fn Stall.has_stopped(self, design: Design) -> Bool {
  max(@still_seconds, @wedged_seconds) > idle_seconds(design)
}

// A wheel that's held gives the pendulum nothing, so a swing that's too short only gets shorter.
pub fn idle_seconds(design: Design) -> F64 { 3.0 * design.period() }

// A wheel that would take all of the idle time to go this far is as good as still.
const least_headway_mm = 0.0001

// A heavy wheel may take many periods to drop onto a face, or to push one aside. A free one is
// judged by its drive and not its speed, since it may have been knocked backward.
fn is_wheel_under_way(mechanism: Mechanism, phase: Phase) -> Bool {
  design = mechanism.design
  idle = idle_seconds(design)
  headway_mm = if phase == :dropping {
    design.wheel_acceleration() * idle * idle / 2.0
  } else {
    mechanism.speed.wheel * design.wheel.radius_mm * idle
  }

  headway_mm > least_headway_mm
}

// A wheel that has sunk into the catch is moved back out at each step. That can hold it still for
// good, though nothing presses on it, so it's judged by how far it really got.
fn is_wedged(design: Design, sink: F64, turned: F64, duration: F64) -> Bool {
  sink > 0.0
    and turned * design.wheel.radius_mm * idle_seconds(design) <= least_headway_mm * duration
}
