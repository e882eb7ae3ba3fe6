// Works out what the contacts do to the speeds during one short step. Nothing bounces, and friction
// follows Coulomb's law. Only two things move, so we can try each way that they might touch, which
// stays exact although the pendulum has thousands of times the wheel's inertia.
import ./contact { Angles, Contact }

pub data Collision {
  contacts: [Contact],
  free_speed: Angles,  // What the speeds would be if nothing touched.
  inertia: Angles,
  friction: F64,
  seconds: F64,
}

pub data Response { speed: Angles, pressed: List<Contact> }

pub fn Collision.resolve(self) -> Response {
  if @allows(@free_speed) { return Response { speed: @free_speed, pressed: [] } }

  for contact in @contacts {
    for direction in [1.0, -1.0] {
      if @slide(contact, direction) is some(speed) { return Response { speed, pressed: [contact] } }
    }
  }

  for at, first in @contacts {
    for second in @contacts[at + 1..] {
      if @slide_on_both(first, second) is some(speed) {
        return Response { speed, pressed: [first, second] }
      }
    }
  }

  // Nothing can slide, and a contact that sticks leaves neither part free to turn.
  Response {
    speed: Angles { wheel: 0.0, anchor: 0.0 },
    pressed: @contacts.filter(contact => not @keeps_open(contact, @free_speed)),
  }
}

// A gap may close by the end of the step, but no faster.
fn Collision.least_rate(self, contact: Contact) -> F64 { -max(contact.gap, 0.0) / @seconds }

// In millimeters a second. It only has to cover rounding.
const rate_slack = 1e-7

fn Collision.keeps_open(self, contact: Contact, speed: Angles) -> Bool {
  contact.opening.dot(speed) >= @least_rate(contact) - rate_slack
}

fn Collision.allows(self, speed: Angles) -> Bool {
  @contacts.all(contact => @keeps_open(contact, speed))
}

// The torques from a unit of pressure on a contact that slides in this direction.
fn Collision.torques(self, contact: Contact, direction: F64) -> Angles {
  contact.opening - contact.sliding * (@friction * direction)
}

fn Collision.slide(self, contact: Contact, direction: F64) -> Angles? {
  torques = @torques(contact, direction)
  change = Angles {
    wheel: torques.wheel / @inertia.wheel,
    anchor: torques.anchor / @inertia.anchor,
  }

  shortfall = @least_rate(contact) - contact.opening.dot(@free_speed)
  gain = contact.opening.dot(change)
  if shortfall <= 0.0 or gain <= 0.0 { return none }

  speed = @free_speed + change * (shortfall / gain)
  if contact.sliding.dot(speed) * direction >= 0.0 and @allows(speed) { speed } else { none }
}

// Two closing gaps settle both speeds. That's the answer if it takes a push at each, and no pull.
fn Collision.slide_on_both(self, first: Contact, second: Contact) -> Angles? {
  (wheel, anchor) = try solve(
    (first.opening.wheel, second.opening.wheel),
    (first.opening.anchor, second.opening.anchor),
    (@least_rate(first), @least_rate(second)),
  )
  speed = Angles { wheel, anchor }
  a = @torques(first, first.sliding.dot(speed).sign())
  b = @torques(second, second.sliding.dot(speed).sign())
  change = speed - @free_speed
  (first_push, second_push) = try solve(
    (a.wheel, a.anchor),
    (b.wheel, b.anchor),
    (change.wheel * @inertia.wheel, change.anchor * @inertia.anchor),
  )
  if first_push >= 0.0 and second_push >= 0.0 and @allows(speed) { speed } else { none }
}

// Finds how much of `a` and of `b` add up to `total`, unless they're parallel.
fn solve(a: (F64, F64), b: (F64, F64), total: (F64, F64)) -> (F64, F64)? {
  determinant = a.0 * b.1 - a.1 * b.0
  if determinant.abs() < 1e-12 { return none }
  ((total.0 * b.1 - total.1 * b.0) / determinant, (a.0 * total.1 - a.1 * total.0) / determinant)
}
