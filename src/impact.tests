// A contact between parts with arms of 1 mm, whose surface is `degrees` from a dead locking part.
fn sloped(degrees: F64, gap: F64) -> Contact {
  (cos, sin) = (degrees.to_radians().cos(), degrees.to_radians().sin())
  Contact {
    side: :entry,
    tooth: 0,
    gap,
    opening: Angles { wheel: -cos, anchor: sin },
    sliding: Angles { wheel: sin, anchor: cos },
    can_press: true,
  }
}

const inertia = Angles { wheel: 1.0, anchor: 1000.0 }

fn respond(contacts: [Contact], wheel: F64, anchor: F64, friction: F64) -> Response {
  Collision {
    contacts,
    free_speed: Angles { wheel, anchor },
    inertia,
    friction,
    seconds: 0.001,
  }.resolve()
}

fn Response.has_speed(self, wheel: F64, anchor: F64) -> Bool {
  @speed.wheel.is_near(wheel, 1e-9) and @speed.anchor.is_near(anchor, 1e-9)
}

test "a tooth falls freely until it would cross the gap" {
  expect respond([sloped(0.0, 0.01)], 5.0, 1.0, 0.0).pressed.is_empty()
  expect respond([sloped(0.0, 0.01)], 50.0, 1.0, 0.0).has_speed(10.0, 1.0)
}

test "a dead face stops the wheel, and takes only friction from the pendulum" {
  expect respond([sloped(0.0, 0.0)], 50.0, 1.0, 0.0).has_speed(0.0, 1.0)
  expect respond([sloped(0.0, 0.0)], 50.0, 1.0, 0.2).has_speed(0.0, 0.99)
  expect respond([sloped(0.0, 0.0)], 50.0, -1.0, 0.2).has_speed(0.0, -0.99)
  expect respond([sloped(0.0, 0.0)], 50.0, 0.005, 0.2).has_speed(0.0, 0.0)
}

test "a slanted face shares the wheel's momentum with the pendulum" {
  expect respond([sloped(45.0, 0.0)], 1001.0, 0.0, 0.0).has_speed(1.0, 1.0)
}

test "a pallet that comes down on a tooth's top pushes it aside, unless friction holds it" {
  expect respond([sloped(80.0, 0.0)], 0.0, -1.0, 0.1).speed.anchor < -0.9
  expect respond([sloped(80.0, 0.0)], 0.0, -1.0, 0.3).has_speed(0.0, 0.0)
}

test "a pallet that wedges between two teeth moves until both gaps have closed" {
  response = respond([sloped(30.0, 0.0002), sloped(150.0, 0.0002)], 0.0, -1.0, 0.1)
  expect response.has_speed(0.0, -0.4) and response.pressed.size == 2
}

test "contacts never add energy, and no gap closes past zero" (
  touches: List<(u8, u8)>,
  wheel: i8,
  anchor: i8,
  friction: u8,
) {
  contacts = touches.map(((slope, gap)) => sloped(F64(slope) * 1.41, F64(gap) / 10_000.0))
  speed = respond(contacts, F64(wheel), F64(anchor), F64(friction) / 255.0).speed
  before = F64(wheel).powi(2) + 1000.0 * F64(anchor).powi(2)
  expect speed.wheel.powi(2) + 1000.0 * speed.anchor.powi(2) <= before + 1e-6
  expect contacts.all(contact => contact.gap + contact.opening.dot(speed) * 0.001 >= -1e-9)
}
