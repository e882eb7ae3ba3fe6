import ./design { Anchor, Face, Pendulum }
import ./overlap { deepest_overlap }

fn with_faces(face: Face) -> Design { Design { anchor: Anchor { entry: face, exit: face } } }

// The phases that a clock goes through in its first seconds, without repeats.
fn phases(design: Design, seconds: F64) -> List<Phase> {
  var mechanism = Mechanism(design), seen = List<Phase>()
  while mechanism.time < seconds { seen.push(mechanism.advance().phase) }
  seen.dedup()
  seen
}

// The wheel starts from rest at the locking corner, so it falls for a moment before it catches up
// with the slanted end.
test "each beat drops, locks, slips round the corner and pushes" {
  beat: List<Phase> = [:locked, :dropping, :pushing, :dropping]
  expect phases(Design {}, 4.0) == beat + beat + beat + beat + [:locked]
}

test "the label doesn't flicker on a face that's nearly dead" {
  seen = phases(with_faces(Face { recoil_degrees: F64(each(0..24)) / 4.0 }), 4.0)
  expect seen.count(phase => phase == :locked) <= 5
}

test "a recoil face pushes the wheel back, and a dead one doesn't" {
  recoil_degrees = each(0.0, 20.0)
  var mechanism = Mechanism(with_faces(Face { recoil_degrees })), furthest = -9.0, recoil = 0.0
  while mechanism.time < 2.0 {
    _ = mechanism.advance()
    furthest = max(furthest, mechanism.pose.wheel)
    recoil = max(recoil, (furthest - mechanism.pose.wheel) * 20.0)
  }

  // After the drop the pallet goes on for about 1.5 degrees, or 0.5 mm, at a slope of 20 degrees.
  expect if recoil_degrees == 0.0 { recoil < 0.002 } else { 0.15 < recoil < 0.25 }
}

test "the joints of a curved face don't catch the tooth that slides over them" {
  var mechanism = Mechanism(with_faces(Face { recoil_degrees: each(0.0, 20.0) }))
  while mechanism.time < 10.0 { expect not mechanism.advance().is_knock }
}

test "a pendulum that touches nothing swings as the textbook says" {
  var mechanism =
    Mechanism(Design { ..with_faces(Face { depth_degrees: -10.0 }), drive_newtons: 0.0 })
  start = (3.0).to_radians()
  period = tau * (0.994 / 9.80665).sqrt() * (1.0 + start * start / 16.0)
  while mechanism.time < 10.0 {
    _ = mechanism.advance()
    phase = tau * mechanism.time / period
    expect mechanism.swing().is_near(-start * (-phase / 400.0).exp() * phase.cos(), start * 0.007)
  }
}

test "a catch that can't be fitted is refused" {
  expect Mechanism(Design { pendulum: Pendulum { start_degrees: 12.0 } }) fails Trouble.no_room
}

test "the plain measure sees an overlap" {
  wheel = release_angle(Design {}, :entry, 0) - 1.3 / 20.0
  expect deepest_overlap(Parts(Design {}), wheel, (-2.0).to_radians()).is_near(0.1, 0.005)
}

// In microjoules.
fn Mechanism.energy(self) -> F64 {
  bob = @design.pendulum
  height = bob.length_mm * (1.0 - @swing().cos())
  bob_speed = bob.length_mm * @speed.anchor
  tip_speed = @design.wheel.radius_mm * @speed.wheel
  moving =
    (bob.bob_grams * bob_speed.powi(2) + @design.wheel.inertia_grams * tip_speed.powi(2)) / 2.0
  (moving + bob.bob_grams * 9806.65 * height) / 1000.0
}

fn Mechanism.check_physics(edit self, seconds: F64) {
  (start_energy, start_wheel) = (@energy(), @pose.wheel)
  var steps = 0
  while @time < seconds and @pose.wheel < start_wheel + tau {
    _ = @advance()
    work = @design.drive_newtons * (@pose.wheel - start_wheel) * @design.wheel.radius_mm * 1000.0
    expect @energy() <= (start_energy + work) + 0.01 * (start_energy + work.abs()) + 0.001
    if steps % 32 == 0 {
      expect deepest_overlap(@parts, @pose.wheel, @pose.anchor) <= @design.tolerance_mm / 2.0
    }

    steps += 1
  }
}

fn between(low: F64, high: F64, share: u8) -> F64 { low + (high - low) * F64(share) / 255.0 }

fn face_from(shares: [u8; 4]) -> Face {
  Face {
    width_mm: between(0.05, 2.4, shares[0]),
    depth_degrees: between(-1.0, 3.0, shares[1]),
    lift_degrees: between(0.0, 4.0, shares[2]),
    recoil_degrees: between(0.0, 45.0, shares[3]),
  }
}

test "whatever the faces, no tooth sinks in and no energy comes from nowhere" (
  entry: [u8; 4],
  exit: [u8; 4],
  drive: u8,
  friction: u8,
) {
  set_time_limit(120s)
  design = Design {
    anchor: Anchor { entry: face_from(entry), exit: face_from(exit) },
    drive_newtons: between(0.0, 2.0, drive),
    friction: between(0.0, 1.0, friction),
  }

  var mechanism = Mechanism(design) catch e {
    expect e == Trouble.no_room
    return
  }

  mechanism.check_physics(2.0)
}

// With any slack, a slow wheel could miss the face as it left, and be blamed for a skip.
test "the wheel starts out resting on a face" {
  clock = Design {
    ..with_faces(Face { recoil_degrees: each(0.0, 20.0) }),
    pendulum: Pendulum { start_degrees: each(0.0, 0.5, 3.0) },
  }

  var mechanism = Mechanism(clock.with_tilt(each(0.0, 4.0)))
  expect mechanism.advance().pressed.any(found => found.tooth == 0)
}
