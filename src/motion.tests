import random
import ./design { Anchor, Face, Pendulum, Tooth, Wheel }
import ./overlap { deepest_overlap }
import ./samples { any_design, has_room, likely_design, with_faces }

// The phases that a clock goes through in its first seconds, without repeats.
fn phases(design: Design, seconds: F64) -> List<Phase> {
  var mechanism = Mechanism(design), seen = List<Phase>()
  while mechanism.time < seconds { seen.push(mechanism.advance().phase) }
  seen.dedup()
  seen
}

// The wheel starts from rest at the locking corner, so it falls for a moment before it catches up
// with the slanted end.
test "each beat drops, locks, slips round the corner and pushes" {
  beat: List<Phase> = [:locked, :dropping, :pushing, :dropping]
  expect phases(Design {}, 4.0) == beat + beat + beat + beat + [:locked]
}

test "the label doesn't flicker on a face that's nearly dead" {
  seen = phases(with_faces(Face { recoil_degrees: F64(each(0..24)) / 4.0 }), 4.0)
  expect seen.count(phase => phase == :locked) <= 5
}

test "a recoil face pushes the wheel back, and a dead one doesn't" {
  recoil_degrees = each(0.0, 20.0)
  var mechanism = Mechanism(with_faces(Face { recoil_degrees })), furthest = -9.0, recoil = 0.0
  while mechanism.time < 2.0 {
    _ = mechanism.advance()
    furthest = max(furthest, mechanism.pose.wheel)
    recoil = max(recoil, (furthest - mechanism.pose.wheel) * 20.0)
  }

  // After the drop the pallet goes on for about 1.5 degrees, or 0.5 mm, at a slope of 20 degrees.
  expect if recoil_degrees == 0.0 { recoil < 0.002 } else { 0.15 < recoil < 0.25 }
}

test "the joints of a curved face don't catch the tooth that slides over them" {
  var mechanism = Mechanism(with_faces(Face { recoil_degrees: each(0.0, 20.0) }))
  while mechanism.time < 10.0 { expect not mechanism.advance().is_knock }
}

test "a pendulum that touches nothing swings as the textbook says" {
  var mechanism =
    Mechanism(Design { ..with_faces(Face { depth_degrees: -10.0 }), drive_newtons: 0.0 })
  start = (3.0).to_radians()
  period = tau * (0.994 / 9.80665).sqrt() * (1.0 + start * start / 16.0)
  while mechanism.time < 10.0 {
    _ = mechanism.advance()
    phase = tau * mechanism.time / period
    expect mechanism.swing().is_near(-start * (-phase / 400.0).exp() * phase.cos(), start * 0.007)
  }
}

test "a catch that can't be fitted is refused" {
  expect Mechanism(Design { pendulum: Pendulum { start_degrees: 12.0 } }) fails Trouble.no_room
}

test "the plain measure sees an overlap" {
  wheel = release_angle(Design {}, :entry, 0) - 1.3 / 20.0
  expect deepest_overlap(Parts(Design {}), wheel, (-2.0).to_radians()).is_near(0.1, 0.005)
}

// In microjoules. The pendulum's speed belongs to the middle of the last step, so its height is
// taken there too.
fn Mechanism.energy(self) -> F64 {
  bob = @design.pendulum
  swing = @swing() - @speed.anchor * @last_step / 2.0
  height = 2.0 * bob.length_mm * (swing / 2.0).sin().powi(2)
  bob_speed = bob.length_mm * @speed.anchor
  tip_speed = @design.wheel.radius_mm * @speed.wheel
  moving =
    (bob.bob_grams * bob_speed.powi(2) + @design.wheel.inertia_grams * tip_speed.powi(2)) / 2.0
  (moving + bob.bob_grams * 9806.65 * height) / 1000.0
}

// Goes on for so many seconds, or until the wheel has made a turn. The energy is checked at every
// step, and the overlap at one in `spacing` and whenever the sink has doubled.
fn Mechanism.check_physics(edit self, seconds: F64, spacing: Int = 32) {
  (end, start_energy, start_wheel) = (@time + seconds, @energy(), @pose.wheel)
  var steps = 0, deepest = @design.tolerance_mm / 100.0
  while @time < end and @pose.wheel < start_wheel + tau {
    before = @pose.wheel
    _ = @advance()

    // The energy is from within the step, so a wheel that's recoiling is taken at the step's start.
    turned = max(before, @pose.wheel) - start_wheel
    work = @design.drive_newtons * turned * @design.wheel.radius_mm * 1000.0
    expect @energy() <= (start_energy + work) + 0.001 * (start_energy + work.abs()) + 1e-6

    sink = contact.sink(@contacts)
    if steps % spacing == 0 or sink > 2.0 * deepest {
      deepest = max(deepest, sink)
      expect deepest_overlap(@parts, @pose.wheel, @pose.anchor) <= @design.tolerance_mm / 2.0
    }

    steps += 1
  }
}

fn between(low: F64, high: F64, share: u8) -> F64 { low + (high - low) * F64(share) / 255.0 }

fn face_from(shares: [u8; 4]) -> Face {
  Face {
    width_mm: between(0.05, 2.4, shares[0]),
    depth_degrees: between(-1.0, 3.0, shares[1]),
    lift_degrees: between(0.0, 4.0, shares[2]),
    recoil_degrees: between(0.0, 45.0, shares[3]),
  }
}

test "whatever the faces, no tooth sinks in and no energy comes from nowhere" (
  entry: [u8; 4],
  exit: [u8; 4],
  drive: u8,
  friction: u8,
) {
  set_time_limit(120s)
  design = Design {
    anchor: Anchor { entry: face_from(entry), exit: face_from(exit) },
    drive_newtons: between(0.0, 2.0, drive),
    friction: between(0.0, 1.0, friction),
  }

  if not has_room(design) { return }

  var mechanism = Mechanism(design)
  mechanism.check_physics(2.0)
}

// Draws designs until one has room for its catch.
fn start_one(seed: u32, is_likely: Bool) -> Mechanism {
  var rng = random.new(seed)
  loop {
    design = if is_likely { likely_design(edit rng) } else { any_design(edit rng) }
    if has_room(design) { return Mechanism(design) }
  }
}

test "whatever the design, no tooth sinks in and no energy comes from nowhere" (seed: u32) {
  set_time_limit(120s)
  var mechanism = start_one(seed, is_likely: false)
  mechanism.check_physics(3.0 * mechanism.design.period(), spacing: 256)
}

// The air soon takes enough to hide any gain, so the count of energy starts again at every period.
test "over 150 periods, no tooth sinks in and no energy comes from nowhere" (seed: u32) {
  set_time_limit(120s)
  var mechanism = start_one(seed, is_likely: true)
  for _ in 0..150 {
    start_wheel = mechanism.pose.wheel
    mechanism.check_physics(mechanism.design.period(), spacing: 997)
    if mechanism.pose.wheel >= start_wheel + tau { break }
  }
}

test "a light wheel that's let go has only the energy of its fall" {
  var mechanism = Mechanism(Design {
    wheel: Wheel { inertia_grams: 1.0 },
    pendulum: Pendulum { length_mm: 20_000.0, bob_grams: 1.0 },
    drive_newtons: 10.0,
    friction: 0.0,
  })

  mechanism.check_physics(9.0)
  expect mechanism.pose.wheel > starting_wheel(mechanism.design) + mechanism.design.pitch()
}

// The tooth sinks a little at each joint of the face, and relief used to wind the drive up for
// free.
test "a strong drive doesn't keep a light pendulum going without turning the wheel" {
  var mechanism = Mechanism(Design {
    wheel: Wheel { teeth: 44, radius_mm: 8.0, inertia_grams: 2.4 },
    tooth: Tooth { height_mm: 0.45, tip_mm: 0.35, root_mm: 0.65, lean_degrees: 28.0 },
    anchor: Anchor {
      span_teeth: 5.86,
      tilt_degrees: 6.13,
      entry: Face { width_mm: 0.064, depth_degrees: -1.06, lift_degrees: 0.1 },
      exit: Face { width_mm: 0.116, depth_degrees: -1.24, lift_degrees: 0.14 },
    },
    pendulum: Pendulum {
      length_mm: 50.0,
      bob_grams: each(1.0, 2.0, 4.06),
      start_degrees: each(0.1, 0.16, 0.3),
    },
    drive_newtons: 10.0,
    friction: 0.0,
    tolerance_mm: 0.04,
  })

  mechanism.check_physics(15.0, spacing: 997)
}

// With any slack, a slow wheel could miss the face as it left, and be blamed for a skip.
test "the wheel starts out resting on a face" {
  clock = Design {
    ..with_faces(Face { recoil_degrees: each(0.0, 20.0) }),
    pendulum: Pendulum { start_degrees: each(0.0, 0.5, 3.0) },
  }

  var mechanism = Mechanism(clock.with_tilt(each(0.0, 4.0)))
  expect mechanism.advance().pressed.any(found => found.tooth == 0)
}
