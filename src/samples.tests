// Designs that the tests share. The generated ones are drawn from a seed, since generated numbers
// lean toward small ones, and few of those would make a clock.
import math { pi, tau }
import random { Rng }
import ./design { Anchor, Design, Face, Pendulum, Tooth, Wear, Wheel }
import ./motion { Mechanism, Trouble }

// The default clock, with both faces alike.
pub fn with_faces(face: Face) -> Design { Design { anchor: Anchor { entry: face, exit: face } } }

// The default wheel, with tooth 7 worn down.
pub fn worn_wheel(shorter_mm: F64) -> Wheel { Wheel { worn: [Wear { tooth: 7, shorter_mm }] } }

// The clock in examples/worn.json, which skips at every turn of its wheel.
pub const worn_clock = Design { wheel: worn_wheel(1.0) }

// A test passes over a drawn design whose catch doesn't fit, since the program refuses it. Any
// other trouble fails the test.
pub fn has_room(design: Design) -> Bool {
  _ = Mechanism(design) catch e {
    expect e == Trouble.no_room
    return false
  }

  true
}

// Any design that's accepted, with every number from its whole range. Few of these keep going.
pub fn any_design(edit rng: Rng) -> Design {
  loop {
    design = draw(edit rng)
    if design.flaw() is none { return design }
  }
}

fn draw(edit rng: Rng) -> Design {
  teeth = scaled(edit rng, 8.0, 120.0).round().to_int_clamped(8, 120)
  radius_mm = scaled(edit rng, 5.0, 200.0)
  spacing = tau * radius_mm / F64(teeth)
  height_mm = scaled(edit rng, 0.05, radius_mm / 3.0)
  root_mm = scaled(edit rng, 0.05, spacing)
  wear = Wear { tooth: rng.between(1, teeth), shorter_mm: linear(edit rng, 0.05, height_mm) }
  worn: List<Wear> = if rng.chance(0.2) { [wear] } else { [] }
  Design {
    wheel: Wheel { teeth, radius_mm, inertia_grams: scaled(edit rng, 1.0, 1e5), worn },
    tooth: Tooth {
      height_mm,
      root_mm,
      tip_mm: scaled(edit rng, 0.05, root_mm),
      lean_degrees: linear(edit rng, 0.0, 45.0),
    },
    anchor: Anchor {
      span_teeth: linear(edit rng, 2.0, F64(teeth) / 3.0),
      tilt_degrees: linear(edit rng, -1.0, 1.0) * scaled(edit rng, 0.01, 15.0),
      entry: any_face(edit rng, spacing),
      exit: any_face(edit rng, spacing),
    },
    pendulum: Pendulum {
      length_mm: scaled(edit rng, 50.0, 2e4),
      bob_grams: scaled(edit rng, 1.0, 1e5),
      quality: scaled(edit rng, 10.0, 1e4),
      start_degrees: scaled_or_zero(edit rng, 0.05, 15.0),
    },
    drive_newtons: scaled_or_zero(edit rng, 0.001, 10.0),
    friction: linear(edit rng, 0.0, 1.0),
    tolerance_mm: scaled(edit rng, 0.001, 0.1),
  }
}

fn any_face(edit rng: Rng, spacing: F64) -> Face {
  Face {
    width_mm: scaled(edit rng, 0.05, spacing),
    depth_degrees: linear(edit rng, -1.0, 1.0) * scaled(edit rng, 0.1, 15.0),
    lift_degrees: scaled_or_zero(edit rng, 0.1, 15.0),
    recoil_degrees: linear(edit rng, 0.0, 45.0),
  }
}

// A clock of any size and shape, in a clockmaker's proportions, so that it usually runs for
// minutes. Some are out of beat, have a worn tooth, or have too little drive.
pub fn likely_design(edit rng: Rng) -> Design {
  loop {
    design = with_drive(edit rng, with_catch(edit rng, draw_wheel(edit rng)))
    if design.flaw() is none { return design }
  }
}

fn draw_wheel(edit rng: Rng) -> Design {
  teeth = scaled(edit rng, 16.0, 120.0).round().to_int_clamped(16, 120)
  radius_mm = scaled(edit rng, max(5.0, F64(teeth) / 4.0), 200.0)
  spacing = tau * radius_mm / F64(teeth)
  wear = Wear { tooth: rng.between(1, teeth), shorter_mm: spacing * linear(edit rng, 0.05, 0.3) }
  worn: List<Wear> = if rng.chance(0.25) { [wear] } else { [] }
  Design {
    wheel: Wheel { teeth, radius_mm, worn },
    tooth: Tooth {
      height_mm: spacing * linear(edit rng, 0.5, 1.0),
      tip_mm: spacing * linear(edit rng, 0.035, 0.06),
      root_mm: spacing * linear(edit rng, 0.2, 0.35),
      lean_degrees: linear(edit rng, 8.0, 30.0),
    },
    anchor: Anchor { span_teeth: (F64(teeth) * linear(edit rng, 0.15, 0.3)).floor() + 0.5 },
    tolerance_mm: scaled(edit rng, 0.001, 0.1),
  }
}

fn with_catch(edit rng: Rng, design: Design) -> Design {
  spacing = design.pitch() * design.wheel.radius_mm

  // The swing that moves a face by the distance between two teeth.
  unit = (spacing / design.arm_mm()).to_degrees()
  recoil_degrees = if rng.chance(0.5) { 0.0 } else { linear(edit rng, 0.0, 20.0) }
  faces = List.filled_by(2, _ => Face {
    width_mm: spacing * linear(edit rng, 0.25, 0.35),
    depth_degrees: unit * linear(edit rng, 0.1, 0.12),
    lift_degrees: unit * linear(edit rng, 0.12, 0.17),
    recoil_degrees,
  })

  exit = faces[rng.below(2)]
  tilt_degrees = if rng.chance(0.5) { 0.0 } else { unit * linear(edit rng, -0.06, 0.06) }
  Design {
    ..design,
    anchor: Anchor { ..design.anchor, tilt_degrees, entry: faces[0], exit },
    pendulum: Pendulum {
      length_mm: scaled(edit rng, 50.0, 2e4),
      quality: scaled(edit rng, 10.0, 200.0),
      start_degrees: unit / 4.0,
    },
  }
}

// The bob is weighed so that the drive keeps up about the starting swing, and the wheel so that it
// drops in a small part of a beat.
fn with_drive(edit rng: Rng, design: Design) -> Design {
  drive_newtons = scaled(edit rng, 0.01, 2.0)
  pendulum = design.pendulum
  swing = pendulum.start_degrees.to_radians() * linear(edit rng, 0.5, 1.4)
  energy = drive_newtons * design.anchor.entry.width_mm * pendulum.quality / pi
  bob_grams = 2000.0 * energy / (9.8 * pendulum.length_mm * swing * swing)
  drop_seconds = design.period() * scaled(edit rng, 0.005, 0.03)
  inertia_grams = 2e6 * drive_newtons * drop_seconds.powi(2) / design.anchor.entry.width_mm
  Design {
    ..design,
    wheel: Wheel { ..design.wheel, inertia_grams: inertia_grams.clamp(1.0, 1e5) },
    pendulum: Pendulum { ..pendulum, bob_grams: bob_grams.clamp(1.0, 1e5) },
    drive_newtons,
    friction: linear(edit rng, 0.0, 0.2),
  }
}

// A wheel of any weight, with a drive that visibly moves it, and a catch that swings clear of it.
pub fn unheld_design(edit rng: Rng) -> Design {
  face = Face { depth_degrees: -5.0 }
  Design {
    wheel: Wheel { inertia_grams: scaled(edit rng, 1.0, 1e5) },
    anchor: Anchor { entry: face, exit: face },
    pendulum: Pendulum {
      length_mm: scaled(edit rng, 50.0, 2e4),
      quality: scaled(edit rng, 10.0, 1e4),
      start_degrees: linear(edit rng, 0.0, 3.0),
    },
    drive_newtons: scaled(edit rng, 0.0001, 10.0),
  }
}

// From 0 to 1, and at each of those ends one time in twelve.
fn share(edit rng: Rng) -> F64 { (1.2 * rng.float() - 0.1).clamp(0.0, 1.0) }

fn linear(edit rng: Rng, low: F64, high: F64) -> F64 {
  (low + (high - low) * share(edit rng)).clamp(low, high)
}

// Each power of ten is as likely as the next.
fn scaled(edit rng: Rng, low: F64, high: F64) -> F64 {
  (low * (high / low).pow(share(edit rng))).clamp(low, high)
}

fn scaled_or_zero(edit rng: Rng, low: F64, high: F64) -> F64 {
  if rng.chance(0.05) { 0.0 } else { scaled(edit rng, low, high) }
}
