// Designs for generated tests. They're drawn from a seed, since generated numbers lean toward small
// ones, and few of those would make a clock.
import math { tau }
import random { Rng }
import ./design { Anchor, Design, Face, Pendulum, Tooth, Wear, Wheel }

// Any design that's accepted, with every number from its whole range. Few of these keep going.
pub fn any_design(edit rng: Rng) -> Design {
  loop {
    design = draw(edit rng)
    if design.flaw() is none { return design }
  }
}

fn draw(edit rng: Rng) -> Design {
  teeth = scaled(edit rng, 8.0, 120.0).round().to_int_clamped(8, 120)
  radius_mm = scaled(edit rng, 5.0, 200.0)
  spacing = tau * radius_mm / F64(teeth)
  height_mm = scaled(edit rng, 0.05, radius_mm / 3.0)
  root_mm = scaled(edit rng, 0.05, spacing)
  wear = Wear { tooth: rng.between(1, teeth), shorter_mm: linear(edit rng, 0.05, height_mm) }
  worn: List<Wear> = if rng.chance(0.2) { [wear] } else { [] }
  Design {
    wheel: Wheel { teeth, radius_mm, inertia_grams: scaled(edit rng, 1.0, 1e5), worn },
    tooth: Tooth {
      height_mm,
      root_mm,
      tip_mm: scaled(edit rng, 0.05, root_mm),
      lean_degrees: linear(edit rng, 0.0, 45.0),
    },
    anchor: Anchor {
      span_teeth: linear(edit rng, 2.0, F64(teeth) / 3.0),
      tilt_degrees: linear(edit rng, -1.0, 1.0) * scaled(edit rng, 0.01, 15.0),
      entry: any_face(edit rng, spacing),
      exit: any_face(edit rng, spacing),
    },
    pendulum: Pendulum {
      length_mm: scaled(edit rng, 50.0, 2e4),
      bob_grams: scaled(edit rng, 1.0, 1e5),
      quality: scaled(edit rng, 10.0, 1e4),
      start_degrees: scaled_or_zero(edit rng, 0.05, 15.0),
    },
    drive_newtons: scaled_or_zero(edit rng, 0.001, 10.0),
    friction: linear(edit rng, 0.0, 1.0),
    tolerance_mm: scaled(edit rng, 0.001, 0.1),
  }
}

fn any_face(edit rng: Rng, spacing: F64) -> Face {
  Face {
    width_mm: scaled(edit rng, 0.05, spacing),
    depth_degrees: linear(edit rng, -1.0, 1.0) * scaled(edit rng, 0.1, 15.0),
    lift_degrees: scaled_or_zero(edit rng, 0.1, 15.0),
    recoil_degrees: linear(edit rng, 0.0, 45.0),
  }
}

// From 0 to 1, and at each of those ends one time in twelve.
fn share(edit rng: Rng) -> F64 { (1.2 * rng.float() - 0.1).clamp(0.0, 1.0) }

fn linear(edit rng: Rng, low: F64, high: F64) -> F64 {
  (low + (high - low) * share(edit rng)).clamp(low, high)
}

// Each power of ten is as likely as the next.
fn scaled(edit rng: Rng, low: F64, high: F64) -> F64 {
  (low * (high / low).pow(share(edit rng))).clamp(low, high)
}

fn scaled_or_zero(edit rng: Rng, low: F64, high: F64) -> F64 {
  if rng.chance(0.05) { 0.0 } else { scaled(edit rng, low, high) }
}
