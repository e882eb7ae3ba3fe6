import random
import ./design { Face }
import ./outline { turn }
import ./samples { any_design, with_faces, worn_clock, worn_wheel }

fn Parts.pallet(self, side: Side) -> Outline {
  piece = @pieces.first_where(found => found.side == side and found.kind == :pallet)
  piece?.outline else panic("each side has a pallet")
}

test "the wheel has its teeth, and only a worn one is short" {
  parts = Parts(worn_clock)
  expect parts.teeth.size == 30
  for index, tooth in parts.teeth {
    tallest = tooth.corners.map(corner => corner.length()).max() else 0.0
    expect tallest.is_near(if index == 6 { 19.0 } else { 20.0 }, 1e-9)
  }
}

test "a face dips among the teeth by its depth" {
  parts = Parts(Design {})
  reach = parts.pallet(each(Side.all)).nearness(-parts.pivot).distance
  expect (20.0 - reach).is_near(20.0 * (1.3).to_radians(), 0.02)
}

test "a tooth is released just where its tip meets the end of the face" {
  side = each(Side.all)
  passing = each(0, 4, 34, -26)
  design = with_faces(Face { depth_degrees: 0.0 })
  parts = Parts(design)
  front =
    parts.teeth[passing.floor_mod(30)].corners[2].rotate(turn(release_angle(design, side, passing)))
  expect parts.pallet(side).corners.any(corner => (corner + parts.pivot - front).length() < 1e-9)
}

test "recoil thickens a pallet toward the teeth that come to it" {
  parts = Parts(with_faces(Face { recoil_degrees: 20.0 }))
  expect parts.pallet(:entry).corners.all(corner => corner.length() > 19.299)
  expect parts.pallet(:entry).corners.any(corner => corner.length() > 22.0)
  expect parts.pallet(:exit).corners.all(corner => corner.length() < 20.701)
  expect parts.pallet(:exit).corners.any(corner => corner.length() < 18.0)
}

fn crosses_itself(shape: Outline) -> Bool {
  corners = shape.corners
  for at, start in corners {
    if shape.is_crossed_by(start, corners[(at + 1) % corners.size]) { return true }
  }

  false
}

// Beyond a crossing an outline is inside out, and would pull a tooth in.
test "no outline of any design crosses itself" (seed: u32) {
  var rng = random.new(seed)
  for _ in 0..10 {
    parts = Parts(any_design(edit rng))
    expect not parts.pieces.any(piece => crosses_itself(piece.outline))
    expect not parts.teeth.any(tooth => crosses_itself(tooth))
  }
}

test "a new tooth is unlocked one lift before it's let go, and a short one sooner" {
  design = Design { wheel: worn_wheel(0.35) }
  side = each(Side.all)
  withdrawals = [0, 6].map(index => -side.sign * unlocking_angle(design, side, index).to_degrees())
  expect withdrawals[0].is_near(1.3 - 2.0, 1e-9)

  // At the end of a 20 mm arm, 0.35 mm is about a degree.
  expect withdrawals[1].is_near(1.3 - 2.0 - 1.0, 0.05)
}

test "every tooth of any design has an angle at which it's unlocked" (seed: u32) {
  var rng = random.new(seed)
  design = any_design(edit rng)
  for index in 0..design.wheel.teeth {
    expect Side.all.all(side => unlocking_angle(design, side, index).is_finite())
  }
}
