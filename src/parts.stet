// Cuts the wheel and the catch from a design. The same outlines are collided and drawn.
import vectors { vec2 }
import ./design { Design, Side }
import ./outline { Outline, Point, at_bearing }

// Teeth are placed around the wheel's center, and the catch's pieces around its pivot. The wheel
// turns clockwise, so teeth come to the entry face on the left, and then to the exit face.
pub type Parts {
  pub readonly teeth: List<Outline>,
  pub readonly pieces: List<Piece>,
  pub readonly pivot: Point,
  pub readonly radius: F64,
  pub readonly rim: F64,
  pub readonly anchor_radius: F64,  // From the pivot to the catch's furthest corner.
}

// A pallet is the block that carries a face, and an arm joins it to the pivot.
pub type PieceKind = pallet | arm
pub data Piece { side: Side, kind: PieceKind, outline: Outline }

pub fn Parts.new(design: Design) -> Parts {
  require design.flaw() is none

  pieces = cut_side(design, :entry) + cut_side(design, :exit)
  distances = pieces.flat_map(piece => piece.outline.corners.map(corner => corner.length()))
  Parts {
    teeth: List.filled_by(design.wheel.teeth, index => cut_tooth(design, index)),
    pieces,
    pivot: vec2(0.0, -design.pivot_mm()),
    radius: design.wheel.radius_mm,
    rim: design.rim_mm(),
    anchor_radius: distances.max() else panic("the catch has corners"),
  }
}

// The wheel's angle at which the front of a tooth's tip gets past the end of a face. `passing`
// counts teeth through any number of turns, so 0 and the number of teeth are both the first tooth.
pub fn release_angle(design: Design, side: Side, passing: Int) -> F64 {
  (radius, front, _) = tip(design, passing.floor_mod(design.wheel.teeth))
  end = design.arm_mm() + side.sign * design.face(side).width_mm / 2.0
  side.sign * angle_opposite(end, design.pivot_mm(), radius) - front + F64(passing) * design.pitch()
}

// The catch's angle at which a face's corner, where its slanted end begins, is on the circle that a
// tooth's tip travels.
pub fn unlocking_angle(design: Design, side: Side, index: Int) -> F64 {
  (radius, _, _) = tip(design, index)
  (distance, angle) = locking_corner(design, side)
  side.sign * (angle - angle_opposite(radius, design.pivot_mm(), distance))
}

// The radius of a tooth's tip, and the bearings of its front and back from where a new tip's front
// would be. Wear takes the top off, which leaves a lower and wider tip.
fn tip(design: Design, index: Int) -> (F64, F64, F64) {
  wear = design.wheel.worn.first_where(worn => worn.tooth == index + 1)?.shorter_mm else 0.0
  share = wear / design.tooth.height_mm
  (root_front, root_back) = root(design)
  new_back = -design.tooth.tip_mm / design.wheel.radius_mm
  (design.wheel.radius_mm - wear, root_front * share, new_back + (root_back - new_back) * share)
}

// The bearings of the front and back of a tooth's root, measured in the same way.
fn root(design: Design) -> (F64, F64) {
  front = -design.tooth.height_mm * design.tooth.lean_degrees.to_radians().tan() / design.rim_mm()
  (front, front - design.tooth.root_mm / design.rim_mm())
}

// The bearing of the middle of a tooth's root, on the wheel.
pub fn root_bearing(design: Design, index: Int) -> F64 {
  (front, back) = root(design)
  (front + back) / 2.0 - F64(index) * design.pitch()
}

fn cut_tooth(design: Design, index: Int) -> Outline {
  bearing = -F64(index) * design.pitch()
  (radius, front, back) = tip(design, index)
  (root_front, root_back) = root(design)
  Outline([
    at_bearing(design.rim_mm(), bearing + root_back),
    at_bearing(radius, bearing + back),
    at_bearing(radius, bearing + front),
    at_bearing(design.rim_mm(), bearing + root_front),
  ])
}

// A curved face is cut as flats of at most this many radians, which is one degree.
const flat_angle = 0.0174

// Points on the catch are given by their distance from the pivot, and their angle out to the side
// from straight down. A locking part with no recoil keeps one distance, so the catch can swing on
// without moving the tooth that rests there.
fn cut_side(design: Design, side: Side) -> List<Piece> {
  face = design.face(side)
  (locking, corner) = locking_corner(design, side)
  back = design.arm_mm() + side.sign * face.width_mm / 2.0
  end = angle_to_tips(design, back) - face.depth_degrees.to_radians()

  // The pallet is longer than a tooth, so that it can dip all the way to the rim.
  top = max(corner, end) + 1.2 * design.tooth.height_mm / design.arm_mm()
  spiral = -side.sign * face.recoil_degrees.to_radians().tan()
  pallet = curve(side, locking, corner, top, spiral) + curve(side, back, end, top, 0.0).reversed()

  length = max(back, locking * (spiral * (top - corner)).exp())
  thickness = min(design.arm_mm() / 14.0, (design.pivot_mm() - design.wheel.radius_mm) / 6.0)
  across = from_pivot(side, thickness, top).perpendicular() * side.sign
  arm: List<Point> = [
    across,
    from_pivot(side, length, top - 0.2 * thickness / length),
    from_pivot(side, length, top + thickness / length),
    -across,
  ]

  [
    Piece { side, kind: :arm, outline: Outline(arm) },
    Piece { side, kind: :pallet, outline: Outline(pallet) },
  ]
}

// The distance and angle of the corner between a face's locking part and its slanted end.
fn locking_corner(design: Design, side: Side) -> (F64, F64) {
  face = design.face(side)
  distance = design.arm_mm() - side.sign * face.width_mm / 2.0
  depth = face.depth_degrees.to_radians()
  (distance, angle_to_tips(design, distance) - depth + face.lift_degrees.to_radians())
}

// A spiral whose distance from the pivot grows by the share `spiral` with each radian.
fn curve(side: Side, distance: F64, from: F64, to: F64, spiral: F64) -> List<Point> {
  flats = ((to - from) / flat_angle).ceil().to_int(1) else panic("a pallet has some length")
  List.filled_by(flats + 1, at => {
    swept = (to - from) * F64(at) / F64(flats)
    from_pivot(side, distance * (spiral * swept).exp(), from + swept)
  })
}

fn from_pivot(side: Side, distance: F64, angle: F64) -> Point {
  vec2(side.sign * distance * angle.sin(), distance * angle.cos())
}

// The angle at which a point this far from the pivot meets the circle of the teeth's tips.
fn angle_to_tips(design: Design, distance: F64) -> F64 {
  angle_opposite(design.wheel.radius_mm, design.pivot_mm(), distance)
}

// The angle of a triangle that's opposite its first side, by the law of cosines.
fn angle_opposite(side: F64, a: F64, b: F64) -> F64 {
  ((a * a + b * b - side * side) / (2.0 * a * b)).acos()
}
