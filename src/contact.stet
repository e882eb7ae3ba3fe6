// Finds where the wheel and the catch touch, or nearly do.
import ./design { Side }
import ./outline { Point, turn }
import ./parts { Parts, Piece }

// One number for each of the two things that turn: a pose in radians, a speed, a leverage and so
// on.
pub data Angles { wheel: F64, anchor: F64 }
pub Angles is vector

pub fn Angles.dot(self, other: Angles) -> F64 { @wheel * other.wheel + @anchor * other.anchor }

pub fn Angles.is_finite(self) -> Bool { @wheel.is_finite() and @anchor.is_finite() }

// A corner of one part that's near an edge of the other. `opening` is how many millimeters the gap
// grows for each radian that either part turns, and `sliding` is the same along the edge.
pub data Contact {
  side: Side,
  tooth: Int?,  // None for the wheel's rim.
  gap: F64,     // Negative if the parts have sunk into each other.
  opening: Angles,
  sliding: Angles,

  // False if the edge beside this corner would touch first. Such a corner only passes by, as each
  // joint of a curved face passes the tip that slides on it, and mustn't stop anything.
  can_press: Bool,
}

// Returns every contact whose gap is under `reach`.
pub fn find(parts: Parts, pose: Angles, reach: F64) -> List<Contact> {
  // Nothing is near a place that isn't a number, so such a pose would pass for a clear one.
  require pose.is_finite(), reach >= 0.0

  placement = Placement(parts, pose)
  center = placement.to_anchor(Point.zero())
  var contacts = List<Contact>()
  for piece in parts.pieces {
    wheel = piece.outline.nearness(center)
    if wheel.distance > parts.radius + reach { continue }
    if wheel.distance < parts.rim + reach {
      point = center - wheel.outward * wheel.distance
      gap = wheel.distance - parts.rim
      contacts.push(placement.contact(piece.side, none, gap, point, wheel.outward, true))
    }

    for index, tooth in parts.teeth {
      (middle, radius) = tooth.circle()
      if piece.outline.may_be_within(placement.to_anchor(middle), radius + reach) {
        add_tooth_contacts(edit contacts, placement, piece, parts, index, reach)
      }
    }
  }

  contacts
}

// How far the deepest corner has sunk into the other part, in millimeters. If any gap isn't a
// number, then nor is this, so that it's within no limit.
pub fn sink(contacts: [Contact]) -> F64 {
  claim result.is_nan() == any contact in contacts { contact.gap.is_nan() }
  claim result.is_nan() or result >= 0.0 and every contact in contacts { contact.gap >= -result }
  claim result.is_nan() or result == 0.0 or any contact in contacts { contact.gap == -result }

  var deepest = 0.0
  for contact in contacts { deepest = max(deepest, -contact.gap) }

  deepest
}

// The face that's on a tooth. If both are, it's the one that's more in the wheel's way.
pub fn holder(contacts: [Contact]) -> Side? {
  contacts.filter(found => found.tooth is not none).min_by(found => found.opening.wheel)?.side
}

// Whether the parts are apart. Unlike `find`, this also sees a tooth that goes right through a
// pallet, which a pose that wasn't reached by small steps may have.
pub fn is_clear(parts: Parts, pose: Angles) -> Bool {
  placement = Placement(parts, pose)
  for tooth in parts.teeth {
    corners = tooth.corners.map(corner => placement.to_anchor(corner))
    for at, corner in corners {
      next = corners[(at + 1) % corners.size]
      if parts.pieces.any(piece => piece.outline.is_crossed_by(corner, next)) { return false }
    }
  }

  find(parts, pose, 0.0).is_empty()
}

fn add_tooth_contacts(
  edit contacts: List<Contact>,
  placement: Placement,
  piece: Piece,
  parts: Parts,
  index: Int,
  reach: F64,
) {
  tooth = parts.teeth[index]
  for at, corner in tooth.corners {
    point = placement.to_anchor(corner)
    if not piece.outline.may_be_within(point, reach) { continue }
    near = piece.outline.nearness(point)
    if near.distance < reach {
      can_press = tooth.leads(at, placement.turn_to_wheel(-near.outward))
      contacts.push(
        placement.contact(piece.side, index, near.distance, point, near.outward, can_press)
      )
    }
  }

  for at, corner in piece.outline.corners {
    point = placement.to_wheel(corner)
    if not tooth.may_be_within(point, reach) { continue }
    near = tooth.nearness(point)
    if near.distance < reach {
      away = -near.outward.rotate(placement.wheel_turn)
      can_press = piece.outline.leads(at, away)
      contacts.push(placement.contact(piece.side, index, near.distance, corner, away, can_press))
    }
  }
}

// Where the wheel is and how it's turned, as the catch sees it.
type Placement { center: Point, wheel_turn: Point }

fn Placement.new(parts: Parts, pose: Angles) -> Placement {
  Placement {
    center: (-parts.pivot).rotate(turn(-pose.anchor)),
    wheel_turn: turn(pose.wheel - pose.anchor),
  }
}

fn Placement.to_anchor(self, point: Point) -> Point { @center + point.rotate(@wheel_turn) }

fn Placement.to_wheel(self, point: Point) -> Point { @turn_to_wheel(point - @center) }

fn Placement.turn_to_wheel(self, direction: Point) -> Point {
  direction.rotate(Point { x: @wheel_turn.x, y: -@wheel_turn.y })
}

// `away` is the direction in which the wheel's surface has to move at `point` to open the gap.
fn Placement.contact(
  self,
  side: Side,
  tooth: Int?,
  gap: F64,
  point: Point,
  away: Point,
  can_press: Bool,
) -> Contact {
  Contact {
    side,
    tooth,
    gap,
    opening: @leverage(point, away),
    sliding: @leverage(point, away.perpendicular()),
    can_press,
  }
}

fn Placement.leverage(self, point: Point, direction: Point) -> Angles {
  Angles { wheel: (point - @center).cross(direction), anchor: -point.cross(direction) }
}
