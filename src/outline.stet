// Flat shapes, in millimeters. As in SVG, y points down, so a positive angle turns clockwise.
import vectors { Vec2, vec2 }

pub type Point = Vec2<F64>

// The cosine and sine that `rotate` takes.
pub fn turn(angle: F64) -> Point { vec2(angle.cos(), angle.sin()) }

// A bearing is measured clockwise from 12 o'clock.
pub fn at_bearing(radius: F64, bearing: F64) -> Point {
  vec2(radius * bearing.sin(), -radius * bearing.cos())
}

// A polygon that doesn't cross itself. Its corners go clockwise.
pub type Outline { pub readonly corners: List<Point>, low: Point, high: Point }
  // Nothing would ever be found to touch a corner that isn't a number.
  claim every corner in @corners { corner.x.is_finite() and corner.y.is_finite() }

// The distance is negative inside the outline, and grows fastest along `outward`, a unit vector.
pub data Nearness { distance: F64, outward: Point }

pub fn Outline.new(take corners: List<Point>) -> Outline {
  require corners.size >= 3
  require every corner in corners { corner.x.is_finite() and corner.y.is_finite() }

  var low = corners[0], high = corners[0], area = 0.0
  for at, corner in corners {
    low = low.min(corner)
    high = high.max(corner)
    area += corner.cross(corners[(at + 1) % corners.size])
  }

  Outline { corners: if area < 0.0 { corners.reversed() } else { corners }, low, high }
}

// The center and radius of a circle that holds the whole outline.
pub fn Outline.circle(self) -> (Point, F64) {
  ((@low + @high) / 2.0, (@high - @low).length() / 2.0)
}

// A quick test, which may be true of a point that's further away.
pub fn Outline.may_be_within(self, point: Point, reach: F64) -> Bool {
  @low.x - reach <= point.x <= @high.x + reach and @low.y - reach <= point.y <= @high.y + reach
}

pub fn Outline.nearness(self, point: Point) -> Nearness {
  var least = F64.infinity(), offset = point, nearest_edge = point, is_at_corner = false
  var is_inside = false, start = @corners[@corners.size - 1]
  for end in @corners {
    edge = end - start
    from_start = point - start
    share = (from_start.dot(edge) / edge.length_squared()).clamp(0.0, 1.0)
    away = from_start - edge * share
    if away.length_squared() < least {
      least = away.length_squared()
      offset = away
      nearest_edge = edge
      is_at_corner = share == 0.0 or share == 1.0
    }

    // The point is inside if a ray from it to the right crosses an odd number of edges.
    if (start.y > point.y) != (end.y > point.y)
        and (edge.cross(from_start) > 0.0) == (edge.y > 0.0) {
      is_inside = not is_inside
    }

    start = end
  }

  distance = if is_inside { -least.sqrt() } else { least.sqrt() }

  // A point that's all but on the outline has no direction from it, so the edge has to give one.
  if is_at_corner and distance.abs() > 1e-9 {
    return Nearness { distance, outward: offset / distance }
  }

  Nearness { distance, outward: vec2(nearest_edge.y, -nearest_edge.x) / nearest_edge.length() }
}

// Whether a corner would meet a wall that lies in this direction before the edges beside it do. The
// allowance is for an edge that lies flat against the wall.
pub fn Outline.leads(self, corner: Int, direction: Point) -> Bool {
  [corner - 1, corner + 1].all(neighbor => {
    edge = @corners[neighbor.floor_mod(@corners.size)] - @corners[corner]
    edge.dot(direction) <= 0.001 * edge.length()
  })
}

// Whether an edge of the outline crosses the line from `a` to `b`.
pub fn Outline.is_crossed_by(self, a: Point, b: Point) -> Bool {
  for at, start in @corners {
    end = @corners[(at + 1) % @corners.size]
    if separates(a, b, start, end) and separates(start, end, a, b) { return true }
  }

  false
}

fn separates(start: Point, end: Point, a: Point, b: Point) -> Bool {
  (end - start).cross(a - start) * (end - start).cross(b - start) < 0.0
}
