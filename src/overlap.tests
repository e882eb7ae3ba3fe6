// A slow, plain measure of how far the wheel and the catch overlap, for tests. It shares no
// geometry with the simulation, and looks along the edges as well as at the corners.
import ./parts { Parts }

type Polygon = List<(F64, F64)>

pub fn deepest_overlap(parts: Parts, wheel: F64, anchor: F64) -> F64 {
  var deepest = 0.0
  for piece in parts.pieces {
    block = place(piece.outline.corners.map(at => (at.x, at.y)), anchor, parts.pivot.y)
    deepest = max(deepest, parts.rim - distance_to_edge(block, 0.0, 0.0))
    for outline in parts.teeth {
      tooth = place(outline.corners.map(at => (at.x, at.y)), wheel, 0.0)
      if are_boxes_apart(tooth, block) or are_boxes_apart(block, tooth) { continue }
      deepest = max(deepest, max(depth_in(block, tooth, 24), depth_in(tooth, block, 3)))
    }
  }

  deepest
}

fn place(polygon: Polygon, angle: F64, down: F64) -> Polygon {
  (cos, sin) = (angle.cos(), angle.sin())
  polygon.map(((x, y)) => (x * cos - y * sin, x * sin + y * cos + down))
}

fn are_boxes_apart(a: Polygon, b: Polygon) -> Bool {
  a.all(p => b.all(q => p.0 < q.0)) or a.all(p => b.all(q => p.1 < q.1))
}

// How deep the points along the edges of `intruder` go into `solid`.
fn depth_in(solid: Polygon, intruder: Polygon, points_per_edge: Int) -> F64 {
  var deepest = 0.0
  for at, start in intruder {
    end = intruder[(at + 1) % intruder.size]
    for point in 0..points_per_edge {
      share = F64(point) / F64(points_per_edge)
      (x, y) = (start.0 + (end.0 - start.0) * share, start.1 + (end.1 - start.1) * share)
      if is_inside(solid, x, y) { deepest = max(deepest, distance_to_edge(solid, x, y)) }
    }
  }

  deepest
}

fn is_inside(polygon: Polygon, x: F64, y: F64) -> Bool {
  var edges_above = 0
  for at, a in polygon {
    b = polygon[(at + 1) % polygon.size]
    if (a.0 <= x) != (b.0 <= x) and a.1 + (b.1 - a.1) * (x - a.0) / (b.0 - a.0) < y {
      edges_above += 1
    }
  }

  edges_above % 2 == 1
}

fn distance_to_edge(polygon: Polygon, x: F64, y: F64) -> F64 {
  var least = F64.infinity()
  for at, a in polygon {
    b = polygon[(at + 1) % polygon.size]
    (dx, dy) = (b.0 - a.0, b.1 - a.1)
    length = dx.hypot(dy)
    along = ((x - a.0) * dx + (y - a.1) * dy) / length
    across = ((x - a.0) * dy - (y - a.1) * dx) / length
    if 0.0 <= along <= length { least = min(least, across.abs()) }
    least = min(least, (x - a.0).hypot(y - a.1))
  }

  least
}
