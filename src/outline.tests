// An L whose notch is the square from (1, 1) to (2, 2).
fn ell(is_reversed: Bool) -> Outline {
  corners = [(0.0, 0.0), (2.0, 0.0), (2.0, 1.0), (1.0, 1.0), (1.0, 2.0), (0.0, 2.0)].map(
    ((x, y)) => vec2(x, y)
  )
  Outline(if is_reversed { corners.reversed() } else { corners })
}

fn is_as(found: Nearness, distance: F64, x: F64, y: F64) -> Bool {
  found.distance.is_near(distance, 1e-12) and (found.outward - vec2(x, y)).length() < 1e-12
}

test "the way out is found from either side of an edge or a corner" {
  shape = ell(each(false, true))
  expect is_as(shape.nearness(vec2(1.0, -0.5)), 0.5, 0.0, -1.0)
  expect is_as(shape.nearness(vec2(1.0, 0.25)), -0.25, 0.0, -1.0)
  expect is_as(shape.nearness(vec2(1.0, 0.0)), 0.0, 0.0, -1.0)
  expect is_as(shape.nearness(vec2(-3.0, -4.0)), 5.0, -0.6, -0.8)
  expect is_as(shape.nearness(vec2(1.25, 1.5)), 0.25, 1.0, 0.0)
  expect is_as(shape.nearness(vec2(0.97, 0.96)), -0.05, 0.6, 0.8)
}

test "a point is inside just where the shape is" (across: u8, down: u8) {
  x = (F64(across) + 0.5) / 64.0 - 1.0
  y = (F64(down) + 0.5) / 64.0 - 1.0
  is_inside = 0.0 < min(x, y) < 1.0 and max(x, y) < 2.0
  expect (ell(false).nearness(vec2(x, y)).distance < 0.0) == is_inside
}

test "a line can cross a shape with both of its ends outside" {
  expect ell(false).is_crossed_by(vec2(1.5, -1.0), vec2(1.5, 1.5))
  expect not ell(false).is_crossed_by(vec2(1.5, 3.0), vec2(1.5, 1.5))
}
