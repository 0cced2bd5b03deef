import random
import ./helpers { any_dot, any_shape, closed, disc_at }

test "an edge runs from corner to corner, through any other pins" {
  disc = disc_at(9, 3, radius: 15)
  expect thin_discs(closed([(4, 4), (8, 4), (12, 4), (12, 12), (4, 12)]), [disc]).is_empty()
  expect thin_discs(closed([(4, 5), (8, 4), (12, 4), (12, 12), (4, 12)]), [disc]) == [disc]
}

// How far an edge gets inside a disc's rim, measured in floating point.
fn depth(from: Point, to: Point, center: Point, tenths: Int) -> F64 {
  (dx, dy) = (F64(to.x - from.x), F64(to.y - from.y))
  (x, y) = (F64(center.x - from.x), F64(center.y - from.y))
  part = ((x * dx + y * dy) / (dx * dx + dy * dy)).clamp(0.0, 1.0)
  F64(tenths) / 10.0 - (x - part * dx).hypot(y - part * dy)
}

test "a disc is too thin just when some edge is measured to get in by 0.2 or less" {
  var rng = random.new(1), thin = 0, others = 0
  while thin + others < 5000 {
    shape = any_shape(edit rng)
    (center, radius) = (any_dot(edit rng), rng.between(8, 25))
    corners = shape.corners()
    depths = List.filled_by(corners.size, i => {
      depth(corners[i], corners[(i + 1) % corners.size], center, radius)
    })

    is_thin = depths.any(deepest => 1e-9 < deepest < 0.2 + 1e-9)
    expect thin_discs(shape, [:disc(center, radius)]).size == if is_thin { 1 } else { 0 }
    if is_thin { thin += 1 } else { others += 1 }
  }

  expect thin > 200 and others > 200
}
