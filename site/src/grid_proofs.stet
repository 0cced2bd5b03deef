// Proves that `Segment.steps` cuts a segment at every grid point on it.
part of grid

// Two numbers are these multiples of a divisor. The weights show that no greater one would do.
spec data Factors { divisor: Int, a: Int, b: Int, a_weight: Int, b_weight: Int }

spec fn factors_of(a: Int, b: Int) -> Factors {
  require a >= 0 and b >= 0
  claim 0 <= result.divisor <= max(a, b) and result.a >= 0 and result.b >= 0
  claim a == result.divisor * result.a and b == result.divisor * result.b
  claim result.a_weight * result.a + result.b_weight * result.b == 1
  decreases b

  if b == 0 {
    return Factors { divisor: a, a: 1, b: 0, a_weight: 1, b_weight: 0 }
  }

  rest = factors_of(b, a % b)
  Factors {
    divisor: rest.divisor,
    a: a / b * rest.a + rest.b,
    b: rest.a,
    a_weight: rest.b_weight,
    b_weight: rest.a_weight - a / b * rest.b_weight,
  }
}

proof fn piece_is_step(whole: Segment, index: Int, count: Int) {
  require 0 <= index < count and count == factors_of(whole.dx().abs(), whole.dy().abs()).divisor

  spec piece = Segment(whole.part_way(index, count), whole.part_way(index + 1, count))
  claim is_step(piece) and Segment(whole.from, piece.to).has(piece.from)

  factors = factors_of(whole.dx().abs(), whole.dy().abs())
  (dx, x_weight) = if whole.dx() < 0 {
    (-factors.a, -factors.a_weight)
  } else {
    (factors.a, factors.a_weight)
  }

  (dy, y_weight) = if whole.dy() < 0 {
    (-factors.b, -factors.b_weight)
  } else {
    (factors.b, factors.b_weight)
  }

  part_way_is_exact(whole, index, count, dx, dy)
  part_way_is_exact(whole, index + 1, count, dx, dy)
  lowest_terms_is_step(piece, dx, x_weight, dy, y_weight)
}

proof fn part_way_is_exact(whole: Segment, index: Int, count: Int, dx: Int, dy: Int) {
  require 0 <= index <= count and 0 < count <= size
  require whole.dx() == count * dx and whole.dy() == count * dy
  claim whole.part_way(index, count).x == whole.from.x + index * dx
  claim whole.part_way(index, count).y == whole.from.y + index * dy

  divides_exactly(whole.dx() * index, count, index * dx)
  divides_exactly(whole.dy() * index, count, index * dy)
}

proof fn divides_exactly(number: Int, divisor: Int, quotient: Int) {
  require divisor > 0 and number == quotient * divisor
  claim number / divisor == quotient
}

proof fn lowest_terms_is_step(piece: Segment, dx: Int, x_weight: Int, dy: Int, y_weight: Int) {
  require piece.dx() == dx and piece.dy() == dy and x_weight * dx + y_weight * dy == 1
  claim is_step(piece)

  prove every point: Point {
    if piece.has(point) { point == piece.from or point == piece.to }
  } by {
    (x, y) = (point.x - piece.from.x, point.y - piece.from.y)

    // A grid point on the piece's line is a whole number of pieces along it.
    strides = x_weight * x + y_weight * y
    prove x == strides * dx and y == strides * dy
    prove 0 <= strides <= 1
  }
}
