import random
import ./helpers { closed, points }

test "the grid's nearest angles to 10 degrees fall on either side of the limit" {
  // 9.992
  expect offer_for(closed([(0, 0), (16, 13), (13, 15)]), 1) == :too_sharp(points([(0, 0)]))
  expect offer_for(closed([(2, 2), (12, 9), (11, 11)]), 1) is :link(_)  // 10.008
}

// This goes by the law of cosines, where the code and its claims go by slopes.
fn degrees_at(pins: [Point], index: Int) -> F64 {
  (before, after) = (pins[(index + pins.size - 1) % pins.size], pins[(index + 1) % pins.size])
  (a, b, c) = (distance(pins[index], before), distance(pins[index], after), distance(before, after))
  ((a * a + b * b - c * c) / (2.0 * a * b)).clamp(-1.0, 1.0).acos().to_degrees()
}

fn distance(a: Point, b: Point) -> F64 { F64(a.x - b.x).hypot(F64(a.y - b.y)) }

test "a shape is turned down for just the corners that measure under 10 degrees" {
  set_time_limit(120s)
  var rng = random.new(1), sharp_shapes = 0, other_shapes = 0
  while sharp_shapes + other_shapes < 300 {
    pins = List.filled_by(rng.between(3, 8), _ => Point(rng.between(0, 16), rng.between(0, 16)))
    shape = Outline.around(pins) else continue
    var sharp = List<Point>()
    for index, pin in pins {
      if degrees_at(pins, index) < 10.0 { sharp.push(pin) }
    }

    if sharp.is_empty() {
      expect offer_for(shape, 1) is :cramped | :link(_)
      other_shapes += 1
    } else {
      expect offer_for(shape, 1) == :too_sharp(sharp)
      sharp_shapes += 1
    }
  }

  expect sharp_shapes > 50 and other_shapes > 50
}
