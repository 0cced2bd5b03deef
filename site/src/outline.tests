import ./helpers { closed, points }

fn is_accepted(pairs: [(Int, Int)]) -> Bool { Outline.around(points(pairs)) is not none }

test "plain and dented outlines are accepted" {
  expect is_accepted([(0, 0), (4, 0), (0, 4)])
  expect is_accepted([(0, 0), (4, 0), (4, 4), (2, 1), (0, 4)])
}

test "an outline that crosses itself is refused" {
  expect not is_accepted([(0, 0), (3, 3), (3, 0), (0, 3)])
}

test "an outline that only touches itself is refused" {
  expect not is_accepted([(0, 0), (4, 0), (4, 4), (2, 0), (0, 4)])
  expect not is_accepted([(0, 0), (4, 0), (2, 2), (4, 4), (0, 4), (2, 2)])
  expect not is_accepted([(0, 0), (6, 0), (4, 0), (4, 4)])
  expect not is_accepted([(0, 0), (4, 0), (4, 0), (0, 4)])
}

test "an outline with no inside is refused" {
  expect not is_accepted([])
  expect not is_accepted([(1, 1)])
  expect not is_accepted([(1, 1), (5, 5)])
  expect not is_accepted([(1, 1), (3, 3), (5, 5)])
}

test "an open band isn't held to the edge that would close it" {
  zigzag = points([(0, 0), (4, 0), (0, 4), (4, 4)])
  expect Outline.of(Band { pins: zigzag }) is not none
  expect Outline.around(zigzag) is none
}

test "a pin on a straight edge isn't a corner, even if it's the first" {
  outline = closed([(2, 0), (4, 0), (2, 2), (0, 4), (0, 0)])
  expect outline.corners() == points([(4, 0), (0, 4), (0, 0)])
}

type Small = Int where 0 <= it <= 4
type Pins = List<(Small, Small)> where 3 <= it.size <= 6

test "it doesn't matter where an outline starts, or which way it runs" (pins: Pins) {
  pairs = pins.map(((x, y)) => (Int(x), Int(y)))
  expect is_accepted(pairs) == is_accepted(pairs.reversed())
  expect is_accepted(pairs) == is_accepted(pairs[1..] + pairs[..1])
}

// Walks along the pins in tiny strides, and notes each spot. On three dots by three, two edges can
// only cross a whole number of 120ths of the way along.
fn model_accepts(pins: [Point], is_closed: Bool) -> Bool {
  if is_closed and pins.size < 3 { return false }
  route = if is_closed { pins + pins[..1] } else { pins + [] }
  var visited = Set<(Int, Int)>()
  for leg in 1..route.size {
    (from, to) = (route[leg - 1], route[leg])
    for stride in 0..120 {
      spot = (from.x * (120 - stride) + to.x * stride, from.y * (120 - stride) + to.y * stride)
      if visited.has(spot) { return false }
      visited.add(spot)
    }
  }

  end = route.last() else return true
  is_closed or not visited.has((end.x * 120, end.y * 120))
}

test "every band of up to five pins on nine dots is accepted just if a walk never comes back" {
  set_time_limit(120s)
  (count, is_closed) = (each(0..=5), each(false, true))
  for code in 0..9.pow(count) {
    pins = List.filled_by(count, i => Point(code / 9.pow(i) % 3, code / 9.pow(i) / 3 % 3))
    expect (Outline.of(Band { pins, is_closed }) is not none) == model_accepts(pins, is_closed)
  }
}
