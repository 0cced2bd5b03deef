// Compares the exact verdicts on clues with a model that does just what the brief says: it looks at
// many spots of a clue, and asks whether the outline covers the same ones as the hidden shape. The
// model works in floating point, and shares no geometry with the page.
import random
import ./disc { Disc }
import ./helpers { covering, line }
import ./stripe { Stripe }

fn model_covers(outline: Outline, x: F64, y: F64) -> Bool {
  pins = outline.band.pins
  var is_inside = false
  for i, a in pins {
    b = pins[(i + 1) % pins.size]
    if (F64(a.x) > x) == (F64(b.x) > x) { continue }
    if y < F64(a.y) + (x - F64(a.x)) * F64(b.y - a.y) / F64(b.x - a.x) { is_inside = not is_inside }
  }

  is_inside
}

fn model_explains(hidden: Outline, guess: Outline, spots: [(F64, F64)]) -> Bool {
  spots.all(((x, y)) => model_covers(hidden, x, y) == model_covers(guess, x, y))
}

// Most spots are just inside the rim, where an edge may shave off a very thin sliver.
fn spots_in_disc(center: Point) -> List<(F64, F64)> {
  ring(center, 0.31, 200) + ring(center, 0.93, 200) + ring(center, 1.49999, 4000)
}

fn ring(center: Point, radius: F64, count: Int) -> List<(F64, F64)> {
  List.filled_by(count, i => {
    angle = ((F64(i) + 0.137) * 360.0 / F64(count)).to_radians()
    (F64(center.x) + radius * angle.cos(), F64(center.y) + radius * angle.sin())
  })
}

// A stripe is very thin, but has two sides.
fn spots_on_stripe(stripe: Segment) -> List<(F64, F64)> {
  (dx, dy) = (F64(stripe.to.x - stripe.from.x), F64(stripe.to.y - stripe.from.y))
  [-1e-9, 1e-9].flat_map(side => List.filled_by(401, i => {
    along = (F64(i) + 0.437) / 401.0
    (F64(stripe.from.x) + along * dx - side * dy, F64(stripe.from.y) + along * dy + side * dx)
  }))
}

// Everything is crowded into a small part of the grid, so that awkward cases are common.
fn any_point(edit rng: random.Rng) -> Point { Point(rng.between(1, 7), rng.between(1, 7)) }

// A shape, and a guess at it that has one pin moved.
fn near_miss(edit rng: random.Rng) -> (Outline, Outline) {
  loop {
    var pins = List.filled_by(rng.between(3, 6), _ => any_point(edit rng))
    hidden = Outline.around(pins) else continue
    pins[0] = any_point(edit rng)
    if rng.chance(0.5) { pins.reverse() }
    return (hidden, Outline.around(pins) else continue)
  }
}

test "a disc is explained just when the same spots of it are covered" {
  var rng = random.new(1), verdicts = List<Bool>()
  for _ in 0..2000 {
    (hidden, guess) = near_miss(edit rng)
    disc = Disc.under(Cover(hidden), any_point(edit rng), 15) else continue
    verdict = disc.is_explained_by(Cover(guess))
    expect verdict == model_explains(hidden, guess, spots_in_disc(disc.center))
    verdicts.push(verdict)
  }

  expect verdicts.count(it => it) > 200 and verdicts.count(it => not it) > 200
}

test "a stripe is explained just when the same spots of it are covered" {
  var rng = random.new(2), verdicts = List<Bool>()
  for _ in 0..2000 {
    (hidden, guess) = near_miss(edit rng)
    for course in [line(0, 4, 8, 4), line(3, 8, 3, 0), line(0, 0, 8, 8), line(0, 2, 8, 6)] {
      stripe = Stripe.under(Cover(hidden), course) else continue
      verdict = stripe.is_explained_by(Cover(guess))
      expect verdict == model_explains(hidden, guess, spots_on_stripe(course))
      verdicts.push(verdict)
    }
  }

  expect verdicts.count(it => it) > 100 and verdicts.count(it => not it) > 100
}

test "the deepest point is inside, even if the shape's middle isn't" {
  hook = covering([(0, 0), (16, 0), (16, 1), (1, 1), (1, 10), (6, 10), (6, 16), (0, 16)])
  expect hook.deepest_point() == Point(3, 13)
}
