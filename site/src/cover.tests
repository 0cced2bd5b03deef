// Compares the exact verdicts on clues with a model that does just what the brief says: it looks at
// many spots of a clue, and asks whether the outline covers the same ones as the hidden shape. The
// model works in floating point, and shares no geometry with the page.
import random
import ./challenge
import ./disc { Disc }
import ./helpers { covering, line }
import ./outline { Band }
import ./puzzle { Ink, Verdict, judge }
import ./stripe { Stripe }

fn model_covers(outline: Outline, x: F64, y: F64) -> Bool {
  pins = outline.band.pins
  var is_inside = false
  for i, a in pins {
    b = pins[(i + 1) % pins.size]
    if (F64(a.x) > x) == (F64(b.x) > x) { continue }
    if y < F64(a.y) + (x - F64(a.x)) * F64(b.y - a.y) / F64(b.x - a.x) { is_inside = not is_inside }
  }

  is_inside
}

fn model_explains(hidden: Outline, guess: Outline, spots: [(F64, F64)]) -> Bool {
  spots.all(((x, y)) => model_covers(hidden, x, y) == model_covers(guess, x, y))
}

// Most spots are just inside the rim, where an edge may shave off a very thin sliver.
fn spots_in_disc(center: Point) -> List<(F64, F64)> {
  ring(center, 0.31, 200) + ring(center, 0.93, 200) + ring(center, 1.49999, 4000)
}

fn ring(center: Point, radius: F64, count: Int) -> List<(F64, F64)> {
  List.filled_by(count, i => {
    angle = ((F64(i) + 0.137) * 360.0 / F64(count)).to_radians()
    (F64(center.x) + radius * angle.cos(), F64(center.y) + radius * angle.sin())
  })
}

// A stripe is very thin, but has two sides.
fn spots_on_stripe(stripe: Segment) -> List<(F64, F64)> {
  (dx, dy) = (F64(stripe.to.x - stripe.from.x), F64(stripe.to.y - stripe.from.y))
  [-1e-9, 1e-9].flat_map(side => List.filled_by(401, i => {
    along = (F64(i) + 0.437) / 401.0
    (F64(stripe.from.x) + along * dx - side * dy, F64(stripe.from.y) + along * dy + side * dx)
  }))
}

// Everything is crowded into a small part of the grid, so that awkward cases are common.
fn crowded_point(edit rng: random.Rng) -> Point { Point(rng.between(1, 7), rng.between(1, 7)) }

// A shape, and a guess at it that has one pin moved.
fn near_miss(edit rng: random.Rng) -> (Outline, Outline) {
  loop {
    var pins = List.filled_by(rng.between(3, 6), _ => crowded_point(edit rng))
    hidden = Outline.around(pins) else continue
    pins[0] = crowded_point(edit rng)
    if rng.chance(0.5) { pins.reverse() }
    return (hidden, Outline.around(pins) else continue)
  }
}

test "a disc is explained just when the same spots of it are covered" {
  var rng = random.new(1), verdicts = List<Bool>()
  for _ in 0..2000 {
    (hidden, guess) = near_miss(edit rng)
    disc = Disc.under(Cover(hidden), crowded_point(edit rng), 15) catch _ { continue }
    verdict = disc.is_explained_by(Cover(guess))
    expect verdict == model_explains(hidden, guess, spots_in_disc(disc.center))
    verdicts.push(verdict)
  }

  expect verdicts.count(it => it) > 200 and verdicts.count(it => not it) > 200
}

test "a stripe is explained just when the same spots of it are covered" {
  var rng = random.new(2), verdicts = List<Bool>()
  for _ in 0..2000 {
    (hidden, guess) = near_miss(edit rng)
    for course in [line(0, 4, 8, 4), line(3, 8, 3, 0), line(0, 0, 8, 8), line(0, 2, 8, 6)] {
      stripe = Stripe.under(Cover(hidden), course) catch _ { continue }
      verdict = stripe.is_explained_by(Cover(guess))
      expect verdict == model_explains(hidden, guess, spots_on_stripe(course))
      verdicts.push(verdict)
    }
  }

  expect verdicts.count(it => it) > 100 and verdicts.count(it => not it) > 100
}

// A spot on an edge, and the way to its right.
data Probe { x: F64, y: F64, right_x: F64, right_y: F64 }

// Whether an outline covers the paper just to the probe's right, and just to its left.
fn Probe.sides_under(self, outline: Outline) -> (Bool, Bool) {
  (dx, dy) = (1e-9 * @right_x, 1e-9 * @right_y)
  (model_covers(outline, @x + dx, @y + dy), model_covers(outline, @x - dx, @y - dy))
}

fn model_edges(outline: Outline) -> List<(Point, Point)> {
  pins = outline.band.pins
  edges = List.filled_by(pins.size, i => (pins[i], pins[(i + 1) % pins.size]))
  if outline.band.is_closed { edges } else { edges[..edges.size - 1] }
}

// Long edges can differ by a sliver that rings of spots would miss. But every sliver lies along an
// edge, so these follow the edges, closely enough to find one that only just enters the disc.
fn probes_in(disc: Disc, edges: [(Point, Point)]) -> List<Probe> {
  var probes = List<Probe>()
  for (a, b) in edges {
    (dx, dy) = (F64(b.x - a.x), F64(b.y - a.y))
    count = 6 * ((b.x - a.x).pow(2) + (b.y - a.y).pow(2)) + 50
    for i in 0..count {
      along = (F64(i) + 0.437) / F64(count)
      (x, y) = (F64(a.x) + along * dx, F64(a.y) + along * dy)
      (east, south) = (x - F64(disc.center.x), y - F64(disc.center.y))
      if 10.0 * (east * east + south * south).sqrt() < F64(disc.radius) {
        probes.push(Probe { x, y, right_x: -dy, right_y: dx })
      }
    }
  }

  probes
}

// Whether an edge touches a stripe anywhere but on a dot.
fn model_touches(stripe: Segment, a: Point, b: Point) -> Bool {
  (dx, dy) = (F64(stripe.to.x - stripe.from.x), F64(stripe.to.y - stripe.from.y))
  [(a_along, a_off), (b_along, b_off)] = [a, b].map(end => {
    (x, y) = (F64(end.x - stripe.from.x), F64(end.y - stripe.from.y))
    ((x * dx + y * dy) / (dx * dx + dy * dy), x * dy - y * dx)
  }) else panic("an edge has two ends")

  if a_off == b_off {
    return a_off == 0.0 and min(a_along, b_along) < 1.0 and max(a_along, b_along) > 0.0
  }

  part = a_off / (a_off - b_off)
  (x, y) = (part * F64(b.x - a.x), part * F64(b.y - a.y))
  is_on_a_dot = (x - x.round()).abs() + (y - y.round()).abs() < 1e-9
  0.0 < part < 1.0 and 0.0 < a_along + part * (b_along - a_along) < 1.0 and not is_on_a_dot
}

fn model_verdict(ink: Ink, hidden: Outline, guess: Outline) -> Verdict {
  if not guess.band.is_closed {
    strays = match ink {
      :disc(disc) => probes_in(disc, model_edges(guess)).any(probe => {
        (right, left) = probe.sides_under(hidden)
        right == left
      })
      :stripe(stripe) => model_edges(guess).any(((a, b)) => model_touches(stripe.line, a, b))
    }

    return if strays { :contradicted } else { :undecided }
  }

  agrees = match ink {
    :disc(disc) => model_explains(hidden, guess, ring(disc.center, 0.31, 5))
      and probes_in(disc, model_edges(hidden) + model_edges(guess))
        .all(probe => probe.sides_under(hidden) == probe.sides_under(guess))
    :stripe(stripe) => model_explains(hidden, guess, spots_on_stripe(stripe.line))
      and not model_edges(guess).any(((a, b)) => model_touches(stripe.line, a, b))
  }

  if agrees { :explained } else { :contradicted }
}

fn point_near(edit rng: random.Rng, point: Point, reach: Int) -> Point {
  Point(
    rng.between(max(point.x - reach, 0), min(point.x + reach, 16)),
    rng.between(max(point.y - reach, 0), min(point.y + reach, 16)),
  )
}

// Unlike `helpers.any_shape`, this is often small.
fn shape_of_any_size(edit rng: random.Rng) -> Outline {
  (middle, reach) = (point_near(edit rng, Point(8, 8), 8), rng.between(3, 16))
  count = rng.between(3, 8)
  loop {
    return Outline.around(List.filled_by(count, _ => point_near(edit rng, middle, reach)))
      else continue
  }
}

// The shape with a pin moved, added or taken out. It starts anywhere, and may be left open.
fn any_guess(edit rng: random.Rng, hidden: Outline) -> Outline {
  loop {
    var pins = copy hidden.band.pins
    index = rng.below(pins.size)
    point = point_near(edit rng, pins[index], if rng.chance(0.5) { 1 } else { 16 })
    match rng.below(3) {
      0 => pins[index] = point
      1 => pins.insert(index, point)
      else => _ = pins.remove(index)
    }

    if rng.chance(0.5) { pins.reverse() }
    (start, is_closed) = (rng.below(pins.size), rng.chance(0.6))
    return Outline.of(Band { pins: pins[start..] + pins[..start], is_closed }) else continue
  }
}

// It may have any radius that a plate allows.
fn any_disc(edit rng: random.Rng, hidden: Outline) -> Disc? {
  Disc.under(
    Cover(hidden),
    point_near(edit rng, hidden.band.pins[0], 3),
    rng.between(8, 25),
  ) catch _ {
    return none
  }
}

// A stripe through one of the shape's pins, at any slope that gives one.
fn any_stripe(edit rng: random.Rng, hidden: Outline) -> Stripe? {
  (cover, pin) = (Cover(hidden), hidden.band.pins[0])
  for _ in 0..100 {
    (dx, dy, ahead) = (rng.between(-3, 3), rng.between(-3, 3), rng.between(2, 15))
    from = grid.point_at(pin.x - dx, pin.y - dy) else continue
    to = grid.point_at(pin.x + ahead * dx, pin.y + ahead * dy) else continue
    return Stripe.under(cover, Segment(from, to)) catch _ { continue }
  }

  none
}

test "marks agree with the model all over the grid, at each radius, and while the outline is open" {
  set_time_limit(120s)
  is_disc = each(true, false)
  var rng = random.new(3), verdicts = List<Verdict>()
  while verdicts.size < 3000 {
    hidden = shape_of_any_size(edit rng)
    ink: Ink = if is_disc {
      :disc(any_disc(edit rng, hidden) else continue)
    } else {
      :stripe(any_stripe(edit rng, hidden) else continue)
    }

    for _ in 0..3 {
      guess = any_guess(edit rng, hidden)
      expect ink.verdict(guess) == model_verdict(ink, hidden, guess)
      verdicts.push(ink.verdict(guess))
    }
  }

  expect Verdict.all.all(wanted => verdicts.count(verdict => verdict == wanted) > 200)
}

test "on real plates, the marks agree with the model" {
  set_time_limit(120s)
  ids = List.filled_by(12, i => "{i + 1}") + ["wild-6", "2027-01-08", "gift-2-icnhnododhz"]
  made = (challenge.find(ids[each(0..15)]) else panic("there's no such plate")).puzzle
  var rng = random.new(4)
  for _ in 0..30 {
    guess = any_guess(edit rng, made.hidden)
    verdicts = judge(guess, made.clues, made.allowance).verdicts
    for index, clue in made.clues {
      if not clue.is_decoy() {
        expect verdicts[index] == model_verdict(clue.ink, made.hidden, guess)
      }
    }
  }
}

// A disc is drawn from its bite alone, so this is what makes the picture match the marks.
test "a bite is one unbroken path, with the missing part on its right" {
  var rng = random.new(5), bites = 0
  while bites < 500 {
    hidden = shape_of_any_size(edit rng)
    disc = any_disc(edit rng, hidden) else continue
    for i in 1..disc.bite.size { expect disc.bite[i].from == disc.bite[i - 1].to }
    for step in disc.bite {
      probe =
        probes_in(disc, [(step.from, step.to)]).first() else panic("that step isn't in the disc")
      expect probe.sides_under(hidden) == (true, false)
    }

    if not disc.bite.is_empty() { bites += 1 }
  }
}

test "the deepest point is inside, even if the shape's middle isn't" {
  hook = covering([(0, 0), (16, 0), (16, 1), (1, 1), (1, 10), (6, 10), (6, 16), (0, 16)])
  expect hook.deepest_point() == Point(3, 13)
}
