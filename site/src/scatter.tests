import ./helpers { any_shape, closed, distance }
import ./wild

type Pins = List<Point> where 3 <= it.size <= 6

test "any shape either gets a puzzle that it wins, or none" (pins: Pins, seed: Int) {
  shape = Outline.around(pins) else return
  if around(shape, seed) is some(made) { expect made.score(shape) == shape.corners().size }
}

test "a shape with no room for clues gets no puzzle" {
  expect around(closed([(0, 0), (16, 0), (16, 16), (0, 16)]), 1) is none
  expect around(closed([(2, 2), (14, 2), (14, 14), (2, 14)]), 1) is not none
}

fn is_between(point: Point, a: Point, b: Point) -> Bool {
  distance(a, point) + distance(point, b) < distance(a, b) + 1e-9
}

// Looks at the finished puzzle, and shares nothing with Layout, or with the page's list of edges.
fn model_shows_every_edge(made: Puzzle) -> Bool {
  var bites = List<Segment>(), breaks = Set<Point>()
  for clue in made.clues.filter(clue => not clue.is_decoy()) {
    match clue.ink {
      :disc(disc) => bites.extend(disc.bite)
      :stripe(stripe) => for gap in stripe.missing {
        if stripe.inked.any(piece => piece.to == gap.from) { breaks.add(gap.from) }
        if stripe.inked.any(piece => piece.from == gap.to) { breaks.add(gap.to) }
      }
    }
  }

  pins = made.hidden.band.pins
  var corners = List<Point>()
  for i, pin in pins {
    (before, after) = (pins[(i + pins.size - 1) % pins.size], pins[(i + 1) % pins.size])
    if not is_between(pin, before, after) { corners.push(pin) }
  }

  for i, a in corners {
    b = corners[(i + 1) % corners.size]
    is_bitten = bites.any(step => is_between(step.from, a, b) and is_between(step.to, a, b))
    if not is_bitten and breaks.count(point => is_between(point, a, b)) < 2 { return false }
  }

  true
}

// Many of these are cramped or on the border, so that an attempt often leaves an edge without a
// clue.
test "a shape only gets a puzzle whose clues show every edge" {
  set_time_limit(120s)
  var rng = random.new(1), given = 0, refused = 0
  while given + refused < 300 {
    shape = any_shape(edit rng)
    if around(shape, rng.below(1000)) is some(made) {
      expect model_shows_every_edge(made)
      given += 1
    } else {
      refused += 1
    }
  }

  expect given > 50 and refused > 50
}

test "an invented puzzle's clues show every edge" (seed: Int, count: wild.CornerCount) {
  expect model_shows_every_edge(wild.invent(seed, count))
}

test "a roomy shape gets a puzzle that shows every edge, whatever spare pins it has" (seed: Int) {
  shape = closed([(8, 2), (13, 2), (14, 2), (14, 14), (2, 14), (2, 13), (2, 2)])
  expect around(shape, seed) is some(made) and model_shows_every_edge(made)
}

test "scattered clues are already tidy, so the maker inspects just what was tried" (seed: Int) {
  made = around(closed([(8, 3), (13, 12), (3, 12)]), seed) else panic("there's room")
  expect made.decoy_count() > 0 and made.clues.all(clue => clue.placed.tidied() == clue.placed)
}
