import random
import ./grid { Point }
import ./helpers { any_shape, closed, distance, points, square, two_discs }
import ./outline { Outline }

fn scatter_offer(shape: Outline) -> Offer { offer_for(Draft { outline: shape }, Names {}) }

test "the grid's nearest angles to 10 degrees fall on either side of the limit" {
  // 9.992
  expect scatter_offer(closed([(0, 0), (16, 13), (13, 15)]))
    == :flawed(:too_sharp(points([(0, 0)])), [])
  expect scatter_offer(closed([(2, 2), (12, 9), (11, 11)])) is :link(_)  // 10.008
}

// This goes by the law of cosines, where the code and its claims go by slopes.
fn degrees_at(pins: [Point], index: Int) -> F64 {
  (before, after) = (pins[(index + pins.size - 1) % pins.size], pins[(index + 1) % pins.size])
  (a, b, c) = (distance(pins[index], before), distance(pins[index], after), distance(before, after))
  ((a * a + b * b - c * c) / (2.0 * a * b)).clamp(-1.0, 1.0).acos().to_degrees()
}

test "a shape is turned down for just the corners that measure under 10 degrees" {
  set_time_limit(120s)
  var rng = random.new(1), sharp_shapes = 0, other_shapes = 0
  while sharp_shapes + other_shapes < 300 {
    shape = any_shape(edit rng)
    var sharp = List<Point>()
    for index, pin in shape.band.pins {
      if degrees_at(shape.band.pins, index) < 10.0 { sharp.push(pin) }
    }

    if sharp.is_empty() {
      expect scatter_offer(shape) is :no_room(_) | :link(_)
      expect plate_from(Draft { outline: shape }) == challenge.find(challenge.gift_id(shape, 1))
      other_shapes += 1
    } else {
      expect scatter_offer(shape) == :flawed(:too_sharp(sharp), [])
      sharp_shapes += 1
    }
  }

  expect sharp_shapes > 50 and other_shapes > 50
}

fn plate_from(work: Draft, given: Names = Names {}) -> Challenge? {
  if offer_for(work, given) is :link(plate) { plate } else { none }
}

test "a scatter keeps its old link until it's named or edited, and its clues after that" {
  work = Draft { outline: closed(square) }
  plain = plate_from(work, given: Names(" ", "")) else panic("there's no link")
  expect plain.id == "gift-1-eememmemz"
  changed = each(
    plate_from(work, given: Names("A title", "")),
    plate_from(work, given: Names("", "A phantom")),
    plate_from(Draft { ..work, edited: work.placements() }),
  )
  expect changed is some(plate)
    and plate.id.starts_with("laid-")
    and plate.puzzle.clues.map(clue => (clue.ink, clue.is_decoy()))
      == plain.puzzle.clues.map(clue => (clue.ink, clue.is_decoy()))
}

test "the seed has no say in a link to clues that were placed by hand" {
  work = Draft { outline: closed(square), edited: two_discs() }
  expect plate_from(work) is not none and plate_from(Draft { ..work, seed: 7 }) == plate_from(work)
}
