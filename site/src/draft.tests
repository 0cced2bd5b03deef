import random
import ./helpers { closed, decoy_at, disc_at, line, square, stripe_at }

test "a good shape's clues are scattered if there's room, and any other shape has no clues" {
  expect Draft { outline: closed(square) }.placements() == [
    disc_at(4, 4, radius: 18),
    disc_at(8, 4, radius: 14),
    disc_at(12, 4, radius: 18),
    disc_at(12, 8, radius: 12),
    disc_at(12, 12, radius: 18),
    decoy_at(2, 8, line(4, 4, 4, 12)),
    decoy_at(7, 14, line(4, 12, 12, 12), radius: 16),
  ]
  expect Draft { outline: closed([(0, 0), (16, 0), (16, 16), (0, 16)]) }.placements() is none
  expect Draft { outline: closed([(2, 8), (14, 8), (14, 10)]) }.placements() is some([])
  expect Draft {}.placements() is some([])
}

fn drawn_backward(placed: Placement) -> Placement {
  match placed {
    :disc(_, _) => placed
    :decoy(center, radius, facing) => :decoy(center, radius, facing.reversed())
    :stripe(course) => :stripe(course.reversed())
  }
}

test "the order in which clues and their dots were picked is forgotten" (
  more: List<Placement>,
  seed: Int,
) {
  edited = more + [stripe_at(2, 8, 14, 8), stripe_at(2, 8, 14, 14)]
  var otherwise = edited.map(drawn_backward), rng = random.new(seed)
  rng.shuffle(edit otherwise)
  expect Draft { edited: otherwise }.placements() == Draft { edited }.placements()
}
