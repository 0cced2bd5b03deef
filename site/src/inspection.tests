import random
import ./helpers {
  any_shape, closed, decoy_at, disc_at, line, square, stripe_at, two_discs, unclosed,
}
import ./scatter

fn flaw_of(shape: Outline, placements: [Placement]) -> Flaw? {
  inspect(shape, placements) catch flaw { return flaw }
  none
}

test "the edges that are listed are those with neither a bite nor two breaks" {
  (top, right) = (line(4, 4, 12, 4), line(12, 4, 12, 12))
  (bottom, left) = (line(12, 12, 4, 12), line(4, 12, 4, 4))
  clues = [disc_at(4, 4), stripe_at(2, 8, 14, 8), stripe_at(2, 10, 14, 10), disc_at(8, 12)]
  expect flaw_of(closed(square), []) == :unshown([top, right, bottom, left])
  expect flaw_of(closed(square), clues[..each(1, 2)]) == :unshown([right, bottom])
  expect flaw_of(closed(square), clues[..3]) == :unshown([bottom])
  expect flaw_of(closed(square), clues) is none
}

test "a decoy whose bite is in line with an edge doesn't show it" {
  clues = [disc_at(4, 12), disc_at(12, 12), decoy_at(14, 4, line(4, 4, 12, 12))]
  expect flaw_of(closed(square), clues) == :unshown([line(4, 4, 12, 4)])
}

test "only the first flaw is given" {
  clues = [disc_at(0, 0), disc_at(14, 8, radius: 21), stripe_at(1, 15, 15, 15)]
  spike = [(2, 8), (14, 8), (14, 10)]
  expect flaw_of(unclosed(spike), clues) == :still_open
  expect flaw_of(closed(spike), clues) == :too_sharp([Point(2, 8)])
  expect flaw_of(closed(square), clues) == :misplaced([
    Misplaced { placed: clues[0], misfit: :overhang },
    Misplaced { placed: clues[2], misfit: :no_gap },
  ])
  expect flaw_of(closed(square), [clues[1]]) == :too_thin([clues[1]])
}

test "a clue that's there twice doesn't fit" {
  clues = two_discs() + [stripe_at(2, 8, 14, 8)]
  expect flaw_of(closed(square), clues + [clues[each(0, 2)]]) is some(:misplaced([_, _]))
}

test "whatever is scattered makes the same plate when it's placed by hand" {
  set_time_limit(120s)
  var rng = random.new(1), tried = 0
  while tried < 200 {
    shape = any_shape(edit rng)
    if flaw_in_shape(shape) is not none { continue }
    scattered = scatter.around(shape, tried) else continue
    placements = scattered.clues.map(clue => clue.placed)
    expect flaw_of(shape, placements) is none and plate_of(shape, placements) == scattered
    tried += 1
  }
}
