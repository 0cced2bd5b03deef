import ./fit
import ./grid { Point }
import ./helpers { closed, covering, square, unclosed }

fn disc_under(shape: [(Int, Int)], x: Int, y: Int) -> Ink {
  :disc(Disc.under(covering(shape), Point(x, y), 15))
}

// Discs on the square's top corners, and a decoy.
fn clues() -> List<Clue> {
  placements: List<Placement> = [
    :disc(Point(4, 4), 15),
    :disc(Point(12, 4), 15),
    :decoy(Point(14, 14), 15, helpers.line(0, 14, 14, 0)),
  ]
  placements.map(placed => fit.cut(placed, covering(square)))
}

fn outcome(pins: [(Int, Int)]) -> Outcome { judge(closed(pins), clues(), 5).outcome }

test "the hidden shape wins, though it contradicts the decoy" {
  expect judge(closed(square), clues(), 5)
    == Judgment { verdicts: [:explained, :explained, :contradicted], corners: 4, outcome: :won }
}

test "a different shape wins with the whole allowance, but not with one corner more" {
  expect outcome([(4, 4), (12, 4), (12, 8), (8, 10), (4, 8)]) == :won
  expect outcome([(4, 4), (12, 4), (12, 8), (9, 10), (7, 10), (4, 8)]) == :too_many_corners
}

test "pins on straight edges don't use the allowance" {
  expect outcome([(4, 4), (6, 4), (8, 4), (12, 4), (12, 12), (8, 12), (4, 12)]) == :won
}

test "one contradicted clue is enough to lose" {
  expect outcome([(4, 4), (12, 4), (4, 12)]) == :clues_left
}

test "an open outline explains nothing, but contradicts what it cuts into" {
  open = unclosed([(4, 12), (4, 4), (15, 4)])
  judgment = judge(open, clues(), 5)
  expect judgment.verdicts == [:undecided, :contradicted, :undecided]
  expect judgment.outcome == :still_open
}

test "an open outline may follow a bite in either direction" {
  open = unclosed([(12, 9), (12, 4), (4, 4)])
  expect judge(open, clues(), 5).count(:undecided) == 3
}

test "a puzzle can't be made from clues that its shape doesn't explain" {
  expect Puzzle.of(closed([(4, 4), (12, 4), (4, 12)]), clues()) is none
  made = Puzzle.of(closed(square), clues()) else panic("the square should do")
  expect (made.par(), made.allowance, made.decoy_count()) == (4, 5, 1)
}
