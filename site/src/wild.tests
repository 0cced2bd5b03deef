import ./puzzle { judge }

test "an invented puzzle has the corners asked for, and only its decoys lie" (
  seed: Int,
  count: CornerCount,
) {
  made = invent(seed, count)
  expect made.par() == count and 2 <= made.decoy_count() <= 3
  verdicts = judge(made.hidden, made.clues, made.allowance).verdicts
  for index, clue in made.clues { expect (verdicts[index] == :contradicted) == clue.is_decoy() }
}

test "a seed always gives the same puzzle, and the next gives another" {
  expect invent(7, 6) == invent(7, 6)
  expect invent(7, 6).hidden != invent(8, 6).hidden
}
