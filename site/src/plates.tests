import ./puzzle { judge }

test "each plate's shape explains every clue but its decoys" {
  plate = all[each(0..12)]
  made = plate.puzzle()
  judgment = judge(made.hidden, made.clues, made.allowance)
  expect judgment.outcome == :won
  expect judgment.verdicts.count(verdict => verdict == :contradicted) == plate.decoys.size
}

test "the plates' pars" {
  expect all.map(plate => plate.puzzle().par()) == [3, 4, 5, 4, 7, 5, 6, 7, 7, 7, 10, 11]
}

test "every edge can be worked out, except in the crater, where the player is meant to choose" {
  unclear = all.filter(plate => not plate.lay_out().shows_every_edge())
  expect unclear.map(plate => plate.phantom) == ["A volcano"]
}
