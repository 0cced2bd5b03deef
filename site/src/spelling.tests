import ./helpers { closed, decoy_at, disc_at, line, stripe_at }

expect spell(closed([(0, 1), (16, 2), (3, 16)])) == "abqcdqz"

test "an outline reads back as it was spelled" (band: Band) {
  if Outline.of(band) is some(outline) { expect parse(spell(outline)) == outline }
}

test "a word that's cut short, off the grid or tangled is refused" {
  expect parse(each("abq", "abqcdrz", "aadddaadz", "z", "abqcdqzz", "é")) is none
}

test "a word with two pins on one dot is refused" {
  expect parse(each("aaaa", "aaaaz", "aaaaaa", "aaaabb", "bbaaaa", "aabaabaaz")) is none
}

expect spell_clues([
  disc_at(0, 1, radius: 25),
  stripe_at(2, 3, 16, 5),
  decoy_at(6, 7, line(0, 1, 2, 3), radius: 8),
]) == "abz cdqf ghiabcd"

test "clues read back as they were spelled" (placements: List<Placement>) {
  expect parse_clues(spell_clues(placements)) == placements
}

test "a clue that's cut short, off the grid or too small is refused" {
  expect parse_clues(each("ab", "abz ", "ghiabc", "arz", "abh", "cdrf", "abé")) is none
}
