import ./helpers { closed }

expect letters.size == grid.size + 1
expect spell(closed([(0, 1), (16, 2), (3, 16)])) == "abqcdqz"

test "an outline reads back as it was spelled" (band: Band) {
  if Outline.of(band) is some(outline) { expect parse(spell(outline)) == outline }
}

test "a word that's cut short, off the grid or tangled is refused" {
  expect parse(each("abq", "abqcdrz", "aadddaadz", "z", "abqcdqzz", "é")) is none
}

test "a word with two pins on one dot is refused" {
  expect parse(each("aaaa", "aaaaz", "aaaaaa", "aaaabb", "bbaaaa", "aabaabaaz")) is none
}
