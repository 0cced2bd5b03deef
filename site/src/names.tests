test tidied {
  "  A  window "             => "A  window"
  "\u{3000}猫\u{a0}"         => "猫"
  " \t "                     => ""
  "two\nlines"               => "two lines"
  "Für Zoë & 猫? #1 <b>100%" => "Für Zoë & 猫? #1 <b>100%"
}

test "a name has up to 40 characters, as a person would count them" {
  character = each("a", "猫", "e\u{301}", "कि", "🇳🇿", "👩🏽‍❤️‍💋‍👨🏿")
  expect tidied("  {character.repeat(40)}  ") == character.repeat(40)
  expect tidied(character.repeat(41)) == character.repeat(40)
}

test "a heap of accents is cut short" { expect tidied("e" + "\u{301}".repeat(5000)).size <= 1600 }

test "a field keeps the space before a word that's still to come" {
  expect as_typed(" A ") == " A "
  expect as_typed("{"a".repeat(39)} b") == "{"a".repeat(39)} "
}

test "any text gives a name, and the same one as its field does" (text: Text, times: u8) {
  typed = text.repeat(times % 8)
  name = Names(typed, "").title
  expect unicode.grapheme_count(name) <= 40 and name == Names(as_typed(typed), "").title
}
