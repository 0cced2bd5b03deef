test tidied {
  "  A  window "             => "A  window"
  "\u{3000}猫\u{a0}"         => "猫"
  " \t "                     => ""
  "two\nlines"               => "two lines"
  "Für Zoë & 猫? #1 <b>100%" => "Für Zoë & 猫? #1 <b>100%"
}

test "a name has up to 40 characters, as a person would count them" {
  character = each("a", "猫", "e\u{301}", "कि", "🇳🇿", "👩🏽‍❤️‍💋‍👨🏿")
  expect tidied("  {character.repeat(40)}  ") == character.repeat(40)
  expect tidied(character.repeat(41)) == character.repeat(40)
}

test "a heap of accents is cut short" { expect tidied("e" + "\u{301}".repeat(5000)).size <= 1600 }

test "a field keeps the space before a word that's still to come" {
  expect part_within_limit("", " A ", "") == " A "
  expect part_within_limit("", "{"a".repeat(39)} b", "") == "{"a".repeat(39)} "
}

test "any text gives a name, and the same one as its field does" (text: Text, times: u8) {
  typed = text.repeat(times % 8)
  name = Names(typed, "").title
  expect unicode.grapheme_count(name) <= 40
    and name == Names(part_within_limit("", on_one_line(typed), ""), "").title
}

test "a full name has room for an accent or an outer space, but not for a word beyond that space" {
  full = "e".repeat(40)
  expect part_within_limit(full, "\u{301}e", "") == "\u{301}"
  expect part_within_limit("", " a ", full) == " " and part_within_limit(full + " ", "a", "") == ""
  expect part_within_limit("e", " ", full[1..]) == ""
}

test "a character that would pass the limit on bytes is left out whole" {
  expect part_within_limit("a", "be" + "\u{301}".repeat(800), "c") == "b"
  expect cut_back("ec", "e" + "\u{301}".repeat(800) + "c", 1601) == ("e", "c")
}

type Letter = Int where 0 <= it <= 4

fn spelled(letters: [Letter]) -> Text {
  characters: List<Str> = ["a", "b", "e\u{301}", "🇳🇿", "👩🏽‍❤️‍💋‍👨🏿"]
  letters.map(letter => characters[letter]).join("")
}

test "an edit that's cut afterward loses only new text, even where that repeats the old" (
  old_letters: List<Letter>,
  added: List<Letter>,
  start: u8,
  length: u8,
) {
  name = (old_letters + List.filled(38, Letter(0)))[..min(old_letters.size + 38, 40)].list()
  from = Int(start) % (name.size + 1)
  to = min(from + Int(length) % 4, name.size)
  (head, tail) = (spelled(name[..from] + added), spelled(name[to..]))
  taken = added[..min(added.size, 40 - name.size + to - from)]
  expect cut_back(spelled(name), head + tail, head.size) == (spelled(name[..from] + taken), tail)
}
