// The words that an author gives to a plate.
import unicode

// A letter with its accents is one character, and so is a flag or a joined emoji.
pub const most_characters = 40

// One character can have any number of accents piled on it, and a host refuses a link that's very
// long. This leaves room for 40 of the longest emoji.
const most_bytes = 1600

pub type Name = Text where it == tidied(it) and not it.has('\n')

// A blank one stands for the usual words.
pub data Names { title: Name = "", phantom: Name = "" }

pub fn Names.new(title: Str, phantom: Str) -> Names {
  Names { title: tidied(title), phantom: tidied(phantom) }
}

fn tidied(text: Str) -> Text {
  words = unicode.trim(on_one_line(text))
  unicode.trim(unicode.first_graphemes(words, most_characters).first_bytes(most_bytes))
}

pub fn on_one_line(text: Str) -> Text { text.replace("\r", " ").replace("\n", " ") }

// Whether a field may hold this. Outer spaces don't count, since another word may be coming.
pub fn is_within_limit(text: Str) -> Bool { tidied(text) == unicode.trim(text) }

// As much of some new text as there's room for between two others, in whole characters.
pub fn part_within_limit(before: Str, added: Str, after: Str) -> Str {
  claim added.starts_with(result)
  claim result.is_empty() or is_within_limit(before + result + after)
  claim if is_within_limit(before + added + after) { result == added }

  if is_within_limit(before + added + after) { return added }
  var ends = List<Int>()
  for character in unicode.graphemes(added) { ends.push((ends.last() else 0) + character.size) }

  count = ends.partition_point(end => is_within_limit(before + added[..end] + after))
  if count == 0 { "" } else { added[..ends[count - 1]] }
}

// Takes back the new text that's over the limit, after an edit has left the caret at the end of it.
// Returns what to keep before the caret, and after it.
pub fn cut_back(earlier: Str, edited: Str, caret: Int) -> (Text, Text) {
  after = earlier.common_suffix(edited[caret..])
  before = earlier.trim_suffix(after).common_prefix(edited.trim_suffix(after))
  added = edited[before.size..edited.size - after.size]
  (before + part_within_limit(before, added, after), after)
}
