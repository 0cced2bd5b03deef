// The words that an author gives to a plate.
import unicode

// A letter with its accents is one character, and so is a flag or a joined emoji.
pub const most_characters = 40

// One character can have any number of accents piled on it, and a host refuses a link that's very
// long. This leaves room for 40 of the longest emoji.
const most_bytes = 1600

pub type Name = Text where it == tidied(it) and not it.has('\n')

// A blank one stands for the usual words.
pub data Names { title: Name = "", phantom: Name = "" }

pub fn Names.new(title: Str, phantom: Str) -> Names {
  Names { title: tidied(title), phantom: tidied(phantom) }
}

fn tidied(text: Str) -> Text { unicode.trim(as_typed(text)) }

// What a field keeps of its text, which is one line. Outer spaces stay while there's room, since
// another word may be coming.
pub fn as_typed(text: Str) -> Text {
  line = text.replace("\r", " ").replace("\n", " ")
  words = unicode.trim(line)
  kept = unicode.first_graphemes(words, most_characters).first_bytes(most_bytes)
  if kept == words { line } else { kept }
}
