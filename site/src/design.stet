// All that an author chose for a plate, and the code that holds it in a link.
import codec
import ./names { Name, Names }
import ./outline { Outline }
import ./placement { Placement }
import ./spelling

pub data Design { shape: Outline, placements: List<Placement>, names: Names }

// Each part ends its line, so a code that's cut short lacks a line's end. Base64 keeps the
// phantom's name and the decoys from being read at a glance.
pub fn Design.code(self) -> Text {
  (word, clues) = (spelling.spell(@shape), spelling.spell_clues(@placements))
  codec.base64_url("{word}\n{clues}\n{@names.title}\n{@names.phantom}\n")
}

pub fn Design.from_code(code: Str) -> Design? {
  bytes = try codec.from_base64_exact(code, codec.base64_url_safe)
  lines = (try bytes.utf8()).split('\n').list()
  [word, clues, title, phantom, ""] = lines else return none
  Design {
    shape: try spelling.parse(word),
    placements: try spelling.parse_clues(clues),
    names: Names { title: try Name.of(title), phantom: try Name.of(phantom) },
  }
}
