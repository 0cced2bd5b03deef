// All that an author chose for a plate, and the code that holds it in a link.
import codec
import ./names { Name, Names }
import ./outline { Outline }
import ./placement { Placement }
import ./spelling

pub data Design { shape: Outline, placements: List<Placement>, names: Names }

// Each part ends its line, so a code that's cut short lacks a line's end. Base64 keeps the
// phantom's name and the decoys from being read at a glance.
pub fn Design.code(self) -> Text { codec.base64_url(@lines()) }

pub fn Design.from_code(code: Str) -> Design? {
  bytes = try codec.from_base64_exact(code, codec.base64_url_safe)
  Design.from_lines(try bytes.utf8())
}

fn Design.lines(self) -> Text {
  (word, clues) = (spelling.spell(@shape), spelling.spell_clues(@placements))
  "{word}\n{clues}\n{@names.title}\n{@names.phantom}\n"
}

fn Design.from_lines(text: Str) -> Design? {
  [word, clues, title, phantom, ""] = text.split('\n').list() else return none
  Design {
    shape: try spelling.parse(word),
    placements: try spelling.parse_clues(clues),
    names: Names { title: try Name.of(title), phantom: try Name.of(phantom) },
  }
}

pub proof fn design_reads_back(chosen: Design) {
  claim Design.from_code(chosen.code()) == chosen

  lines_read_back(chosen)
}

proof fn lines_read_back(chosen: Design) {
  claim Design.from_lines(chosen.lines()) == chosen

  spelling.outline_reads_back(chosen.shape)
  spelling.clues_read_back(chosen.placements)
}
