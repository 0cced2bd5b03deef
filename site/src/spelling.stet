// Spells an outline or a clue as a word, to save it or to put it in a link. Each number is a
// letter, counting from "a" for 0, so a dot takes two.
import ./grid { Point, Segment }
import ./outline { Band, Outline }
import ./placement { Placement, Radius }

const letters = "abcdefghijklmnopqrstuvwxyz"

fn spell_dot(dot: Point) -> Text { "{Char(letters[dot.x])}{Char(letters[dot.y])}" }

fn parse_dot(x: u8, y: u8) -> Point? { grid.point_at(try letters.find(x), try letters.find(y)) }

fn parse_radius(letter: u8) -> Radius? { Radius.of(try letters.find(letter)) }

// A final "z" closes the outline.
pub fn spell(outline: Outline) -> Text {
  word = outline.band.pins.map(spell_dot).join("")
  if outline.band.is_closed { word + "z" } else { word }
}

// Returns none for a word that isn't an outline, which includes one that's tangled.
pub fn parse(word: Str) -> Outline? {
  var pins = List<Point>()
  for pair in (word.strip_suffix("z") else word).bytes.chunks(2) {
    [x, y] = pair else return none
    pins.push(try parse_dot(x, y))
  }

  Outline.of(Band { pins, is_closed: word.ends_with("z") })
}

pub fn spell_clues(placements: [Placement]) -> Text { placements.map(spell_clue).join(" ") }

pub fn parse_clues(text: Str) -> List<Placement>? {
  var placements = List<Placement>()
  if text.is_empty() { return placements }
  for word in text.split(' ') { placements.push(try parse_clue(word)) }

  placements
}

// The word's length says which kind of clue it is.
fn spell_clue(placed: Placement) -> Text {
  match placed {
    :disc(center, radius) => "{spell_dot(center)}{Char(letters[radius])}"
    :stripe(line) => "{spell_dot(line.from)}{spell_dot(line.to)}"
    :decoy(center, radius, facing) =>
      "{spell_dot(center)}{Char(letters[radius])}{spell_dot(facing.from)}{spell_dot(facing.to)}"
  }
}

fn parse_clue(word: Str) -> Placement? {
  match word.bytes {
    [x, y, radius] => :disc(try parse_dot(x, y), try parse_radius(radius))
    [x1, y1, x2, y2] => :stripe(Segment(try parse_dot(x1, y1), try parse_dot(x2, y2)))
    [x, y, radius, x1, y1, x2, y2] => {
      facing = Segment(try parse_dot(x1, y1), try parse_dot(x2, y2))
      :decoy(try parse_dot(x, y), try parse_radius(radius), facing)
    }
    else => none
  }
}
