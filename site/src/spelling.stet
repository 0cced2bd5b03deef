// Spells an outline or a clue as a word, to save it or to put it in a link. Each number is a
// letter, counting from "a" for 0, so a dot takes two.
import ./grid { Point, Segment }
import ./outline { Band, Outline }
import ./placement { Placement, Radius }

part spelling_proofs

type Number = Int where 0 <= it <= 25

fn letter(number: Number) -> Ascii { Ascii('a' + number) }

fn number_of(byte: u8) -> Int { Int(byte) - Int('a') }

fn add_dot(edit word: Text, dot: Point) {
  word.push(letter(dot.x))
  word.push(letter(dot.y))
}

fn parse_dot(x: u8, y: u8) -> Point? { grid.point_at(number_of(x), number_of(y)) }

fn parse_radius(byte: u8) -> Radius? { Radius.of(number_of(byte)) }

// A final "z" closes the outline.
pub fn spell(outline: Outline) -> Text {
  claim is_word_for(result, outline.band) and is_letters(result)

  var word = ""
  for pin in outline.band.pins { add_dot(edit word, pin) }

  if outline.band.is_closed { word.push('z') }
  word
}

// Returns none for a word that isn't an outline, which includes one that's tangled.
pub fn parse(word: Str) -> Outline? { Outline.of(try parse_band(word)) }

fn parse_band(word: Str) -> Band? {
  claim every band: Band {
    if is_word_for(word, band) { result == band }
  }

  is_closed = word.size % 2 == 1
  if is_closed and word[word.size - 1] != 'z' { return none }
  var pins = List<Point>()
  for index in 0..word.size / 2 {
    pins.push(try parse_dot(word[2 * index], word[2 * index + 1]))
  }

  Band { pins, is_closed }
}

pub fn spell_clues(placements: [Placement]) -> Text {
  claim are_words_for(result, placements) and not result.has('\n')

  var text = ""
  for index, placed in placements {
    if index > 0 { text.push(' ') }
    text.add(spell_clue(placed))
  }

  text
}

pub fn parse_clues(text: Str) -> List<Placement>? {
  claim every spelled: List<Placement> {
    if are_words_for(text, spelled) { result == spelled }
  }

  var placements = List<Placement>()
  if text.is_empty() { return placements }
  for word in text.split(' ') { placements.push(try parse_clue(word)) }

  placements
}

// The word's length says which kind of clue it is.
fn spell_clue(placed: Placement) -> Text {
  claim parse_clue(result) == placed and is_letters(result)

  var word = ""
  if placed.circle() is some((center, radius)) {
    add_dot(edit word, center)
    word.push(letter(radius))
  }

  if placed is :stripe(pair) | :decoy(_, _, pair) {
    add_dot(edit word, pair.from)
    add_dot(edit word, pair.to)
  }

  word
}

fn parse_clue(word: [u8]) -> Placement? {
  match word {
    [x, y, radius] => :disc(try parse_dot(x, y), try parse_radius(radius))
    [x1, y1, x2, y2] => :stripe(Segment(try parse_dot(x1, y1), try parse_dot(x2, y2)))
    [x, y, radius, x1, y1, x2, y2] => {
      facing = Segment(try parse_dot(x1, y1), try parse_dot(x2, y2))
      :decoy(try parse_dot(x, y), try parse_radius(radius), facing)
    }
    else => none
  }
}
