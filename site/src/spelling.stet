// Spells an outline as a word, to save it or to put it in a link. Each pin is two letters, counting
// from "a" for 0, and a final "z" closes the outline.
import ./grid { Point }
import ./outline { Band, Outline }

const letters = "abcdefghijklmnopq"

pub fn spell(outline: Outline) -> Text {
  word = outline.band.pins.map(pin => "{Char(letters[pin.x])}{Char(letters[pin.y])}").join("")
  if outline.band.is_closed { word + "z" } else { word }
}

// Returns none for a word that isn't an outline, which includes one that's tangled.
pub fn parse(word: Str) -> Outline? {
  var pins = List<Point>()
  for pair in (word.strip_suffix("z") else word).bytes.chunks(2) {
    [x, y] = pair else return none
    pins.push(Point(try letters.find(x), try letters.find(y)))
  }

  Outline.of(Band { pins, is_closed: word.ends_with("z") })
}
