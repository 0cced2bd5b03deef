// What the browser remembers between visits.
import json { Json }
import storage
import ./outline { Outline }
import ./plates
import ./spelling

// Both maps are by a challenge's id.
data Progress {
  fewest_corners: Map<Text, Int> = Map(),
  drafts: Map<Text, Text> = Map(),
  maker_seed: Int = 1,
}

Progress is Json

live saved = storage.slot("shape-that-isnt-there", Progress {})

pub fn best(id: Str) -> Int? { @saved.value.fewest_corners.get(id) }

pub fn record_win(id: Str, corners: Int) {
  @saved.change(it => it.fewest_corners[id] = min(corners, it.fewest_corners.get(id) else corners))
}

pub fn draft(id: Str) -> Outline {
  word = @saved.value.drafts.get(id) else return Outline()
  spelling.parse(word) else Outline()
}

pub fn keep_draft(id: Str, outline: Outline) {
  if outline != draft(id) { @saved.change(it => it.drafts[id] = spelling.spell(outline)) }
}

// This picks the clues for the shape that's being hidden.
pub fn maker_seed() -> Int { @saved.value.maker_seed }

pub fn scatter_again() { @saved.change(it => it.maker_seed += 1) }

// The first plate that hasn't been solved. The endless ones come after those laid out by hand.
pub fn next_plate() -> Text {
  number = first_unsolved("")
  if number <= plates.all.size { "{number}" } else { next_wild_plate() }
}

pub fn next_wild_plate() -> Text { "wild-{first_unsolved("wild-")}" }

fn first_unsolved(prefix: Str) -> Int {
  var number = 1
  while best("{prefix}{number}") is not none { number += 1 }

  number
}
