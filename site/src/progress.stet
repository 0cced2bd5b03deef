// What the browser remembers between visits.
import json { Json }
import storage
import ./outline { Outline }
import ./plates
import ./spelling

// Both are by a challenge's id.
data Progress { fewest_corners: Map<Text, Int> = Map(), drafts: Map<Text, Text> = Map() }
Progress is Json

live saved = storage.slot("shape-that-isnt-there", Progress {})

pub fn best(id: Str) -> Int? { @saved.value.fewest_corners.get(id) }

pub fn record_win(id: Str, corners: Int) {
  @saved.change(it => it.fewest_corners[id] = min(corners, it.fewest_corners.get(id) else corners))
}

pub fn draft(id: Str) -> Outline {
  word = @saved.value.drafts.get(id) else return Outline()
  spelling.parse(word) else Outline()
}

pub fn keep_draft(id: Str, outline: Outline) {
  if outline != draft(id) { @saved.change(it => it.drafts[id] = spelling.spell(outline)) }
}

// The first plate that hasn't been solved, or else the last.
pub fn next_plate() -> Text {
  var number = 1
  while number < plates.all.size and best("{number}") is not none { number += 1 }

  "{number}"
}
