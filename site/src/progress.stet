// What the browser remembers between visits.
import json { Json }
import storage
import ./draft { Draft, Seed }
import ./outline { Outline }
import ./plates
import ./spelling

// Both maps are by a challenge's id.
data Progress {
  fewest_corners: Map<Text, Int> = Map(),
  drafts: Map<Text, Text> = Map(),
  maker_seed: Int = 1,
  maker_clues: Text? = none,
  maker_title: Text = "",
  maker_phantom: Text = "",
}

Progress is Json

live saved = storage.slot("shape-that-isnt-there", Progress {})

pub fn best(id: Str) -> Int? { @saved.value.fewest_corners.get(id) }

pub fn record_win(id: Str, corners: Int) {
  @saved.change(it => it.fewest_corners[id] = min(corners, it.fewest_corners.get(id) else corners))
}

// The maker's outline is kept among the players', under this id.
pub const maker_id = "maker"

pub fn draft_of(id: Str) -> Draft {
  drawn = spelling.parse(@saved.value.drafts.get(id) else "") else Outline()
  if id != maker_id { return Draft { outline: drawn } }
  edited = if @saved.value.maker_clues is some(words) { spelling.parse_clues(words) } else { none }
  Draft { outline: drawn, seed: Seed.of(@saved.value.maker_seed) else 1, edited }
}

// It's saved in one piece, so that another tab sees one step.
pub fn keep_draft(id: Str, latest: Draft) {
  if latest == draft_of(id) { return }
  @saved.change(it => {
    it.drafts[id] = spelling.spell(latest.outline)
    if id != maker_id { return }
    it.maker_seed = latest.seed
    it.maker_clues = latest.edited.map(placements => spelling.spell_clues(placements))
  })
}

// The maker's names are kept as they were typed, and apart from its draft, which Undo changes.
pub fn title() -> Text { @saved.value.maker_title }
pub fn phantom() -> Text { @saved.value.maker_phantom }

pub fn keep_title(text: Str) { @saved.change(it => it.maker_title = text) }
pub fn keep_phantom(text: Str) { @saved.change(it => it.maker_phantom = text) }

// The first plate that hasn't been solved. The endless ones come after the numbered ones.
pub fn next_plate() -> Text {
  number = first_unsolved("")
  if number <= plates.all.size { "{number}" } else { next_wild_plate() }
}

pub fn next_wild_plate() -> Text { "wild-{first_unsolved("wild-")}" }

fn first_unsolved(prefix: Str) -> Int {
  var number = 1
  while best("{prefix}{number}") is not none { number += 1 }

  number
}
