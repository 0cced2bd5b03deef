// What the browser remembers between visits.
import json { Json }
import storage
import ./draft { Draft, Seed }
import ./outline { Outline }
import ./plates
import ./spelling

// Both maps are by a challenge's id.
data Progress {
  fewest_corners: Map<Text, Int> = Map(),
  drafts: Map<Text, Text> = Map(),
  maker_seed: Int = 1,
  maker_clues: Text? = none,
  maker_title: Text = "",
  maker_phantom: Text = "",
}

Progress is Json

live saved = storage.slot("shape-that-isnt-there", Progress {})

pub fn best(id: Str) -> Int? { @saved.value.fewest_corners.get(id) }

pub fn record_win(id: Str, corners: Int) {
  @saved.change(it => it.fewest_corners[id] = min(corners, it.fewest_corners.get(id) else corners))
}

// Each plate has a draft that's played on it, and the maker has one more.
pub type Slot = plate(id: Text) | maker

// The maker's outline is kept among the players', under an id that no plate has.
const maker_id = "maker"

pub fn draft_in(slot: Slot) -> Draft {
  match slot {
    :plate(id) => Draft { outline: outline_of(id) }
    :maker => Draft {
      outline: outline_of(maker_id),
      seed: Seed.of(@saved.value.maker_seed) else 1,
      edited: if @saved.value.maker_clues is some(words) {
        spelling.parse_clues(words)
      } else {
        none
      },
    }
  }
}

fn outline_of(id: Str) -> Outline {
  spelling.parse(@saved.value.drafts.get(id) else "") else Outline()
}

// It's saved in one piece, so that another tab sees one step.
pub fn keep_draft(slot: Slot, latest: Draft) {
  if latest == draft_in(slot) { return }
  word = spelling.spell(latest.outline)
  @saved.change(it => match slot {
    :plate(id) => it.drafts[id] = word
    :maker => {
      it.drafts[maker_id] = word
      it.maker_seed = latest.seed
      it.maker_clues = latest.edited.map(placements => spelling.spell_clues(placements))
    }
  })
}

// The maker's names are kept as they were typed, and apart from its draft, which Undo changes.
pub fn title() -> Text { @saved.value.maker_title }
pub fn phantom() -> Text { @saved.value.maker_phantom }

pub fn keep_title(text: Str) { @saved.change(it => it.maker_title = text) }
pub fn keep_phantom(text: Str) { @saved.change(it => it.maker_phantom = text) }

// The first plate that hasn't been solved. The endless ones come after the numbered ones.
pub fn next_plate() -> Text {
  number = first_unsolved("")
  if number <= plates.all.size { "{number}" } else { next_wild_plate() }
}

pub fn next_wild_plate() -> Text { "wild-{first_unsolved("wild-")}" }

fn first_unsolved(prefix: Str) -> Int {
  var number = 1
  while best("{prefix}{number}") is not none { number += 1 }

  number
}
