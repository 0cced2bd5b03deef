// All that one step of Undo brings back. A player's draft is only an outline, and an author's has
// clues too.
import ./inspection { is_good_shape, is_fit_to_send }
import ./outline { Outline }
import ./placement { Placement, in_order }
import ./scatter
import ./scatter_proofs

pub type Seed = Int where it >= 0

pub data Draft {
  outline: Outline = Outline(),
  // This picks the clues for as long as they're scattered.
  seed: Seed = 1,
  // All the clues, once the author has edited any of them.
  edited: List<Placement>? = none,
}

// The clues that the author sees, and can edit. It's none if the scatter finds no room.
pub fn Draft.placements(self) -> List<Placement>? {
  // Whatever is scattered passes inspection.
  claim if @edited is none and is_good_shape(@outline) and result is some(scattered) {
    is_fit_to_send(@outline, scattered)
  }

  if @edited is some(placements) { return in_order(placements) }
  if inspection.flaw_in_shape(@outline) is not none { return [] }
  made = try scatter.around(@outline, @seed)
  listed = in_order(made.clues.map(clue => clue.placed))
  proof scatter_proofs.well_laid_is_fit_to_send(@outline, made.clues, listed)
  listed
}

pub fn Draft.scattered_again(self) -> Draft { Draft { outline: @outline, seed: @seed + 1 } }

pub fn Draft.cleared(self) -> Draft { Draft { seed: @seed } }
