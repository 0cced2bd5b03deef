// All that one step of Undo brings back. A player's draft is only an outline, and an author's has
// clues too.
import ./inspection { is_good_shape, is_fit_to_send }
import ./outline { Outline }
import ./placement { Placement, in_order }
import ./scatter
import ./scatter_proofs

pub type Seed = Int where it >= 0

pub data Draft {
  outline: Outline = Outline(),
  // This picks the clues for as long as they're scattered.
  seed: Seed = 1,
  // All the clues, once the author has edited any of them.
  edited: List<Placement>? = none,
}

// The clues that the author sees, and can edit.
pub fn Draft.placements(self) -> List<Placement> {
  // Whatever is scattered passes inspection.
  claim if @edited is none
      and is_good_shape(@outline)
      and scatter.around(@outline, @seed) is not none {
    is_fit_to_send(@outline, result)
  }

  listed = in_order(@edited else @scattered())
  prove if @edited is none
      and is_good_shape(@outline)
      and scatter.around(@outline, @seed) is not none {
    is_fit_to_send(@outline, listed)
  } by {
    if @edited is none
        and is_good_shape(@outline)
        and scatter.around(@outline, @seed) is some(made) {
      scatter_proofs.well_laid_is_fit_to_send(@outline, made.clues, listed)
    }
  }

  listed
}

fn Draft.scattered(self) -> List<Placement> {
  if inspection.flaw_in_shape(@outline) is not none { return [] }
  made = scatter.around(@outline, @seed) else return []
  made.clues.map(clue => clue.placed)
}

pub fn Draft.scattered_again(self) -> Draft { Draft { outline: @outline, seed: @seed + 1 } }

pub fn Draft.cleared(self) -> Draft { Draft { seed: @seed } }
