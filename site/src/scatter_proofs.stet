// Proves that whatever is scattered passes the maker's inspection.
import ./cover { Cover }
import ./fit
import ./fit_proofs
import ./fit_rules { all_fit, fits }
import ./inspection { clues_of, is_fit_to_send, is_good_shape, is_sound }
import ./layout { every_edge_is_shown }
import ./outline { Outline }
import ./placement { Placement }
import ./puzzle { Clue }
import ./thinness { are_easy_to_see }

// Each clue is tidy, was cut by this shape, and fits among the rest.
pub spec fn are_well_laid(clues: [Clue], cover: Cover) -> Bool {
  opaque
  all_fit(clues.map(clue => clue.placed), cover)
    and every clue in clues { is_tidy_cut(clue, cover) }
}

spec fn is_tidy_cut(clue: Clue, cover: Cover) -> Bool {
  clue.placed.tidied() == clue.placed
    and fit.cut(clue.placed, cover) returns alone
    and alone == clue
}

pub proof fn one_more_is_well_laid(clues: [Clue], added: Clue, cover: Cover) {
  require is_tidy_cut(added, cover) and fits(added.placed, cover, clues.map(clue => clue.placed))
  claim if are_well_laid(clues, cover) { are_well_laid(clues + [added], cover) }

  if not are_well_laid(clues, cover) { return }
  fit_proofs.one_more_fits(clues.map(clue => clue.placed), added.placed, cover)
}

pub proof fn well_laid_in_any_order(one_way: [Clue], another: [Clue], cover: Cover) {
  require are_well_laid(one_way, cover) and is_permutation(one_way, another)
  claim are_well_laid(another, cover)

  fit_proofs.all_fit_in_any_order(
    one_way.map(clue => clue.placed),
    another.map(clue => clue.placed),
    cover,
  )
}

// The maker keeps only where the clues are, puts those in its own order, and cuts them afresh.
pub proof fn well_laid_is_fit_to_send(shape: Outline, clues: [Clue], listed: [Placement]) {
  require is_good_shape(shape)
    and are_well_laid(clues, Cover(shape))
    and every_edge_is_shown(shape, clues)
    and are_easy_to_see(clues, shape)
  require is_permutation(listed, clues.map(clue => clue.placed).map(placed => placed.tidied()))
  claim is_fit_to_send(shape, listed)

  placements = clues.map(clue => clue.placed)
  prove identical(placements.map(placed => placed.tidied()), placements)
  fit_proofs.all_fit_in_any_order(placements, listed, Cover(shape))
  prove every clue in clues { listed.has(clue.placed) }
  prove every clue in clues { clues_of(listed, Cover(shape)).has(clue) }
  layout.more_clues_show_as_much(shape, clues, clues_of(listed, Cover(shape)))
}
