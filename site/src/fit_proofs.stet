// Lemmas about how the clues of a whole plate fit together.
import ./cover { Cover }
import ./fit_rules { are_apart, fits_alone, fits_at }
import ./placement { Placement, Radius }

// This says it without taking the clue out of the list.
pub proof fn fits_by_pairs(placements: [Placement], index: Int, cover: Cover) {
  require 0 <= index < placements.size

  spec placed = placements[index]
  claim fits_at(placements, index, cover)
    == (fits_alone(placed, cover)
      and (every j in 0..placements.size { j == index or are_apart(placed, placements[j]) })
      and (if placed is :decoy(_, _, _) {
        placements.count(other => other is :decoy(_, _, _)) <= 5
      })
      and (if placed is :stripe(_) { placements.count(other => other is :stripe(_)) <= 30 }))

  others = placements[..index] + placements[index + 1..]
  prove every j in 0..placements.size {
    j == index or placements[j] == others[if j < index { j } else { j - 1 }]
  }
}

pub proof fn discs_are_apart_both_ways(placed: Placement, other: Placement) {
  require placed is not :stripe(_) or other is not :stripe(_)
  claim are_apart(placed, other) == are_apart(other, placed)
}

// A disc that's resized has been tried against every clue, so it can't crowd one that wasn't.
pub proof fn resizing_spares_the_rest(
  before: [Placement],
  after: [Placement],
  radius: Radius,
  index: Int,
  cover: Cover,
) {
  require after == before.map(placed => placed.with_radius(radius))
  require every i in 0..before.size { after[i] == before[i] or fits_at(after, i, cover) }
  require fits_at(before, index, cover)
  claim fits_at(after, index, cover)

  if after[index] != before[index] { return }
  fits_by_pairs(before, index, cover)
  fits_by_pairs(after, index, cover)
  prove every j in 0..after.size { j == index or are_apart(after[index], after[j]) } by {
    if after[j] != before[j] {
      fits_by_pairs(after, j, cover)
      discs_are_apart_both_ways(after[j], after[index])
    }
  }

  prove after.count(other => other is :decoy(_, _, _))
    == before.count(other => other is :decoy(_, _, _))
  prove after.count(other => other is :stripe(_)) == before.count(other => other is :stripe(_))
}
