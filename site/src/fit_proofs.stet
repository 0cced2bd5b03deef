// Lemmas about how the clues of a whole plate fit together.
import ./cover { Cover }
import ./fit_rules { all_fit, are_apart, fits, fits_alone, fits_at }
import ./grid { Segment }
import ./placement { Placement, Radius }

// What it is for one of a plate's clues to fit, without taking it out of the list.
proof fn fits_by_pairs(placements: [Placement], index: Int, cover: Cover) {
  require 0 <= index < placements.size

  spec placed = placements[index]
  claim fits_at(placements, index, cover)
    == (fits_alone(placed, cover)
      and (every j in 0..placements.size { j == index or are_apart(placed, placements[j]) })
      and (if placed is :decoy(_, _, _) {
        placements.count(other => other is :decoy(_, _, _)) <= 5
      })
      and (if placed is :stripe(_) { placements.count(other => other is :stripe(_)) <= 30 }))
}

proof fn discs_are_apart_both_ways(placed: Placement, other: Placement) {
  require placed is not :stripe(_) or other is not :stripe(_)
  claim are_apart(placed, other) == are_apart(other, placed)
}

// A disc that's resized has been tried against every clue, so it can't crowd one that wasn't.
pub proof fn resizing_spares_the_rest(
  before: [Placement],
  after: [Placement],
  radius: Radius,
  index: Int,
  cover: Cover,
) {
  require after == before.map(placed => placed.with_radius(radius))
  require every i in 0..before.size { after[i] == before[i] or fits_at(after, i, cover) }
  require fits_at(before, index, cover)
  claim fits_at(after, index, cover)

  if after[index] != before[index] { return }
  fits_by_pairs(before, index, cover)
  fits_by_pairs(after, index, cover)
  prove every j in 0..after.size { j == index or are_apart(after[index], after[j]) } by {
    if after[j] != before[j] { fits_by_pairs(after, j, cover) }
  }

  prove after.count(other => other is :decoy(_, _, _))
    == before.count(other => other is :decoy(_, _, _))
  prove after.count(other => other is :stripe(_)) == before.count(other => other is :stripe(_))
}

// A stripe that fits has a length, so its line is the only one through its ends.
proof fn stripes_are_apart_both_ways(line: Segment, other: Segment, cover: Cover) {
  require fits_alone(:stripe(line), cover) and are_apart(:stripe(line), :stripe(other))
  claim are_apart(:stripe(other), :stripe(line))

  prove line.from != line.to
}

// A new clue is tried against the old ones, and they needn't be tried against it.
pub proof fn one_more_fits(placements: [Placement], placed: Placement, cover: Cover) {
  require all_fit(placements, cover) and fits(placed, cover, placements)
  claim all_fit(placements + [placed], cover)

  longer = placements + [placed]
  prove every other in placements { are_apart(other, placed) } by {
    if placed is :stripe(line) and other is :stripe(taken) {
      stripes_are_apart_both_ways(line, taken, cover)
    } else {
      discs_are_apart_both_ways(placed, other)
    }
  }

  prove every i in 0..longer.size { fits_at(longer, i, cover) } by {
    fits_by_pairs(longer, i, cover)
    if i < placements.size { fits_by_pairs(placements, i, cover) }
  }
}

pub proof fn all_fit_in_any_order(one_way: [Placement], another: [Placement], cover: Cover) {
  require all_fit(one_way, cover) and is_permutation(one_way, another)
  claim all_fit(another, cover)

  // Fitting goes only by single clues, pairs and counts, and no order changes those.
  prove every i in 0..one_way.size {
    fits_alone(one_way[i], cover)
      and (every j in 0..one_way.size { j == i or are_apart(one_way[i], one_way[j]) })
      and (if one_way[i] is :decoy(_, _, _) {
        one_way.count(other => other is :decoy(_, _, _)) <= 5
      })
      and (if one_way[i] is :stripe(_) { one_way.count(other => other is :stripe(_)) <= 30 })
  }

  permutation_all_pairs(one_way, another, (a, b) => are_apart(a, b) and are_apart(b, a))
}
