// Decides whether a shape and its clues make a plate that's fit to send. The maker asks before it
// offers a link. The page that opens one asks only whether the plate is sound.
import ./cover { Cover }
import ./fit
import ./fit_rules { all_fit, fits_at }
import ./grid { Point, Segment }
import ./layout { Layout, are_the_unshown, every_edge_is_shown }
import ./misfit { Misfit }
import ./outline { Outline }
import ./placement { Placement }
import ./puzzle { Clue, Puzzle }
import ./sharpness { are_the_sharp_pins, is_under_ten_degrees, sharp_corners }
import ./thinness { are_easy_to_see, is_too_thin, none_too_thin, thin_discs }

pub data Misplaced { placed: Placement, misfit: Misfit }

// A plate is turned down for the first of these that it has.
pub type Flaw =
  | still_open
  | too_sharp(corners: List<Point>)
  | misplaced(clues: List<Misplaced>)
  | too_thin(discs: List<Placement>)
  | unshown(edges: List<Segment>)

pub fn flaw_in_shape(shape: Outline) -> Flaw? {
  claim (result is none) == is_good_shape(shape)

  if not shape.band.is_closed { return :still_open }
  sharp = sharp_corners(shape.band)
  if sharp.is_empty() { none } else { :too_sharp(sharp) }
}

pub fn inspect(shape: Outline, placements: [Placement]) {
  claim succeeds == is_fit_to_send(shape, placements)
  claim if succeeds { are_easy_to_see(clues_of(placements, Cover(shape)), shape) }
  claim if fails flaw { is_first_flaw(flaw, shape, placements) }

  layout = lay_out(shape, placements)
  thin = thin_discs(shape, placements)
  prove if thin.first() is some(disc) { placements.has(disc) and is_too_thin(disc, shape) }
  if not thin.is_empty() { fail Flaw.too_thin(thin) }
  unshown = layout.unshown_edges()
  if not unshown.is_empty() { fail Flaw.unshown(unshown) }
}

// A disc may be too thin here, since links to such plates have been sent.
pub fn plate_of(shape: Outline, placements: [Placement]) -> Puzzle? {
  claim (result is not none) == is_sound(shape, placements)
  claim if result is some(made) {
    is_permutation(made.clues, clues_of(placements, Cover(shape)))
  }

  claim if result is some(made) {
    made.hidden == shape and every_edge_is_shown(shape, made.clues)
  }

  layout = lay_out(shape, placements) catch _ { return none }
  if layout.shows_every_edge() { layout.finish() } else { none }
}

fn lay_out(shape: Outline, placements: [Placement]) -> Layout {
  claim succeeds == (is_good_shape(shape) and all_fit(placements, Cover(shape)))
  claim if fails flaw { is_first_flaw(flaw, shape, placements) }
  claim if succeeds {
    result.hidden == shape and identical(result.clues[..], clues_of(placements, Cover(shape)))
  }

  claim if succeeds {
    every clue in result.clues { placements.has(clue.placed) }
  }

  if flaw_in_shape(shape) is some(flaw) { fail flaw }
  (clues, misplaced) = cut_all(placements, Cover(shape))
  if not misplaced.is_empty() { fail Flaw.misplaced(misplaced) }
  Layout(shape, clues: clues)
}

// Returns the clues that fit, and those that don't.
fn cut_all(placements: [Placement], cover: Cover) -> (List<Clue>, List<Misplaced>) {
  claim are_the_misplaced(result.1, placements, placements.size, cover)
  claim result.1.is_empty() == all_fit(placements, cover)
  claim if result.1.is_empty() { result.0 == clues_of(placements, cover) }
  claim every clue in result.0 { placements.has(clue.placed) }

  var clues = List<Clue>(), misplaced = List<Misplaced>()
  for index, placed in placements {
    invariant are_the_misplaced(misplaced, placements, index, cover)

    others = placements[..index] + placements[index + 1..]
    clue = fit.cut_among(placed, cover, others) catch misfit {
      misplaced.push(Misplaced { placed, misfit })
      continue
    }

    clues.push(clue)
  }

  (clues, misplaced)
}

pub spec fn is_fit_to_send(shape: Outline, placements: [Placement]) -> Bool {
  is_sound(shape, placements) and none_too_thin(placements, shape)
}

pub spec fn is_sound(shape: Outline, placements: [Placement]) -> Bool {
  opaque
  is_good_shape(shape)
    and all_fit(placements, Cover(shape))
    and every_edge_is_shown(shape, clues_of(placements, Cover(shape)))
}

pub spec fn is_good_shape(shape: Outline) -> Bool {
  shape.band.is_closed
    and every index in 0..shape.band.pins.size { not is_under_ten_degrees(shape.band, index) }
}

// Each clue as the shape leaves it.
pub spec fn clues_of(placements: [Placement], cover: Cover) -> [Clue] {
  placements.flat_map(placed => if fit.cut(placed, cover) returns clue { [clue] } else { [] })
}

// Whether it's the first rule that's broken, and lists just what breaks it.
pub spec fn is_first_flaw(flaw: Flaw, shape: Outline, placements: [Placement]) -> Bool {
  match flaw {
    :still_open => not shape.band.is_closed
    :too_sharp(corners) =>
      shape.band.is_closed and not corners.is_empty() and are_the_sharp_pins(corners, shape.band)
    :misplaced(clues) => is_good_shape(shape)
      and not clues.is_empty()
      and are_the_misplaced(clues, placements, placements.size, Cover(shape))
    :too_thin(discs) => is_good_shape(shape)
      and all_fit(placements, Cover(shape))
      and not discs.is_empty()
      and every placed: Placement {
        discs.has(placed) == (placements.has(placed) and is_too_thin(placed, shape))
      }
    :unshown(edges) => is_good_shape(shape)
      and all_fit(placements, Cover(shape))
      and none_too_thin(placements, shape)
      and not edges.is_empty()
      and are_the_unshown(edges, shape, clues_of(placements, Cover(shape)))
  }
}

// Of the first `count` clues, whether just those that don't fit are listed.
spec fn are_the_misplaced(
  listed: [Misplaced],
  placements: [Placement],
  count: Int,
  cover: Cover,
) -> Bool {
  count <= placements.size
    and (every i in 0..count {
      fits_at(placements, i, cover) or any entry in listed { entry.placed == placements[i] }
    })
    and every entry in listed {
      any i in 0..count {
        entry.placed == placements[i] and not fits_at(placements, i, cover)
      }
    }
}
