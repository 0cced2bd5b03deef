// Decides whether a shape and its clues make a plate that's fit to send. The maker asks before it
// offers a link, and so does the page that opens one.
import ./cover { Cover }
import ./fit
import ./grid { Point, Segment }
import ./layout { Layout, every_edge_is_shown }
import ./misfit { Misfit }
import ./outline { Outline }
import ./placement { Placement }
import ./puzzle { Clue, Puzzle }
import ./sharpness { sharp_corners }

pub data Misplaced { placed: Placement, misfit: Misfit }

// A plate is turned down for the first of these that it has.
pub type Flaw =
  | still_open
  | too_sharp(corners: List<Point>)
  | misplaced(clues: List<Misplaced>)
  | unshown(edges: List<Segment>)

pub fn flaw_in_shape(shape: Outline) -> Flaw? {
  if not shape.band.is_closed { return :still_open }
  sharp = sharp_corners(shape.band)
  if sharp.is_empty() { none } else { :too_sharp(sharp) }
}

pub fn plate_of(shape: Outline, placements: [Placement]) -> Puzzle {
  claim if succeeds {
    result.hidden == shape and every_edge_is_shown(shape, result.clues)
  }

  if flaw_in_shape(shape) is some(flaw) { fail flaw }
  layout = Layout(shape, clues: cut_all(placements, Cover(shape)))
  unshown = layout.unshown_edges()
  if not unshown.is_empty() { fail Flaw.unshown(unshown) }
  layout.finish()
}

fn cut_all(placements: [Placement], cover: Cover) -> List<Clue> {
  var clues = List<Clue>(), misplaced = List<Misplaced>()
  for index, placed in placements {
    others = placements[..index] + placements[index + 1..]
    clue = fit.cut_among(placed, cover, others) catch misfit {
      misplaced.push(Misplaced { placed, misfit })
      continue
    }

    clues.push(clue)
  }

  if not misplaced.is_empty() { fail Flaw.misplaced(misplaced) }
  clues
}
