// Decides whether the maker offers a link, and of which kind. Opening a link doesn't come through
// here, so a scatter that's been sent opens whatever is decided.
import ./challenge { Challenge, is_as_designed }
import ./design { Design }
import ./draft { Draft, Seed }
import ./grid { Point, Segment }
import ./inspection { Flaw, is_first_flaw, is_fit_to_send, is_good_shape }
import ./names { Names }
import ./outline { Outline }
import ./placement { Placement }
import ./scatter
import ./thinness { are_easy_to_see }

pub type Offer =
  | no_room(Blame)
  | flawed(flaw: Flaw, placements: List<Placement>)
  | link(plate: Challenge)

// What the author is asked to change when the scatter finds no room.
pub type Blame = at_border(corners: List<Point>) | cramped(edges: List<Segment>)

pub fn offer_for(work: Draft, given: Names) -> Offer {
  spec shape = work.outline
  spec is_scattered = work.edited is none and is_good_shape(shape)

  // There's a link just when the plate is fit to send. For a scatter, that only takes room.
  claim (result is :link(_))
    == (work.placements() is some(placements) and is_fit_to_send(shape, placements))
  claim if is_scattered and scatter.around(shape, work.seed) is not none { result is :link(_) }

  // Otherwise the author is given the right reason.
  claim (result is :no_room(_)) == (is_scattered and scatter.around(shape, work.seed) is none)
  claim if result is :no_room(blame) { is_right_blame(blame, shape) }
  claim if result is :flawed(flaw, placements) {
    placements == work.placements() and is_first_flaw(flaw, shape, placements)
  }

  // No friend is sent a disc that's too thin.
  claim if result is :link(plate) { are_easy_to_see(plate.puzzle.clues, plate.puzzle.hidden) }

  // The link opens the plate that its author saw.
  claim if result is :link(plate) { challenge.find(plate.id) == plate }
  claim if result is :link(plate) and work.placements() is some(placements) {
    if work.edited is none and given.title.is_empty() and given.phantom.is_empty() {
      is_gift_link(plate, shape, work.seed)
    } else {
      is_laid_link(plate, Design { shape, placements, names: given })
    }
  }

  placements = work.placements() else return :no_room(blame_for(work.outline))
  inspection.inspect(work.outline, placements) catch flaw { return :flawed(flaw, placements) }
  if work.edited is none and given == Names {} { return gift_link(work.outline, work.seed) }
  laid_link(Design { shape: work.outline, placements, names: given })
}

// The clues to draw. An offer has them all, so that the maker needn't scatter them again.
pub fn Offer.placements(self) -> List<Placement> {
  match self {
    :no_room(_) => []
    :flawed(_, placements) => placements
    :link(plate) => plate.puzzle.clues.map(clue => clue.placed)
  }
}

fn blame_for(shape: Outline) -> Blame {
  claim is_right_blame(result, shape)

  corners = shape.corners().filter(corner => corner.distance_to_border() == 0)
  if corners.is_empty() { :cramped(shape.edges()) } else { :at_border(corners) }
}

fn gift_link(shape: Outline, seed: Seed) -> Offer {
  proved require shape.band.is_closed
  claim result is :link(plate)
    and challenge.find(plate.id) == plate
    and is_gift_link(plate, shape, seed)

  id = challenge.gift_id(shape, seed)
  proof challenge.gift_link_opens_its_scatter(id, shape, seed)
  link_to(id)
}

fn laid_link(chosen: Design) -> Offer {
  claim result is :link(plate) and challenge.find(plate.id) == plate and is_laid_link(plate, chosen)

  id = challenge.laid_id(chosen)
  proof challenge.laid_link_opens_its_design(id, chosen)
  link_to(id)
}

// The plate is read back from the link, so it's just what a friend will get.
fn link_to(id: Str) -> Offer {
  :link(challenge.find(id) else panic("a link to a sound plate opens"))
}

// It's just the corners that are on the border, or every edge if no corner is.
spec fn is_right_blame(blame: Blame, shape: Outline) -> Bool {
  match blame {
    :at_border(corners) => not corners.is_empty() and every point: Point {
      corners.has(point) == (shape.corners().has(point) and is_on_border(point))
    }
    :cramped(edges) => edges == shape.edges()
      and every corner in shape.corners() { not is_on_border(corner) }
  }
}

spec fn is_on_border(point: Point) -> Bool { not (0 < point.x < 16 and 0 < point.y < 16) }

spec fn is_gift_link(plate: Challenge, shape: Outline, seed: Int) -> Bool {
  plate.id == challenge.gift_id(shape, seed) and plate.puzzle == scatter.around(shape, seed)
}

spec fn is_laid_link(plate: Challenge, chosen: Design) -> Bool {
  plate.id == challenge.laid_id(chosen) and is_as_designed(plate, chosen)
}
