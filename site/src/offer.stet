// Decides whether the maker offers a link, and of which kind. Opening a link doesn't come through
// here, so a scatter that's been sent opens whatever is decided.
import ./challenge { Challenge, is_as_designed }
import ./cover { Cover }
import ./design { Design }
import ./draft { Draft }
import ./inspection { Flaw, is_first_flaw, is_fit_to_send, is_on_border }
import ./layout
import ./names { Names }
import ./scatter
import ./sharpness { are_the_sharp_pins, is_under_ten_degrees }
import ./thinness { are_easy_to_see }

pub type Offer = flawed(Flaw) | link(Challenge)

pub fn offer_for(work: Draft, given: Names) -> Offer {
  spec band = work.outline.band
  spec is_sharp = any index in 0..band.pins.size { is_under_ten_degrees(band, index) }
  spec shown = Design { shape: work.outline, placements: work.placements(), names: given }
  claim (result is :link(_)) == is_fit_to_send(shown.shape, shown.placements)
  claim if result is :flawed(flaw) { is_first_flaw(flaw, shown.shape, shown.placements) }
  claim (result is :flawed(:too_sharp(_))) == (band.is_closed and is_sharp)
  claim if result is :flawed(:too_sharp(corners)) { are_the_sharp_pins(corners, band) }

  // Until a clue is edited, a closed shape with no sharp corner only needs room for a scatter.
  claim if work.edited is none
      and band.is_closed
      and not is_sharp
      and scatter.around(work.outline, work.seed) is not none {
    result is :link(_)
  }

  // Edges aren't blamed for a scatter that had no room at the border.
  claim if result is :flawed(:unshown(_)) and work.edited is none {
    every corner in work.outline.corners() { not is_on_border(corner) }
  }

  claim (result is :flawed(:at_border(_)))
    == (work.edited is none
      and band.is_closed
      and not is_sharp
      and scatter.around(work.outline, work.seed) is none
      and any corner in work.outline.corners() { is_on_border(corner) })

  // No friend is sent a disc that's too thin.
  claim if result is :link(plate) { are_easy_to_see(plate.puzzle.clues, plate.puzzle.hidden) }

  // The link opens the plate that its author saw.
  claim if result is :link(plate) { challenge.find(plate.id) == plate }
  claim if result is :link(plate) {
    if work.edited is none and given.title.is_empty() and given.phantom.is_empty() {
      plate.id == challenge.gift_id(work.outline, work.seed)
        and plate.puzzle == scatter.around(work.outline, work.seed)
    } else {
      plate.id == challenge.laid_id(shown) and is_as_designed(plate, shown)
    }
  }

  chosen = Design { shape: work.outline, placements: work.placements(), names: given }

  // With no clues at all, the edge that leaves a corner isn't shown.
  prove if chosen.placements.is_empty()
      and band.is_closed
      and work.outline.edges().first() is some(edge) {
    not layout.is_shown(edge, inspection.clues_of(chosen.placements, Cover(chosen.shape)))
      and not is_fit_to_send(chosen.shape, chosen.placements)
  }

  inspection.inspect(chosen.shape, chosen.placements) catch flaw {
    if flaw is :unshown(_) and work.edited is none {
      corners = work.outline.corners().filter(corner => corner.distance_to_border() == 0)
      prove corners.is_empty()
        == every corner in work.outline.corners() { not is_on_border(corner) }
      if not corners.is_empty() { return :flawed(:at_border(corners)) }
    }

    return :flawed(flaw)
  }

  is_plain_scatter = work.edited is none and given == Names {}
  id = if is_plain_scatter {
    challenge.gift_id(work.outline, work.seed)
  } else {
    challenge.laid_id(chosen)
  }

  if is_plain_scatter {
    proof challenge.gift_link_opens_its_scatter(id, work.outline, work.seed)
  } else {
    proof challenge.laid_link_opens_its_design(id, chosen)
  }

  // The plate is read back from the link, so it's just what a friend will get.
  :link(challenge.find(id) else panic("a link to a sound plate opens"))
}
