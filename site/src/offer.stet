// Decides whether the maker offers a link, and of which kind. Opening a link doesn't come through
// here, so a scatter that's been sent opens whatever is decided.
import ./challenge { Challenge }
import ./design { Design }
import ./draft { Draft }
import ./inspection { Flaw }
import ./names { Names }
import ./sharpness { are_the_sharp_pins, is_under_ten_degrees }

pub type Offer = flawed(Flaw) | link(Challenge)

pub fn offer_for(work: Draft, given: Names) -> Offer {
  spec band = work.outline.band
  spec is_sharp = any index in 0..band.pins.size { is_under_ten_degrees(band, index) }
  claim (result is :link(_)) == (inspection.plate_of(work.outline, work.placements()) succeeds)
  claim (result is :flawed(:too_sharp(_))) == (band.is_closed and is_sharp)
  claim if result is :flawed(:too_sharp(corners)) { are_the_sharp_pins(corners, band) }

  chosen = Design { shape: work.outline, placements: work.placements(), names: given }
  _ = inspection.plate_of(chosen.shape, chosen.placements) catch flaw { return :flawed(flaw) }
  is_plain_scatter = work.by_hand is none and given == Names {}
  id = if is_plain_scatter {
    challenge.gift_id(work.outline, work.seed)
  } else {
    challenge.laid_id(chosen)
  }

  // The plate is read back from the link, so it's just what a friend will get.
  :link(challenge.find(id) else panic("a link to a sound plate opens"))
}
