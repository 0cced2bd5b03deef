// Decides whether the maker offers a link to a shape. Opening a link doesn't come through here, so
// one that's been sent opens whatever is decided.
import ./challenge { Challenge }
import ./grid { Point }
import ./outline { Outline }
import ./sharpness { are_the_sharp_pins, is_under_ten_degrees, sharp_corners }

pub type Offer = still_open | too_sharp(corners: List<Point>) | cramped | link(Challenge)

pub fn offer_for(shape: Outline, seed: Int) -> Offer {
  spec opened = challenge.find(challenge.gift_id(shape, seed))
  spec is_sharp = any index in 0..shape.band.pins.size { is_under_ten_degrees(shape.band, index) }
  claim (result is :link(_)) == (shape.band.is_closed and not is_sharp and opened is not none)
  claim if result is :link(gift) { opened == gift }
  claim (result is :too_sharp(_)) == (shape.band.is_closed and is_sharp)
  claim if result is :too_sharp(corners) { are_the_sharp_pins(corners, shape.band) }

  if not shape.band.is_closed { return :still_open }
  sharp = sharp_corners(shape.band)
  if not sharp.is_empty() { return :too_sharp(sharp) }

  // The plate is read back from the link, so it's just what a friend will get.
  :link(challenge.find(challenge.gift_id(shape, seed)) else return :cramped)
}
