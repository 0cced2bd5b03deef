// Decides whether the maker offers a link to a shape. Opening a link doesn't come through here, so
// one that's been sent opens whatever is decided.
import ./challenge { Challenge }
import ./outline { Band, Outline }

pub type Offer = still_open | cramped | link(Challenge)

pub fn offer_for(shape: Outline, seed: Int) -> Offer {
  spec opened = challenge.find(challenge.gift_id(shape, seed))
  spec is_sharp = any index in 0..shape.band.pins.size { is_under_ten_degrees(shape.band, index) }
  claim (result is :link(_)) == (shape.band.is_closed and not is_sharp and opened is not none)
  claim if result is :link(gift) { opened == gift }

  if not shape.band.is_closed { return :still_open }

  // The plate is read back from the link, so it's just what a friend will get.
  :link(challenge.find(challenge.gift_id(shape, seed)) else return :cramped)
}

// Whether the edges at a closed band's pin meet at under 10 degrees, on either side of the band.
spec fn is_under_ten_degrees(band: Band, index: Int) -> Bool {
  last = band.pins.size - 1
  if index < 0 or index > last { return false }
  pin = band.pins[index]
  before = band.pins[if index == 0 { last } else { index - 1 }]
  after = band.pins[if index == last { 0 } else { index + 1 }]
  (ax, ay, bx, by) = (before.x - pin.x, before.y - pin.y, after.x - pin.x, after.y - pin.y)
  climbs_under_ten_degrees(ax * bx + ay * by, (ax * by - ay * bx).abs())
}

// No fraction is the slope of 10 degrees, but that of 30 is the root of a third. So this triples
// the angle, by cubing run + rise·i, and nothing is rounded.
spec fn climbs_under_ten_degrees(run: Int, rise: Int) -> Bool {
  tripled_run = run * run * run - 3 * run * rise * rise
  tripled_rise = 3 * run * run * rise - rise * rise * rise
  rise < run and tripled_run > 0 and 3 * tripled_rise * tripled_rise < tripled_run * tripled_run
}
