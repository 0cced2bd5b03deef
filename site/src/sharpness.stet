// Finds the corners that are too sharp to see.
import ./grid { Point }
import ./outline { Band }

part sharpness_proofs

pub fn sharp_corners(band: Band) -> List<Point> {
  claim are_the_sharp_pins(result, band)

  var sharp = List<Point>()
  for index, pin in band.pins {
    invariant every i in 0..index {
      if is_under_ten_degrees(band, i) { sharp.has(band.pins[i]) }
    }

    if is_sharp_at(band, index) { sharp.push(pin) }
  }

  sharp
}

pub fn is_sharp_at(band: Band, index: Int) -> Bool {
  require 0 <= index < band.pins.size
  claim result == is_under_ten_degrees(band, index)

  back = band.leg(if index == 0 { band.pins.size - 1 } else { index - 1 }).reversed()
  onward = band.leg(index)
  is_slight(back.dx() * onward.dx() + back.dy() * onward.dy(), back.side_of(onward.to).abs())
}

// The slope of 10 degrees is about 0.176327, which is near enough for any angle on the grid.
fn is_slight(run: Int, rise: Int) -> Bool {
  require run <= 2 * grid.size * grid.size and rise >= 0
  claim result == climbs_under_ten_degrees(run, rise)

  // That slope is between 70/397 and 73/414, and none with so short a run is.
  prove 397 * rise <= 70 * run or 414 * rise >= 73 * run
  proof ten_degrees_is_between(run, rise)

  1_000_000 * rise < 176_327 * run
}

pub spec fn are_the_sharp_pins(points: [Point], band: Band) -> Bool {
  (every index, pin in band.pins {
    if is_under_ten_degrees(band, index) { points.has(pin) }
  })
    and every point in points {
      any index, pin in band.pins { pin == point and is_under_ten_degrees(band, index) }
    }
}

// Whether the edges at a closed band's pin meet at under 10 degrees, on either side of the band.
pub spec fn is_under_ten_degrees(band: Band, index: Int) -> Bool {
  last = band.pins.size - 1
  if index < 0 or index > last { return false }
  pin = band.pins[index]
  before = band.pins[if index == 0 { last } else { index - 1 }]
  after = band.pins[if index == last { 0 } else { index + 1 }]
  (ax, ay, bx, by) = (before.x - pin.x, before.y - pin.y, after.x - pin.x, after.y - pin.y)
  climbs_under_ten_degrees(ax * bx + ay * by, (ax * by - ay * bx).abs())
}

// No fraction is the slope of 10 degrees, but that of 30 is the root of a third. So this triples
// the angle, by cubing run + rise·i, and nothing is rounded.
spec fn climbs_under_ten_degrees(run: Int, rise: Int) -> Bool {
  tripled_run = run * run * run - 3 * run * rise * rise
  tripled_rise = 3 * run * run * rise - rise * rise * rise
  rise < run and tripled_run > 0 and 3 * tripled_rise * tripled_rise < tripled_run * tripled_run
}
