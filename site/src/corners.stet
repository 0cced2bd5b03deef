// Proves that the corners which count against the allowance are the real ones.
import ./grid { Point, Segment }
import ./outline { Band, Outline }
import ./spots { Spot, spot_at }

// Whether going by way of a pin covers the very same spots as going straight.
spec fn makes_no_difference(from: Point, pin: Point, to: Point) -> Bool {
  every spot: Spot {
    spot.is_on(Segment(from, to))
      == (spot.is_on(Segment(from, pin)) or spot.is_on(Segment(pin, to)))
  }
}

// A pin is a real corner if the band would look different without it.
spec fn is_real_corner(band: Band, index: Int) -> Bool {
  last = band.pins.size - 1
  if index < 0 or index > last { return false }
  if not band.is_closed and (index == 0 or index == last) { return true }
  before = band.pins[if index == 0 { last } else { index - 1 }]
  after = band.pins[if index == last { 0 } else { index + 1 }]
  not makes_no_difference(before, band.pins[index], after)
}

pub spec fn real_corner_count(band: Band) -> Int {
  range_list(0, band.pins.size).count(index => is_real_corner(band, index))
}

// Nobody is charged for a pin that changes nothing, and nobody gets a bend for free.
pub proof fn only_real_corners_count(outline: Outline) {
  claim outline.corners().size == real_corner_count(outline.band)

  prove every index in 0..outline.band.pins.size {
    outline.band.is_corner(index) == is_real_corner(outline.band, index)
  } by {
    corner_is_real(outline, index)
  }

  count_same(
    range_list(0, outline.band.pins.size),
    index => outline.band.is_corner(index),
    index => is_real_corner(outline.band, index),
  )
}

proof fn corner_is_real(outline: Outline, index: Int) {
  require 0 <= index < outline.band.pins.size
  claim outline.band.is_corner(index) == is_real_corner(outline.band, index)

  band = outline.band
  last = band.pins.size - 1
  if band.is_closed or 0 < index < last {
    before = if index == 0 { last } else { index - 1 }

    // A pin where the band doubled back would be in line with its neighbors, but it has none.
    prove not band.legs_clash(min(before, index), max(before, index))

    in_line_is_straight(band.pins[before], band.pins[index], band.pins[band.after(index)])
  }
}

proof fn in_line_is_straight(from: Point, pin: Point, to: Point) {
  require not outline.doubles_back(Segment(from, pin), Segment(pin, to))
  claim (Segment(from, pin).side_of(to) == 0) == makes_no_difference(from, pin, to)

  if Segment(from, pin).side_of(to) == 0 {
    prove Segment(from, to).has(pin)
    prove every spot: Spot {
      spot.is_on(Segment(from, to))
        == (spot.is_on(Segment(from, pin)) or spot.is_on(Segment(pin, to)))
    } by {
      spots.cutting_keeps_spots(Segment(from, to), pin, spot)
    }
  } else {
    prove spot_at(pin).is_on(Segment(from, pin)) and not spot_at(pin).is_on(Segment(from, to))
  }
}
