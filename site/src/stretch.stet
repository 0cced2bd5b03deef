// What a gesture does to a band. The result is only a proposal, which may be tangled.
import ./grid { Point }
import ./outline { Band }

// What the player has hold of. `start` and `end` draw the band out to a new pin, and `leg` pulls a
// new pin from the middle of a leg. `first` and `last` are the end pins of a band that can close.
pub type Grip = start(Point) | end | first | last | pin(index: Int) | leg(index: Int)

pub fn grip_at(band: Band, point: Point) -> Grip {
  if band.pins.is_empty() { return :start(point) }
  index = band.pins.find(point) else {
    return if band.is_closed { :leg(leg_to_pull(band, point)) } else { :end }
  }

  is_last = not band.is_closed and index == band.pins.size - 1
  if can_close(band) and index == 0 { return :first }
  if can_close(band) and is_last { return :last }
  if is_last { :end } else { :pin(index) }
}

pub fn can_close(band: Band) -> Bool { not band.is_closed and band.pins.size >= 3 }

// The nearest leg. Beyond a corner two are equally near, and the one that faces the point is
// taken.
fn leg_to_pull(band: Band, point: Point) -> Int {
  legs = band.legs()
  List.filled_by(legs.size, index => index).min_by(index => {
    leg = legs[index]
    (leg.distance_to(point), -F64(leg.side_of(point).pow(2)) / F64(leg.length_squared()))
  }) else panic("a closed band has legs")
}

fn can_hold(band: Band, grip: Grip) -> Bool {
  match grip {
    :start(_) | :end => true
    :first | :last => can_close(band)
    :pin(index) => 0 <= index < band.pins.size
    :leg(index) => 0 <= index < band.leg_count()
  }
}

pub fn pulled(band: Band, grip: Grip, to: Point) -> Band {
  require can_hold(band, grip)
  claim never panics

  match grip {
    :start(first) => Band { pins: if to == first { [first] } else { [first, to] } }
    :first if to != band.pins[0] => with_pin_moved(band, 0, to)
    :last if to == band.pins[band.pins.size - 2] => without_pin(band, band.pins.size - 1)
    :end | :first | :last => extended(band, to)
    :pin(index) => with_pin_moved(band, index, to)
    :leg(index) => with_leg_bent(band, index, to)
  }
}

fn extended(band: Band, to: Point) -> Band {
  if band.pins.last() == to { return band }
  if band.pins.first() == to { return Band { ..band, is_closed: true } }
  Band { pins: band.pins + [to] }
}

// A pin that's dropped on its neighbor merges with it.
fn with_pin_moved(take band: Band, index: Int, to: Point) -> Band {
  pin = band.pins[index]
  if band.legs().any(leg => (leg.from, leg.to) == (pin, to) or (leg.from, leg.to) == (to, pin)) {
    return without_pin(band, index)
  }

  band.pins[index] = to
  band
}

// So does a new one, which leaves the leg as it was.
fn with_leg_bent(take band: Band, index: Int, to: Point) -> Band {
  leg = band.leg(index)
  if to != leg.from and to != leg.to { band.pins.insert(index + 1, to) }
  band
}

// A triangle that loses a pin falls open.
pub fn without_pin(band: Band, index: Int) -> Band {
  pins = band.pins[..index] + band.pins[index + 1..]
  Band { pins, is_closed: band.is_closed and pins.size >= 3 }
}

// What Help promises about dragging a pin, from the press to the release.
pub proof fn dragging_a_pin(band: Band, index: Int, to: Point) {
  require 0 <= index < band.pins.size and band.pins.all_distinct(pin => pin)

  spec (before, after) = (band.pins[..index], band.pins[index + 1..])
  spec dragged = pulled(band, grip_at(band, band.pins[index]), to)

  // It moves to a free dot, except that the last pin of an open band draws the next leg.
  claim if not band.pins.has(to) {
    dragged.is_closed == band.is_closed
      and dragged.pins
        == (if after.is_empty() and not band.is_closed {
          band.pins + [to]
        } else {
          before + [to] + after
        })
  }

  // It goes if it's dropped on a neighbor. With only two pins, that may be an attempt to close.
  claim every other, pin in band.pins {
    if pin == to and are_neighbors(band, index, other) and band.pins.size >= 3 {
      dragged.pins == before + after
    }
  }
}

spec fn are_neighbors(band: Band, a: Int, b: Int) -> Bool {
  (a - b).abs() == 1 or (band.is_closed and (a - b).abs() == band.pins.size - 1)
}
