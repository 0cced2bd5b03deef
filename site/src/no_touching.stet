// outline.stet proves that a band is accepted just when it passes the tests for clashing legs.
// This file proves that those are the right tests: they fail just when someone who walks along the
// band stands on the same spot twice, even between grid points. None of this is compiled into the
// page.
import ./grid { Point, Segment }
import ./outline { Band, Outline, doubles_back }
import ./spots { way_to }

// Whether the spot that's s/n of the way along `a` is also t/n of the way along `b`.
spec fn same_spot(a: Segment, s: Int, b: Segment, t: Int, n: Int) -> Bool {
  (n - s) * a.from.x + s * a.to.x == (n - t) * b.from.x + t * b.to.x
    and (n - s) * a.from.y + s * a.to.y == (n - t) * b.from.y + t * b.to.y
}

// A leg's last spot is left out, since that's the first spot of the next leg. The end of an open
// band has no next leg, so it's kept.
spec fn is_place(band: Band, leg: Int, part: Int, whole: Int) -> Bool {
  is_open_end = not band.is_closed and leg == band.leg_count() - 1 and 0 < part == whole
  0 <= leg < band.leg_count() and (0 <= part < whole or is_open_end)
}

// Whether the walker is on the same spot s/n of the way along leg i, and later t/n along leg j.
spec fn comes_back(band: Band, i: Int, s: Int, j: Int, t: Int, n: Int) -> Bool {
  is_place(band, i, s, n)
    and is_place(band, j, t, n)
    and (i < j or (i == j and s < t))
    and same_spot(band.leg(i), s, band.leg(j), t, n)
}

spec data TwoPlaces { i: Int, s: Int, j: Int, t: Int, n: Int }

spec fn touches_itself(band: Band) -> Bool {
  any two: TwoPlaces { comes_back(band, two.i, two.s, two.j, two.t, two.n) }
}

// A band is refused if it touches itself, or is closed with under three pins. Any other is
// accepted.
pub proof fn is_accepted_unless_it_touches(band: Band) {
  claim (Outline.of(band) is none)
    == (touches_itself(band) or (band.is_closed and band.pins.size < 3))

  if Outline.of(band) is some(accepted) {
    prove every two: TwoPlaces { not comes_back(band, two.i, two.s, two.j, two.t, two.n) } by {
      never_touches_itself(accepted, two.i, two.s, two.j, two.t, two.n)
    }
  } else if band.pins.size >= 3 or not band.is_closed {
    prove every j in 0..band.leg_count() {
      every i in 0..=j {
        if band.legs_clash(i, j) { touches_itself(band) }
      }
    } by {
      clashing_is_touching(band, i, j)
    }
  }
}

pub proof fn never_touches_itself(outline: Outline, i: Int, s: Int, j: Int, t: Int, n: Int) {
  claim not comes_back(outline.band, i, s, j, t, n)

  if comes_back(outline.band, i, s, j, t, n) {
    (a, b) = (outline.band.leg(i), outline.band.leg(j))

    // Two places on one leg are different spots, since its pins are on different dots.
    if i != j {
      // The far end of an open band is the start of its last leg, walked backward.
      (leg, part) = if t < n { (b, t) } else { (b.reversed(), 0) }
      sharing_is_meeting(a, s, leg, part, n)
      if a.to == b.from { sharing_is_doubling_back(a, s, b, t, n) }
      if b.to == a.from and t < n { sharing_is_doubling_back(b, t, a, s, n) }
    }
  }
}

pub proof fn only_neighbors_share_a_point(outline: Outline, i: Int, j: Int, point: Point) {
  require 0 <= i < j < outline.band.leg_count()
  require outline.band.leg(i).has(point) and outline.band.leg(j).has(point)
  claim point == outline.band.pins[if j == i + 1 { j } else { 0 }]

  if point != outline.band.pins[if j == i + 1 { j } else { 0 }] {
    (s, m) = way_to(outline.band.leg(i), point)
    (t, n) = way_to(outline.band.leg(j), point)
    sharing_is_touching(outline.band, i, s * n, j, t * m, m * n)
    is_accepted_unless_it_touches(outline.band)
  }
}

proof fn sharing_is_meeting(a: Segment, s: Int, b: Segment, t: Int, n: Int) {
  require 0 <= s < n and 0 <= t < n and same_spot(a, s, b, t, n)
  claim a.meets(b)

  // Either each has its ends on opposite sides of the other, or an end is on the other's line.
  ends_straddle(a, s, b, t, n)
  ends_straddle(b, t, a, s, n)
  ranges_overlap(a.from.x, a.to.x, s, b.from.x, b.to.x, t, n)
  ranges_overlap(a.from.y, a.to.y, s, b.from.y, b.to.y, t, n)

  // What's left is two segments on one line.
  prove a.side_of(b.from) - a.side_of(b.to) == b.side_of(a.to) - b.side_of(a.from)
  x_is_enough(a, b.from)
  x_is_enough(a, b.to)
  x_is_enough(b, a.from)
}

proof fn sharing_is_doubling_back(a: Segment, s: Int, b: Segment, t: Int, n: Int) {
  require 0 <= s < n and 0 <= t <= n and a.to == b.from and same_spot(a, s, b, t, n)
  claim doubles_back(a, b)

  one_is_shorter(a.from.x - a.to.x, n - s, b.to.x - a.to.x, t)
  one_is_shorter(a.from.y - a.to.y, n - s, b.to.y - a.to.y, t)
}

// The shared spot is on a's line, so b's ends can't both be to one side of that.
proof fn ends_straddle(a: Segment, s: Int, b: Segment, t: Int, n: Int) {
  require 0 <= t < n and same_spot(a, s, b, t, n)
  claim a.separates(b) or (a.side_of(b.from) == 0 and (t == 0 or a.side_of(b.to) == 0))

  // The spot's side is a weighted average of the ends' sides.
  prove (n - t) * a.side_of(b.from) + t * a.side_of(b.to) == 0

  signs_balance(a.side_of(b.from), n - t, a.side_of(b.to), t)
}

proof fn signs_balance(p: Int, p_weight: Int, q: Int, q_weight: Int) {
  require p_weight > 0 and q_weight >= 0 and p_weight * p + q_weight * q == 0
  claim p < 0 < q or q < 0 < p or (p == 0 and (q_weight == 0 or q == 0))
}

spec fn is_between(value: Int, a: Int, b: Int) -> Bool { min(a, b) <= value <= max(a, b) }

proof fn ranges_overlap(a1: Int, a2: Int, s: Int, b1: Int, b2: Int, t: Int, n: Int) {
  require 0 <= s < n and 0 <= t < n and (n - s) * a1 + s * a2 == (n - t) * b1 + t * b2
  claim min(a1, a2) <= max(b1, b2) and min(b1, b2) <= max(a1, a2)
  claim if s == 0 { is_between(a1, b1, b2) }
  claim if t == 0 { is_between(b1, a1, a2) }
}

// On the line of a segment that isn't upright, x alone says whether a point is in the segment.
proof fn x_is_enough(a: Segment, point: Point) {
  claim if a.side_of(point) == 0 and a.dx() != 0 and is_between(point.x, a.from.x, a.to.x) {
    a.has(point)
  }
}

proof fn one_is_shorter(p: Int, p_times: Int, q: Int, q_times: Int) {
  require p_times > 0 and q_times >= 0 and p * p_times == q * q_times
  claim if p_times <= q_times { is_between(q, 0, p) } else { is_between(p, 0, q) }
}

// The rest goes the other way, and finds the spot that two clashing legs share.
proof fn clashing_is_touching(band: Band, i: Int, j: Int) {
  require band.pins.size >= 3 or not band.is_closed
  require 0 <= i <= j < band.leg_count() and band.legs_clash(i, j)
  claim touches_itself(band)

  (a, b) = (band.leg(i), band.leg(j))
  if i == j {
    coming_back_is_touching(band, TwoPlaces { i, s: 0, j, t: 1, n: 2 })
  } else if band.after(i) != j and a.has(b.from) {
    (s, n) = way_to(a, b.from)
    sharing_is_touching(band, i, s, j, 0, n)
  } else if band.after(i) != j and b.has(a.to) {
    (t, n) = way_to(b, a.to)
    sharing_is_touching(band, i, n, j, t, n)
  } else if band.after(j) != i and a.has(b.to) {
    (s, n) = way_to(a, b.to)
    sharing_is_touching(band, i, s, j, n, n)
  } else if band.after(j) != i and b.has(a.from) {
    (t, n) = way_to(b, a.from)
    sharing_is_touching(band, i, 0, j, t, n)
  } else {
    (s, t, n) = ways_to_crossing(a, b)
    sharing_is_touching(band, i, s, j, t, n)
  }
}

// How far along each of two segments they cross, as two parts of one whole.
spec fn ways_to_crossing(a: Segment, b: Segment) -> (Int, Int, Int) {
  require a.crosses(b)
  claim 0 < result.0 < result.2 and 0 < result.1 < result.2
  claim same_spot(a, result.0, b, result.1, result.2)

  (s, t, n) = (b.side_of(a.from), -a.side_of(b.from), b.side_of(a.from) - b.side_of(a.to))
  if n > 0 { (s, t, n) } else { (-s, -t, -n) }
}

// Here a place may be the end of a leg. The pin between two neighbors doesn't count as shared.
proof fn sharing_is_touching(band: Band, i: Int, s: Int, j: Int, t: Int, n: Int) {
  require 0 <= i < j < band.leg_count() and 0 <= s <= n and 0 <= t <= n and n > 0
  require same_spot(band.leg(i), s, band.leg(j), t, n)
  require not (band.after(i) == j and s == n and t == 0)
  require not (band.after(j) == i and t == n and s == 0)
  claim touches_itself(band)

  (leg, part) = if s == n { (i + 1, 0) } else { (i, s) }
  if is_place(band, j, t, n) {
    coming_back_is_touching(band, TwoPlaces { i: leg, s: part, j, t, n })
  } else if band.after(j) == 0 {
    coming_back_is_touching(band, TwoPlaces { i: 0, s: 0, j: leg, t: part, n })
  } else {
    coming_back_is_touching(band, TwoPlaces { i: leg, s: part, j: j + 1, t: 0, n })
  }
}

proof fn coming_back_is_touching(band: Band, two: TwoPlaces) {
  require comes_back(band, two.i, two.s, two.j, two.t, two.n)
  claim touches_itself(band)
}
