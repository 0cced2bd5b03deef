// A black disc, with the bite that a shape has taken out of it.
import ./cover { Cover }
import ./grid { Point, Segment, Tenths }
import ./misfit { Misfit }
import ./spots { Spot }

// The radius is in tenths of a square. `bite` has the steps of the shape's boundary that enter the
// disc, in order, with the missing part on their right. It's empty for a whole disc.
pub type Disc {
  pub readonly center: Point,
  pub readonly radius: Tenths,
  pub readonly bite: List<Segment>,
  // This says which side of the bite is missing. If the center is on the bite, it's about a spot
  // just beside it.
  is_center_missing: Bool,
}
  claim every step in @bite { step.comes_within(@radius, @center) }

// The rim is left out, since an outline may graze it.
pub spec fn Disc.holds(self, spot: Spot) -> Bool { spot.is_within(@radius, @center) }

// What's left of a disc that lies under a shape. It fails if nothing is left, or if what's missing
// wouldn't look like one bite.
pub fn Disc.under(cover: Cover, center: Point, radius: Tenths) -> Disc {
  claim if succeeds {
    result.center == center and result.radius == radius and result.is_explained_by(cover)
  }

  claim if succeeds {
    cover.boundary.count(step => is_way_in(step, radius, center)) <= 1
  }

  steps = cover.boundary.filter(step => step.comes_within(radius, center))
  is_center_missing = cover.contains(center)
  if steps.is_empty() {
    if is_center_missing { fail Misfit.no_ink }
    return Disc { center, radius, bite: [], is_center_missing }
  }

  // Each time that the boundary goes through, its first step starts outside.
  if steps.count(step => not step.from.is_within(radius, center)) > 1 { fail Misfit.bitten_twice }
  first = steps.find_where(step => not step.from.is_within(radius, center)) else fail Misfit.holed
  Disc { center, radius, bite: steps[first..] + steps[..first], is_center_missing }
}

pub spec fn is_way_in(step: Segment, radius: Tenths, center: Point) -> Bool {
  step.comes_within(radius, center) and not step.from.is_within(radius, center)
}

// Whether a step enters the disc anywhere but along its bite.
pub fn Disc.is_cut_by(self, step: Segment) -> Bool {
  step.comes_within(@radius, @center) and not @bite.has(step) and not @bite.has(step.reversed())
}

// Whether a shape would cover all that's missing of the disc, and none of its ink. Its boundary has
// to follow the bite and nothing else, and then one spot tells which side of that it covers.
pub fn Disc.is_explained_by(self, cover: Cover) -> Bool {
  not cover.boundary.any(step => @is_cut_by(step))
    and cover.contains(@center) == @is_center_missing
    and @bite.all(step => cover.boundary.has(step) or cover.boundary.has(step.reversed()))
}
