// A black disc, with the bite that a shape has taken out of it.
import ./cover { Cover }
import ./grid { Point, Segment }

// The radius is in tenths of a square. `bite` has the steps of the shape's border that enter the
// disc, in order, with the missing part on their right. It's empty for a whole disc.
pub type Disc {
  pub readonly center: Point,
  pub readonly radius: Int,
  pub readonly bite: List<Segment>,
}

// What's left of a disc that lies under a shape. It's none if nothing is left, or if the border
// goes through more than once, which wouldn't look like a bite.
pub fn Disc.under(cover: Cover, center: Point, radius: Int) -> Disc? {
  steps = cover.border.filter(step => step.comes_within(radius, center))
  if steps.is_empty() {
    return if cover.contains(center) { none } else { Disc { center, radius, bite: [] } }
  }

  // Each time that the border goes through, its first step starts outside.
  if steps.count(step => not step.from.is_within(radius, center)) != 1 { return none }
  first = try steps.find_where(step => not step.from.is_within(radius, center))
  Disc { center, radius, bite: steps[first..] + steps[..first] }
}

// Whether a step enters the disc anywhere but along its bite.
pub fn Disc.is_cut_by(self, step: Segment) -> Bool {
  step.comes_within(@radius, @center) and not @bite.has(step) and not @bite.has(step.reversed())
}

// Whether a shape would cover all that's missing of the disc, and none of its ink.
pub fn Disc.is_explained_by(self, cover: Cover) -> Bool {
  if cover.border.any(step => @is_cut_by(step)) { return false }
  if @bite.is_empty() { return not cover.contains(@center) }
  @bite.all(step => cover.border.has(step))
}
