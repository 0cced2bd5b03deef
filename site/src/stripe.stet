// A thin line, with gaps where a shape lies over it.
import ./cover { Cover }
import ./grid { Point, Segment }
import ./misfit { Misfit }
import ./spots { Spot }

// Each step of `line` is either inked or missing.
pub type Stripe {
  pub readonly line: Segment,
  pub readonly inked: List<Segment>,
  pub readonly missing: List<Segment>,
}
  claim every step in @line.steps() { @inked.has(step) or @missing.has(step) }
  claim every piece in @inked + @missing { @line.steps().has(piece) }

// The dots are left out, since an outline may cross there.
pub spec fn Stripe.holds(self, spot: Spot) -> Bool { spot.is_on(@line) and not spot.is_a_dot() }

// What's left of a line that passes under a shape. A player has to be able to see exactly what's
// missing, so this fails unless there's a gap, and each gap has ink at both ends and stops on
// grid points.
pub fn Stripe.under(cover: Cover, line: Segment) -> Stripe {
  claim if succeeds { result.line == line and result.is_explained_by(cover) }

  steps = line.steps()
  stripe = Stripe {
    line,
    inked: steps.filter(step => not cover.contains_middle(step)),
    missing: steps.filter(step => cover.contains_middle(step)),
  }

  if cover.boundary.first_where(step => stripe.is_cut_by(step)) is some(cutting) {
    fail if line.separates(cutting) { Misfit.between_dots } else { Misfit.along_edge }
  }

  if stripe.missing.is_empty() { fail Misfit.no_gap }
  if stripe.missing.any(step => step.from == line.from or step.to == line.to) {
    fail Misfit.bare_end
  }

  stripe
}

pub spec fn Stripe.breaks_at(self, point: Point) -> Bool {
  (any gap in @missing { point == gap.from or point == gap.to })
    and any piece in @inked { piece.has(point) }
}

// The points where the ink stops or starts again.
pub fn Stripe.breaks(self) -> List<Point> {
  claim every point: Point { result.has(point) == @breaks_at(point) }

  @missing.flat_map(step => [step.from, step.to]).filter(end => @inked.any(step => step.has(end)))
}

// Whether a step runs along the stripe, or crosses it between grid points.
pub fn Stripe.is_cut_by(self, step: Segment) -> Bool {
  @inked.any(piece => spoils(step, piece)) or @missing.any(piece => spoils(step, piece))
}

fn spoils(step: Segment, piece: Segment) -> Bool {
  step.crosses(piece) or step == piece or step.reversed() == piece
}

// Whether a shape would cover all the stripe's gaps, and none of its ink. It may cross at any
// angle.
pub fn Stripe.is_explained_by(self, cover: Cover) -> Bool {
  not cover.boundary.any(step => @is_cut_by(step))
    and @missing.all(piece => cover.contains_middle(piece))
    and not @inked.any(piece => cover.contains_middle(piece))
}
