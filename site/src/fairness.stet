// What marks and wins mean on the paper. puzzle.stet proves that a win follows from the marks and
// the count of corners, and this file proves that those are right. spots.stet defines its terms.
import ./corners { real_corner_count }
import ./cover { Cover }
import ./disc { Disc }
import ./disc_proofs
import ./grid { Point, Segment, Tenths }
import ./outline { Outline }
import ./puzzle { Ink, Puzzle }
import ./spots { Spot, legs_of }
import ./stripe { Stripe }
import ./stripe_proofs

// Whether the outline covers all that the hidden shape took from a clue, and none of what it left.
spec fn covers_alike(outline: Outline, hidden: Outline, ink: Ink) -> Bool {
  every spot: Spot {
    if ink.holds(spot) { spot.place(outline) == spot.place(hidden) }
  }
}

// Whether the outline passes through the clue anywhere that the hidden shape's edge doesn't.
spec fn strays(outline: Outline, hidden: Outline, ink: Ink) -> Bool {
  any spot: Spot {
    ink.holds(spot) and spot.is_on_any(legs_of(outline)) and not spot.is_on_any(legs_of(hidden))
  }
}

// `hidden` is the shape that the clue was cut from, which for a decoy is its own triangle.
pub proof fn marks_are_right(ink: Ink, hidden: Outline, outline: Outline) {
  require ink.verdict(hidden) == :explained
  claim if outline.band.is_closed {
    (ink.verdict(outline) == :explained) == covers_alike(outline, hidden, ink)
  }

  claim if not outline.band.is_closed {
    (ink.verdict(outline) == :contradicted) == strays(outline, hidden, ink)
  }

  source = Cover(hidden)
  match ink {
    :disc(disc) if outline.band.is_closed =>
      disc_proofs.explained_means_alike(disc, source, hidden, Cover(outline), outline)
    :disc(disc) => disc_proofs.cut_means_strayed(disc, source, hidden, outline.steps(), outline)
    :stripe(stripe) if outline.band.is_closed => {
      stripe_proofs.explained_means_suited(stripe, source, hidden)
      stripe_proofs.explained_means_suited(stripe, Cover(outline), outline)
    }
    :stripe(stripe) => {
      stripe_proofs.cut_means_touched(stripe, source.boundary, hidden)
      stripe_proofs.cut_means_touched(stripe, outline.steps(), outline)
    }
  }
}

// This meets the condition above, so a page that crossed every clue wouldn't pass.
pub proof fn a_shape_explains_its_own_clues(
  shape: Outline,
  center: Point,
  radius: Tenths,
  line: Segment,
) {
  require shape.band.is_closed
  claim if Disc.under(Cover(shape), center, radius) returns made {
    Ink.disc(made).verdict(shape) == :explained
  }

  claim if Stripe.under(Cover(shape), line) returns made {
    Ink.stripe(made).verdict(shape) == :explained
  }
}

// The brief's rule for winning, with neither a mark nor the page's count of corners in it.
pub proof fn wins_are_right(made: Puzzle, outline: Outline) {
  claim (made.score(outline) is not none)
    == (outline.band.is_closed
      and real_corner_count(outline.band) <= made.allowance
      and every clue in made.clues {
        clue.is_decoy() or covers_alike(outline, made.hidden, clue.ink)
      })

  claim made.par() == real_corner_count(made.hidden.band) and made.allowance == made.par() + 1
  claim if made.score(outline) is some(score) { score == real_corner_count(outline.band) }

  corners.only_real_corners_count(outline)
  if outline.band.is_closed {
    prove every clue in made.clues {
      if not clue.is_decoy() {
        (clue.ink.verdict(outline) == :explained) == covers_alike(outline, made.hidden, clue.ink)
      }
    } by {
      marks_are_right(clue.ink, made.hidden, outline)
    }
  }
}

// Nobody who's partway along an outline that explains a clue is told that they've contradicted it.
pub proof fn no_cross_comes_early(ink: Ink, begun: Outline, finished: Outline) {
  require ink.verdict(finished) == :explained and not begun.band.is_closed
  require begun.band.pins.is_prefix_of(finished.band.pins)
  claim ink.verdict(begun) == :undecided

  prove every i, leg in legs_of(begun) { leg == legs_of(finished)[i] }

  marks_are_right(ink, finished, begun)
}
