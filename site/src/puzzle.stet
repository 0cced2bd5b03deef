// A puzzle, and the rules for winning it.
import ./cover { Cover }
import ./disc { Disc }
import ./grid { Segment }
import ./outline { Outline }
import ./placement { Placement }
import ./spots { Spot }
import ./stripe { Stripe }

pub type Ink = disc(Disc) | stripe(Stripe)

pub data Clue { placed: Placement, ink: Ink }

// A decoy looks like any other clue, but doesn't have to be explained.
pub fn Clue.is_decoy(self) -> Bool { @placed is :decoy(_, _, _) }

// A clue is undecided while the outline is open, unless that has already cut into it.
pub type Verdict = undecided | explained | contradicted

// Whether a spot belongs to the clue, either as ink or as part of what's missing.
pub spec fn Ink.holds(self, spot: Spot) -> Bool {
  match self {
    :disc(disc) => disc.holds(spot)
    :stripe(stripe) => stripe.holds(spot)
  }
}

pub fn Ink.is_cut_by(self, step: Segment) -> Bool {
  match self {
    :disc(disc) => disc.is_cut_by(step)
    :stripe(stripe) => stripe.is_cut_by(step)
  }
}

pub fn Ink.is_explained_by(self, cover: Cover) -> Bool {
  match self {
    :disc(disc) => disc.is_explained_by(cover)
    :stripe(stripe) => stripe.is_explained_by(cover)
  }
}

pub fn Ink.verdict(self, outline: Outline) -> Verdict {
  claim if outline.band.is_closed { result != :undecided } else { result != :explained }

  if not outline.band.is_closed {
    return if outline.steps().any(step => @is_cut_by(step)) { :contradicted } else { :undecided }
  }

  if @is_explained_by(Cover(outline)) { :explained } else { :contradicted }
}

pub type Outcome = still_open | clues_left | too_many_corners | won

// There's a verdict for each clue, in the same order.
pub data Judgment { verdicts: List<Verdict>, corners: Int, outcome: Outcome }

pub fn Judgment.count(self, wanted: Verdict) -> Int {
  @verdicts.count(verdict => verdict == wanted)
}

// The rule as the brief gives it. Neither the hidden shape nor a decoy has any say in it.
pub spec fn wins(outline: Outline, clues: [Clue], allowance: Int) -> Bool {
  outline.band.is_closed
    and outline.corners().size <= allowance
    and every clue in clues { clue.is_decoy() or clue.ink.verdict(outline) == :explained }
}

pub fn judge(outline: Outline, clues: [Clue], allowance: Int) -> Judgment {
  claim (result.outcome == :won) == wins(outline, clues, allowance)
  claim result.verdicts == clues.map(clue => clue.ink.verdict(outline))
  claim result.corners == outline.corners().size

  // Nobody sees a tick on every clue and few enough corners, and is then denied the win.
  claim if not clues.is_empty() and result.corners <= allowance and result.outcome != :won {
    any verdict in result.verdicts { verdict != :explained }
  }

  verdicts = clues.map(clue => clue.ink.verdict(outline))
  corners = outline.corners().size
  outcome: Outcome = if not outline.band.is_closed {
    :still_open
  } else if not explains_required(clues, verdicts) {
    :clues_left
  } else if corners > allowance {
    :too_many_corners
  } else {
    :won
  }

  Judgment { verdicts, corners, outcome }
}

fn explains_required(clues: [Clue], verdicts: [Verdict]) -> Bool {
  for index, clue in clues {
    if not clue.is_decoy() and verdicts[index] != :explained { return false }
  }

  true
}

// The allowance is this many more corners than the hidden shape has.
const spare_corners = 1

pub type Puzzle {
  pub readonly hidden: Outline,
  pub readonly clues: List<Clue>,
  pub readonly allowance: Int,
}
  // Every puzzle can be won.
  claim wins(@hidden, @clues, @allowance)
  claim @allowance == @hidden.corners().size + spare_corners

// Returns none unless the hidden shape itself would win.
pub fn Puzzle.of(hidden: Outline, clues: [Clue]) -> Puzzle? {
  allowance = hidden.corners().size + spare_corners
  if judge(hidden, clues, allowance).outcome != :won { return none }
  Puzzle { hidden, clues, allowance }
}

// The number of corners to aim for. It can sometimes be beaten.
pub fn Puzzle.par(self) -> Int { @hidden.corners().size }

pub fn Puzzle.decoy_count(self) -> Int { @clues.count(clue => clue.is_decoy()) }

// How many corners a winning outline has. It's none for any other.
pub fn Puzzle.score(self, outline: Outline) -> Int? {
  claim (result is not none) == wins(outline, @clues, @allowance)
  claim if result is some(corners) { corners == outline.corners().size }

  judgment = judge(outline, @clues, @allowance)
  if judgment.outcome == :won { judgment.corners } else { none }
}
