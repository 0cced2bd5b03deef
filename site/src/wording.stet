// Every sentence of the status and the advice, in play and in the maker. Only the reasons why a
// clue doesn't fit are elsewhere, beside their cases in misfit.stet.
import ./arranger { Arranger, Attempt, ClueTool }
import ./cover { Cover }
import ./editor { Editor }
import ./grid { Point, Segment }
import ./inspection { Flaw }
import ./offer { Offer }
import ./outline { Outline }
import ./placement { Placement }
import ./puzzle { Ink, Judgment, Puzzle }
import ./stretcher { Stretcher }

// Says why the move that's being held, or was just made, isn't allowed.
pub fn refusal(editor: Editor) -> Text? {
  match editor.mode {
    :stretching(pins) => outline_refusal(pins, editor.cursor)
    :arranging(clues) => clue_refusal(clues, editor.cursor)
  }
}

fn outline_refusal(pins: Stretcher, cursor: Point) -> Text? {
  if pins.preview(cursor).find_tangle() is not none {
    return "Not there: the outline would touch or cross itself."
  }

  refused = try pins.refused
  if refused.pins.size < 3 { return "Refused: an outline needs at least three corners." }
  "Refused: an outline can’t touch or cross itself."
}

fn clue_refusal(clues: Arranger, cursor: Point) -> Text? {
  if clues.preview(cursor) is some(held) { return "Not there: {try reason(held)}" }
  tried = try clues.refused
  if tried.is_one_of_many and tried.placed.circle() is some((center, _)) {
    return "Refused for the disc at {place(center)}: {try reason(tried)}"
  }

  "Refused: {try reason(tried)}"
}

fn reason(tried: Attempt) -> Text? {
  misfit = try tried.misfit
  if misfit == :narrow_bite and tried.placed is :decoy(center, _, facing) {
    (a, b) = (Segment(center, facing.from), Segment(center, facing.to))
    angle = F64(a.side_of(b.to).abs()).atan2(F64(a.dx() * b.dx() + a.dy() * b.dy()))
    return "{misfit.reason} That’s {angle.to_degrees().to_fixed(2)}."
  }

  misfit.reason
}

table outline_prompt(pin_count: Int) -> Str {
  0      => "Pick a dot to pin your first corner."
  1 or 2 => "Now pick the next corner."
  else   => "Keep going, or pick your first pin to close the outline."
}

pub fn play_status(puzzle: Puzzle, judgment: Judgment, pin_count: Int) -> Text {
  match judgment.outcome {
    :still_open => outline_prompt(pin_count)
    :clues_left => clues_left(judgment.count(:contradicted), puzzle.decoy_count())
    :too_many_corners =>
      "That explains it, but with {judgment.corners} corners. You’re allowed {puzzle.allowance}."
    :won if judgment.count(:contradicted) > 0 =>
      "That explains it, with {judgment.corners} corners. A cross marks a decoy."
    :won => "That explains it, with {judgment.corners} corners."
  }
}

fn clues_left(contradicted: Int, decoys: Int) -> Text {
  lead = "{contradicted.with_noun("clue is", "clues are")} contradicted"
  if decoys == 0 { return "{lead}. Red shows where." }
  if contradicted > decoys {
    return "{lead}, and only {decoys.with_noun("is a decoy", "are decoys")}."
  }

  if contradicted == 1 {
    "{lead}, and it isn’t a decoy."
  } else {
    "{lead}, and at least one is real."
  }
}

pub fn score(puzzle: Puzzle, winner: Outline) -> Text {
  corners = winner.corners()
  standing = match corners.size - puzzle.par() {
    0 => ", which is par."
    over if over > 0 => ". It can be done with {puzzle.par()}."
    else => ", which beats the par of {puzzle.par()}!"
  }

  hidden = Cover(puzzle.hidden).boundary
  is_same = Cover(winner).boundary.all(step => hidden.has(step))
  found = if is_same { "it" } else { "a shape of your own that fits," }
  "You found {found} with {corners.size} corners{standing}"
}

pub fn maker_status(offered: Offer, pin_count: Int) -> Text {
  match offered {
    :no_room(:at_border(_)) =>
      "There’s no room for clues at the border. Pull the marked corners in, or place clues by hand."
    :no_room(:cramped(_)) =>
      "Some edge has no room for a clue. Spread the corners, or place clues by hand."
    :flawed(flaw, _) => flaw_status(flaw, pin_count)
    :link(plate) => summary(plate.puzzle)
  }
}

fn flaw_status(flaw: Flaw, pin_count: Int) -> Text {
  match flaw {
    :still_open => outline_prompt(pin_count)
    :too_sharp([_]) => "The marked corner is too sharp to see. Widen it."
    :too_sharp(_) => "The marked corners are too sharp to see. Widen them."
    :misplaced([clue]) => "The marked clue no longer fits: {clue.misfit.reason}"
    :misplaced(_) => "The marked clues no longer fit. Mend or remove them."
    :too_thin([_]) => "The marked disc’s bite or ink is too thin to see."
    :too_thin(_) => "Each marked disc’s bite or ink is too thin to see."
    :unshown([_]) => "No clue shows the marked edge. Give it a bite, or two breaks in stripes."
    :unshown(_) => "No clue shows the marked edges. Give each a bite, or two breaks in stripes."
  }
}

fn summary(plate: Puzzle) -> Text {
  decoys = plate.decoy_count()
  clues = (plate.clues.size - decoys).with_noun("real clue", "real clues")
  "It has {plate.par()} corners, {clues} and {decoys.with_noun("decoy", "decoys")}."
}

// The line under the maker's tools.
pub fn advice(clues: Arranger) -> Text {
  if clues.selected is some(placed) {
    subject = name(placed)
    misfit = clues.attempt(placed).misfit else return "{subject} is selected."
    return "{subject} is selected, and doesn’t fit: {misfit.reason}"
  }

  clue_prompt(clues.tool, if clues.gesture is some(:adding(dots)) { dots.size } else { 0 })
}

table clue_prompt(tool: ClueTool, dots_picked: Int) -> Str {
  :select | _ => "Pick a clue, or drag it."
  :disc   | _ => "Pick a dot for a new disc’s center."
  :stripe | 0 => "Pick a dot for one end of a new stripe."
  :stripe | _ => "Now pick its other end."
  :decoy  | 0 => "Pick a dot for a new decoy’s center."
  :decoy  | 1 => "Now pick the first dot that it faces."
  :decoy  | _ => "Now pick the second dot that it faces."
}

// A clue in words, for someone who can't see it.
pub fn describe(ink: Ink) -> Text {
  match ink {
    :disc(disc) => {
      first = disc.bite.first() else return "Whole disc at {place(disc.center)}"
      course = disc.bite.map(step => place(step.to)).join(" to ")
      "Disc at {place(disc.center)}, bitten along {place(first.from)} to {course}"
    }
    :stripe(stripe) => "Stripe broken at {stripe.breaks().map(place).join(" and ")}"
  }
}

// A clue as its author knows it. A player mustn't be told this, since it names decoys.
pub fn name(placed: Placement) -> Text {
  match placed {
    :disc(center, _) => "The disc at {place(center)}"
    :decoy(center, _, facing) =>
      "The decoy at {place(center)} that faces {place(facing.from)} and {place(facing.to)}"
    :stripe(line) => "The stripe {span(line)}"
  }
}

pub fn span(line: Segment) -> Text { "from {place(line.from)} to {place(line.to)}" }

pub fn place(point: Point) -> Text { "({point.x}, {point.y})" }
