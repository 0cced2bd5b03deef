// The clues that an author is arranging round a closed outline, with the gesture in progress.
import ./cover { Cover }
import ./draft { Draft }
import ./fit
import ./grid { Point, Segment }
import ./misfit { Misfit }
import ./placement { Placement, Radius, in_order }

pub const first_radius: Radius = 15

// What a press on the plate does.
pub table Tool | label: Str {
  disc | "Disc"
  stripe | "Stripe"
  decoy | "Decoy"
}

// A new clue has the dots that have been picked for it so far.
pub type Gesture = | adding(dots: List<Point>)

// A clue as a gesture would leave it, and what's wrong with that.
pub data Attempt { placed: Placement, misfit: Misfit? }

pub type Arranger {
  pub readonly tool: Tool,
  pub readonly placements: List<Placement>,
  pub readonly gesture: Gesture? = none,
  pub readonly selected: Placement? = none,
  // The last thing that the author tried, if it was turned down.
  pub readonly refused: Attempt? = none,
  cover: Cover,
}

pub fn Arranger.new(tool: Tool, work: Draft) -> Arranger {
  Arranger { tool, placements: work.placements(), cover: Cover(work.outline) }
}

pub fn Arranger.press(edit self, at: Point) {
  if @gesture is some(:adding(_)) { return }
  @cancel()
  @gesture = :adding(if @tool == :disc { [] } else { [at] })
}

// A new clue's dots can be picked one at a time, or by dragging from each to the next.
pub fn Arranger.release(edit self, at: Point) {
  if @shaped(at) is some(placed) { return @propose(placed) }
  if @gesture is some(:adding(dots)) and dots.last() != at { @gesture = :adding(dots + [at]) }
}

// Enter or Space.
pub fn Arranger.toggle(edit self, at: Point) {
  @press(at)
  @release(at)
}

pub fn Arranger.put_back(edit self) { @gesture = none }

pub fn Arranger.cancel(edit self) {
  @gesture = none
  @selected = none
  @refused = none
}

// What would come of letting go here.
pub fn Arranger.preview(self, at: Point) -> Attempt? { @attempt(try @shaped(at)) }

fn Arranger.shaped(self, at: Point) -> Placement? {
  match try @gesture {
    :adding(dots) => if dots.last() == at { none } else { new_clue(@tool, dots + [at]) }
  }
}

fn new_clue(tool: Tool, dots: [Point]) -> Placement? {
  match (tool, dots) {
    (:disc, [center]) => :disc(center, first_radius)
    (:stripe, [from, to]) => :stripe(Segment(from, to))
    (:decoy, [center, first, second]) => :decoy(center, first_radius, Segment(first, second))
    else => none
  }
}

fn Arranger.unselected(self) -> List<Placement> { @placements.filter(other => other != @selected) }

fn Arranger.attempt(self, placed: Placement) -> Attempt {
  _ = fit.cut_among(placed, @cover, @unselected()) catch misfit { return Attempt { placed, misfit } }
  Attempt { placed, misfit: none }
}

// Every clue that's added or changed comes through here. It replaces the selected one, if any.
fn Arranger.propose(edit self, placed: Placement) {
  tried = @attempt(placed)
  @gesture = none
  @refused = if tried.misfit is none { none } else { tried }
  if @refused is not none { return }
  @placements = in_order(@unselected() + [placed])
  @selected = placed.tidied()
}

pub fn Arranger.remove_selected(edit self) {
  @placements = @unselected()
  @cancel()
}

pub fn Arranger.remove_all(edit self) {
  @placements = []
  @cancel()
}
