// The clues that an author is arranging round a closed outline, with the gesture in progress.
import ./cover { Cover }
import ./draft { Draft }
import ./fit
import ./fit_proofs
import ./fit_rules { fits, fits_at }
import ./grid { Point, Segment }
import ./handles { Handle, dots_of, handles_at }
import ./misfit { Misfit }
import ./placement { Placement, Radius, in_order }

const first_radius: Radius = 15

pub table ClueTool | label: Str {
  select           | "Select"
  disc             | "Disc"
  stripe           | "Stripe"
  decoy            | "Decoy"
}

// A new clue has the dots that have been picked for it so far.
pub type Gesture = adding(dots: List<Point>) | moving(handle: Handle, was_selected: Bool)

// A clue as a change would leave it, and what's wrong with that.
pub data Attempt {
  placed: Placement,
  misfit: Misfit?,
  // Whether it was changed along with others, so that the author has to be told which it is.
  is_one_of_many: Bool = false,
}

pub type Arranger {
  pub readonly tool: ClueTool,
  pub readonly placements: List<Placement>,
  pub readonly gesture: Gesture? = none,
  pub readonly selected: Placement? = none,
  // The last thing that the author tried, if it was turned down.
  pub readonly refused: Attempt? = none,
  cover: Cover,
}

// Where the scatter finds no room, the author starts from no clues.
pub fn Arranger.new(tool: ClueTool, work: Draft) -> Arranger {
  Arranger { tool, placements: work.placements() else [], cover: Cover(work.outline) }
}

pub fn Arranger.press(edit self, at: Point) {
  if @tool == :select { return @take_hold(at) }
  if @gesture is not none { return }
  @cancel()
  @gesture = :adding(if @tool == :disc { [] } else { [at] })
}

// Where several clues share a dot, the selected one comes first.
fn Arranger.take_hold(edit self, at: Point) {
  here = handles_at(at, @placements, @selected)
  own = here.first_where(handle => handle.placed == @selected)
  @cancel()
  held = own else here.first() else return
  @gesture = :moving(held, own is not none)
  @selected = held.placed
}

// A new clue's dots can be picked one at a time, or by dragging from each to the next.
pub fn Arranger.release(edit self, at: Point) {
  if @shaped(at) is some(placed) { return @propose(placed) }
  match @gesture.take() else return {
    :adding(dots) => @gesture = :adding(if dots.last() == at { dots } else { dots + [at] })
    :moving(handle, was_selected) => if was_selected and at == handle.at { @select_after(handle) }
  }
}

// Picking the selected clue again goes on to the next one that's there.
fn Arranger.select_after(edit self, handle: Handle) {
  here = handles_at(handle.at, @placements, @selected)
  index = here.find(handle) else panic("the handle was found at this dot")
  @selected = here[(index + 1) % here.size].placed
}

// Enter or Space. It picks a new clue's dot at once, but holds an old clue until the next press.
pub fn Arranger.toggle(edit self, at: Point) {
  if @gesture is some(:moving(_, _)) { return @release(at) }
  @press(at)
  if @tool != :select { @release(at) }
}

// The dots that a finger finds from nearby. In a gesture that's its last, so a tap isn't a drag.
pub fn Arranger.targets(self) -> List<Point> {
  match @gesture {
    some(:moving(handle, _)) => [handle.at]
    some(:adding([.., last])) => [last]
    none if @tool == :select =>
      @placements.filter(placed => placed is :stripe(_) or placed == @selected).flat_map(dots_of)
    else => []
  }
}

pub fn Arranger.put_back(edit self) { @gesture = none }

pub fn Arranger.cancel(edit self) {
  @gesture = none
  @selected = none
  @refused = none
}

// What would come of letting go here.
pub fn Arranger.preview(self, at: Point) -> Attempt? { @attempt(try @shaped(at)) }

fn Arranger.shaped(self, at: Point) -> Placement? {
  match try @gesture {
    :adding(dots) => if dots.last() == at { none } else { new_clue(@tool, dots + [at]) }
    :moving(handle, _) => if handle.pulled(at) == handle.placed { none } else { handle.pulled(at) }
  }
}

fn new_clue(tool: ClueTool, dots: [Point]) -> Placement? {
  match (tool, dots) {
    (:disc, [center]) => :disc(center, first_radius)
    (:stripe, [from, to]) => :stripe(Segment(from, to))
    (:decoy, [center, first, second]) => :decoy(center, first_radius, Segment(first, second))
    else => none
  }
}

fn Arranger.unselected(self) -> List<Placement> { @placements.filter(other => other != @selected) }

// Tries a clue in the place of the selected one, if there is one.
pub fn Arranger.attempt(self, placed: Placement) -> Attempt {
  _ = fit.cut_among(placed, @cover, @unselected()) catch misfit {
    return Attempt { placed, misfit }
  }

  Attempt { placed, misfit: none }
}

// A clue that's added or changed by itself comes through here. It replaces the selected one, if
// any.
fn Arranger.propose(edit self, placed: Placement) {
  claim if fits(placed, @cover, old @unselected()) {
    @placements.has(placed.tidied()) and @refused is none
  } else {
    @placements == old @placements and @refused?.misfit is not none
  }

  tried = @attempt(placed)
  @gesture = none
  @refused = if tried.misfit is none { none } else { tried }
  if @refused is not none { return }
  @placements = in_order(@unselected() + [placed])
  @selected = placed.tidied()
}

pub fn Arranger.selected_radius(self) -> Radius? { (try (try @selected).circle()).1 }

pub fn Arranger.resize(edit self, radius: Radius) {
  if @selected is some(placed) and placed is not :stripe(_) { @propose(placed.with_radius(radius)) }
}

// Whether a disc is selected, and another has a different radius.
pub fn Arranger.can_resize_all(self) -> Bool {
  radius = @selected_radius() else return false
  @placements.any(placed => placed.with_radius(radius) != placed)
}

// Gives every disc the selected one's radius, unless one that would change wouldn't fit. Each is
// tried among the others at their new size, since one may need the room that another gives up.
pub fn Arranger.resize_all(edit self) {
  spec before = old @placements
  claim differ_only_in_radii(before, @placements)
    and @selected == old @selected
    and @tool == old @tool
  claim if old @selected_radius() is some(wanted) and all_fit_with(wanted, before, @cover) {
    every placed in @placements { placed is :stripe(_) or placed.circle()?.1 == wanted }
  } else {
    @placements == before
  }

  // No clue is left not fitting, unless it's untouched and didn't fit before.
  claim every i in 0..before.size {
    fits_at(@placements, i, @cover)
      or (@placements[i] == before[i] and not fits_at(before, i, @cover))
  }

  radius = @selected_radius() else return
  if not @can_resize_all() { return }
  resized = @placements.map(placed => placed.with_radius(radius))
  @gesture = none
  for index, placed in resized {
    invariant every i in 0..index { resized[i] == @placements[i] or fits_at(resized, i, @cover) }

    if placed == @placements[index] { continue }
    _ = fit.cut_among(placed, @cover, resized[..index] + resized[index + 1..]) catch misfit {
      @refused = Attempt { placed, misfit, is_one_of_many: true }
      return
    }
  }

  prove every i in 0..resized.size {
    if fits_at(@placements, i, @cover) { fits_at(resized, i, @cover) }
  } by {
    if fits_at(@placements, i, @cover) {
      fit_proofs.resizing_spares_the_rest(@placements, resized, radius, i, @cover)
    }
  }

  @refused = none
  @placements = resized
}

pub spec fn differ_only_in_radii(before: [Placement], after: [Placement]) -> Bool {
  before.size == after.size and every i in 0..before.size {
    match (before[i], after[i]) {
      (:disc(center, _), :disc(new_center, _)) => new_center == center
      (:decoy(center, _, facing), :decoy(new_center, _, new_facing)) =>
        new_center == center and new_facing == facing
      else => after[i] == before[i]
    }
  }
}

// Whether each disc of another size would fit, once they all had this one.
spec fn all_fit_with(radius: Radius, placements: [Placement], cover: Cover) -> Bool {
  resized = placements.map(placed => placed.with_radius(radius))
  every i in 0..placements.size { resized[i] == placements[i] or fits_at(resized, i, cover) }
}

pub fn Arranger.remove_selected(edit self) {
  @placements = @unselected()
  @cancel()
}

pub fn Arranger.remove_all(edit self) {
  @placements = []
  @cancel()
}
