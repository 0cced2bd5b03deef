// A draft that's being worked on, with the gesture in progress and the steps to undo. The mouse,
// a finger and the keyboard all come down to `point_to`, `press` and `release`.
import extra/undo
import ./arranger { Arranger, Tool, differ_only_in_radii }
import ./draft { Draft }
import ./grid { Point }
import ./outline { Band, Outline }
import ./placement { Radius }
import ./stretch { Grip }

pub type Editor {
  pub readonly draft: Draft,
  pub readonly cursor: Point = Point(grid.size / 2, grid.size / 2),
  pub readonly grip: Grip? = none,
  // The pin that `remove_selected` would take out.
  pub readonly selected: Point? = none,
  // The last thing that the player tried, if it was turned down.
  pub readonly refused: Band? = none,
  // While an author has a tool for clues, gestures go to this and leave the outline alone.
  pub readonly clues: Arranger? = none,
  history: undo.History<Draft> = undo.History<Draft>.new(),
}

pub fn Editor.new(start: Draft) -> Editor { Editor { draft: start } }

// A fresh editor with this one's steps. Any change since it was left is one step more.
pub fn Editor.reopened(self, latest: Draft) -> Editor {
  claim result.draft == latest

  var editor = Editor { draft: @draft, history: @history }
  editor.catch_up(latest)
  editor
}

// The band as it would be if the player let go now.
pub fn Editor.preview(self) -> Band {
  if @grip is some(grip) {
    stretch.pulled(@draft.outline.band, grip, @cursor)
  } else {
    @draft.outline.band
  }
}

// The dots that a finger finds from nearby.
pub fn Editor.targets(self) -> List<Point> {
  if @clues is some(clues) { clues.targets() } else { @draft.outline.band.pins }
}

pub fn Editor.point_to(edit self, point: Point) { @cursor = point }

pub fn Editor.press(edit self) {
  if @clues is not none { return @arrange((clues, at) => clues.press(at)) }
  @cancel()
  @grip = stretch.grip_at(@draft.outline.band, @cursor)
}

pub fn Editor.release(edit self) {
  if @clues is not none { return @arrange((clues, at) => clues.release(at)) }
  if @grip is none { return }
  @propose(@preview())
  @select_at_cursor()
}

pub fn Editor.cancel(edit self) {
  @grip = none
  @selected = none
  @refused = none
  if edit @clues is some(clues) { clues.cancel() }
}

// Ends any gesture. A clue stays selected, for the controls that act on it.
pub fn Editor.put_back(edit self) {
  if @grip is not none { @cancel() }
  if edit @clues is some(clues) { clues.put_back() }
}

// With no tool, or an outline that's open, gestures stretch the outline.
pub fn Editor.choose(edit self, tool: Tool?) {
  @cancel()
  @clues = if tool is some(chosen) and @draft.outline.band.is_closed {
    Arranger(chosen, @draft)
  } else {
    none
  }
}

// The scattered clues become the author's own only if this changes them.
fn Editor.arrange(edit self, change: fn(edit Arranger, Point)) {
  edit clues = @clues else return
  before = copy clues.placements
  change(edit clues, @cursor)
  if clues.placements == before { return }
  @history.record(@draft)
  @draft.edited = clues.placements
}

// Grows the selected disc by some tenths of a square, or shrinks it.
pub fn Editor.grow(edit self, tenths: Int) {
  radius = @grown(tenths) else return
  @arrange((clues, _) => clues.resize(radius))
}

// The radius that it would ask for. It's none if there's no such size, or no disc is selected.
pub fn Editor.grown(self, tenths: Int) -> Radius? {
  Radius.of((try (try @clues).selected_radius()) + tenths)
}

pub fn Editor.resize_all(edit self) {
  claim @draft.outline == old @draft.outline and @draft.seed == old @draft.seed
  claim @draft == old @draft
    or (old @clues is some(clues)
      and @draft.edited is some(resized)
      and differ_only_in_radii(clues.placements, resized))
  claim if @clues is some(clues) and clues.refused is none { not clues.can_resize_all() }

  @arrange((clues, _) => clues.resize_all())
}

pub fn Editor.remove_all_clues(edit self) { @arrange((clues, _) => clues.remove_all()) }

// Every gesture that changes the outline comes through here.
fn Editor.propose(edit self, band: Band) {
  claim if Outline.of(band) is none {
    @draft == old @draft and @refused == band
  } else {
    @draft.outline.band == band and @refused is none
  }

  @cancel()
  accepted = Outline.of(band) else {
    @refused = band
    return
  }

  @step_to(Draft { ..@draft, outline: accepted })
}

fn Editor.step_to(edit self, take next: Draft) {
  if next != @draft { @history.record(replace(edit @draft, next)) }
  @start_afresh()
}

// Lets go of everything in the old draft, and keeps the tool if the new one allows it.
fn Editor.start_afresh(edit self) { @choose(@clues?.tool) }

fn Editor.select_at_cursor(edit self) {
  @selected = if @draft.outline.band.pins.has(@cursor) { @cursor } else { none }
}

// An arrow key.
pub fn Editor.nudge(edit self, dx: Int, dy: Int) {
  @cursor = grid.point_at(@cursor.x + dx, @cursor.y + dy) else return
  if @grip is none and @clues is none { @select_at_cursor() }
}

// Enter or Space. It lays a pin or closes at once, but holds any other pin until the next press.
pub fn Editor.toggle(edit self) {
  if @clues is not none { return @arrange((clues, at) => clues.toggle(at)) }
  if @grip is not none { return @release() }
  @press()
  if @grip is some(:start(_) | :end | :first | :last) { @release() }
}

pub fn Editor.has_selection(self) -> Bool { @selected is not none or @clues?.selected is not none }

pub fn Editor.remove_selected(edit self) {
  if @clues is not none { return @arrange((clues, _) => clues.remove_selected()) }
  index = @draft.outline.band.pins.find(@selected else return) else return
  @propose(stretch.without_pin(@draft.outline.band, index))

  // That lets Backspace take an open band back one pin after another.
  if not @draft.outline.band.is_closed and @refused is none {
    @selected = @draft.outline.band.pins.last()
  }
}

pub fn Editor.clear(edit self) { @step_to(@draft.cleared()) }
pub fn Editor.can_clear(self) -> Bool { @draft != @draft.cleared() }

pub fn Editor.scatter_again(edit self) { @step_to(@draft.scattered_again()) }

// Takes in a change that was made elsewhere, as a step that can be undone.
pub fn Editor.catch_up(edit self, latest: Draft) {
  claim @draft == latest

  if latest != @draft { @step_to(latest) }
}

pub fn Editor.can_undo(self) -> Bool { @history.can_undo() }
pub fn Editor.can_redo(self) -> Bool { @history.can_redo() }

pub fn Editor.undo(edit self) {
  @history.undo(edit @draft)
  @start_afresh()
}

pub fn Editor.redo(edit self) {
  @history.redo(edit @draft)
  @start_afresh()
}
