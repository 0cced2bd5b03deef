// A draft that's being worked on, with the chosen tool and the steps to undo. The mouse, a finger
// and the keyboard all come down to `point_to`, `press` and `release`.
import extra/undo
import ./arranger { Arranger, ClueTool, differ_only_in_radii }
import ./draft { Draft }
import ./grid { Point }
import ./outline { Band }
import ./placement { Radius }
import ./stretcher { Stretcher }

// What a press on the plate does. A player only ever has `outline`.
pub type Tool = outline | clues(ClueTool)

// The chosen tool's own part of the draft, with its gesture and selection.
pub type Mode = stretching(Stretcher) | arranging(Arranger)

// Nothing is held or selected. Only a closed outline has clues to arrange.
fn Mode.new(wanted: Tool, work: Draft) -> Mode {
  if wanted is :clues(tool) and work.outline.band.is_closed {
    :arranging(Arranger(tool, work))
  } else {
    :stretching(Stretcher(work.outline))
  }
}

pub fn Mode.tool(self) -> Tool {
  match self {
    :stretching(_) => :outline
    :arranging(clues) => :clues(clues.tool)
  }
}

pub type Editor {
  pub readonly draft: Draft,
  pub readonly mode: Mode,
  pub readonly cursor: Point = Point(grid.size / 2, grid.size / 2),
  history: undo.History<Draft> = undo.History<Draft>.new(),
}
  // The outline that's being stretched is always the draft's.
  claim if @mode is :stretching(pins) { pins.outline == @draft.outline }

pub fn Editor.new(start: Draft) -> Editor { Editor { draft: start, mode: Mode(:outline, start) } }

// A fresh editor with this one's steps. Any change since it was left is one step more.
pub fn Editor.reopened(self, latest: Draft) -> Editor {
  claim result.draft == latest

  var editor = Editor { ..Editor(@draft), history: @history }
  editor.catch_up(latest)
  editor
}

pub fn Editor.choose(edit self, wanted: Tool) { @mode = Mode(wanted, @draft) }

// The band as it would be if it were let go now.
pub fn Editor.preview(self) -> Band {
  match @mode {
    :stretching(pins) => pins.preview(@cursor)
    :arranging(_) => @draft.outline.band
  }
}

// The dots that a finger finds from nearby.
pub fn Editor.targets(self) -> List<Point> {
  match @mode {
    :stretching(pins) => pins.outline.band.pins
    :arranging(clues) => clues.targets()
  }
}

pub fn Editor.has_selection(self) -> Bool {
  match @mode {
    :stretching(pins) => pins.selected is not none
    :arranging(clues) => clues.selected is not none
  }
}

pub fn Editor.point_to(edit self, point: Point) { @cursor = point }

// An arrow key.
pub fn Editor.nudge(edit self, dx: Int, dy: Int) {
  @cursor = grid.point_at(@cursor.x + dx, @cursor.y + dy) else return
  @stretch(Stretcher.select)
}

pub fn Editor.press(edit self) { @use_tool(Stretcher.press, Arranger.press) }
pub fn Editor.release(edit self) { @use_tool(Stretcher.release, Arranger.release) }

// Enter or Space.
pub fn Editor.toggle(edit self) { @use_tool(Stretcher.toggle, Arranger.toggle) }

pub fn Editor.remove_selected(edit self) {
  @use_tool((pins, _) => pins.remove_selected(), (clues, _) => clues.remove_selected())
}

pub fn Editor.cancel(edit self) {
  @use_tool((pins, _) => pins.cancel(), (clues, _) => clues.cancel())
}

// Ends any gesture. A clue stays selected, for the controls that act on it.
pub fn Editor.put_back(edit self) {
  @use_tool((pins, _) => pins.put_back(), (clues, _) => clues.put_back())
}

// Makes whichever of two changes suits the chosen tool, at the cursor.
fn Editor.use_tool(
  edit self,
  on_outline: fn(edit Stretcher, Point),
  on_clues: fn(edit Arranger, Point),
) {
  match @mode {
    :stretching(_) => @stretch(on_outline)
    :arranging(_) => @arrange(on_clues)
  }
}

fn Editor.stretch(edit self, change: fn(edit Stretcher, Point)) {
  claim @draft == Draft { ..old @draft, outline: @draft.outline }

  if edit @mode is :stretching(pins) {
    change(edit pins, @cursor)
    if pins.outline == @draft.outline { return }
    @history.record(@draft)
    @draft.outline = pins.outline
  }
}

// The scattered clues become the author's own only if this changes them.
fn Editor.arrange(edit self, change: fn(edit Arranger, Point)) {
  if edit @mode is :arranging(clues) {
    before = copy clues.placements
    change(edit clues, @cursor)
    if clues.placements == before { return }
    @history.record(@draft)
    @draft.edited = clues.placements
  }
}

// Grows the selected disc by some tenths of a square, or shrinks it.
pub fn Editor.grow(edit self, tenths: Int) {
  radius = @grown(tenths) else return
  @arrange((clues, _) => clues.resize(radius))
}

// The radius that it would ask for. It's none if there's no such size, or no disc is selected.
pub fn Editor.grown(self, tenths: Int) -> Radius? {
  :arranging(clues) = @mode else return none
  Radius.of((try clues.selected_radius()) + tenths)
}

pub fn Editor.resize_all(edit self) {
  claim @draft.outline == old @draft.outline and @draft.seed == old @draft.seed
  claim @draft == old @draft
    or (old @mode is :arranging(clues)
      and @draft.edited is some(resized)
      and differ_only_in_radii(clues.placements, resized))
  claim if @mode is :arranging(clues) and clues.refused is none { not clues.can_resize_all() }

  @arrange((clues, _) => clues.resize_all())
}

pub fn Editor.remove_all_clues(edit self) { @arrange((clues, _) => clues.remove_all()) }

// A change to the whole draft lets go of everything in the old one, and keeps the tool if it can.
fn Editor.step_to(edit self, take next: Draft) {
  if next != @draft { @history.record(replace(edit @draft, next)) }
  @mode = Mode(@mode.tool(), @draft)
}

pub fn Editor.clear(edit self) { @step_to(@draft.cleared()) }
pub fn Editor.can_clear(self) -> Bool { @draft != @draft.cleared() }

pub fn Editor.scatter_again(edit self) { @step_to(@draft.scattered_again()) }

// Takes in a change that was made elsewhere, as a step that can be undone.
pub fn Editor.catch_up(edit self, latest: Draft) {
  claim @draft == latest

  if latest != @draft { @step_to(latest) }
}

pub fn Editor.can_undo(self) -> Bool { @history.can_undo() }
pub fn Editor.can_redo(self) -> Bool { @history.can_redo() }

pub fn Editor.undo(edit self) {
  @history.undo(edit @draft)
  @mode = Mode(@mode.tool(), @draft)
}

pub fn Editor.redo(edit self) {
  @history.redo(edit @draft)
  @mode = Mode(@mode.tool(), @draft)
}
