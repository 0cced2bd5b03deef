// An outline that's being worked on, with the gesture in progress and the steps to undo. The mouse,
// a finger and the keyboard all come down to `point_to`, `press` and `release`.
import extra/undo
import ./grid { Point }
import ./outline { Band, Outline }
import ./stretch { Grip }

pub type Editor {
  pub readonly outline: Outline,
  pub readonly cursor: Point = Point(grid.size / 2, grid.size / 2),
  pub readonly grip: Grip? = none,
  // The pin that `remove_selected` would take out.
  pub readonly selected: Point? = none,
  // The last thing that the player tried, if it was turned down.
  pub readonly refused: Band? = none,
  history: undo.History<Outline> = undo.History<Outline>.new(),
}

pub fn Editor.new(outline: Outline) -> Editor { Editor { outline } }

// The band as it would be if the player let go now.
pub fn Editor.preview(self) -> Band {
  if @grip is some(grip) { stretch.pulled(@outline.band, grip, @cursor) } else { @outline.band }
}

pub fn Editor.point_to(edit self, point: Point) { @cursor = point }

pub fn Editor.press(edit self) {
  @cancel()
  @grip = stretch.grip_at(@outline.band, @cursor)
}

pub fn Editor.release(edit self) {
  if @grip is none { return }
  @propose(@preview())
  @select_at_cursor()
}

pub fn Editor.cancel(edit self) {
  @grip = none
  @selected = none
  @refused = none
}

// Every change to the outline but Undo and Redo comes through here.
fn Editor.propose(edit self, band: Band) {
  claim if Outline.of(band) is none {
    @outline == old @outline and @refused == band
  } else {
    @outline.band == band and @refused is none
  }

  @cancel()
  accepted = Outline.of(band) else {
    @refused = band
    return
  }

  if accepted != @outline { @history.record(replace(edit @outline, accepted)) }
}

fn Editor.select_at_cursor(edit self) {
  @selected = if @outline.band.pins.has(@cursor) { @cursor } else { none }
}

// An arrow key.
pub fn Editor.nudge(edit self, dx: Int, dy: Int) {
  @cursor = grid.point_at(@cursor.x + dx, @cursor.y + dy) else return
  if @grip is none { @select_at_cursor() }
}

// Enter or Space. It lays a pin or closes at once, but holds any other pin until the next press.
pub fn Editor.toggle(edit self) {
  if @grip is not none { return @release() }
  @press()
  if @grip is some(:start(_) | :end | :first | :last) { @release() }
}

pub fn Editor.remove_selected(edit self) {
  index = @outline.band.pins.find(@selected else return) else return
  @propose(stretch.without_pin(@outline.band, index))

  // That lets Backspace take an open band back one pin after another.
  if not @outline.band.is_closed and @refused is none { @selected = @outline.band.pins.last() }
}

pub fn Editor.clear(edit self) { @propose(Band {}) }

// Takes in a change that was made elsewhere, as a step that can be undone.
pub fn Editor.catch_up(edit self, latest: Outline) {
  claim @outline == latest

  if latest != @outline { @propose(latest.band) }
}

pub fn Editor.can_undo(self) -> Bool { @history.can_undo() }
pub fn Editor.can_redo(self) -> Bool { @history.can_redo() }

pub fn Editor.undo(edit self) {
  @cancel()
  @history.undo(edit @outline)
}

pub fn Editor.redo(edit self) {
  @cancel()
  @history.redo(edit @outline)
}
