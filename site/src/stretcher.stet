// The outline that someone is stretching, with the gesture in progress.
import ./grid { Point }
import ./outline { Band, Outline }
import ./stretch { Grip }

pub type Stretcher {
  pub readonly outline: Outline,
  pub readonly grip: Grip? = none,
  // The pin that `remove_selected` would take out.
  pub readonly selected: Point? = none,
  // The last thing that was tried, if it was turned down.
  pub readonly refused: Band? = none,
}

pub fn Stretcher.new(start: Outline) -> Stretcher { Stretcher { outline: start } }

pub fn Stretcher.press(edit self, at: Point) {
  @cancel()
  @grip = stretch.grip_at(@outline.band, at)
}

pub fn Stretcher.release(edit self, at: Point) {
  if @grip is none { return }
  @propose(@preview(at))
  @select(at)
}

// Enter or Space. It lays a pin or closes at once, but holds any other pin until the next press.
pub fn Stretcher.toggle(edit self, at: Point) {
  if @grip is not none { return @release(at) }
  @press(at)
  if @grip is some(:start(_) | :end | :first | :last) { @release(at) }
}

// Selects the pin at a dot, or nothing if there's no pin. It waits until any gesture is over.
pub fn Stretcher.select(edit self, at: Point) {
  if @grip is none {
    @selected = if @outline.band.pins.has(at) { at } else { none }
  }
}

pub fn Stretcher.put_back(edit self) {
  if @grip is not none { @cancel() }
}

pub fn Stretcher.cancel(edit self) {
  @grip = none
  @selected = none
  @refused = none
}

// The band as it would be if it were let go here.
pub fn Stretcher.preview(self, at: Point) -> Band {
  if @grip is some(grip) { stretch.pulled(@outline.band, grip, at) } else { @outline.band }
}

pub fn Stretcher.remove_selected(edit self) {
  index = @outline.band.pins.find(@selected else return) else return
  @propose(stretch.without_pin(@outline.band, index))

  // That lets Backspace take an open band back one pin after another.
  if not @outline.band.is_closed and @refused is none { @selected = @outline.band.pins.last() }
}

// Every gesture that changes the outline comes through here.
fn Stretcher.propose(edit self, band: Band) {
  claim if Outline.of(band) is none {
    @outline == old @outline and @refused == band
  } else {
    @outline.band == band and @refused is none
  }

  @cancel()
  if Outline.of(band) is some(accepted) { @outline = accepted } else { @refused = band }
}
