// The paper that an outline is stretched on. It turns the pointer and the keys into editor steps.
import ./editor { Editor }
import ./figure
import ./grid { Point }
import ./rubber_band { RubberBand }

// A fingertip is wider than a square, so it finds a pin or a clue's dot from this far away.
const finger_reach = 0.8

// The children are drawn under the outline. Any that have the class `erasable` are erased with it.
pub view Board(
  edit editor: Editor,
  is_locked: Bool = false,
  is_erased: Bool = false,
  children: view(),
) {
  // Only the pointer that began a gesture may go on with it.
  var pointer: Int? = none
  var is_aiming = false

  fn press(event: PointerEvent) {
    if is_locked or event.button != 0 or @pointer is not none { return }
    @pointer = event.id
    @is_aiming = not event.touch
    @editor.point_to(aimed_at(event, @editor))
    @editor.press()
  }

  fn move(event: PointerEvent) {
    if is_locked or (@pointer else event.id) != event.id { return }
    @is_aiming = not event.touch
    point = aimed_at(event, @editor)
    if point != @editor.cursor { @editor.point_to(point) }
  }

  fn let_go(event: PointerEvent, is_canceled: Bool) {
    if @pointer != event.id { return }
    @pointer = none
    if is_canceled { @editor.cancel() } else { @editor.release() }
  }

  fn lose_focus() {
    @is_aiming = false
    @pointer = none
    @editor.put_back()
  }

  fn press_key(event: KeyEvent) {
    if is_locked or event.ctrl or event.meta or event.alt { return }
    match event.key {
      "ArrowLeft" => @editor.nudge(-1, 0)
      "ArrowRight" => @editor.nudge(1, 0)
      "ArrowUp" => @editor.nudge(0, -1)
      "ArrowDown" => @editor.nudge(0, 1)
      "Enter" | " " => if not event.repeat { @editor.toggle() }
      else => return
    }

    @is_aiming = true
    event.prevent_default()
  }

  <div class="paper">
    <svg
      id="board"
      class.locked={is_locked}
      class.erased={is_erased}
      viewBox={figure.view_box}
      role="application"
      aria-label="The plate. The arrow keys move over its grid, and Enter {if @editor.mode is :stretching(_) { "pins a corner" } else { "picks a dot" }}."
      tabindex="0"
      on.pointerdown={press(event)}
      on.pointermove={move(event)}
      on.pointerup={let_go(event, false)}
      on.pointercancel={let_go(event, true)}
      on.pointerleave={@is_aiming = false}
      on.blur={lose_focus()}
      on.keydown={press_key(event)}
    >
      children()
      <RubberBand editor={@editor} is_aiming={@is_aiming and not is_locked}/>
    </svg>
    <p class="sr-only" aria-live="polite">"Column {@editor.cursor.x}, row {@editor.cursor.y}"</p>
  </div>
}

fn aimed_at(event: PointerEvent, editor: Editor) -> Point {
  scale = F64(figure.paper_size) / event.width
  (x, y) = (event.x * scale - F64(figure.margin), event.y * scale - F64(figure.margin))
  target = editor.targets().min_by(dot => distance(dot, x, y))
  if event.touch and target is some(dot) and distance(dot, x, y) < finger_reach { return dot }
  grid.nearest_point(x, y)
}

fn distance(point: Point, x: F64, y: F64) -> F64 { (F64(point.x) - x).hypot(F64(point.y) - y) }
