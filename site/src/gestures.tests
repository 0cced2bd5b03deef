// What a person does in the page tests, with the mouse, the keys or a finger.
import test_tabs { BrowserTab, css }
import ./challenge

pub fn board() -> Text { css("#board") }

pub fn move_to(tab: BrowserTab, point: (Int, Int)) {
  tab.point_at(board(), F64(point.0), F64(point.1))
}

pub fn pin(tab: BrowserTab, points: [(Int, Int)]) {
  for point in points {
    move_to(tab, point)
    tab.pointer_down()
    tab.pointer_up()
  }
}

pub fn enclose(tab: BrowserTab, points: [(Int, Int)]) { pin(tab, points + points[..1]) }

// Draws the shape that a plate hides.
pub fn solve(tab: BrowserTab, id: Str) {
  found = challenge.find(id) else panic("there's no such plate")
  enclose(tab, found.puzzle.hidden.corners().map(corner => (Int(corner.x), Int(corner.y))))
}

// Drags, and doesn't let go.
pub fn pull(tab: BrowserTab, from: (Int, Int), to: (Int, Int)) {
  move_to(tab, from)
  tab.pointer_down()
  move_to(tab, to)
}

pub fn drag(tab: BrowserTab, from: (Int, Int), to: (Int, Int)) {
  pull(tab, from, to)
  tab.pointer_up()
}

// Chooses one of the maker's tools, and picks these dots with it.
pub fn use_tool(tab: BrowserTab, tool: Str, dots: [(Int, Int)]) {
  tab.click(tool)
  pin(tab, dots)
}

pub fn select(tab: BrowserTab, dot: (Int, Int)) { use_tool(tab, "Select", [dot]) }

// This leaves Disc as the chosen tool.
pub fn remove_all_clues(tab: BrowserTab) {
  for button in ["Disc", "Remove all"] { tab.click(button) }
}

// A key such as "up*4" is pressed that many times.
pub fn press_keys(tab: BrowserTab, keys: Str) {
  for word in keys.split(' ') {
    (key, times) = word.cut('*')
    count = (times else "1").to_int() else panic("that's no count")
    for _ in 0..count { tab.press(key) }
  }
}

// A finger needn't land on a dot, and may slide before it's lifted.
pub fn touch(tab: BrowserTab, from: (F64, F64), to: (F64, F64)? = none) {
  tab.finger_down(board(), from.0, from.1)
  if to is some((x, y)) { tab.finger_move(board(), x, y) }
  tab.finger_up()
}

pub fn tap_dots(tab: BrowserTab, dots: [(Int, Int)]) {
  for (x, y) in dots { touch(tab, (F64(x), F64(y))) }
}
