// Steps and questions that the page tests share.
import test_tabs { BrowserTab, css }
import ./challenge

pub fn board() -> Text { css("#board") }

pub fn move_to(tab: BrowserTab, point: (Int, Int)) {
  tab.point_at(board(), F64(point.0), F64(point.1))
}

pub fn pin(tab: BrowserTab, points: [(Int, Int)]) {
  for point in points {
    move_to(tab, point)
    tab.pointer_down()
    tab.pointer_up()
  }
}

pub fn enclose(tab: BrowserTab, points: [(Int, Int)]) { pin(tab, points + points[..1]) }

// Draws the shape that a plate hides.
pub fn solve(tab: BrowserTab, id: Str) {
  found = challenge.find(id) else panic("there's no such plate")
  enclose(tab, found.puzzle.hidden.corners().map(corner => (Int(corner.x), Int(corner.y))))
}

// Drags, and doesn't let go.
pub fn pull(tab: BrowserTab, from: (Int, Int), to: (Int, Int)) {
  move_to(tab, from)
  tab.pointer_down()
  move_to(tab, to)
}

pub fn drag(tab: BrowserTab, from: (Int, Int), to: (Int, Int)) {
  pull(tab, from, to)
  tab.pointer_up()
}

pub fn band(tab: BrowserTab) -> Text { tab.attribute(css(".band"), "d") else "" }

pub fn status(tab: BrowserTab) -> Text { tab.texts(css("#status")).join("") }
