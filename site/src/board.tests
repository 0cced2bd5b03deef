import test_tabs { BrowserTab, css, open_tab }
import ./gestures { board, drag, enclose, move_to, pin, press_keys, pull }
import ./helpers { square }
import ./readings { band, status }

with test_tabs

const square_path = "M4 4L12 4L12 12L4 12Z"

fn open_with_square() -> BrowserTab {
  tab = open_tab("/")
  enclose(tab, square)
  tab
}

test "a click between dots, or off the grid, pins the nearest dot" {
  tab = open_tab("/")
  tab.point_at(board(), 3.4, 6.6)
  tab.pointer_down()
  tab.point_at(board(), 16.9, 2.2)
  tab.pointer_up()
  expect band(tab) == "M3 7L16 2"
}

test "pins and edges are dragged, and each step is undone and redone" {
  tab = open_with_square()
  drag(tab, (12, 4), (14, 2))
  drag(tab, (8, 12), (8, 15))
  expect band(tab) == "M4 4L14 2L12 12L8 15L4 12Z"
  tab.click("Undo")
  tab.press("ctrl+z")
  expect band(tab) == square_path
  tab.click("Redo")
  tab.click("Clear")
  expect band(tab) == ""
  tab.press("ctrl+z")
  expect band(tab) == "M4 4L14 2L12 12L4 12Z"
}

test "the edge that a press would add shows over a free dot and the first pin, but no other" {
  tab = open_tab("/")
  pin(tab, [(4, 4), (12, 4), (12, 12)])
  move_to(tab, (4, 12))
  expect tab.attribute(css(".reach"), "d") == "M12 12L4 12"
  move_to(tab, (4, 4))
  expect tab.attribute(css(".reach"), "d") == "M12 12L4 4"
  move_to(tab, (12, 4))
  expect tab.count(css(".reach")) == 0
}

test "a crossing shows while it's held, and snaps back" {
  tab = open_with_square()
  pull(tab, (4, 4), (15, 8))
  expect tab.attribute(css(".tangle"), "d") == "M12 4L12 12M4 12L15 8"
  tab.pointer_up()
  expect band(tab) == square_path
}

test "a selected pin is removed by the button or a key" {
  tab = open_with_square()
  pin(tab, [(12, 12)])
  tab.click("Unpin")
  expect band(tab) == "M4 4L12 4L4 12Z" and tab.is_disabled("Unpin")
  pin(tab, [(4, 4)])
  tab.press("delete")
  tab.press("backspace")
  expect band(tab) == "M12 4"
}

test "Escape or Undo in the middle of a drag ends it" {
  tab = open_with_square()
  pull(tab, (4, 12), (1, 15))
  tab.press("escape")
  move_to(tab, (2, 14))
  tab.pointer_up()
  expect band(tab) == square_path
  pull(tab, (4, 12), (1, 15))
  tab.press("ctrl+z")
  tab.press("ctrl+z")
  tab.pointer_up()
  expect band(tab) == "M4 4L12 4L12 12"
}

test "a finger finds a nearby pin, a second is ignored, and an interruption changes nothing" {
  tab = open_with_square()
  tab.finger_down(board(), 4.7, 4.0)
  tab.finger_move(board(), 1.0, 1.0)
  tab.cancel_touch()
  expect band(tab) == square_path
  tab.finger_down(board(), 4.7, 4.0)
  tab.finger_move(board(), 2.0, 2.0)
  tab.finger_down(board(), 12.0, 12.0, finger: 2)
  tab.finger_move(board(), 15.0, 15.0, finger: 2)
  tab.finger_up(finger: 2)
  tab.finger_up()
  expect band(tab) == "M2 2L12 4L12 12L4 12Z"
}

test "an outline is drawn and changed with the keyboard alone" {
  tab = open_tab("/")
  tab.focus(board())
  press_keys(tab, "enter right right enter down left left space up enter")
  expect band(tab) == "M8 8L10 8L8 9Z"
  press_keys(tab, "enter up up enter")
  expect band(tab) == "M8 6L10 8L8 9Z"
}

test "a pin that's held by the keyboard is put back when the focus leaves" {
  tab = open_with_square()
  press_keys(tab, "enter left up")

  expect band(tab) == "M3 3L12 4L12 12L4 12Z"
  tab.press("tab")
  expect band(tab) == square_path
}

test "dropping a new pin on its neighbor isn't treated as a mistake" {
  tab = open_with_square()
  drag(tab, (4, 8), (4, 12))
  expect band(tab) == square_path and status(tab) == "6 clues are contradicted. Red shows where."
}
