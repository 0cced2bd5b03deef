// Where and when the shortcuts are heard.
import test_tabs { css, open_tab, role }
import ./gestures { board, drag, pin, press_keys, use_tool }
import ./openings { Saved, open_maker, open_saved, open_square_with }
import ./readings { band }

with test_tabs

test "keys pressed in the help don't reach the outline behind it" {
  tab = open_tab("/")
  drag(tab, (1, 1), (5, 1))
  tab.click("Help")
  expect tab.is_visible("Got it")
  tab.press("ctrl+z")
  tab.press("escape")
  expect not tab.is_visible("Got it") and band(tab) == "M1 1L5 1"
}

test "a shortcut works from the Help button, but not once the help is open" {
  tab = open_tab("/?plate=4")
  pin(tab, [(1, 1), (5, 1)])
  tab.press("shift+tab")
  expect tab.is_focused("Help")
  tab.press("ctrl+z")
  expect band(tab) == "M1 1"
  tab.click("Help")
  tab.press("ctrl+z")
  expect band(tab) == "M1 1"
}

test "the Escape that closes the help leaves the selected pin selected" {
  tab = open_maker()
  pin(tab, [(1, 1)])
  tab.click("Help")
  press_keys(tab, "delete backspace escape")
  expect not tab.is_visible("Got it") and tab.count(css(".pin.selected")) == 1
}

test "the keys that the help lists work once it's closed" {
  tab = open_tab("/")
  tab.press_in(board(), "enter")
  tab.click("Help")
  each(tab.click("Got it"), tab.press("escape"))
  tab.press("ctrl+z")
  expect band(tab) == ""
}

// The buttons are read from the screen, so that one which is added later is tried too.
test "whichever button was pressed last, a shortcut is heard" {
  set_time_limit(120s)
  address = each("/?plate=4", "/?show=maker")
  buttons = open_tab(address).texts(css("button"))
  expect buttons.has("Help")
  for index, button in buttons {
    tab = open_tab(address, browser: "player{index}")
    tab.focus(board())
    press_keys(tab, "enter right enter down enter left enter up enter delete ctrl+z down")
    tab.click(button)
    if tab.is_visible(role(:dialog)) { tab.press("escape") }
    before = band(tab)
    tab.press("ctrl+z")
    expect band(tab) != before
    tab.close()
  }
}

// The places are read from the screen, so that one which is added later is tried too.
test "wherever Tab takes the focus, a shortcut is heard, and just once" {
  set_time_limit(120s)
  saved = Saved { outlines: [("4", "cciiocoocoz"), ("maker", "cciiocoocoz")] }
  tab = open_saved(each("/?plate=4", "/?show=maker"), saved)
  tab.focus(board())
  press_keys(tab, "up down enter up enter enter up enter")

  // A toast has a button too.
  if tab.is_visible("Copy the link") { tab.click("Copy the link") }
  tab.focus(css(".wordmark"))
  for _ in 0..tab.count(css("a, button:enabled, input, [tabindex='0']")) {
    // A name's field keeps these keys for its own text.
    row = if tab.count(css("input:focus")) == 0 { 7 } else { 6 }
    tab.press("ctrl+z")
    expect band(tab) == "M2 2L8 {row}L14 2L14 14L2 14Z"
    tab.press("ctrl+shift+z")
    expect band(tab) == "M2 2L8 6L14 2L14 14L2 14Z"
    tab.press("tab")
  }
}

test "shortcuts are heard from the list of sizes" {
  tab = open_square_with([])
  use_tool(tab, "Disc", [(4, 4)])
  tab.press_in("Radius", "+")
  expect tab.value("Radius") == "16"
  tab.press_in("Radius", "delete")
  expect tab.count(css(".disc")) == 0
  tab.press("ctrl+z")
  expect tab.count(css(".disc")) == 1
}

test "the keys for clues are in the help, and do nothing on a plate that's being played" {
  tab = open_tab("/?plate=4")
  tab.focus(board())
  press_keys(tab, "enter right*4 enter down*4 enter left*4 up*4 enter 3 enter up enter")
  expect band(tab) == "M8 7L12 8L12 12Z"
  tab.click("Help")
  expect tab.is_visible("Laying out your own plate") and tab.is_visible("Add decoys")
  expect tab.is_visible("Make all the discs this size")
}
