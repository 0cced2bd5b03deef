import test_tabs { BrowserTab, css, open_tab, wait }
import ./gestures { enclose, pin, pull }
import ./readings { band, status }

with test_tabs

const triangle = [(8, 2), (14, 11), (2, 11)]

fn open_and_win() -> BrowserTab {
  tab = open_tab("/")
  enclose(tab, triangle)
  wait(3s)
  tab
}

fn is_erased(tab: BrowserTab) -> Bool {
  [".band", ".pin", ".inside", ".seal", ".dots"].all(part => not tab.is_visible(css(part)))
}

test "a win shows its marks, and then erases the outline and names the shape" {
  tab = open_tab("/")
  enclose(tab, triangle.reversed())
  expect status(tab) == "That explains it, with 3 corners."
  expect tab.count(css(".mark.explained")) == 6 and not is_erased(tab)
  wait(3s)
  expect is_erased(tab)
  expect tab.texts(css("h1")) == ["Kanizsa’s triangle"]
  expect tab.texts(css("#score")) == ["You found it with 3 corners, which is par."]
}

test "passing through the answer in a drag doesn't win until the pin is let go" {
  tab = open_tab("/")
  enclose(tab, [(8, 2), (14, 11), (2, 14)])
  pull(tab, (2, 14), (2, 11))
  wait(3s)
  expect not is_erased(tab)
  tab.pointer_up()
  wait(3s)
  expect is_erased(tab)
}

test "undoing a win before it's erased calls the erasing off" {
  tab = open_tab("/")
  enclose(tab, triangle)
  tab.click("Undo")
  wait(3s)
  expect not is_erased(tab) and band(tab) == "M8 2L14 11L2 11"
}

test "an erased outline can't be changed until the player goes back to it" {
  tab = open_and_win()
  pin(tab, [(1, 1)])
  tab.press("ctrl+z")
  tab.press_in("Help", "ctrl+z")
  tab.click("Back to my outline")
  wait(3s)
  expect not is_erased(tab) and band(tab) == "M8 2L14 11L2 11Z"
  tab.click("Erase the outline")
  expect is_erased(tab)
}

test "the phantom can be put in rays, or broken" {
  tab = open_and_win()
  expect tab.count(css(".rays")) == 0 and tab.count(css(".turned")) == 0
  tab.click("In rays")
  expect tab.attribute(css("#outside-0 path"), "d") == "M-99-99H99V99H-99ZM8 2L14 11L2 11Z"
  tab.click("Broken")
  expect tab.count(css(".rays")) == 0 and tab.count(css(".turned")) == 6
}
