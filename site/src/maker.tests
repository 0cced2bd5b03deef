import test_tabs { BrowserTab, css, open_tab, wait }
import ./gestures { board, enclose, pin, press_keys, pull, use_tool }
import ./helpers { disc_at, house, square }
import ./openings { Saved, open_maker, open_maker_with, open_saved, open_square_with }
import ./readings { band, drawn, link_on, offered_link, plate_on }

with test_tabs

test "a friend gets the clues that were previewed, and can find the shape" {
  set_time_limit(120s)
  tab = open_tab("/")
  tab.click("Make")
  enclose(tab, house)
  first_scatter = drawn(tab, ".disc")
  tab.click("Scatter again")
  discs = drawn(tab, ".disc")
  expect discs != first_scatter
  tab.click("Copy the link")
  link = tab.copied() else panic("nothing was copied")
  expect link.starts_with("http") and link.ends_with("/?plate=gift-2-icnhnododhz")

  friend = open_tab("/?plate=gift-2-icnhnododhz", browser: "friend")
  expect band(friend) == "" and friend.count(css(".disc")) == discs.size
  for disc in discs { expect friend.count(css(".disc[d='{disc}']")) == 1 }

  enclose(friend, house)
  (real, decoys) = (friend.count(css(".mark.explained")), friend.count(css(".mark.contradicted")))
  expect tab.is_visible("It has 5 corners, {real} real clues and {decoys} decoys.")
  wait(3s)
  expect friend.is_visible("You found it with 5 corners, which is par.")
}

test "a shape with no room for decoys gets a link, and both screens say that it has none" {
  tab = open_maker_with([(2, 2), (14, 2), (14, 14), (2, 14)])
  expect tab.has_text(css("#status"), " and 0 decoys.")
  tab.click("Try it yourself")
  expect tab.address() == "/?plate=gift-1-ccocoocoz" and tab.is_visible("No decoys")
}

test "a link whose shape is open, tangled or missing names no plate" {
  tab = open_tab("/?plate=gift-{each("2-icnhnododh", "2-ccoooccoz", "2", "-icnhnododhz")}")
  expect tab.is_visible("This plate isn’t there either")
}

test "the clues that were chosen are still there after a reload" {
  tab = open_maker_with(house)
  tab.click("Scatter again")
  tab.reload()
  expect tab.attribute("Try it yourself", "href") == "?plate=gift-2-icnhnododhz"
}

// There's a step to undo, another to redo, and a selected pin.
fn open_with_every_button_enabled() -> BrowserTab {
  tab = open_saved("/?show=maker", Saved { outlines: [("maker", "icnhnoiidodhz")] })
  tab.focus(board())
  press_keys(tab, "up down delete")
  tab.click("Clear")
  tab.click("Undo")
  tab.focus(board())
  press_keys(tab, "up*6")
  tab
}

// The buttons are read from the screen, so that one which is added later is tried too.
test "whichever button is pressed, a later visit finds the same plate" {
  set_time_limit(120s)
  buttons = open_with_every_button_enabled().texts(css("main button"))
  expect buttons.has("Scatter again")
  for button in buttons {
    tab = open_with_every_button_enabled()
    tab.click(button)
    before = plate_on(tab)
    tab.reload()
    expect plate_on(tab) == before
    tab.close()
  }
}

test "clues and names that can't be saved still go in the link" {
  tab = open_square_with([disc_at(4, 4)])
  tab.set_storage_full(true)
  use_tool(tab, "Disc", [(12, 12)])
  tab.type("Title", "Look")
  friend = open_tab("/{offered_link(tab)}", browser: "friend")
  expect friend.texts(css("h1")) == ["Look"] and friend.count(css(".disc")) == 2
}

test "Clear discards the clues, even with no pins left, and scattering resumes" {
  tab = open_square_with([disc_at(4, 4)])
  if each(false, true) {
    for corner in square[..2] {
      pin(tab, [corner])
      tab.press("delete")
    }

    for _ in 0..2 { tab.press("delete") }
    expect band(tab) == "" and tab.count(css(".uncut")) == 1
  }

  tab.click("Clear")
  expect tab.count(css(".uncut")) == 0 and tab.is_disabled("Clear")
  enclose(tab, square)
  expect link_on(tab) == "?plate=gift-1-eememmemz"
}

test "two tabs build on each other's clues, and a change from one ends a drag in the other" {
  set_time_limit(120s)
  tab = open_square_with([])
  other = open_maker()
  other.click("Disc")
  use_tool(tab, "Disc", [(4, 4)])
  pin(other, [(12, 12)])
  link = offered_link(tab)
  tab.click("Select")
  pull(tab, (12, 12), (12, 8))
  other.click("Remove")
  tab.pointer_up()
  expect tab.count(css(".disc")) == 1 and drawn(other, ".disc") == drawn(tab, ".disc")
  tab.click("Undo")
  expect link_on(tab) == link and link_on(other) == link
}
