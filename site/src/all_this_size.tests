// Giving every disc one size in the maker.
import test_tabs { BrowserTab, css }
import ./challenge
import ./gestures { board, enclose, pin, press_keys, remove_all_clues, select, tap_dots, use_tool }
import ./helpers { disc_at, square }
import ./openings { open_maker, open_maker_with, open_phone, open_square_with }
import ./placement { in_order }
import ./readings { band, drawn, link_on, offered_link, radii, status }

with test_tabs

const three_discs_at_two = "?plate=laid-ZWVtZW1tZW16CmVldSBtbXUgb2N1ZWVtbQoKCg"

fn open_three_disc_square() -> BrowserTab {
  tab = open_maker_with(square)
  remove_all_clues(tab)
  pin(tab, [(4, 4), (12, 12)])
  use_tool(tab, "Decoy", [(14, 2), (4, 4), (12, 12)])
  tab
}

test "All this size gives every disc the selected one's radius, in one step" {
  set_time_limit(120s)
  tab = open_three_disc_square()
  select(tab, (4, 4))
  expect tab.is_disabled("All this size")
  tab.type("Radius", "Radius 2.0")
  link = offered_link(tab)
  tab.click("All this size")
  expect radii(tab) == ["2", "2", "2"] and link_on(tab) == three_discs_at_two
  expect tab.is_visible("The disc at (4, 4) is selected.") and tab.is_disabled("All this size")
  expect tab.attribute("Select", "aria-pressed") == "true"
  tab.click("Undo")
  expect radii(tab) == ["1.5", "2", "1.5"] and link_on(tab) == link
  tab.click("Redo")
  expect radii(tab) == ["2", "2", "2"] and link_on(tab) == three_discs_at_two
}

test "resizing each disc by hand gives the same link as All this size" {
  set_time_limit(120s)
  tab = open_three_disc_square()
  for center in [(4, 4), (12, 12), (14, 2)] {
    select(tab, center)
    tab.type("Radius", "Radius 2.0")
  }

  expect link_on(tab) == three_discs_at_two
}

test "All this size edits a scatter, is saved and shared, and one Undo brings back its link" {
  set_time_limit(120s)
  link = "?plate=laid-ZWVtZW1tZW16CmVlbyBpZW8gbWVvIG1pbyBtbW8gY2lvZWVlbSBob29lbW1tCgoK"
  (tab, other) = (open_maker(), open_maker())
  enclose(tab, square)
  before = radii(tab)
  expect before.min() == "1.2" and before.max() == "1.8"
  select(tab, (8, 4))
  tab.click("All this size")
  is_reloaded = each(false, true)
  if is_reloaded { tab.reload() }
  for shown in [tab, other] {
    expect radii(shown) == List.filled(7, Text("1.4")) and link_on(shown) == link
    expect status(shown) == "It has 4 corners, 5 real clues and 2 decoys."
  }

  if is_reloaded { return }
  tab.click("Undo")
  for shown in [tab, other] {
    expect radii(shown) == before and link_on(shown) == "?plate=gift-1-eememmemz"
  }
}

test "All this size is refused if a disc wouldn't fit, and that disc is named and marked" {
  tab = open_maker_with(square)
  before = radii(tab)
  select(tab, (4, 4))
  tab.click("All this size")
  expect status(tab) == "Refused for the disc at (2, 8): it’s too near the shape for a decoy."
  expect drawn(tab, ".blocked") == ["M0.2 8A1.8 1.8 0 0 0 3.8 8A1.8 1.8 0 0 0 0.2 8Z"]
  expect radii(tab) == before and link_on(tab) == "?plate=gift-1-eememmemz"
  expect tab.is_visible("The disc at (4, 4) is selected.")
  tab.click("Undo")
  expect band(tab) == "M4 4L12 4L12 12L4 12" and tab.count(css(".blocked")) == 0
}

test "All this size leaves the names and the outline alone" {
  tab = open_square_with([disc_at(4, 4, radius: 12), disc_at(12, 12)])
  tab.type("Title", "Look")
  tab.type("Phantom’s name", "A window")
  select(tab, (4, 4))
  tab.click("All this size")
  expect radii(tab) == ["1.2", "1.2"] and band(tab) == "M4 4L12 4L12 12L4 12Z"
  expect tab.value("Title") == "Look" and tab.value("Phantom’s name") == "A window"
}

test "plate 10 can be laid out with All this size" {
  set_time_limit(120s)
  tab = open_maker_with([(3, 2), (6, 5), (10, 5), (13, 2), (15, 8), (8, 15), (1, 8)])
  remove_all_clues(tab)
  pin(tab, [(3, 2), (8, 5), (13, 2), (1, 8), (8, 15)])
  use_tool(tab, "Stripe", [(5, 1), (5, 14), (11, 1), (11, 14), (1, 10), (16, 10)])
  use_tool(tab, "Decoy", [
    (14, 14), (8, 15), (15, 8), (2, 13), (8, 15), (1, 8), (8, 1), (3, 2), (8, 5),
  ])
  for button in ["Larger", "All this size"] { tab.click(button) }
  expect tab.attribute("Decoy", "aria-pressed") == "true" and tab.value("Radius") == "16"
  id = link_on(tab)?.strip_prefix("?plate=") else panic("there's no link")
  made = (challenge.find(id) else panic("the link opens nothing")).puzzle
  tenth = challenge.numbered(10).puzzle
  expect made.hidden == tenth.hidden
  expect in_order(made.clues.map(clue => clue.placed))
    == in_order(tenth.clues.map(clue => clue.placed))
}

test "All this size works by finger on a screen 320 pixels wide" {
  set_time_limit(120s)
  tab = open_phone("/?show=maker", 320, 640)
  tap_dots(tab, square + square[..1])
  for button in ["Disc", "Remove all"] { tab.tap(button) }
  tap_dots(tab, [(4, 4), (12, 12)])
  tab.tap("Decoy")
  tap_dots(tab, [(14, 2), (4, 4), (12, 12)])
  tab.tap("Select")
  tap_dots(tab, [(4, 4)])
  for _ in 0..5 { tab.tap("Larger") }
  tab.tap("All this size")
  expect link_on(tab) == three_discs_at_two and not tab.overflows_horizontally(css("html"))
}

test "All this size works by keys alone, from S or from its button" {
  set_time_limit(120s)
  tab = open_maker()
  press_keys(tab, "1 left*4 up*4 enter right*8 enter down*8 enter left*8 enter up*8 enter 3")
  while not tab.is_focused("Remove all") { tab.press("tab") }
  press_keys(tab, "enter 3 enter right*8 down*8 enter")
  press_keys(tab, "5 right*2 up*10 enter left*10 down*2 enter right*8 down*8 enter")
  press_keys(tab, "2 left*8 up*8 enter enter +*5")
  key = each("s", "enter")
  while key == "enter" and not tab.is_focused("All this size") { tab.press("tab") }
  tab.press(key)
  expect link_on(tab) == three_discs_at_two
  tab.press("ctrl+z")
  expect radii(tab) == ["1.5", "2", "1.5"]
}

// It has a whole disc and a stripe too, and the decoy is selected and has been shrunk to 1.2.
fn open_four_disc_square() -> BrowserTab {
  tab = open_three_disc_square()
  use_tool(tab, "Disc", [(2, 14)])
  use_tool(tab, "Stripe", [(2, 8), (14, 8)])
  select(tab, (14, 2))
  tab.type("Radius", "Radius 1.2")
  tab
}

test "S resizes whole discs too, and leaves stripes and the size of a new disc alone" {
  set_time_limit(120s)
  tab = open_four_disc_square()
  tab.press_in(each(board(), "Radius"), "s")
  expect radii(tab) == ["1.2", "1.2", "1.2", "1.2"]
  expect drawn(tab, ".stripe") == ["M2 8L3 8L4 8M12 8L13 8L14 8"]
  expect link_on(tab) == "?plate=laid-ZWVtZW1tZW16CmVlbSBtbW0gY29tIG9jbWVlbW0gY2lvaQoKCg"

  // At 1.5 this is only 0.13 from the disc at (2, 14), so that has to go first. At 1.2 it would
  // fit.
  use_tool(tab, "Disc", [(4, 12)])
  expect status(tab) == "Refused: it’s too near a disc."
  select(tab, (2, 14))
  tab.click("Remove")
  use_tool(tab, "Disc", [(4, 12)])
  expect radii(tab) == ["1.2", "1.2", "1.5", "1.2"]
}

test "S is no edit while the discs all match" {
  tab = open_maker_with([(2, 2), (14, 3), (13, 14), (3, 13)])
  select(tab, (2, 2))
  expect radii(tab) == ["1.8", "1.8", "1.8"] and tab.is_disabled("All this size")
  tab.press("s")
  expect link_on(tab) == "?plate=gift-1-ccodnodnz"
  tab.click("Undo")
  expect band(tab) == "M2 2L14 3L13 14L3 13"
}

test "S resizes nothing in a name's field, without a selected disc, or on a plate that's played" {
  set_time_limit(120s)
  tab = open_four_disc_square()
  before = radii(tab)
  expect before == ["1.2", "1.5", "1.5", "1.5"] and tab.is_enabled("All this size")
  for field in ["Title", "Phantom’s name"] {
    tab.press_in(field, "s")
    expect tab.value(field) == "s" and radii(tab) == before
  }

  select(tab, (8, 8))
  expect tab.is_visible("The stripe from (2, 8) to (14, 8) is selected.")
  link = offered_link(tab)
  for is_stripe_selected in [true, false] {
    if not is_stripe_selected { tab.click("Outline") }
    tab.press("s")
    expect not tab.is_visible("All this size") and link_on(tab) == link
  }

  tab.click("Try it yourself")
  played = tab.screen()
  tab.press("s")
  expect tab.screen() == played and tab.is_disabled("Undo")
  tab.back()
  expect link_on(tab) == link
}
