import test_tabs { BrowserTab, css, open_tab }
import ./challenge
import ./gestures { board, drag, enclose, pin, press_keys, pull, remove_all_clues, select, tap_dots, touch, use_tool }
import ./helpers { disc_at, square, stripe_at }
import ./openings { open_maker, open_maker_with, open_phone, open_square_with, open_two_disc_square }
import ./placement { in_order }
import ./readings { band, drawn, link_on, offered_link, radii, status }

with test_tabs

test "a stripe that doesn't fit is refused, with the reason" {
  set_time_limit(120s)
  tab = open_square_with([])
  use_tool(tab, "Stripe", [(2, 5), (14, 11), (6, 2), (6, 14)])
  for (from, to, reason) in [
    ((2, 5), (14, 9), "a stripe can’t break between dots."),
    ((2, 4), (14, 4), "a stripe can’t run along an edge."),
    ((2, 8), (8, 8), "a stripe needs ink at both ends."),
    ((1, 1), (15, 1), "a stripe needs a gap, where the shape lies over it."),
    ((6, 1), (6, 15), "another stripe is already on that line."),
  ] {
    pull(tab, from, to)
    expect status(tab) == "Not there: {reason}" and tab.count(css(".held.blocked")) == 1
    tab.pointer_up()
    expect status(tab) == "Refused: {reason}"
  }

  expect drawn(tab, ".stripe") == ["M6 2L6 3L6 4M6 12L6 13L6 14", "M2 5L4 6M12 10L14 11"]
}

test "a refusal doesn't count as an edit, so scattering goes on" {
  tab = open_maker_with(square)
  use_tool(tab, "Disc", [(8, 8)])
  expect status(tab) == "Refused: a disc needs some ink left."
  tab.click("Outline")
  drag(tab, (12, 4), (14, 4))
  expect link_on(tab) == "?plate=gift-1-eeoemmemz"
}

test "a half-made clue is dropped by Escape, or when the focus leaves" {
  tab = open_square_with([])
  use_tool(tab, "Decoy", [(14, 2), (4, 4)])
  expect tab.is_visible("Now pick the second dot that it faces.")
  tab.press(each("escape", "tab"))
  expect tab.is_visible("Pick a dot for a new decoy’s center.") and tab.is_disabled("Undo")
}

test "removing a scattered clue leaves the rest as they were, and Undo brings back the old link" {
  set_time_limit(120s)
  tab = open_maker_with(square)
  select(tab, (8, 4))
  expect link_on(tab) == "?plate=gift-1-eememmemz"
  expect status(tab) == "It has 4 corners, 5 real clues and 2 decoys."
  others = drawn(tab, ".disc").filter(disc => not disc.contains("L8 4"))
  tab.click("Remove")
  link = offered_link(tab)
  friend = open_tab("/{link}", browser: "friend")
  expect link.starts_with("?plate=laid-") and friend.is_visible("2 are decoys")
  expect others.size == 6 and friend.count(css(".disc, .stripe")) == 6
  for disc in others { expect friend.count(css(".disc[d='{disc}']")) == 1 }

  pin(tab, [(4, 4)])
  tab.press("delete")
  expect link_on(tab) is none and drawn(tab, ".unshown") == ["M4 12L4 4"]
  expect band(tab) == "M4 4L12 4L12 12L4 12Z"
  for _ in 0..2 { tab.click("Undo") }
  expect link_on(tab) == "?plate=gift-1-eememmemz"
}

test "a decoy can't be moved near the shape, or given a narrow bite" {
  tab = open_two_disc_square()
  use_tool(tab, "Decoy", [(14, 2), (4, 4), (12, 12)])
  link = offered_link(tab)
  tab.click("Select")
  drag(tab, (14, 2), (13, 3))
  expect status(tab) == "Refused: it’s too near the shape for a decoy."
  drag(tab, (12, 12), (4, 5))
  expect status(tab) == "Refused: a decoy’s bite has to be at least 10 degrees. That’s 5.39."
  expect link_on(tab) == link
  tab.click("Try it yourself")
  expect tab.is_visible("1 is a decoy")
}

// Returns the radius at which the selected disc was refused more, in tenths.
fn grow_until_refused(tab: BrowserTab) -> Text {
  for _ in 0..10 {
    tab.click("Larger")
    if status(tab).starts_with("Refused") { break }
  }

  tab.value("Radius")
}

test "a disc grows until it's too near a stripe's gap" {
  tab = open_square_with([disc_at(4, 4), stripe_at(2, 8, 14, 8), stripe_at(2, 10, 14, 10)])
  use_tool(tab, "Disc", [(8, 12)])
  expect tab.value("Radius") == "15" and grow_until_refused(tab) == "17"
  expect status(tab) == "Refused: it’s too near a stripe, or the gap in one."
  expect drawn(tab, ".disc")[1].contains("A1.7 1.7") and link_on(tab) is not none
}

test "a disc can't grow or move so that it doesn't fit, and no refusal is a step to undo" {
  set_time_limit(120s)
  tab = open_square_with([])
  use_tool(tab, "Disc", [(8, 8)])
  expect status(tab) == "Refused: a disc needs some ink left." and tab.is_disabled("Undo")
  pin(tab, [(1, 8)])
  expect drawn(tab, ".disc") == ["M-0.5 8A1.5 1.5 0 0 0 2.5 8A1.5 1.5 0 0 0 -0.5 8Z"]
  expect grow_until_refused(tab) == "16"
    and status(tab) == "Refused: it hangs too far off the grid."
  pin(tab, [(4, 4), (8, 4)])
  select(tab, (4, 4))
  expect grow_until_refused(tab) == "22" and status(tab) == "Refused: it’s too near a disc."
  drag(tab, (4, 4), (10, 10))
  expect status(tab) == "Refused: a disc can’t be bitten twice."

  // Three discs were added, and they grew by eight tenths in all.
  for _ in 0..11 { tab.click("Undo") }
  expect tab.is_disabled("Undo") and tab.count(css(".disc")) == 0
}

test "the list of sizes mends a disc that's much too large, and goes from 0.8 to 2.5" {
  tab = open_square_with([disc_at(5, 6, radius: 22), disc_at(12, 12)])
  select(tab, (5, 6))
  expect tab.has_text(css("#advice"), "is selected, and doesn’t fit: a disc can’t be bitten twice.")
  tab.click("Smaller")
  tab.type("Radius", "Radius 0.8")
  expect tab.value("Radius") == "22" and tab.count(css(".misfit")) == 1
  tab.type("Radius", "Radius 2.0")
  expect tab.value("Radius") == "20" and tab.count(css(".misfit")) == 0
  pin(tab, [(12, 12)])
  tab.type("Radius", "Radius 0.8")
  expect tab.is_disabled("Smaller") and tab.is_enabled("Larger")
  tab.type("Radius", "Radius 2.5")
  expect tab.is_enabled("Smaller") and tab.is_disabled("Larger")
}

test "shortcuts are heard from the list of sizes" {
  tab = open_square_with([])
  use_tool(tab, "Disc", [(4, 4)])
  tab.press_in("Radius", "+")
  expect tab.value("Radius") == "16"
  tab.press_in("Radius", "delete")
  expect tab.count(css(".disc")) == 0
  tab.press("ctrl+z")
  expect tab.count(css(".disc")) == 1
}

test "two tabs build on each other's clues, and a change from one ends a drag in the other" {
  set_time_limit(120s)
  tab = open_square_with([])
  other = open_maker()
  other.click("Disc")
  use_tool(tab, "Disc", [(4, 4)])
  pin(other, [(12, 12)])
  link = offered_link(tab)
  tab.click("Select")
  pull(tab, (12, 12), (12, 8))
  other.click("Remove")
  tab.pointer_up()
  expect tab.count(css(".disc")) == 1 and drawn(other, ".disc") == drawn(tab, ".disc")
  tab.click("Undo")
  expect link_on(tab) == link and link_on(other) == link
}

fn link_by_mouse(is_backward: Bool = false) -> Text {
  tab = open_square_with([], browser: "mouse-{is_backward}")
  clues: List<(Str, List<(Int, Int)>)> = [
    ("Disc", [(4, 4)]),
    ("Disc", [(12, 12)]),
    ("Decoy", if is_backward { [(14, 2), (12, 12), (4, 4)] } else { [(14, 2), (4, 4), (12, 12)] }),
  ]
  for (tool, dots) in if is_backward { clues.reversed() } else { clues } {
    use_tool(tab, tool, dots)
  }

  offered_link(tab)
}

test "the same clues give the same link when they're placed in the opposite order" {
  expect link_by_mouse(is_backward: true) == link_by_mouse()
}

test "clues are added, moved, resized and removed by keys alone" {
  set_time_limit(120s)
  tab = open_maker()
  press_keys(tab, "1 left*4 up*4 enter right*8 enter down*8 enter left*8 enter up*8 enter 3")
  while not tab.is_focused("Remove all") { tab.press("tab") }
  press_keys(tab, "enter 3 enter right*8 down*8 space +*3 -*2")
  expect tab.value("Radius") == "16"
  press_keys(tab, "- 4 right*2 up*4 enter left*12 enter 2 enter left enter")
  expect tab.is_visible("The stripe from (1, 8) to (14, 8) is selected.")
  press_keys(tab, "delete 5 right*13 up*7 enter left*10 down*3 enter right*8 down*7 enter")
  press_keys(tab, "2 right*2 up*10 enter down enter left*2 down*9 enter down enter")
  expect link_on(tab) == link_by_mouse()
}

test "clues are added, moved and removed by an unsteady finger on a phone" {
  set_time_limit(120s)
  tab = open_phone("/?show=maker", 390, 800)
  tap_dots(tab, square + square[..1])
  for button in ["Disc", "Remove all"] { tab.tap(button) }
  for near_dot in [(4.2, 3.8), (12.3, 8.0), (4.0, 12.0)] { touch(tab, near_dot) }
  expect tab.is_visible("Larger") and not tab.overflows_horizontally(css("html"))
  tab.tap("Decoy")
  touch(tab, (14.3, 2.0), to: (14.7, 2.0))
  tap_dots(tab, [(4, 4), (12, 11)])
  tab.tap("Select")
  touch(tab, (14.3, 2.0), to: (14.7, 2.0))
  touch(tab, (12.7, 11.0), to: (12.0, 12.0))
  touch(tab, (13.0, 8.0), to: (13.0, 12.0))
  tap_dots(tab, [(3, 13)])
  tab.tap("Remove")
  expect link_on(tab) == link_by_mouse()
}

test "the keys for clues are in the help, and do nothing on a plate that's being played" {
  tab = open_tab("/?plate=4")
  tab.focus(board())
  press_keys(tab, "enter right*4 enter down*4 enter left*4 up*4 enter 3 enter up enter")
  expect band(tab) == "M8 7L12 8L12 12Z"
  tab.click("Help")
  expect tab.is_visible("Laying out your own plate") and tab.is_visible("Add decoys")
  expect tab.is_visible("Make all the discs this size")
}

const three_discs_at_two = "?plate=laid-ZWVtZW1tZW16CmVldSBtbXUgb2N1ZWVtbQoKCg"

fn open_three_disc_square() -> BrowserTab {
  tab = open_maker_with(square)
  remove_all_clues(tab)
  pin(tab, [(4, 4), (12, 12)])
  use_tool(tab, "Decoy", [(14, 2), (4, 4), (12, 12)])
  tab
}

test "All this size gives every disc the selected one's radius, in one step" {
  set_time_limit(120s)
  tab = open_three_disc_square()
  select(tab, (4, 4))
  expect tab.is_disabled("All this size")
  tab.type("Radius", "Radius 2.0")
  link = offered_link(tab)
  tab.click("All this size")
  expect radii(tab) == ["2", "2", "2"] and link_on(tab) == three_discs_at_two
  expect tab.is_visible("The disc at (4, 4) is selected.") and tab.is_disabled("All this size")
  expect tab.attribute("Select", "aria-pressed") == "true"
  tab.click("Undo")
  expect radii(tab) == ["1.5", "2", "1.5"] and link_on(tab) == link
  tab.click("Redo")
  expect radii(tab) == ["2", "2", "2"] and link_on(tab) == three_discs_at_two
}

test "resizing each disc by hand gives the same link as All this size" {
  set_time_limit(120s)
  tab = open_three_disc_square()
  for center in [(4, 4), (12, 12), (14, 2)] {
    select(tab, center)
    tab.type("Radius", "Radius 2.0")
  }

  expect link_on(tab) == three_discs_at_two
}

test "All this size edits a scatter, is saved and shared, and one Undo brings back its link" {
  set_time_limit(120s)
  link = "?plate=laid-ZWVtZW1tZW16CmVlbyBpZW8gbWVvIG1pbyBtbW8gY2lvZWVlbSBob29lbW1tCgoK"
  (tab, other) = (open_maker(), open_maker())
  enclose(tab, square)
  before = radii(tab)
  expect before.min() == "1.2" and before.max() == "1.8"
  select(tab, (8, 4))
  tab.click("All this size")
  is_reloaded = each(false, true)
  if is_reloaded { tab.reload() }
  for shown in [tab, other] {
    expect radii(shown) == List.filled(7, Text("1.4")) and link_on(shown) == link
    expect status(shown) == "It has 4 corners, 5 real clues and 2 decoys."
  }

  if is_reloaded { return }
  tab.click("Undo")
  for shown in [tab, other] {
    expect radii(shown) == before and link_on(shown) == "?plate=gift-1-eememmemz"
  }
}

test "All this size is refused if a disc wouldn't fit, and that disc is named and marked" {
  tab = open_maker_with(square)
  before = radii(tab)
  select(tab, (4, 4))
  tab.click("All this size")
  expect status(tab) == "Refused for the disc at (2, 8): it’s too near the shape for a decoy."
  expect drawn(tab, ".blocked") == ["M0.2 8A1.8 1.8 0 0 0 3.8 8A1.8 1.8 0 0 0 0.2 8Z"]
  expect radii(tab) == before and link_on(tab) == "?plate=gift-1-eememmemz"
  expect tab.is_visible("The disc at (4, 4) is selected.")
  tab.click("Undo")
  expect band(tab) == "M4 4L12 4L12 12L4 12" and tab.count(css(".blocked")) == 0
}

test "plate 10 can be laid out with All this size" {
  set_time_limit(120s)
  tab = open_maker_with([(3, 2), (6, 5), (10, 5), (13, 2), (15, 8), (8, 15), (1, 8)])
  remove_all_clues(tab)
  pin(tab, [(3, 2), (8, 5), (13, 2), (1, 8), (8, 15)])
  use_tool(tab, "Stripe", [(5, 1), (5, 14), (11, 1), (11, 14), (1, 10), (16, 10)])
  use_tool(tab, "Decoy", [
    (14, 14), (8, 15), (15, 8), (2, 13), (8, 15), (1, 8), (8, 1), (3, 2), (8, 5),
  ])
  for button in ["Larger", "All this size"] { tab.click(button) }
  expect tab.attribute("Decoy", "aria-pressed") == "true" and tab.value("Radius") == "16"
  id = link_on(tab)?.strip_prefix("?plate=") else panic("there's no link")
  made = (challenge.find(id) else panic("the link opens nothing")).puzzle
  tenth = challenge.by_hand(10).puzzle
  expect made.hidden == tenth.hidden
  expect in_order(made.clues.map(clue => clue.placed))
    == in_order(tenth.clues.map(clue => clue.placed))
}

test "All this size works by finger on a screen 320 pixels wide" {
  set_time_limit(120s)
  tab = open_phone("/?show=maker", 320, 640)
  tap_dots(tab, square + square[..1])
  for button in ["Disc", "Remove all"] { tab.tap(button) }
  tap_dots(tab, [(4, 4), (12, 12)])
  tab.tap("Decoy")
  tap_dots(tab, [(14, 2), (4, 4), (12, 12)])
  tab.tap("Select")
  tap_dots(tab, [(4, 4)])
  for _ in 0..5 { tab.tap("Larger") }
  tab.tap("All this size")
  expect link_on(tab) == three_discs_at_two and not tab.overflows_horizontally(css("html"))
}

test "a disc's controls fit the screen without overlapping, and don't move the buttons below" {
  set_time_limit(120s)
  tab = open_square_with([disc_at(4, 4)])
  for width in [320, 360, 800, 1280] {
    tab.resize(width, 800)
    select(tab, (8, 8))
    distance = tab.bounding_box("Undo").y - tab.bounding_box(board()).y
    select(tab, (4, 4))
    expect tab.bounding_box("Undo").y - tab.bounding_box(board()).y == distance
    expect not tab.overflows_horizontally(css("html"))
    expect not tab.overflows_horizontally(css(".clue-buttons"))
    labels: List<Str> = ["Smaller", "Radius", "Larger", "All this size", "Remove all"]
    for index, label in labels {
      for other in labels[..index] {
        expect not tab.bounding_box(label).overlaps(tab.bounding_box(other))
      }
    }
  }
}

// It has a whole disc and a stripe too, and the decoy is selected and has been shrunk to 1.2.
fn open_four_disc_square() -> BrowserTab {
  tab = open_three_disc_square()
  use_tool(tab, "Disc", [(2, 14)])
  use_tool(tab, "Stripe", [(2, 8), (14, 8)])
  select(tab, (14, 2))
  tab.type("Radius", "Radius 1.2")
  tab
}

test "S resizes whole discs too, and leaves stripes and the size of a new disc alone" {
  set_time_limit(120s)
  tab = open_four_disc_square()
  tab.press_in(each(board(), "Radius"), "s")
  expect radii(tab) == ["1.2", "1.2", "1.2", "1.2"]
  expect drawn(tab, ".stripe") == ["M2 8L3 8L4 8M12 8L13 8L14 8"]
  expect link_on(tab) == "?plate=laid-ZWVtZW1tZW16CmVlbSBtbW0gY29tIG9jbWVlbW0gY2lvaQoKCg"

  // At 1.5 this is only 0.13 from the disc at (2, 14), so that has to go first. At 1.2 it would
  // fit.
  use_tool(tab, "Disc", [(4, 12)])
  expect status(tab) == "Refused: it’s too near a disc."
  select(tab, (2, 14))
  tab.click("Remove")
  use_tool(tab, "Disc", [(4, 12)])
  expect radii(tab) == ["1.2", "1.2", "1.5", "1.2"]
}

test "S is no edit while the discs all match" {
  tab = open_maker_with([(2, 2), (14, 3), (13, 14), (3, 13)])
  select(tab, (2, 2))
  expect radii(tab) == ["1.8", "1.8", "1.8"] and tab.is_disabled("All this size")
  tab.press("s")
  expect link_on(tab) == "?plate=gift-1-ccodnodnz"
  tab.click("Undo")
  expect band(tab) == "M2 2L14 3L13 14L3 13"
}

test "S resizes nothing in a name's field, without a selected disc, or on a plate that's played" {
  set_time_limit(120s)
  tab = open_four_disc_square()
  before = radii(tab)
  expect before == ["1.2", "1.5", "1.5", "1.5"] and tab.is_enabled("All this size")
  for field in ["Title", "Phantom’s name"] {
    tab.press_in(field, "s")
    expect tab.value(field) == "s" and radii(tab) == before
  }

  select(tab, (8, 8))
  expect tab.is_visible("The stripe from (2, 8) to (14, 8) is selected.")
  link = offered_link(tab)
  for is_stripe_selected in [true, false] {
    if not is_stripe_selected { tab.click("Outline") }
    tab.press("s")
    expect not tab.is_visible("All this size") and link_on(tab) == link
  }

  tab.click("Try it yourself")
  played = tab.screen()
  tab.press("s")
  expect tab.screen() == played and tab.is_disabled("Undo")
  tab.back()
  expect link_on(tab) == link
}

test "All this size works by keys alone, from S or from its button" {
  set_time_limit(120s)
  tab = open_maker()
  press_keys(tab, "1 left*4 up*4 enter right*8 enter down*8 enter left*8 enter up*8 enter 3")
  while not tab.is_focused("Remove all") { tab.press("tab") }
  press_keys(tab, "enter 3 enter right*8 down*8 enter")
  press_keys(tab, "5 right*2 up*10 enter left*10 down*2 enter right*8 down*8 enter")
  press_keys(tab, "2 left*8 up*8 enter enter +*5")
  key = each("s", "enter")
  while key == "enter" and not tab.is_focused("All this size") { tab.press("tab") }
  tab.press(key)
  expect link_on(tab) == three_discs_at_two
  tab.press("ctrl+z")
  expect radii(tab) == ["1.5", "2", "1.5"]
}

test "All this size leaves the names and the outline alone" {
  tab = open_square_with([disc_at(4, 4, radius: 12), disc_at(12, 12)])
  tab.type("Title", "Look")
  tab.type("Phantom’s name", "A window")
  select(tab, (4, 4))
  tab.click("All this size")
  expect radii(tab) == ["1.2", "1.2"] and band(tab) == "M4 4L12 4L12 12L4 12Z"
  expect tab.value("Title") == "Look" and tab.value("Phantom’s name") == "A window"
}
