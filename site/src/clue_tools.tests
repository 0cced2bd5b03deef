// Adding, moving and removing clues in the maker. Resizing them is in disc_sizes.tests and
// all_this_size.tests.
import test_tabs { css, open_tab }
import ./gestures { drag, pin, press_keys, pull, select, tap_dots, touch, use_tool }
import ./helpers { square }
import ./openings {
  open_maker, open_maker_with, open_phone, open_square_with, open_two_disc_square,
}
import ./readings { band, chosen_tool, drawn, link_on, offered_link, status }

with test_tabs

test "a stripe that doesn't fit is refused, with the reason" {
  set_time_limit(120s)
  tab = open_square_with([])
  use_tool(tab, "Stripe", [(2, 5), (14, 11), (6, 2), (6, 14)])
  for (from, to, reason) in [
    ((2, 5), (14, 9), "a stripe can’t break between dots."),
    ((2, 4), (14, 4), "a stripe can’t run along an edge."),
    ((2, 8), (8, 8), "a stripe needs ink at both ends."),
    ((1, 1), (15, 1), "a stripe needs a gap, where the shape lies over it."),
    ((6, 1), (6, 15), "another stripe is already on that line."),
  ] {
    pull(tab, from, to)
    expect status(tab) == "Not there: {reason}" and tab.count(css(".held.blocked")) == 1
    tab.pointer_up()
    expect status(tab) == "Refused: {reason}"
  }

  expect drawn(tab, ".stripe") == ["M6 2L6 3L6 4M6 12L6 13L6 14", "M2 5L4 6M12 10L14 11"]
}

test "a refusal doesn't count as an edit, so scattering goes on" {
  tab = open_maker_with(square)
  use_tool(tab, "Disc", [(8, 8)])
  expect status(tab) == "Refused: a disc needs some ink left."
  tab.click("Outline")
  drag(tab, (12, 4), (14, 4))
  expect link_on(tab) == "?plate=gift-1-eeoemmemz"
}

test "a half-made clue is dropped by Escape, or when the focus leaves" {
  tab = open_square_with([])
  use_tool(tab, "Decoy", [(14, 2), (4, 4)])
  expect tab.is_visible("Now pick the second dot that it faces.")
  tab.press(each("escape", "tab"))
  expect tab.is_visible("Pick a dot for a new decoy’s center.") and tab.is_disabled("Undo")
}

test "a tool for clues is put down when the outline opens, and isn't taken up when it closes" {
  tab = open_maker_with(square)
  tab.click("Stripe")
  expect chosen_tool(tab) == "Stripe"
  tab.click("Undo")
  expect band(tab) == "M4 4L12 4L12 12L4 12"
  expect chosen_tool(tab) == "Outline" and tab.is_disabled("Stripe")
  before = tab.screen()
  tab.press("4")
  expect chosen_tool(tab) == "Outline" and tab.screen() == before
  tab.click("Redo")
  expect link_on(tab) == "?plate=gift-1-eememmemz" and chosen_tool(tab) == "Outline"
}

test "removing a scattered clue leaves the rest as they were, and Undo brings back the old link" {
  set_time_limit(120s)
  tab = open_maker_with(square)
  select(tab, (8, 4))
  expect link_on(tab) == "?plate=gift-1-eememmemz"
  expect status(tab) == "It has 4 corners, 5 real clues and 2 decoys."
  others = drawn(tab, ".disc").filter(disc => not disc.contains("L8 4"))
  tab.click("Remove")
  link = offered_link(tab)
  friend = open_tab("/{link}", browser: "friend")
  expect link.starts_with("?plate=laid-") and friend.is_visible("2 are decoys")
  expect others.size == 6 and friend.count(css(".disc, .stripe")) == 6
  for disc in others { expect friend.count(css(".disc[d='{disc}']")) == 1 }

  pin(tab, [(4, 4)])
  tab.press("delete")
  expect link_on(tab) is none and drawn(tab, ".unshown") == ["M4 12L4 4"]
  expect band(tab) == "M4 4L12 4L12 12L4 12Z"
  for _ in 0..2 { tab.click("Undo") }
  expect link_on(tab) == "?plate=gift-1-eememmemz"
}

test "a decoy can't be moved near the shape, or given a narrow bite" {
  tab = open_two_disc_square()
  use_tool(tab, "Decoy", [(14, 2), (4, 4), (12, 12)])
  link = offered_link(tab)
  tab.click("Select")
  drag(tab, (14, 2), (13, 3))
  expect status(tab) == "Refused: it’s too near the shape for a decoy."
  drag(tab, (12, 12), (4, 5))
  expect status(tab) == "Refused: a decoy’s bite has to be at least 10 degrees. That’s 5.39."
  expect link_on(tab) == link
  tab.click("Try it yourself")
  expect tab.is_visible("1 is a decoy")
}

fn link_by_mouse(is_backward: Bool = false) -> Text {
  tab = open_square_with([], browser: "mouse-{is_backward}")
  clues: List<(Str, List<(Int, Int)>)> = [
    ("Disc", [(4, 4)]),
    ("Disc", [(12, 12)]),
    ("Decoy", if is_backward { [(14, 2), (12, 12), (4, 4)] } else { [(14, 2), (4, 4), (12, 12)] }),
  ]
  for (tool, dots) in if is_backward { clues.reversed() } else { clues } {
    use_tool(tab, tool, dots)
  }

  offered_link(tab)
}

test "the same clues give the same link when they're placed in the opposite order" {
  expect link_by_mouse(is_backward: true) == link_by_mouse()
}

test "clues are added, moved, resized and removed by keys alone" {
  set_time_limit(120s)
  tab = open_maker()
  press_keys(tab, "1 left*4 up*4 enter right*8 enter down*8 enter left*8 enter up*8 enter 3")
  while not tab.is_focused("Remove all") { tab.press("tab") }
  press_keys(tab, "enter 3 enter right*8 down*8 space +*3 -*2")
  expect tab.value("Radius") == "16"
  press_keys(tab, "- 4 right*2 up*4 enter left*12 enter 2 enter left enter")
  expect tab.is_visible("The stripe from (1, 8) to (14, 8) is selected.")
  press_keys(tab, "delete 5 right*13 up*7 enter left*10 down*3 enter right*8 down*7 enter")
  press_keys(tab, "2 right*2 up*10 enter down enter left*2 down*9 enter down enter")
  expect link_on(tab) == link_by_mouse()
}

test "clues are added, moved and removed by an unsteady finger on a phone" {
  set_time_limit(120s)
  tab = open_phone("/?show=maker", 390, 800)
  tap_dots(tab, square + square[..1])
  for button in ["Disc", "Remove all"] { tab.tap(button) }
  for near_dot in [(4.2, 3.8), (12.3, 8.0), (4.0, 12.0)] { touch(tab, near_dot) }
  expect tab.is_visible("Larger") and not tab.overflows_horizontally(css("html"))
  tab.tap("Decoy")
  touch(tab, (14.3, 2.0), to: (14.7, 2.0))
  tap_dots(tab, [(4, 4), (12, 11)])
  tab.tap("Select")
  touch(tab, (14.3, 2.0), to: (14.7, 2.0))
  touch(tab, (12.7, 11.0), to: (12.0, 12.0))
  touch(tab, (13.0, 8.0), to: (13.0, 12.0))
  tap_dots(tab, [(3, 13)])
  tab.tap("Remove")
  expect link_on(tab) == link_by_mouse()
}
