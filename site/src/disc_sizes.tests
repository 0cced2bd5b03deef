// Resizing one disc in the maker.
import test_tabs { BrowserTab, css }
import ./gestures { drag, pin, select, use_tool }
import ./helpers { disc_at, stripe_at }
import ./openings { open_square_with }
import ./readings { drawn, link_on, status }

with test_tabs

// Returns the radius at which the selected disc was refused more, in tenths.
fn grow_until_refused(tab: BrowserTab) -> Text {
  for _ in 0..10 {
    tab.click("Larger")
    if status(tab).starts_with("Refused") { break }
  }

  tab.value("Radius")
}

test "a disc grows until it's too near a stripe's gap" {
  tab = open_square_with([disc_at(4, 4), stripe_at(2, 8, 14, 8), stripe_at(2, 10, 14, 10)])
  use_tool(tab, "Disc", [(8, 12)])
  expect tab.value("Radius") == "15" and grow_until_refused(tab) == "17"
  expect status(tab) == "Refused: it’s too near a stripe, or the gap in one."
  expect drawn(tab, ".disc")[1].contains("A1.7 1.7") and link_on(tab) is not none
}

test "a disc can't grow or move so that it doesn't fit, and no refusal is a step to undo" {
  set_time_limit(120s)
  tab = open_square_with([])
  use_tool(tab, "Disc", [(8, 8)])
  expect status(tab) == "Refused: a disc needs some ink left." and tab.is_disabled("Undo")
  pin(tab, [(1, 8)])
  expect drawn(tab, ".disc") == ["M-0.5 8A1.5 1.5 0 0 0 2.5 8A1.5 1.5 0 0 0 -0.5 8Z"]
  expect grow_until_refused(tab) == "16"
    and status(tab) == "Refused: it hangs too far off the grid."
  pin(tab, [(4, 4), (8, 4)])
  select(tab, (4, 4))
  expect grow_until_refused(tab) == "22" and status(tab) == "Refused: it’s too near a disc."
  drag(tab, (4, 4), (10, 10))
  expect status(tab) == "Refused: a disc can’t be bitten twice."

  // Three discs were added, and they grew by eight tenths in all.
  for _ in 0..11 { tab.click("Undo") }
  expect tab.is_disabled("Undo") and tab.count(css(".disc")) == 0
}

test "the list of sizes mends a disc that's much too large, and goes from 0.8 to 2.5" {
  tab = open_square_with([disc_at(5, 6, radius: 22), disc_at(12, 12)])
  select(tab, (5, 6))
  expect tab.has_text(css("#advice"), "is selected, and doesn’t fit: a disc can’t be bitten twice.")
  tab.click("Smaller")
  tab.type("Radius", "Radius 0.8")
  expect tab.value("Radius") == "22" and tab.count(css(".misfit")) == 1
  tab.type("Radius", "Radius 2.0")
  expect tab.value("Radius") == "20" and tab.count(css(".misfit")) == 0
  pin(tab, [(12, 12)])
  tab.type("Radius", "Radius 0.8")
  expect tab.is_disabled("Smaller") and tab.is_enabled("Larger")
  tab.type("Radius", "Radius 2.5")
  expect tab.is_enabled("Smaller") and tab.is_disabled("Larger")
}
