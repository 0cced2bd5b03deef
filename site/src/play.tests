import test_tabs { BrowserTab, css, open_tab }
import ./gestures { drag, enclose, pin, pull }
import ./readings { status }

with test_tabs

fn counts(tab: BrowserTab) -> List<Text> { tab.texts(css(".tally dd:not(.pips)")) }

fn has_mark(tab: BrowserTab, clue: Str, verdict: Str) -> Bool {
  tab.count(css(".mark.{verdict}[aria-label^='{clue}'][aria-label$='{verdict}'] .seal")) == 1
}

test "the status leads a newcomer through their first outline" {
  tab = open_tab("/")
  expect status(tab) == "Pick a dot to pin your first corner."
  expect counts(tab) == ["0 of 4 allowed", "Par is 3", "0 of 6 explained", "No decoys"]
  pin(tab, [(8, 2), (14, 11)])
  expect status(tab) == "Now pick the next corner."
  drag(tab, (14, 11), (8, 2))
  expect status(tab) == "Refused: an outline needs at least three corners."
  pin(tab, [(2, 11)])
  expect status(tab) == "Keep going, or pick your first pin to close the outline."
  expect tab.count(css(".seal")) == 0
  pull(tab, (2, 11), (14, 2))
  expect status(tab) == "Not there: the outline would touch or cross itself."
  tab.pointer_up()
  expect status(tab) == "Refused: an outline can’t touch or cross itself."
}

test "each clue gets its own mark" {
  tab = open_tab("/")
  enclose(tab, [(8, 2), (14, 11), (6, 11), (4, 8)])
  expect has_mark(tab, "Disc at (8, 2)", "explained")
  expect has_mark(tab, "Disc at (14, 11)", "explained")
  expect has_mark(tab, "Disc at (2, 11)", "contradicted")
  expect has_mark(tab, "Stripe broken at (6, 5) and (10, 5)", "explained")
  expect has_mark(tab, "Stripe broken at (12, 8) and (10, 11)", "explained")
  expect has_mark(tab, "Stripe broken at (6, 11) and (4, 8)", "contradicted")
  expect tab.attribute(css(".unexplained circle"), "cx") == "2"
  expect counts(tab) == ["4 of 4 allowed", "Par is 3", "4 of 6 explained", "No decoys"]
  expect status(tab) == "2 clues are contradicted. Red shows where."
}

test "the marks follow a drag, and extra corners count against the allowance" {
  tab = open_tab("/")
  enclose(tab, [(8, 2), (14, 11), (9, 11), (8, 10), (7, 11), (2, 11)])
  expect status(tab) == "That explains it, but with 6 corners. You’re allowed 4."
  expect tab.count(css(".pips .over")) == 2
  pull(tab, (8, 10), (8, 16))
  expect counts(tab)[2] == "4 of 6 explained"
}

test "red is drawn for just the contradicted clues, and clipped to the outline" {
  tab = open_tab("/")
  enclose(tab, [(8, 2), (14, 11), (6, 11), (4, 8)])
  expect tab.attribute(css(".unexplained path"), "d") == "M6 11L4 8"
  expect tab.attribute(css(".covered .stripe"), "d") == "M8 14L6 11M4 8L2 5"
  expect tab.count(css(".covered .disc")) == 1 and tab.count(css(".covered [d*='L2 11L']")) == 1
  for shape in ["#inside path", ".inside"] {
    expect tab.attribute(css(shape), "d") == "M8 2L14 11L6 11L4 8Z"
  }
}

test "a pin on a straight edge is drawn small, and isn't counted" {
  tab = open_tab("/")
  enclose(tab, [(1, 2), (5, 2), (9, 2), (1, 7)])
  expect tab.attribute(css(".pin[cx='5'][cy='2']"), "r") == "0.14"
  expect tab.attribute(css(".pin[cx='9'][cy='2']"), "r") == "0.24"
  expect counts(tab)[0] == "3 of 4 allowed" and tab.count(css(".pips .used")) == 3
}

// The second edge passes 2.496 from the disc at (4, 4).
test "an edge that only just enters a disc of the largest size contradicts it" {
  outline = [(4, 4), (7, 4), (5, 1), (12, 1), (12, 12), (4, 12)]
  largest = open_tab("/?plate=laid-ZWVtZW1tZW16CmVleiBtbXoKCgo")
  enclose(largest, outline)
  expect has_mark(largest, "Disc at (4, 4)", "contradicted")
  expect status(largest) == "1 clue is contradicted. Red shows where."
  smaller = open_tab("/?plate=laid-ZWVtZW1tZW16CmVleSBtbXkKCgo")
  enclose(smaller, outline)
  expect status(smaller) == "That explains it, but with 6 corners. You’re allowed 5."
}
