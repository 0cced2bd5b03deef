import test_tabs { css, open_tab }
import ./gestures { band, drag, drawn, enclose, link_on, open_square_with, pin, status }
import ./helpers { disc_at, square, stripe_at }

with test_tabs

test "the maker shows which discs are decoys" {
  tab = open_tab("/?show=maker")
  enclose(tab, square)
  expect tab.texts(css(".decoy-tag")) == ["decoy", "decoy"]
  expect tab.count(css(".decoy-tag:is([x='2'][y='6.1'], [x='7'][y='16'])")) == 2
}

test "clues stay put when a pin moves, and one that no longer fits is marked until it's mended" {
  set_time_limit(120s)
  tab = open_square_with([disc_at(4, 4), disc_at(12, 12), stripe_at(2, 8, 14, 8)])
  drag(tab, (12, 4), (13, 4))
  expect drawn(tab, ".misfit") == ["M2 8L14 8"]
  tab.reload()
  for shown in [tab, open_tab("/?show=maker")] {
    expect drawn(shown, ".misfit, .unshown") == ["M2 8L14 8"] and link_on(shown) is none
    expect status(shown) == "The marked clue no longer fits: a stripe can’t break between dots."
  }

  drag(tab, (13, 4), (14, 4))
  expect drawn(tab, ".stripe, .misfit") == ["M2 8L3 8L4 8M13 8L14 8"]

  // That bite meets the rim on the line from (12, 12) to (14, 4).
  expect drawn(tab, ".disc")[1].starts_with("M12.363803 10.544786L12 12L11 12")
  (link, clues) = (link_on(tab) else panic("there's no link"), drawn(tab, ".disc, .stripe"))
  tab.click("Scatter again")
  expect link_on(tab) == "?plate=gift-2-eeoemmemz"
  tab.click("Undo")
  expect link_on(tab) == link and drawn(tab, ".disc, .stripe") == clues and clues.size == 3
}

test "clues are kept while the outline is too sharp or open, and only that flaw is marked" {
  tab = open_square_with([disc_at(4, 4), disc_at(12, 12)])
  link = link_on(tab) else panic("there's no link")
  drag(tab, (12, 4), (5, 11))
  expect tab.count(css(".too-sharp")) == 2 and tab.count(css(".misfit, .unshown")) == 0
  tab.press("delete")
  pin(tab, [(4, 12)])
  for _ in 0..2 { tab.press("delete") }
  tab.reload()
  expect tab.count(css(".uncut")) == 2 and tab.count(css(".misfit, .unshown")) == 0
  expect band(tab) == "M4 4"
  pin(tab, square[1..] + square[..1])
  expect link_on(tab) == link
}

test "Clear discards the clues, even with no pins left, and scattering resumes" {
  tab = open_square_with([disc_at(4, 4)])
  if each(false, true) {
    for corner in square[..2] {
      pin(tab, [corner])
      tab.press("delete")
    }

    for _ in 0..2 { tab.press("delete") }
    expect band(tab) == "" and tab.count(css(".uncut")) == 1
  }

  tab.click("Clear")
  expect tab.count(css(".uncut")) == 0 and tab.is_disabled("Clear")
  enclose(tab, square)
  expect link_on(tab) == "?plate=gift-1-eememmemz"
}
