import random
import test_tabs { css, open_blank_tab, open_tab, wait }
import ./gestures { board, drag, enclose, pin }
import ./openings { Saved, open_saved, save_text }
import ./readings { band, link_on }

with test_tabs

const volcano = [(1, 13), (4, 4), (6, 4), (7, 6), (9, 6), (10, 4), (12, 4), (15, 13)]

test "the gallery names no shape before it's found" {
  tab = open_tab("/")
  tab.click("Plates")
  expect tab.is_visible("0 of 12 found, 0 at par")
  expect tab.texts(css("li"))[3] == "Plate 4 of 12 Two liars"
  expect tab.count(css(".clue")) == tab.count(css(".clue.turned"))
  tab.click(css("a", showing: "Two liars"))
  expect tab.texts(css("h1")) == ["Two liars"]
}

test "a found plate is shown in rays, without its decoys" {
  tab = open_tab("/?plate=4")
  enclose(tab, [(6, 2), (14, 2), (14, 10), (2, 14)])
  tab.click("Plates")
  expect tab.count(css("li:nth-child(4) .disc")) == 4
  expect tab.count(css("li:nth-child(4) .turned")) == 0
  expect tab.attribute(css("#outside-3 path"), "d") == "M-99-99H99V99H-99ZM6 2L14 2L14 10L2 14Z"
}

test "a half-drawn outline waits on its own plate" {
  tab = open_tab("/?plate=2")
  pin(tab, [(6, 2), (14, 6)])
  tab.visit("/?plate=3")
  expect band(tab) == ""
  tab.visit("/?plate=2")
  expect band(tab) == "M6 2L14 6"
}

test "the front page stays on a plate that's just been won, and later opens at the next" {
  tab = open_tab("/")
  enclose(tab, [(8, 2), (14, 11), (2, 11)])
  wait(3s)
  expect tab.is_visible("Plate 1 of 12")
  tab.reload()
  expect tab.is_visible("Plate 1 of 12")
  tab.visit("/")
  expect tab.is_visible("Plate 2 of 12")
}

test "a win on some other plate leaves the front page's address alone" {
  (front, other) = (open_tab("/"), open_tab("/?plate=8"))
  enclose(other, volcano)
  expect front.address() == "/" and front.is_visible("Plate 1 of 12")
}

test "a tab that has left the front page isn't taken back when its plate is won" {
  (left, other) = (open_tab("/"), open_tab("/?plate=1"))
  left.click("Plates")
  enclose(other, [(8, 2), (14, 11), (2, 11)])
  expect left.address() == "/?show=plates" and left.is_visible("1 of 12 found, 1 at par")
}

test "a win on the front page that can't be saved still goes in the address" {
  tab = open_tab("/")
  tab.set_storage_full(true)
  enclose(tab, [(8, 2), (14, 11), (2, 11)])
  wait(3s)
  expect tab.texts(css("h1")) == ["Kanizsa’s triangle"] and tab.address() == "/?plate=1"
}

test "wins in two tabs are both kept, and only one at par has a star" {
  (first, second) = (open_tab("/?plate=1"), open_tab("/?plate=8"))
  pin(first, [(8, 2), (14, 11)])
  enclose(second, volcano)
  pin(first, [(2, 11), (8, 2)])
  first.click("Plates")
  expect first.is_visible("2 of 12 found, 1 at par")
  expect first.texts(css("li"))[7] == "Plate 8 of 12 A volcano 8 corners, par 7"
  expect first.texts(css(".best.par")) == ["3 corners, par 3"]
}

test "a better win replaces the record, and a worse one doesn't" {
  tab = open_tab("/?plate=8")
  enclose(tab, volcano)
  wait(3s)
  tab.click("Back to my outline")
  drag(tab, (7, 6), (9, 6))
  tab.click("Undo")
  tab.click("Plates")
  expect tab.texts(css(".best")) == ["7 corners, par 7"]
}

test "a saved outline that crosses itself isn't let in" {
  tab = open_saved("/?plate=1", Saved { outlines: [("1", "aadddaadz"), ("2", "aadddaz")] })
  expect band(tab) == ""
  tab.visit("/?plate=2")
  expect band(tab) == "M0 0L3 3L3 0Z"
}

test "a saved outline with both pins on one dot isn't let in" {
  tab = open_saved("/?plate=1", Saved { outlines: [("1", "aaaa")] })
  expect band(tab) == "" and tab.count(css(".pin")) == 0
}

test "if the maker's saved seed and clues are damaged, its shape is scattered afresh" {
  tab = open_blank_tab()
  save_text(tab, `{"drafts":{"maker":"eememmemz"},"maker_seed":-3,"maker_clues":"zz"}`)
  tab.visit("/?show=maker")
  expect band(tab) == "M4 4L12 4L12 12L4 12Z" and tab.count(css(".disc")) == 7
  expect link_on(tab) == "?plate=gift-1-eememmemz" and tab.is_disabled("Undo")
}

test "a tab that was left open doesn't wipe out what was drawn in another" {
  address = each("/?plate=2", "/?show=maker")
  (left_open, other) = (open_tab(address), open_tab(address))
  pin(other, [(6, 2), (14, 6), (10, 14)])
  other.close()
  pin(left_open, [(2, 10)])
  left_open.reload()
  expect band(left_open) == "M6 2L14 6L10 14L2 10"
}

test "a phantom goes when another tab opens its outline, and Undo brings it back" {
  (first, second) = (open_tab("/?plate=1"), open_tab("/?plate=1"))
  enclose(first, [(8, 2), (14, 11), (2, 11)])
  wait(3s)
  second.click("In rays")
  first.click("Back to my outline")
  first.click("Undo")
  expect second.texts(css("h1")) == ["Three bites"] and band(second) == "M8 2L14 11L2 11"
  second.click("Undo")
  wait(3s)
  expect second.texts(css("h1")) == ["Kanizsa’s triangle"]
}

test "an outline that can't be saved stays on the screen" {
  tab = open_tab("/?plate=2")
  pin(tab, [(6, 2)])
  tab.set_storage_full(true)
  pin(tab, [(14, 6), (10, 14)])
  tab.hide()
  tab.show()
  expect band(tab) == "M6 2L14 6L10 14"
}

type Deed = lay_pin | remove_pin | undo | redo | clear | reload

test "two tabs on one screen both show the outline that was made last" {
  set_time_limit(120s)
  address = each("/?plate=2", "/?show=maker")
  (first, second) = (open_tab(address), open_tab(address))
  var rng = random.new(each(1, 2)), latest = ""
  for index in 0..80 {
    tab = if rng.chance(0.5) { first } else { second }
    deed = if rng.chance(0.4) { Deed.lay_pin } else { Deed.all[rng.below(Deed.all.size)] }
    match deed {
      :lay_pin => for key in [if index % 2 == 0 { "right" } else { "down" }, "enter"] {
        tab.press_in(board(), key)
      }
      :remove_pin => tab.press_in(board(), "delete")
      :undo => tab.press_in(board(), "ctrl+z")
      :redo => tab.press_in(board(), "ctrl+shift+z")
      :clear => if tab.is_enabled("Clear") { tab.click("Clear") }
      :reload => tab.reload()
    }

    if deed != :reload { latest = band(tab) }
    expect band(first) == latest and band(second) == latest
  }
}
