import random
import test_tabs { css, open_tab }
import ./gestures { board, enclose, select }
import ./helpers { house, two_disc_id }
import ./openings { open_maker, open_two_disc_square }
import ./readings { band, chosen_tool, drawn, link_on, plate_on }

with test_tabs

test "Scatter again is a step to undo, in each tab" {
  (tab, other) = (open_maker(), open_maker())
  enclose(tab, house)
  tab.click("Scatter again")
  expect link_on(other) == "?plate=gift-2-icnhnododhz"
  undoer = each(tab, other)
  undoer.click("Undo")
  expect link_on(tab) == "?plate=gift-1-icnhnododhz" and link_on(other) == link_on(tab)
  undoer.click("Redo")
  expect link_on(tab) == "?plate=gift-2-icnhnododhz" and link_on(other) == link_on(tab)
}

test "Undo and Redo outlast a trial, and a look at the plates" {
  tab = open_two_disc_square()
  for button in ["Scatter again", "Try it yourself"] { tab.click(button) }
  tab.back()
  expect link_on(tab) == "?plate=gift-2-eememmemz" and tab.is_enabled("Undo")
  tab.click("Undo")
  expect link_on(tab) == "?plate={two_disc_id}" and drawn(tab, ".disc").size == 2
  for button in ["Plates", "Make", "Redo"] { tab.click(button) }
  expect link_on(tab) == "?plate=gift-2-eememmemz"
}

test "the steps outlast another screen but not a reload, and the tool and selection start afresh" {
  link = "?plate=laid-ZWVtZW1tZW16CmVlcSBtbXAKCgo"
  tab = open_two_disc_square()
  select(tab, (4, 4))
  tab.click("Larger")
  expect chosen_tool(tab) == "Select" and tab.count(css(".chosen")) == 1
  tab.click("Plates")
  tab.back()
  expect chosen_tool(tab) == "Outline"
  expect tab.count(css(".chosen, .pin.selected")) == 0 and tab.is_disabled("Unpin")
  expect tab.is_enabled("Undo") and link_on(tab) == link
  tab.reload()
  expect tab.is_disabled("Undo") and link_on(tab) == link
}

test "what another tab did while this one was away is a step to undo" {
  tab = open_two_disc_square()
  tab.click("Plates")
  other = open_maker()
  other.click("Clear")
  tab.click("Make")
  expect band(tab) == "" and band(other) == "" and tab.is_enabled("Undo")
  tab.click("Undo")
  expect link_on(tab) == "?plate={two_disc_id}" and link_on(other) == "?plate={two_disc_id}"
}

test "there's nothing to undo on a first visit to the maker, or on a return to a played plate" {
  (other, tab) = (open_two_disc_square(), open_tab("/?plate=4"))
  tab.press_in(board(), "enter")
  other.click("Scatter again")
  tab.click("Make")
  expect link_on(tab) == "?plate=gift-2-eememmemz" and tab.is_disabled("Undo")
  tab.back()
  expect band(tab) == "M8 8" and tab.is_disabled("Undo")
}

// The links are read from the screen, so that one which is added later is tried too.
test "wherever the tab goes, and however it returns, Undo and Redo follow one history" {
  set_time_limit(120s)
  (tab, other) = (open_two_disc_square(), open_maker())
  var rng = random.new(each(1, 2)), history = [plate_on(tab)].list(), at = 0
  for _ in 0..50 {
    match rng.choice(["edit", "Undo", "Redo", "leave", "leave"]) else panic("there's a choice") {
      "Undo" => if at > 0 {
        tab.click("Undo")
        at -= 1
      }
      "Redo" => if at + 1 < history.size {
        tab.click("Redo")
        at += 1
      }
      deed => {
        edits = if deed == "edit" { 1 } else { rng.below(3) }
        if deed == "leave" {
          links = tab.texts(css("a")).filter(link => link != "Make")
          tab.click(links[rng.below(links.size)])
          for _ in 0..edits { other.click("Scatter again") }
          if rng.chance(0.5) { tab.back() } else { tab.click("Make") }
        } else if rng.chance(0.5) and link_on(tab) is not none {
          for button in ["Disc", "Remove all", "Outline"] { tab.click(button) }
        } else {
          tab.click("Scatter again")
        }

        if edits > 0 { (history, at) = (history[..=at] + [plate_on(other)], at + 1) }
      }
    }

    expect plate_on(tab) == history[at] and plate_on(other) == history[at]
    expect tab.is_enabled("Undo") == (at > 0) and tab.is_enabled("Redo") == (at + 1 < history.size)
  }
}
