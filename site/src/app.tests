import test_tabs { BrowserTab, css, open_blank_tab, open_tab, wait }
import ./gestures { board, drag, enclose, pin, solve }
import ./openings { Saved, open_saved, save }
import ./readings { band, status }

with test_tabs

test "the first plate has three discs and three broken stripes" {
  tab = open_tab("/")
  expect tab.is_visible("Plate 1 of 12") and tab.is_visible("Three bites")
  expect tab.count(css(".disc")) == 3 and tab.count(css(".stripe")) == 3
  expect tab.count(
    css(".disc[d='M6.8906 3.664101L8 2L9.1094 3.664101A2 2 0 1 0 6.8906 3.664101Z']")
  ) == 1
  expect tab.count(css(".stripe[d='M14 5L12 8M10 11L8 14']")) == 1
}

test "a win leads on to the next plate, which starts afresh" {
  tab = open_tab("/")
  enclose(tab, [(8, 2), (14, 11), (2, 11)])
  wait(3s)
  tab.click("Next plate")
  expect tab.address() == "/?plate=2" and tab.is_visible("The bare corner")
  expect band(tab) == "" and tab.is_disabled("Undo")
}

test "Back from the next plate shows the one that was won on the front page" {
  tab = open_tab("/")
  pin(tab, [(8, 2), (14, 11)])
  expect tab.address() == "/"
  pin(tab, [(2, 11), (8, 2)])
  wait(3s)
  expect tab.texts(css("h1")) == ["Kanizsa’s triangle"] and tab.address() == "/?plate=1"
  tab.click("Next plate")
  expect tab.texts(css(".series")) == ["Plate 2 of 12"]
  tab.back()
  wait(3s)
  expect tab.texts(css("h1")) == ["Kanizsa’s triangle"]
}

test "a win on the front page keeps the hints and the steps to undo, and adds no step for Back" {
  tab = open_tab("/?show=plates")
  tab.click(css(".wordmark"))
  tab.click("Hint")
  solve(tab, "1")
  wait(3s)
  tab.click("Back to my outline")
  tab.click("Undo")
  expect band(tab) == "M8 2L14 11L2 11" and tab.count(css(".known-edge")) == 1
  expect tab.address() == "/?plate=1"
  tab.back()
  expect tab.texts(css("h1")) == ["The plates"]
}

test "after a win on the front page, the title leads to the first unsolved plate" {
  tab = open_tab("/")
  solve(tab, "1")
  if each(false, true) {
    tab.reload()
    wait(3s)
    expect tab.texts(css("h1")) == ["Kanizsa’s triangle"]
  }

  tab.click(css(".wordmark"))
  expect tab.texts(css(".series")) == ["Plate 2 of 12"] and tab.address() == "/"
  tab.back()
  expect tab.texts(css(".series")) == ["Plate 1 of 12"] and tab.address() == "/?plate=1"
  tab.forward()
  expect tab.texts(css(".series")) == ["Plate 2 of 12"] and tab.address() == "/"
}

test "a win on the front page doesn't scroll it, or move the focus" {
  tab = open_tab("/")
  tab.resize(390, 640)
  top = tab.bounding_box(board()).y
  tab.scroll_by(css("html"), 0.0, 100.0)
  solve(tab, "1")
  expect tab.address() == "/?plate=1"
  expect tab.bounding_box(board()).y == top - 100.0 and tab.is_focused(board())
}

test "the title keeps the hints when it leads to the plate that's showing" {
  tab = open_tab("/?plate=1")
  tab.click("Hint")
  tab.click(css(".wordmark"))
  expect tab.address() == "/" and tab.count(css(".known-edge")) == 1
}

test "a front page in a hidden tab names its plate too, even if the win has since been undone" {
  tab = open_tab("/")
  tab.hide()
  save(tab, Saved { wins: [("1", 3)], outlines: [("1", "icolcl")] })
  tab.show()
  expect tab.address() == "/?plate=1" and band(tab) == "M8 2L14 11L2 11"
}

// Back and a reload have only the address to go by.
fn address_leads_back(tab: BrowserTab) -> Bool {
  again = open_tab(tab.address())
  is_same = again.title() == tab.title()
  again.close()
  is_same
}

test "the front page's address leads back to its plate, wherever and whenever that's won" {
  set_time_limit(5m)
  (solved, unsolved) = each((0, ["1", "2"]), (11, ["12", "wild-1"]))
  is_won_here = each(true, false)
  tab = open_saved("/", Saved { wins: List.filled_by(solved, index => ("{index + 1}", 9)) })
  for id in unsolved {
    expect tab.address() == "/" and address_leads_back(tab)
    tab.click("Hint")
    winner = if is_won_here { tab } else { open_tab("/") }
    solve(winner, id)
    expect address_leads_back(tab)
    expect tab.address() == "/?plate={id}" and winner.address() == tab.address()
    expect tab.count(css(".known-decoy, .known-edge")) == 1 and tab.is_enabled("Undo")
    tab.click(css(".wordmark"))
  }
}

test "an address that names no plate says so" {
  tab = open_tab(
    "/?plate={each("0", "-1", "13", "moth", "wild-0", "2027-02-30", "99999999999999999999999")}"
  )
  expect tab.is_visible("This plate isn’t there either")
}

test "a wrong path has a way back to the puzzle" {
  tab = open_tab("/moth")
  tab.click("Start from the first plate.")
  expect tab.is_visible("Three bites")
}

test "decoys needn't be explained, and are erased with the outline" {
  tab = open_tab("/?plate=4")
  enclose(tab, [(6, 2), (14, 2), (14, 10), (2, 13)])
  expect status(tab) == "6 clues are contradicted, and only 2 are decoys."
  drag(tab, (2, 13), (2, 14))
  expect status(tab) == "That explains it, with 4 corners. A cross marks a decoy."
  expect tab.texts(css("#clues dd:not(.pips)")) == ["5 of 7 explained", "2 are decoys"]
  expect tab.texts(css(".clue .disc")).size == 6
  wait(3s)
  expect tab.is_visible("A kite") and tab.texts(css(".clue .disc")).size == 4
}

test "a shape that isn't the hidden one wins, and can then be bettered" {
  tab = open_tab("/?plate=8")
  enclose(tab, [(1, 13), (4, 4), (6, 4), (7, 6), (9, 6), (10, 4), (12, 4), (15, 13)])
  wait(3s)
  expect tab.is_visible(
    "You found a shape of your own that fits, with 8 corners. It can be done with 7."
  )
  tab.click("Back to my outline")
  drag(tab, (7, 6), (9, 6))
  wait(3s)
  expect tab.is_visible("You found a shape of your own that fits, with 7 corners, which is par.")
}

test "the last plate leads on to the endless ones, which pick up where they were left" {
  set_time_limit(120s)
  tab = open_tab("/?plate=12")
  solve(tab, "12")
  wait(3s)
  tab.click("Next plate")
  solve(tab, "wild-1")
  wait(3s)
  expect tab.is_visible("A wild quadrilateral")
  tab.click("Endless")
  expect tab.is_visible("Sighting no. 2") and tab.is_visible("Par is 5")
}

test "the daily plate follows the calendar" {
  tab = open_tab("/")
  tab.click("Daily")
  expect tab.is_visible("2027-03-01") and tab.is_visible("Par is 7")
  tab.click("Plates")
  wait(24h)
  tab.click("Daily")
  expect tab.is_visible("2027-03-02") and tab.is_visible("Par is 8")
}

test "Daily leads to the new plate from one that was left open overnight" {
  tab = open_tab("/")
  tab.click("Daily")
  wait(24h)
  tab.click("Daily")
  expect tab.texts(css(".series")) == ["2027-03-02"]
}

test "a reload after midnight keeps the daily plate that was being worked on" {
  tab = open_tab("/")
  tab.click("Daily")
  drag(tab, (1, 1), (5, 1))
  wait(24h)
  tab.reload()
  expect tab.texts(css(".series")) == ["2027-03-01"] and band(tab) == "M1 1L5 1"
}

test "Back leaves the daily plate" {
  tab = open_tab("/?plate=3")
  tab.click("Daily")
  tab.back()
  expect tab.texts(css(".series")) == ["Plate 3 of 12"]
}

test "choosing Daily again on the same day keeps the hints" {
  tab = open_tab("/?plate=today")
  expect tab.address() == "/?plate=2027-03-01"
  tab.click("Hint")
  tab.click("Daily")
  expect tab.address() == "/?plate=2027-03-01" and tab.count(css(".known-decoy")) == 1
}

// The links are read from the screen, so that one which is added later is tried too.
test "each link in the menu leads to an address that shows the same on any day, in any place" {
  set_time_limit(120s)
  tab = open_tab("/")
  links = tab.texts(css("nav a"))
  expect links.has("Daily")
  for link in links {
    tab.click(link)
    wait(48h)
    friend = open_blank_tab(browser: "friend")
    friend.set_time_zone("Pacific/Honolulu")
    friend.visit(tab.address())
    expect friend.texts(css("main")) == tab.texts(css("main"))
    friend.close()
  }
}

test "every screen fits a small phone" {
  tab = open_tab(each("/?plate=12", "/?show=plates", "/?show=maker"))
  tab.resize(320, 640)
  expect not tab.overflows_horizontally(css("html"))
}

test "a plate that's picked from far down the gallery opens at its top" {
  tab = open_tab("/?show=plates")
  tab.resize(390, 640)
  tab.click(css("a", showing: "Folded paper"))
  expect tab.bounding_box(css("h1")).y > 0.0
}

test "random use never breaks the page" {
  set_time_limit(120s)
  open_tab(each("/?plate=4", "/?show=maker")).run_random_steps(60)
}
