// Steps and questions that the page tests share.
import test_tabs { BrowserTab, css, open_blank_tab }
import ./challenge
import ./placement { Placement }
import ./spelling

pub fn board() -> Text { css("#board") }

pub fn move_to(tab: BrowserTab, point: (Int, Int)) {
  tab.point_at(board(), F64(point.0), F64(point.1))
}

pub fn pin(tab: BrowserTab, points: [(Int, Int)]) {
  for point in points {
    move_to(tab, point)
    tab.pointer_down()
    tab.pointer_up()
  }
}

pub fn enclose(tab: BrowserTab, points: [(Int, Int)]) { pin(tab, points + points[..1]) }

// Draws the shape that a plate hides.
pub fn solve(tab: BrowserTab, id: Str) {
  found = challenge.find(id) else panic("there's no such plate")
  enclose(tab, found.puzzle.hidden.corners().map(corner => (Int(corner.x), Int(corner.y))))
}

// Drags, and doesn't let go.
pub fn pull(tab: BrowserTab, from: (Int, Int), to: (Int, Int)) {
  move_to(tab, from)
  tab.pointer_down()
  move_to(tab, to)
}

pub fn drag(tab: BrowserTab, from: (Int, Int), to: (Int, Int)) {
  pull(tab, from, to)
  tab.pointer_up()
}

pub fn band(tab: BrowserTab) -> Text { tab.attribute(css(".band"), "d") else "" }

pub fn status(tab: BrowserTab) -> Text { tab.texts(css("#status")).join("") }

pub fn link_on(tab: BrowserTab) -> Text? {
  if tab.is_visible("Try it yourself") { tab.attribute("Try it yourself", "href") } else { none }
}

// The path of each match, where they all have one parent.
pub fn drawn(tab: BrowserTab, selector: Str) -> List<Text> {
  List.filled_by(tab.count(css(selector)), index => {
    tab.attribute(css(":nth-child({index + 1} of {selector})"), "d") else panic("it isn't a path")
  })
}

// The maker, with a square whose clues have been edited.
pub fn open_square_with(placements: [Placement], browser: Str = "tab") -> BrowserTab {
  tab = open_blank_tab(browser: browser)
  clues = spelling.spell_clues(placements)
  tab.store(
    :local,
    "shape-that-isnt-there",
    `{"drafts":{"maker":"eememmemz"},"maker_clues":"?"}`.replace("?", clues),
  )
  tab.visit("/?show=maker")
  tab
}
