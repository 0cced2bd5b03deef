// What the page tests read from the screen.
import test_tabs { BrowserTab, css }

pub fn band(tab: BrowserTab) -> Text { tab.attribute(css(".band"), "d") else "" }

pub fn status(tab: BrowserTab) -> Text { tab.texts(css("#status")).join("") }

pub fn link_on(tab: BrowserTab) -> Text? {
  if tab.is_visible("Try it yourself") { tab.attribute("Try it yourself", "href") } else { none }
}

// The link, where there has to be one.
pub fn offered_link(tab: BrowserTab) -> Text { link_on(tab) else panic("there's no link") }

// The path of each match, where they all have one parent.
pub fn drawn(tab: BrowserTab, selector: Str) -> List<Text> {
  List.filled_by(tab.count(css(selector)), index => {
    tab.attribute(css(":nth-child({index + 1} of {selector})"), "d") else panic("it isn't a path")
  })
}

// The radius that each disc is drawn with, in reading order.
pub fn radii(tab: BrowserTab) -> List<Text> {
  drawn(tab, ".disc").map(path => Text((path.cut('A').1 else panic("it has no rim")).cut(' ').0))
}

// What each red mark on the plate says of itself.
pub fn marks(tab: BrowserTab) -> List<Text> {
  List.filled_by(tab.count(css("#board > [role='img']")), index => {
    tab.name_of(css("#board > :nth-child({index + 1} of [role='img'])"))
  })
}

// All that the maker shows of a plate, but for its names.
pub fn plate_on(tab: BrowserTab) -> List<Text> {
  [band(tab), status(tab), link_on(tab) else "no link"] + drawn(tab, ".disc")
}

pub fn chosen_tool(tab: BrowserTab) -> Text {
  tab.texts(css(".clue-tools [aria-pressed='true']")).join(" and ")
}
