import test_tabs { BrowserTab, css, open_blank_tab, open_tab, wait }
import ./gestures { band, board, enclose }

with test_tabs

const house = [(8, 2), (13, 7), (13, 14), (3, 14), (3, 7)]

fn previewed_discs(tab: BrowserTab) -> List<Text> {
  List.filled_by(tab.count(css(".disc")), index => {
    tab.attribute(css(":nth-child({index + 1} of .disc)"), "d") else panic("a disc has a path")
  })
}

test "a friend gets the clues that were previewed, and can find the shape" {
  set_time_limit(120s)
  tab = open_tab("/")
  tab.click("Make")
  enclose(tab, house)
  first_scatter = previewed_discs(tab)
  tab.click("Scatter again")
  discs = previewed_discs(tab)
  expect discs != first_scatter
  tab.click("Copy the link")
  link = tab.copied() else panic("nothing was copied")
  expect link.starts_with("http") and link.ends_with("/?plate=gift-2-icnhnododhz")

  friend = open_tab("/?plate=gift-2-icnhnododhz", browser: "friend")
  expect band(friend) == "" and friend.count(css(".disc")) == discs.size
  for disc in discs { expect friend.count(css(".disc[d='{disc}']")) == 1 }

  enclose(friend, house)
  (real, decoys) = (friend.count(css(".mark.explained")), friend.count(css(".mark.contradicted")))
  expect tab.is_visible("It has 5 corners, {real} real clues and {decoys} decoys.")
  wait(3s)
  expect friend.is_visible("You found it with 5 corners, which is par.")
}

test "a shape with no room for clues gets advice, and no link" {
  tab = open_tab("/?show=maker")
  enclose(tab, [(0, 0), (1, 0), (0, 1)])
  expect tab.has_text(css("#status"), "Some edge has no room for a clue.")
  expect tab.is_visible("Scatter again") and not tab.is_visible("Copy the link")
}

test "a shape with no room for decoys gets a link, and both screens say that it has none" {
  tab = open_tab("/?show=maker")
  enclose(tab, [(2, 2), (14, 2), (14, 14), (2, 14)])
  expect tab.has_text(css("#status"), " and 0 decoys.")
  tab.click("Try it yourself")
  expect tab.address() == "/?plate=gift-1-ccocoocoz" and tab.is_visible("No decoys")
}

const sliver = [(1, 2), (7, 7), (14, 13)]

test "a sliver is turned down" {
  tab = open_tab("/?show=maker")
  enclose(tab, sliver)
  expect not tab.is_visible("Copy the link")
}

test "a link to a sliver that was already sent still opens, and can be won" {
  tab = open_tab("/?plate=gift-1-bchhonz")
  expect tab.count(css(".disc, .stripe")) == 4
  enclose(tab, sliver)
  wait(3s)
  expect tab.is_visible("You found it with 3 corners, which is par.")
}

test "a link whose shape is open, tangled or missing names no plate" {
  tab = open_tab("/?plate=gift-{each("2-icnhnododh", "2-ccoooccoz", "2", "-icnhnododhz")}")
  expect tab.is_visible("This plate isn’t there either")
}

test "the clues that were chosen are still there after a reload" {
  tab = open_tab("/?show=maker")
  enclose(tab, house)
  tab.click("Scatter again")
  tab.reload()
  expect tab.attribute("Try it yourself", "href") == "?plate=gift-2-icnhnododhz"
}

fn plate_on(tab: BrowserTab) -> List<Text> {
  link = if tab.is_visible("Try it yourself") {
    tab.attribute("Try it yourself", "href")
  } else {
    none
  }

  [band(tab), gestures.status(tab), link else "no link"] + previewed_discs(tab)
}

// There's a step to undo, another to redo, and a selected pin.
fn open_with_every_button_enabled() -> BrowserTab {
  tab = open_blank_tab()
  tab.store(:local, "shape-that-isnt-there", `{"drafts":{"maker":"icnhnoiidodhz"}}`)
  tab.visit("/?show=maker")
  for key in ["up", "down", "delete"] { tab.press_in(board(), key) }
  tab.click("Clear")
  tab.click("Undo")
  for _ in 0..6 { tab.press_in(board(), "up") }
  tab
}

// The buttons are read from the screen, so that one which is added later is tried too.
test "whichever button is pressed, a later visit finds the same plate" {
  set_time_limit(120s)
  buttons = open_with_every_button_enabled().texts(css("main button"))
  expect buttons.has("Scatter again")
  for button in buttons {
    tab = open_with_every_button_enabled()
    tab.click(button)
    before = plate_on(tab)
    tab.reload()
    expect plate_on(tab) == before
    tab.close()
  }
}
