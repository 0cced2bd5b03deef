// The red marks are tested in the order of README.md's rule 9.
import test_tabs { BrowserTab, css, open_tab, wait }
import ./gestures { drag, enclose, pin, remove_all_clues, select, use_tool }
import ./helpers { house, square, stripe_at, two_discs }
import ./openings { open_maker, open_maker_with, open_square_with, open_two_disc_square }
import ./readings { band, drawn, link_on, marks, offered_link, status }

with test_tabs

test "the maker shows which discs are decoys" {
  tab = open_maker_with(square)
  expect tab.texts(css(".decoy-tag")) == ["decoy", "decoy"]
  expect tab.count(css(".decoy-tag:is([x='2'][y='6.1'], [x='7'][y='16'])")) == 2
}

const sliver = [(1, 2), (7, 7), (14, 13)]

// Where each mark on a sharp corner is drawn.
fn sharp_marks(tab: BrowserTab) -> List<Text> {
  List.filled_by(tab.count(css(".too-sharp")), index => {
    mark = css(":nth-child({index + 1} of .too-sharp)")
    ["cx", "cy"].filter_map(name => tab.attribute(mark, name)).join(",")
  })
}

test "a sliver is turned down once it's closed, with a mark on each sharp corner" {
  tab = open_maker()
  pin(tab, sliver)
  expect sharp_marks(tab).is_empty()
  pin(tab, sliver[..1])
  expect not tab.is_visible("Copy the link") and link_on(tab) is none
  expect sharp_marks(tab) == ["1,2", "14,13"] and tab.count(css(".disc, .stripe")) == 0
  expect tab.has_text(css("#status"), "The marked corners are too sharp to see.")
  expect not tab.is_visible("Scatter again")
}

test "widening a corner past 10 degrees brings the link, and Undo takes it away" {
  tab = open_maker_with([(2, 8), (14, 8), (14, 10)])
  expect sharp_marks(tab) == ["2,8"] and link_on(tab) is none
  expect tab.name_of(css(".too-sharp")) == "Too sharp at (2, 8)"
  drag(tab, (2, 8), (3, 8))
  expect sharp_marks(tab).is_empty() and link_on(tab) == "?plate=gift-1-dioiokz"
  tab.click("Undo")
  expect sharp_marks(tab) == ["2,8"] and link_on(tab) is none
}

test "a sharp notch is turned down too, and its outline is saved" {
  tab = open_maker_with([(1, 2), (15, 7), (4, 7), (15, 8), (1, 14)])
  expect sharp_marks(tab) == ["4,7"] and link_on(tab) is none
  tab.reload()
  expect band(tab) == "M1 2L15 7L4 7L15 8L1 14Z" and sharp_marks(tab) == ["4,7"]
}

test "a sharp corner is the reason given, though an edge has no room for a clue either" {
  tab = open_tab("/?plate=gift-1-aaqaqbz")
  expect tab.is_visible("This plate isn’t there either")
  tab.click("Make")
  enclose(tab, [(0, 0), (16, 0), (16, 1)])
  expect status(tab) == "The marked corner is too sharp to see. Widen it."
  expect sharp_marks(tab) == ["0,0"]
}

test "a pointed tip, a nearly flat corner and a pin on a straight edge all keep their links" {
  shapes: List<(List<(Int, Int)>, Text)> = [
    ([(9, 1), (4, 9), (8, 9), (6, 15), (13, 6), (9, 6)], "jbejijgpngjgz"),
    ([(2, 4), (8, 4), (15, 5), (8, 13)], "ceiepfinz"),
    ([(2, 2), (8, 2), (14, 2), (14, 14), (2, 14)], "ccicocoocoz"),
  ]
  (pins, word) = shapes[each(0..shapes.size)]
  tab = open_maker_with(pins)
  expect sharp_marks(tab).is_empty() and link_on(tab) == "?plate=gift-1-{word}"
}

test "a link to a sliver that was already sent still opens, and can be won" {
  tab = open_tab("/?plate=gift-1-bchhonz")
  expect tab.count(css(".disc, .stripe")) == 4
  enclose(tab, sliver)
  wait(3s)
  expect tab.is_visible("You found it with 3 corners, which is par.")
}

test "clues are kept while the outline is too sharp or open, and only that flaw is marked" {
  tab = open_two_disc_square()
  link = offered_link(tab)
  drag(tab, (12, 4), (5, 11))
  expect tab.count(css(".too-sharp")) == 2 and tab.count(css(".misfit, .unshown")) == 0
  tab.press("delete")
  pin(tab, [(4, 12)])
  for _ in 0..2 { tab.press("delete") }
  tab.reload()
  expect tab.count(css(".uncut")) == 2 and tab.count(css(".misfit, .unshown")) == 0
  expect band(tab) == "M4 4"
  pin(tab, square[1..] + square[..1])
  expect link_on(tab) == link
}

const border_advice =
  "There’s no room for clues at the border. Pull the marked corners in, or place clues by hand."

fn at_border(corners: [(Int, Int)]) -> List<Text> {
  corners.map(((x, y)) => "The corner at ({x}, {y}) is on the border")
}

const standing_house = [(8, 2), (14, 8), (14, 16), (2, 16), (2, 8)]

test "a shape with no room for clues gets advice, and no link" {
  tab = open_maker_with([(0, 0), (1, 0), (0, 1)])
  expect tab.has_text(css("#status"), "There’s no room for clues at the border.")
  expect tab.is_visible("Scatter again") and not tab.is_visible("Copy the link")
}

test "a house on the bottom row is told to pull its floor in, which brings the link" {
  tab = open_maker_with(standing_house)
  expect status(tab) == border_advice and marks(tab) == at_border([(14, 16), (2, 16)])
  expect tab.is_visible("Scatter again") and link_on(tab) is none
  drag(tab, (14, 16), (14, 15))
  expect marks(tab).is_empty() and link_on(tab) == "?plate=gift-1-icoiopcqciz"
}

test "corners on the border are marked only if the scatter finds no room" {
  set_time_limit(120s)
  tab = open_maker_with([(16, 2), (7, 0), (15, 9)])
  expect status(tab) == border_advice and marks(tab) == at_border([(16, 2), (7, 0)])
  tab.click("Clear")
  enclose(tab, [(8, 0), (16, 8), (8, 16), (0, 8)])
  expect marks(tab).is_empty() and link_on(tab) == "?plate=gift-1-iaqiiqaiz"
}

test "a cramped shape that's off the border is told to spread its corners" {
  tab = open_maker_with([(7, 7), (8, 7), (8, 8), (7, 8)])
  expect status(tab)
    == "Some edge has no room for a clue. Spread the corners, or place clues by hand."
  expect marks(tab).size == 4 and tab.count(css(".unshown")) == 4
}

test "a name leaves the border's corners marked, and an edited clue marks edges instead" {
  tab = open_maker_with(standing_house[..3] + [(8, 16)] + standing_house[3..])
  tab.type("Title", "A house")
  expect marks(tab) == at_border([(14, 16), (2, 16)])
  use_tool(tab, "Disc", [(8, 2)])
  expect marks(tab).size == 3 and tab.count(css(".unshown")) == 3
  expect status(tab)
    == "No clue shows the marked edges. Give each a bite, or two breaks in stripes."
}

test "removing the only clue isn't the same as a scatter that found no room" {
  set_time_limit(120s)
  tab = open_maker_with(standing_house)
  use_tool(tab, "Disc", [(8, 2)])
  tab.click("Remove")
  for is_reloaded in [false, true] {
    if is_reloaded { tab.reload() }
    expect marks(tab).size == 5 and tab.count(css(".unshown")) == 5
    expect status(tab)
      == "No clue shows the marked edges. Give each a bite, or two breaks in stripes."
  }

  tab.click("Scatter again")
  expect status(tab) == border_advice and marks(tab) == at_border([(14, 16), (2, 16)])
}

test "clues can be placed where the scatter finds no room" {
  set_time_limit(120s)
  tab = open_maker()
  whole_grid = [(0, 0), (16, 0), (16, 16), (0, 16)]
  enclose(tab, whole_grid)
  expect tab.count(css(".at-border")) == 4
  use_tool(tab, "Disc", [(1, 1), (15, 15)])
  friend = open_tab("/{offered_link(tab)}", browser: "friend")
  enclose(friend, whole_grid)
  wait(3s)
  expect friend.is_visible("You found it with 4 corners, which is par.")
  tab.click("Clear")
  enclose(tab, [(2, 8), (14, 8), (14, 10)])
  expect tab.name_of(css(".too-sharp")) == "Too sharp at (2, 8)" and link_on(tab) is none
  expect tab.count(css(".disc, .uncut, .unshown")) == 0
}

test "clues stay put when a pin moves, and one that no longer fits is marked until it's mended" {
  set_time_limit(120s)
  tab = open_square_with(two_discs() + [stripe_at(2, 8, 14, 8)])
  drag(tab, (12, 4), (13, 4))
  expect drawn(tab, ".misfit") == ["M2 8L14 8"]
  tab.reload()
  for shown in [tab, open_maker()] {
    expect drawn(shown, ".misfit, .unshown") == ["M2 8L14 8"] and link_on(shown) is none
    expect status(shown) == "The marked clue no longer fits: a stripe can’t break between dots."
  }

  drag(tab, (13, 4), (14, 4))
  expect drawn(tab, ".stripe, .misfit") == ["M2 8L3 8L4 8M13 8L14 8"]

  // That bite meets the rim on the line from (12, 12) to (14, 4).
  expect drawn(tab, ".disc")[1].starts_with("M12.363803 10.544786L12 12L11 12")
  (link, clues) = (offered_link(tab), drawn(tab, ".disc, .stripe"))
  tab.click("Scatter again")
  expect link_on(tab) == "?plate=gift-2-eeoemmemz"
  tab.click("Undo")
  expect link_on(tab) == link and drawn(tab, ".disc, .stripe") == clues and clues.size == 3
}

const tilted = [(6, 2), (14, 6), (10, 14), (2, 10)]

fn too_thin(centers: [(Int, Int)]) -> List<Text> {
  centers.map(((x, y)) => "The disc at ({x}, {y}) has a bite or ink that’s too thin to see")
}

test "discs whose bites are too thin to see are taken, but are marked and get no link" {
  set_time_limit(120s)
  tab = open_maker_with(tilted)
  remove_all_clues(tab)
  pin(tab, [(10, 2), (14, 10), (6, 14), (2, 6)])
  for radius in ["1.8", "1.9"] {
    tab.type("Radius", "Radius {radius}")
    tab.click("All this size")
    expect link_on(tab) is none and tab.is_disabled("All this size")
    expect marks(tab) == too_thin([(10, 2), (2, 6), (14, 10), (6, 14)])
    expect status(tab) == "Each marked disc’s bite or ink is too thin to see."
  }

  for button in ["Larger", "All this size"] { tab.click(button) }
  expect marks(tab).is_empty()
  expect link_on(tab) == "?plate=laid-Z2NvZ2tvY2t6CmtjdSBjZ3Ugb2t1IGdvdQoKCg"
}

test "links to discs that are too thin still open, and can be won" {
  code = each("Z2NvZ2tvY2t6CmtjcyBjZ3Mgb2tzIGdvcwoKCg", "Z2NvZ2tvY2t6CmlmcyBmaXMgbGlzIGlscwoKCg")
  tab = open_tab("/?plate=laid-{code}")
  expect tab.count(css(".disc")) == 4
  enclose(tab, tilted)
  wait(3s)
  expect tab.is_visible("You found it with 4 corners, which is par.")
}

test "a disc can be shrunk through the sizes at which its bite is too thin" {
  tab = open_two_disc_square()
  use_tool(tab, "Disc", [(9, 3)])
  for _ in 0..2 { tab.click("Smaller") }
  expect link_on(tab) == "?plate=laid-ZWVtZW1tZW16CmpkbiBlZXAgbW1wCgoK"
  for radius in ["12", "11"] {
    tab.click("Smaller")
    expect tab.value("Radius") == radius and link_on(tab) is none
    expect marks(tab) == too_thin([(9, 3)])
    expect status(tab) == "The marked disc’s bite or ink is too thin to see."
  }

  tab.click("Smaller")
  expect marks(tab).is_empty() and link_on(tab) == "?plate=laid-ZWVtZW1tZW16CmpkayBlZXAgbW1wCgoK"
}

test "a disc whose ink is too thin gets no link" {
  tab = open_two_disc_square()
  use_tool(tab, "Disc", [(9, 5)])
  for _ in 0..2 { tab.click("Smaller") }
  expect link_on(tab) == "?plate=laid-ZWVtZW1tZW16CmVlcCBqZm4gbW1wCgoK"
  tab.click("Smaller")
  expect link_on(tab) is none and marks(tab) == too_thin([(9, 5)])
}

test "one shallow edge makes a disc too thin, and that's marked before any edge is" {
  tab = open_square_with([])
  use_tool(tab, "Disc", [(10, 4)])
  tab.type("Radius", "Radius 2.1")
  expect marks(tab) == too_thin([(10, 4)])
  pin(tab, [(4, 12)])
  expect link_on(tab) is none and marks(tab) == too_thin([(10, 4)])
  select(tab, (10, 4))
  for _ in 0..2 { tab.click("Larger") }
  expect link_on(tab) == "?plate=laid-ZWVtZW1tZW16CmtleCBlbXAKCgo"
}

test "moving a pin can make a disc too thin, and Undo brings back the link" {
  link = "?plate=laid-ZWVtZW1tZW16CmpkcCBlZXAgbW1wCgoK"
  tab = open_two_disc_square()
  use_tool(tab, "Disc", [(9, 3)])
  expect link_on(tab) == link
  tab.click("Outline")
  drag(tab, (4, 4), (4, 5))
  expect marks(tab) == too_thin([(9, 3)]) and link_on(tab) is none
  tab.click("Undo")
  expect marks(tab).is_empty() and link_on(tab) == link
}

test "a clue that no longer fits is marked before a disc that's too thin" {
  tab = open_two_disc_square()
  use_tool(tab, "Stripe", [(2, 8), (14, 8)])
  use_tool(tab, "Disc", [(9, 3)])
  for _ in 0..3 { tab.click("Smaller") }
  expect tab.value("Radius") == "12" and marks(tab) == too_thin([(9, 3)])
  tab.click("Outline")
  drag(tab, (12, 4), (13, 4))
  expect marks(tab)
    == ["The stripe from (2, 8) to (14, 8) doesn’t fit: a stripe can’t break between dots."]
  expect status(tab) == "The marked clue no longer fits: a stripe can’t break between dots."
}

const top = "M4 4L12 4"
const right = "M12 4L12 12"
const bottom = "M12 12L4 12"
const left = "M4 12L4 4"

test "each edge is marked until real clues show it" {
  set_time_limit(120s)
  tab = open_maker()
  expect tab.is_disabled("Disc")
  enclose(tab, square)
  remove_all_clues(tab)
  expect drawn(tab, ".unshown, .disc") == [top, right, bottom, left]
  pin(tab, [(4, 4)])
  expect drawn(tab, ".unshown") == [right, bottom]
  use_tool(tab, "Stripe", [(2, 8), (14, 8)])
  expect drawn(tab, ".unshown") == [right, bottom]
  drag(tab, (2, 10), (14, 10))
  expect drawn(tab, ".unshown") == [bottom] and link_on(tab) is none
  expect status(tab) == "No clue shows the marked edge. Give it a bite, or two breaks in stripes."
  use_tool(tab, "Disc", [(8, 12)])
  expect drawn(tab, ".unshown").is_empty() and link_on(tab) is not none
  expect status(tab) == "It has 4 corners, 4 real clues and 0 decoys."
}
