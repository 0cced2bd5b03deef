import random
import test_tabs { BrowserTab, css, open_tab, wait }
import ./gestures { board, drag, enclose, pin, press_keys, use_tool }
import ./helpers { disc_at, square, two_disc_id }
import ./openings {
  Saved, open_maker, open_maker_with, open_saved, open_square_with, open_two_disc_square,
}
import ./readings { band, drawn, link_on, offered_link, plate_on }

with test_tabs

const house = [(8, 2), (13, 7), (13, 14), (3, 14), (3, 7)]

test "a friend gets the clues that were previewed, and can find the shape" {
  set_time_limit(120s)
  tab = open_tab("/")
  tab.click("Make")
  enclose(tab, house)
  first_scatter = drawn(tab, ".disc")
  tab.click("Scatter again")
  discs = drawn(tab, ".disc")
  expect discs != first_scatter
  tab.click("Copy the link")
  link = tab.copied() else panic("nothing was copied")
  expect link.starts_with("http") and link.ends_with("/?plate=gift-2-icnhnododhz")

  friend = open_tab("/?plate=gift-2-icnhnododhz", browser: "friend")
  expect band(friend) == "" and friend.count(css(".disc")) == discs.size
  for disc in discs { expect friend.count(css(".disc[d='{disc}']")) == 1 }

  enclose(friend, house)
  (real, decoys) = (friend.count(css(".mark.explained")), friend.count(css(".mark.contradicted")))
  expect tab.is_visible("It has 5 corners, {real} real clues and {decoys} decoys.")
  wait(3s)
  expect friend.is_visible("You found it with 5 corners, which is par.")
}

test "a shape with no room for clues gets advice, and no link" {
  tab = open_maker_with([(0, 0), (1, 0), (0, 1)])
  expect tab.has_text(css("#status"), "There’s no room for clues at the border.")
  expect tab.is_visible("Scatter again") and not tab.is_visible("Copy the link")
}

test "a shape with no room for decoys gets a link, and both screens say that it has none" {
  tab = open_maker_with([(2, 2), (14, 2), (14, 14), (2, 14)])
  expect tab.has_text(css("#status"), " and 0 decoys.")
  tab.click("Try it yourself")
  expect tab.address() == "/?plate=gift-1-ccocoocoz" and tab.is_visible("No decoys")
}

const sliver = [(1, 2), (7, 7), (14, 13)]

// Where each mark on a sharp corner is drawn.
fn sharp_marks(tab: BrowserTab) -> List<Text> {
  List.filled_by(tab.count(css(".too-sharp")), index => {
    mark = css(":nth-child({index + 1} of .too-sharp)")
    ["cx", "cy"].filter_map(name => tab.attribute(mark, name)).join(",")
  })
}

test "a sliver is turned down once it's closed, with a mark on each sharp corner" {
  tab = open_maker()
  pin(tab, sliver)
  expect sharp_marks(tab).is_empty()
  pin(tab, sliver[..1])
  expect not tab.is_visible("Copy the link") and link_on(tab) is none
  expect sharp_marks(tab) == ["1,2", "14,13"] and tab.count(css(".disc, .stripe")) == 0
  expect tab.has_text(css("#status"), "The marked corners are too sharp to see.")
  expect not tab.is_visible("Scatter again")
}

test "widening a corner past 10 degrees brings the link, and Undo takes it away" {
  tab = open_maker_with([(2, 8), (14, 8), (14, 10)])
  expect sharp_marks(tab) == ["2,8"] and link_on(tab) is none
  expect tab.name_of(css(".too-sharp")) == "Too sharp at (2, 8)"
  drag(tab, (2, 8), (3, 8))
  expect sharp_marks(tab).is_empty() and link_on(tab) == "?plate=gift-1-dioiokz"
  tab.click("Undo")
  expect sharp_marks(tab) == ["2,8"] and link_on(tab) is none
}

test "a sharp notch is turned down too, and its outline is saved" {
  tab = open_maker_with([(1, 2), (15, 7), (4, 7), (15, 8), (1, 14)])
  expect sharp_marks(tab) == ["4,7"] and link_on(tab) is none
  tab.reload()
  expect band(tab) == "M1 2L15 7L4 7L15 8L1 14Z" and sharp_marks(tab) == ["4,7"]
}

test "a sharp corner is the reason given, though an edge has no room for a clue either" {
  tab = open_tab("/?plate=gift-1-aaqaqbz")
  expect tab.is_visible("This plate isn’t there either")
  tab.click("Make")
  enclose(tab, [(0, 0), (16, 0), (16, 1)])
  expect readings.status(tab) == "The marked corner is too sharp to see. Widen it."
  expect sharp_marks(tab) == ["0,0"]
}

test "a pointed tip, a nearly flat corner and a pin on a straight edge all keep their links" {
  shapes: List<(List<(Int, Int)>, Text)> = [
    ([(9, 1), (4, 9), (8, 9), (6, 15), (13, 6), (9, 6)], "jbejijgpngjgz"),
    ([(2, 4), (8, 4), (15, 5), (8, 13)], "ceiepfinz"),
    ([(2, 2), (8, 2), (14, 2), (14, 14), (2, 14)], "ccicocoocoz"),
  ]
  (pins, word) = shapes[each(0..shapes.size)]
  tab = open_maker_with(pins)
  expect sharp_marks(tab).is_empty() and link_on(tab) == "?plate=gift-1-{word}"
}

test "a link to a sliver that was already sent still opens, and can be won" {
  tab = open_tab("/?plate=gift-1-bchhonz")
  expect tab.count(css(".disc, .stripe")) == 4
  enclose(tab, sliver)
  wait(3s)
  expect tab.is_visible("You found it with 3 corners, which is par.")
}

test "a link whose shape is open, tangled or missing names no plate" {
  tab = open_tab("/?plate=gift-{each("2-icnhnododh", "2-ccoooccoz", "2", "-icnhnododhz")}")
  expect tab.is_visible("This plate isn’t there either")
}

test "the clues that were chosen are still there after a reload" {
  tab = open_maker_with(house)
  tab.click("Scatter again")
  tab.reload()
  expect tab.attribute("Try it yourself", "href") == "?plate=gift-2-icnhnododhz"
}

test "Scatter again is a step to undo, in each tab" {
  (tab, other) = (open_maker(), open_maker())
  enclose(tab, house)
  tab.click("Scatter again")
  expect link_on(other) == "?plate=gift-2-icnhnododhz"
  undoer = each(tab, other)
  undoer.click("Undo")
  expect link_on(tab) == "?plate=gift-1-icnhnododhz" and link_on(other) == link_on(tab)
  undoer.click("Redo")
  expect link_on(tab) == "?plate=gift-2-icnhnododhz" and link_on(other) == link_on(tab)
}

// There's a step to undo, another to redo, and a selected pin.
fn open_with_every_button_enabled() -> BrowserTab {
  tab = open_saved("/?show=maker", Saved { outlines: [("maker", "icnhnoiidodhz")] })
  tab.focus(board())
  press_keys(tab, "up down delete")
  tab.click("Clear")
  tab.click("Undo")
  tab.focus(board())
  press_keys(tab, "up*6")
  tab
}

// The buttons are read from the screen, so that one which is added later is tried too.
test "whichever button is pressed, a later visit finds the same plate" {
  set_time_limit(120s)
  buttons = open_with_every_button_enabled().texts(css("main button"))
  expect buttons.has("Scatter again")
  for button in buttons {
    tab = open_with_every_button_enabled()
    tab.click(button)
    before = plate_on(tab)
    tab.reload()
    expect plate_on(tab) == before
    tab.close()
  }
}

const phantom_field = "Phantom’s name"

fn names_on(tab: BrowserTab) -> (Text, Text) { (tab.value("Title"), tab.value(phantom_field)) }

test "a friend gets the names that were typed, without their outer spaces" {
  tab = open_two_disc_square()
  tab.type("Title", "Für Zoë & 猫? #1 <b>100%")
  tab.type(phantom_field, " A window ")
  tab.click("Copy the link")
  link = tab.copied() else panic("nothing was copied")
  friend = open_tab("/?{link.cut('?').1 else panic("it names no plate")}", browser: "friend")
  expect friend.texts(css("h1")) == ["Für Zoë & 猫? #1 <b>100%"]
  expect not link.contains("window") and not friend.screen().contains("window")
  enclose(friend, square)
  wait(3s)
  expect friend.texts(css("h1")) == ["A window"]
}

test "names are saved and shared, and Undo, Clear and Scatter again leave them alone" {
  set_time_limit(120s)
  (tab, other) = (open_maker(), open_maker())
  enclose(tab, square)
  tab.type("Title", "Look")
  other.type(phantom_field, "A window")
  for button in ["Scatter again", "Undo", "Clear", "Undo"] {
    tab.click(button)
    expect names_on(tab) == ("Look", "A window") and names_on(other) == names_on(tab)
  }

  tab.reload()
  expect link_on(tab) is some(link) and link.starts_with("?plate=laid-") and link_on(other) == link
  for field in ["Title", phantom_field] { tab.type(field, " ") }
  expect link_on(tab) == "?plate=gift-1-eememmemz"
}

test "a field shows no more of a name than the link holds" {
  tab = open_two_disc_square()
  long = "🦊".repeat(40) + "es"
  each(tab.type("Title", long), tab.paste("Title", long))
  expect tab.value("Title") == "🦊".repeat(40)
  tab.click("Try it yourself")
  expect tab.texts(css("h1")) == ["🦊".repeat(40)]
}

test "keys that edit a name leave the plate alone" {
  tab = open_square_with([disc_at(4, 4)])
  use_tool(tab, "Disc", [(12, 12)])
  discs = drawn(tab, ".disc")
  tab.type("Title", "1+2-345")
  press_keys(tab, "backspace left delete")
  expect tab.value("Title") == "1+2-3"
  tab.press("ctrl+z")
  expect drawn(tab, ".disc") == discs and tab.is_visible("The disc at (12, 12) is selected.")
}

test "clues and names that can't be saved still go in the link" {
  tab = open_square_with([disc_at(4, 4)])
  tab.set_storage_full(true)
  use_tool(tab, "Disc", [(12, 12)])
  tab.type("Title", "Look")
  friend = open_tab("/{offered_link(tab)}", browser: "friend")
  expect friend.texts(css("h1")) == ["Look"] and friend.count(css(".disc")) == 2
}

test "Undo and Redo outlast a trial, and a look at the plates" {
  tab = open_two_disc_square()
  for button in ["Scatter again", "Try it yourself"] { tab.click(button) }
  tab.back()
  expect link_on(tab) == "?plate=gift-2-eememmemz" and tab.is_enabled("Undo")
  tab.click("Undo")
  expect link_on(tab) == "?plate={two_disc_id}" and drawn(tab, ".disc").size == 2
  for button in ["Plates", "Make", "Redo"] { tab.click(button) }
  expect link_on(tab) == "?plate=gift-2-eememmemz"
}

test "what another tab did while this one was away is a step to undo" {
  tab = open_two_disc_square()
  tab.click("Plates")
  other = open_maker()
  other.click("Clear")
  tab.click("Make")
  expect band(tab) == "" and band(other) == "" and tab.is_enabled("Undo")
  tab.click("Undo")
  expect link_on(tab) == "?plate={two_disc_id}" and link_on(other) == "?plate={two_disc_id}"
}

test "there's nothing to undo on a first visit to the maker, or on a return to a played plate" {
  (other, tab) = (open_two_disc_square(), open_tab("/?plate=4"))
  tab.press_in(board(), "enter")
  other.click("Scatter again")
  tab.click("Make")
  expect link_on(tab) == "?plate=gift-2-eememmemz" and tab.is_disabled("Undo")
  tab.back()
  expect band(tab) == "M8 8" and tab.is_disabled("Undo")
}

// The links are read from the screen, so that one which is added later is tried too.
test "wherever the tab goes, and however it returns, Undo and Redo follow one history" {
  set_time_limit(120s)
  (tab, other) = (open_two_disc_square(), open_maker())
  var rng = random.new(each(1, 2)), history = [plate_on(tab)].list(), at = 0
  for _ in 0..50 {
    match rng.choice(["edit", "Undo", "Redo", "leave", "leave"]) else panic("there's a choice") {
      "Undo" => if at > 0 {
        tab.click("Undo")
        at -= 1
      }
      "Redo" => if at + 1 < history.size {
        tab.click("Redo")
        at += 1
      }
      deed => {
        edits = if deed == "edit" { 1 } else { rng.below(3) }
        if deed == "leave" {
          links = tab.texts(css("a")).filter(link => link != "Make")
          tab.click(links[rng.below(links.size)])
          for _ in 0..edits { other.click("Scatter again") }
          if rng.chance(0.5) { tab.back() } else { tab.click("Make") }
        } else if rng.chance(0.5) and link_on(tab) is not none {
          for button in ["Disc", "Remove all", "Outline"] { tab.click(button) }
        } else {
          tab.click("Scatter again")
        }

        if edits > 0 { (history, at) = (history[..=at] + [plate_on(other)], at + 1) }
      }
    }

    expect plate_on(tab) == history[at] and plate_on(other) == history[at]
    expect tab.is_enabled("Undo") == (at > 0) and tab.is_enabled("Redo") == (at + 1 < history.size)
  }
}

const full_name = "The quick brown fox jumps over lazy dogs"

test "typing or pasting into a full name takes what fits, and keeps its end" {
  tab = open_two_disc_square()
  field = each("Title", phantom_field)
  tab.type(field, full_name)
  press_keys(tab, "home a h")
  expect tab.value(field) == full_name
  press_keys(tab, "end backspace backspace home")
  tab.paste(field, "ABCD")
  expect tab.value(field) == "ABThe quick brown fox jumps over lazy do"

  // That shows where the caret is.
  tab.press("backspace")
  expect tab.value(field) == "AThe quick brown fox jumps over lazy do"
  tab.press("ctrl+a")
  tab.paste(field, "abcdefghij".repeat(5))
  expect tab.value(field) == "abcdefghij".repeat(4)
  tab.reload()
  expect tab.value(field) == "abcdefghij".repeat(4)
}

test "Ctrl+Z brings back a name that was pasted over, though the paste was cut short" {
  tab = open_two_disc_square()
  tab.type("Title", full_name)
  tab.press("ctrl+a")
  tab.paste("Title", "abcdefghij".repeat(5))
  press_keys(tab, "x ctrl+z")
  expect tab.value("Title") == full_name
  tab.reload()
  expect tab.value("Title") == full_name
}

// The model is a list of characters, and doesn't know how many bytes each takes.
test "wherever a name is typed or pasted into, only the selection goes, and the caret follows" {
  set_time_limit(120s)
  tab = open_two_disc_square()
  field = each("Title", phantom_field)
  characters: List<Text> = ["a", "b", "c", "猫", "e\u{301}", "🇳🇿", "👩🏽‍❤️‍💋‍👨🏿"]
  var rng = random.new(field.size), name = List<Text>(), caret = 0
  tab.focus(field)
  for _ in 0..40 {
    // It moves from where the caret should be, so a caret that's elsewhere spoils the next edit.
    from = rng.between(max(caret - 6, 0), min(caret + 3, name.size))
    to = if rng.chance(0.5) { from } else { min(from + rng.between(1, 3), name.size) }
    for _ in 0..(from - caret).abs() {
      tab.press(if from < caret { "left" } else { "right" })
    }

    for _ in from..to { tab.press("shift+right") }
    is_typed = rng.chance(0.4)
    added = List.filled_by(rng.between(1, if is_typed { 3 } else { 15 }), _ => {
      characters[rng.below(if is_typed { 3 } else { characters.size })]
    })

    if is_typed {
      for key in added { tab.press(key) }
    } else {
      tab.paste(field, added.join(""))
    }

    taken = added[..min(added.size, 40 - name.size + to - from)]
    (name, caret) = (name[..from] + taken + name[to..], from + taken.size)
    expect tab.value(field) == name.join("")
  }

  expect name.size == 40
}
