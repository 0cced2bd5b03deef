import random
import test_tabs { BrowserTab, css, open_tab, wait }
import ./gestures { enclose, press_keys, use_tool }
import ./helpers { disc_at, square }
import ./openings { open_maker, open_square_with, open_two_disc_square }
import ./readings { drawn, link_on }

with test_tabs

const phantom_field = "Phantom’s name"

fn names_on(tab: BrowserTab) -> (Text, Text) { (tab.value("Title"), tab.value(phantom_field)) }

test "a friend gets the names that were typed, without their outer spaces" {
  tab = open_two_disc_square()
  tab.type("Title", "Für Zoë & 猫? #1 <b>100%")
  tab.type(phantom_field, " A window ")
  tab.click("Copy the link")
  link = tab.copied() else panic("nothing was copied")
  friend = open_tab("/?{link.cut('?').1 else panic("it names no plate")}", browser: "friend")
  expect friend.texts(css("h1")) == ["Für Zoë & 猫? #1 <b>100%"]
  expect not link.contains("window") and not friend.screen().contains("window")
  enclose(friend, square)
  wait(3s)
  expect friend.texts(css("h1")) == ["A window"]
}

test "names are saved and shared, and Undo, Clear and Scatter again leave them alone" {
  set_time_limit(120s)
  (tab, other) = (open_maker(), open_maker())
  enclose(tab, square)
  tab.type("Title", "Look")
  other.type(phantom_field, "A window")
  for button in ["Scatter again", "Undo", "Clear", "Undo"] {
    tab.click(button)
    expect names_on(tab) == ("Look", "A window") and names_on(other) == names_on(tab)
  }

  tab.reload()
  expect link_on(tab) is some(link) and link.starts_with("?plate=laid-") and link_on(other) == link
  for field in ["Title", phantom_field] { tab.type(field, " ") }
  expect link_on(tab) == "?plate=gift-1-eememmemz"
}

test "a field shows no more of a name than the link holds" {
  tab = open_two_disc_square()
  long = "🦊".repeat(40) + "es"
  each(tab.type("Title", long), tab.paste("Title", long))
  expect tab.value("Title") == "🦊".repeat(40)
  tab.click("Try it yourself")
  expect tab.texts(css("h1")) == ["🦊".repeat(40)]
}

test "a pasted carriage return and line feed become one space" {
  tab = open_two_disc_square()
  tab.paste("Title", "two\r\nlines")
  expect tab.value("Title") == "two lines"
  expect link_on(tab) == "?plate=laid-ZWVtZW1tZW16CmVlcCBtbXAKdHdvIGxpbmVzCgo"
}

test "keys that edit a name leave the plate alone" {
  tab = open_square_with([disc_at(4, 4)])
  use_tool(tab, "Disc", [(12, 12)])
  discs = drawn(tab, ".disc")
  tab.type("Title", "1+2-345")
  press_keys(tab, "backspace left delete")
  expect tab.value("Title") == "1+2-3"
  tab.press("ctrl+z")
  expect drawn(tab, ".disc") == discs and tab.is_visible("The disc at (12, 12) is selected.")
}

const full_name = "The quick brown fox jumps over lazy dogs"

test "typing or pasting into a full name takes what there's room for, and keeps its end" {
  tab = open_two_disc_square()
  field = each("Title", phantom_field)
  tab.type(field, full_name)
  press_keys(tab, "home a h")
  expect tab.value(field) == full_name
  press_keys(tab, "end backspace backspace home")
  tab.paste(field, "ABCD")
  expect tab.value(field) == "ABThe quick brown fox jumps over lazy do"

  // That shows where the caret is.
  tab.press("backspace")
  expect tab.value(field) == "AThe quick brown fox jumps over lazy do"
  tab.press("ctrl+a")
  tab.paste(field, "abcdefghij".repeat(5))
  expect tab.value(field) == "abcdefghij".repeat(4)
  tab.reload()
  expect tab.value(field) == "abcdefghij".repeat(4)
}

test "Ctrl+Z brings back a name that was pasted over, though the paste was cut short" {
  tab = open_two_disc_square()
  tab.type("Title", full_name)
  tab.press("ctrl+a")
  tab.paste("Title", "abcdefghij".repeat(5))
  press_keys(tab, "x ctrl+z")
  expect tab.value("Title") == full_name
  tab.reload()
  expect tab.value("Title") == full_name
}

// The model is a list of characters, and doesn't know how many bytes each takes.
test "wherever a name is typed or pasted into, only the selection goes, and the caret follows" {
  set_time_limit(120s)
  tab = open_two_disc_square()
  field = each("Title", phantom_field)
  characters: List<Text> = ["a", "b", "c", "猫", "e\u{301}", "🇳🇿", "👩🏽‍❤️‍💋‍👨🏿"]
  var rng = random.new(field.size), name = List<Text>(), caret = 0
  tab.focus(field)
  for _ in 0..40 {
    // It moves from where the caret should be, so a caret that's elsewhere spoils the next edit.
    from = rng.between(max(caret - 6, 0), min(caret + 3, name.size))
    to = if rng.chance(0.5) { from } else { min(from + rng.between(1, 3), name.size) }
    for _ in 0..(from - caret).abs() {
      tab.press(if from < caret { "left" } else { "right" })
    }

    for _ in from..to { tab.press("shift+right") }
    is_typed = rng.chance(0.4)
    added = List.filled_by(rng.between(1, if is_typed { 3 } else { 15 }), _ => {
      characters[rng.below(if is_typed { 3 } else { characters.size })]
    })

    if is_typed {
      for key in added { tab.press(key) }
    } else {
      tab.paste(field, added.join(""))
    }

    taken = added[..min(added.size, 40 - name.size + to - from)]
    (name, caret) = (name[..from] + taken + name[to..], from + taken.size)
    expect tab.value(field) == name.join("")
  }

  expect name.size == 40
}
