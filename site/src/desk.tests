import random
import test_tabs { BrowserTab, css, wait }
import ./gestures { board, pin, select, tap_dots }
import ./helpers { disc_at, square, two_disc_id, two_discs }
import ./openings { open_phone, open_square_with, open_two_disc_square }

with test_tabs

fn shows_whole_plate(tab: BrowserTab, width: Int, height: Int) -> Bool {
  paper = tab.bounding_box(css(".paper"))
  paper.x >= 0.0
    and paper.y >= 0.0
    and paper.x + paper.width <= F64(width)
    and paper.y + paper.height <= F64(height)
    and not tab.overflows_horizontally(css("html"))
}

test "a small phone on its side shows the whole plate, which a finger can win" {
  set_time_limit(120s)
  (width, height) = each((568, 320), (592, 360))
  tab = open_phone("/?plate=4", width, height)
  expect shows_whole_plate(tab, width, height)
  tap_dots(tab, [(6, 2), (14, 2), (14, 10), (2, 14), (6, 2)])
  wait(3s)
  expect tab.is_visible("You found it with 4 corners, which is par.")
  expect shows_whole_plate(tab, width, height)
}

test "a plate can be made and sent on a small phone on its side, and stays in view" {
  set_time_limit(120s)
  (width, height) = each((568, 320), (592, 360))
  tab = open_phone("/?show=maker", width, height)
  expect shows_whole_plate(tab, width, height)
  tap_dots(tab, square + square[..1])
  for button in ["Disc", "Remove all"] { tab.tap(button) }
  expect shows_whole_plate(tab, width, height)
  tap_dots(tab, [(4, 4), (12, 12)])
  tab.tap("Copy the link")
  expect tab.copied() is some(link) and link.ends_with("?plate={two_disc_id}")
  expect shows_whole_plate(tab, width, height)
}

// Those at each side of a change in the layout, the flattest and squarest, and some at random.
fn wide_screens() -> List<(Int, Int)> {
  var screens = List<(Int, Int)>(), rng = random.new(1)
  for width in [568, 599, 600, 667, 760, 761, 799, 800, 932, 1280, 2560] {
    screens.extend([(width, 320), (width, 375), (width, width - 1)])
  }

  for _ in 0..15 {
    width = rng.between(568, 1400)
    screens.push((width, rng.between(320, width - 1)))
  }

  screens
}

test "every screen that's wider than tall shows the whole plate, clear of the controls" {
  set_time_limit(180s)
  tab = open_two_disc_square()
  match each("making", "playing", "won") {
    "making" => select(tab, (4, 4))
    state => {
      tab.type("Title", "W".repeat(40))
      tab.click("Try it yourself")
      if state == "won" { pin(tab, square + square[..1]) }
      wait(3s)
    }
  }

  for (width, height) in wide_screens() {
    tab.resize(width, height)
    tab.scroll_by(css("html"), 0.0, -2000.0)
    expect shows_whole_plate(tab, width, height)

    // A square of the grid stays large enough for a finger.
    expect tab.bounding_box(board()).width >= 18.0 * 12.0
    expect not tab.overflows_horizontally(css("main > section"))
    parts = tab.bounding_boxes(css(".paper, h1, .lesson, #status, a, button, select, input"))
    for index, part in parts { expect parts[..index].all(other => not part.overlaps(other)) }
  }
}

test "the buttons stay under a finger that resizes a disc through the sizes that are too thin" {
  tab = open_square_with(two_discs() + [disc_at(9, 3, radius: 13)])
  tab.resize(568, 320)
  select(tab, (9, 3))
  distance = tab.bounding_box("Smaller").y - tab.bounding_box(css("h1")).y
  tab.click("Smaller")
  expect tab.has_text(css("#status"), "too thin")
  expect tab.bounding_box("Smaller").y - tab.bounding_box(css("h1")).y == distance
}

test "a disc's controls fit the screen without overlapping, and don't move the buttons below" {
  set_time_limit(120s)
  tab = open_square_with([disc_at(4, 4)])
  for width in [320, 360, 800, 1280] {
    tab.resize(width, 800)
    select(tab, (8, 8))
    distance = tab.bounding_box("Undo").y - tab.bounding_box(board()).y
    select(tab, (4, 4))
    expect tab.bounding_box("Undo").y - tab.bounding_box(board()).y == distance
    expect not tab.overflows_horizontally(css("html"))
    expect not tab.overflows_horizontally(css(".clue-buttons"))
    labels: List<Str> = ["Smaller", "Radius", "Larger", "All this size", "Remove all"]
    for index, label in labels {
      for other in labels[..index] {
        expect not tab.bounding_box(label).overlaps(tab.bounding_box(other))
      }
    }
  }
}
