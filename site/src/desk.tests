import test_tabs { BrowserTab, css, open_blank_tab, wait }
import ./gestures { board }
import ./helpers { square }

with test_tabs

fn open_phone(address: Str, width: Int, height: Int) -> BrowserTab {
  tab = open_blank_tab()
  tab.add_touch_screen()
  tab.visit(address)
  tab.resize(width, height)
  tab
}

fn shows_whole_plate(tab: BrowserTab, width: Int, height: Int) -> Bool {
  paper = tab.bounding_box(css(".paper"))
  paper.x >= 0.0
    and paper.y >= 0.0
    and paper.x + paper.width <= F64(width)
    and paper.y + paper.height <= F64(height)
    and not tab.overflows_horizontally(css("html"))
}

fn tap_dots(tab: BrowserTab, dots: [(Int, Int)]) {
  for (x, y) in dots {
    tab.finger_down(board(), F64(x), F64(y))
    tab.finger_up()
  }
}

test "a small phone on its side shows the whole plate, which a finger can win" {
  set_time_limit(120s)
  (width, height) = each((568, 320), (592, 360))
  tab = open_phone("/?plate=4", width, height)
  expect shows_whole_plate(tab, width, height)
  tap_dots(tab, [(6, 2), (14, 2), (14, 10), (2, 14), (6, 2)])
  wait(3s)
  expect tab.is_visible("You found it with 4 corners, which is par.")
  expect shows_whole_plate(tab, width, height)
}

test "a plate can be made and sent on a small phone on its side, and stays in view" {
  set_time_limit(120s)
  (width, height) = each((568, 320), (592, 360))
  tab = open_phone("/?show=maker", width, height)
  expect shows_whole_plate(tab, width, height)
  tap_dots(tab, square + square[..1])
  for button in ["Disc", "Remove all"] { tab.tap(button) }
  expect shows_whole_plate(tab, width, height)
  tap_dots(tab, [(4, 4), (12, 12)])
  tab.tap("Copy the link")
  expect tab.copied() is some(link) and link.ends_with("?plate=laid-ZWVtZW1tZW16CmVlcCBtbXAKCgo")
  expect shows_whole_plate(tab, width, height)
}
