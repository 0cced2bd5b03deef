// A plate is rebuilt from its address, and people have sent those addresses to each other and saved
// outlines under them. So these tests hold each kind to the clues that it has always given. If one
// fails, old links have changed: don't paste in the new answer, but give new plates a new address.
import codec
import random
import sha256
import test_tabs { css, open_tab }
import ./grid { Point }
import ./helpers { any_shape }
import ./paths
import ./puzzle { Clue }

fn places(points: [Point]) -> Text { points.map(point => "{point.x},{point.y}").join(" ") }

fn clue_line(clue: Clue) -> Text {
  kind = if clue.is_decoy() { "decoy" } else { "real" }
  match clue.ink {
    :disc(disc) => "{kind} {places([disc.center])} r{disc.radius} {paths.of_segments(disc.bite)}"
    :stripe(stripe) =>
      "{kind} {places([stripe.line.from, stripe.line.to])} broken at {places(stripe.breaks())}"
  }
}

// All that decides how a plate looks and what wins it, and not how that's stored.
fn contents(id: Str) -> List<Text> {
  found = find(id) else return ["no plate"]
  made = found.puzzle
  ["{places(made.hidden.band.pins)} within {made.allowance}"] + made.clues.map(clue_line)
}

fn fingerprint(ids: [Text]) -> Text {
  codec.hex(sha256.sha256(ids.flat_map(id => contents(id)).join("\n"))[..8])
}

fn days(first: Str, count: Int, apart: Int) -> List<Text> {
  start = time.Date.parse(first) else panic("that isn't a date")
  List.filled_by(count, index => "{start.plus_days(index * apart) else panic("that's too late")}")
}

test "a daily address gives the clues that it always has" {
  expect contents("2027-01-08") == [
    "14,11 10,15 1,9 3,5 9,2 14,7 within 7",
    "real 11,4 r15 M9 2L10 3L11 4L12 5L13 6",
    "real 3,5 r18 M2 7L3 5L5 4",
    "real 14,7 r18 M12 5L13 6L14 7L14 8L14 9",
    "real 1,9 r16 M4 11L1 9L2 7",
    "decoy 14,14 r15 M14 12L14 13L14 14L10 15",
    "decoy 2,15 r15 M4 15L3 15L2 15L1 9",
    "real 10,15 r16 M12 13L11 14L10 15L7 13",
    "real 7,1 7,15 broken at 7,3 7,13",
    "real 2,11 16,11 broken at 4,11 14,11",
  ]

  expect fingerprint(days("2027-01-01", 31, 1)) == "17638cdf88e75db2"
  expect fingerprint(days("2027-02-01", 30, 37)) == "7737dd0c9b37837c"
  expect fingerprint(["2028-02-29", "1999-12-31", "0001-01-01", "9999-12-31"]) == "19e98c7036cfd002"
}

test "an endless address gives the clues that it always has" {
  expect contents("wild-1") == [
    "7,12 3,6 7,4 15,8 within 5",
    "decoy 9,1 r16 M7 4L9 1L15 8",
    "real 3,6 r18 M5 9L3 6L5 5",
    "real 15,8 r16 M13 7L15 8L13 9",
    "real 5,9 r15 M7 12L5 9L3 6",
    "real 11,10 r14 M13 9L11 10L9 11",
    "decoy 13,14 r16 M14 11L13 14L10 13",
    "real 7,2 7,14 broken at 7,4 7,12",
    "real 9,3 9,13 broken at 9,5 9,11",
    "real 13,5 13,11 broken at 13,7 13,9",
  ]

  expect fingerprint(List.filled_by(30, index => "wild-{index + 1}")) == "c017a8186308520a"
  expect fingerprint(["wild-1000", "wild-4294967297", "wild-9223372036854775807"])
    == "2dba51b231f36bf0"
}

test "a homemade address gives the clues that it always has" {
  expect contents("gift-2-icnhnododhz") == [
    "8,2 13,7 13,14 3,14 3,7 within 6",
    "decoy 15,1 r15 M8 2L15 1L14 4",
    "real 3,7 r18 M3 9L3 8L3 7L4 6L5 5",
    "real 13,7 r18 M11 5L12 6L13 7L13 8L13 9",
    "decoy 1,11 r16 M3 14L1 11L8 2",
    "real 13,14 r18 M13 12L13 13L13 14L12 14L11 14",
    "real 8,0 8,16 broken at 8,2 8,14",
    "real 9,1 9,16 broken at 9,3 9,14",
    "real 6,2 6,16 broken at 6,4 6,14",
    "real 10,2 10,16 broken at 10,4 10,14",
  ]
}

test "a homemade address with hairline bites gives the clues that it always has" {
  expect contents("gift-1-bchhonz") == [
    "1,2 7,7 14,13 within 4",
    "real 1,2 r16 M14 13L1 2L7 7",
    "decoy 8,2 r16 M6 2L7 2L8 2L7 7",
    "decoy 10,5 r17 M7 7L10 5L11 7",
    "real 14,13 r18 M7 7L14 13L1 2",
  ]
}

test "an address that holds its clues gives the plate that it always has" {
  id = "laid-ZWVtZW1tZW16Cm9jcGVlbW0gZWVwIGNpb2kgbW16CkbDvHIgWm_DqwpBIHdpbmRvdwo"
  expect find(id) is some(found) and (found.title, found.phantom) == ("Für Zoë", "A window")
  expect contents(id) == [
    "4,4 12,4 12,12 4,12 within 5",
    "decoy 14,2 r15 M9 3L14 2L13 7",
    "real 4,4 r15 M4 6L4 5L4 4L5 4L6 4",
    "real 12,12 r25 M12 9L12 10L12 11L12 12L11 12L10 12L9 12",
    "real 2,8 14,8 broken at 4,8 12,8",
  ]
}

fn gifts_fingerprint(word: Str) -> Text {
  fingerprint([0, 1, 2, 3, 77, Int.max_value()].map(seed => "gift-{seed}-{word}"))
}

test gifts_fingerprint {
  "icolclz"                 => "fa54dc8f73f88153"  // A triangle.
  "hhjhhjz"                 => "e2dd589e1cc706ce"  // A tiny one.
  "cciciiciz"               => "dc8d2440dfe8f254"  // A square.
  "ccicocoocoz"             => "76a380ffe9a766db"  // One with a spare pin.
  "cgjgjcpijojkckz"         => "3c512f8ceff03f8c"  // An arrow.
  "bfecgegjmdmjpjkofoclefz" => "8cf7515348901b1b"  // A swan.
  "cioiokz"                 => "4908d3bba160e56d"  // A hairline spike.
  "bcphehpiboz"             => "eca0e5e981b7c5da"  // A hairline notch.
}

test "the twelve plates have the clues that they always have" {
  expect fingerprint(List.filled_by(12, index => "{index + 1}")) == "18297d82d21f7500"
}

test "homemade addresses for shapes of all sorts give the clues that they always have" {
  set_time_limit(120s)
  var rng = random.new(1)
  ids = List.filled_by(300, seed => gift_id(any_shape(edit rng), seed))
  expect fingerprint(ids) == "90cff03860697428"
}

test "no two of these days have the same plate, though they share a day, a month or a year" {
  dates = ["2027-01-08", "2027-01-12", "2027-02-08", "2027-08-01", "2028-01-08"]
  expect Set.of(dates.map(date => contents(date))).size == dates.size
}

// The tests above run as native code, and the page as JavaScript.
test "the page draws the same clues for an address" with test_tabs {
  id = each("2027-01-08", "wild-1", "wild-9223372036854775807", "gift-2-icnhnododhz")
  clues = (find(id) else panic("there's no such plate")).puzzle.clues
  tab = open_tab("/?plate={id}")
  expect tab.count(css(".disc, .stripe")) == clues.size
  for clue in clues {
    drawn = match clue.ink {
      :disc(disc) => ".disc[d='{paths.of_disc(disc)}']"
      :stripe(stripe) => ".stripe[d='{paths.of_segments(stripe.inked)}']"
    }

    expect tab.count(css(drawn)) == 1
  }
}
