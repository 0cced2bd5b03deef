import random
import test_tabs { css, open_tab, wait }
import ./challenge { find, laid_id }
import ./gestures { drag, enclose, pin }
import ./helpers { closed, decoy_at, disc_at, line, square, stripe_at, two_discs }
import ./layout { Layout }
import ./openings { open_edited }
import ./outline { Band }
import ./readings { band, link_on, offered_link }

fn two_disc_design(more: [Placement] = [], title: Str = "", phantom: Str = "") -> Design {
  Design { shape: closed(square), placements: two_discs() + more, names: Names(title, phantom) }
}

test "a design reads back from its code, and from no code that's cut short" (
  band: Band,
  placements: List<Placement>,
  title: Text,
  phantom: Text,
) {
  chosen = Design {
    shape: Outline.of(band) else closed(square),
    placements,
    names: Names(title, phantom),
  }

  code = chosen.code()
  expect Design.from_code(code) == chosen
  for size in 0..code.size { expect Design.from_code(code[..size]) is none }
}

fn opens(text: [u8]) -> Bool { find("laid-{codec.base64_url(text)}") is not none }

test "a link opens nothing if its plate isn't sound, or its names or lines are damaged" {
  expect opens("eememmemz\neep mmp\n\n\n")
  expect not opens("eememmem\neep mmp\n\n\n")  // It's open.
  expect not opens("cioiokz\ncip oii\n\n\n") and opens("dioiokz\ndip oii\n\n\n")  // It's too sharp.
  expect not opens("eememmemz\neep mmp iip\n\n\n")  // A disc is hidden.
  expect not opens("eememmemz\neep mmp hep\n\n\n")  // Two are too near.
  expect not opens("eememmemz\neep mmp ocpeeef\n\n\n")  // A decoy's bite is narrow.
  expect not opens("eememmemz\neep\n\n\n")  // Two edges aren't shown.
  expect not opens("eememmemz\neep mmp\n{"a".repeat(41)}\n\n")
  expect not opens("eememmemz\neep mmp\n\n a\n")
  expect not opens("eememmemz\neep mmp\n\n\n\n")
  expect not opens(concat(["eememmemz\neep mmp\n", [0xff], "\n\n"]))
}

test "a link with a sixth decoy, or a thirty-first stripe, opens nothing" {
  decoys = helpers.decoys_above_square()
  expect find(laid_id(two_disc_design(more: decoys[..5]))) is not none
  expect find(laid_id(two_disc_design(more: decoys))) is none
  stripes = helpers.stripes_across_square()
  expect find(laid_id(Design { ..two_disc_design(), placements: stripes[..30] })) is not none
  expect find(laid_id(Design { ..two_disc_design(), placements: stripes[..31] })) is none
}

test "a plate that was laid out has par, hints and saved progress, and other outlines win it"
    with test_tabs {
  tab = open_tab("/?plate={laid_id(two_disc_design(more: [decoy_at(14, 2, line(4, 4, 12, 12))]))}")
  expect tab.texts(css("h1")) == ["Someone hid this"]
  expect tab.texts(css(".tally dd:not(.pips)"))
    == ["0 of 5 allowed", "Par is 4", "0 of 3 explained", "1 is a decoy"]

  // The decoy comes first, in reading order, and is drawn as the others are.
  expect tab.name_of(css(":nth-child(1 of .mark)")).starts_with("Disc at (14, 2), bitten")
  expect tab.count(css(".clue > .disc")) == 3 and tab.count(css("#board [class*='decoy']")) == 0
  tab.click("Hint")
  expect tab.count(css(".known-decoy [d*='L14 2L']")) == 1
  pin(tab, [(4, 4), (12, 4)])
  tab.reload()
  expect band(tab) == "M4 4L12 4"
  pin(tab, [(12, 12), (8, 12), (4, 8), (4, 4)])
  wait(3s)
  expect tab.texts(css("h1")) == ["There it isn’t"]
  expect tab.has_text(css("#score"), "with 5 corners. It can be done with 4.")
}

const odd_title = "Für Zoë & 猫? #1 <b>100%"

test "the title shows letter for letter, and the phantom's name only after the win" with test_tabs {
  id = laid_id(two_disc_design(title: odd_title, phantom: "A window"))
  tab = open_tab("/?plate={id}")
  expect tab.texts(css("h1")) == [odd_title] and tab.title().starts_with(odd_title)
  expect not "{id} {tab.title()} {tab.screen()}".contains("window")
  enclose(tab, square)
  wait(3s)
  expect tab.texts(css("h1")) == ["A window"]
  for cut in 1..=10 {
    tab.visit("/?plate={id[..id.size - cut]}")
    expect tab.is_visible("This plate isn’t there either")
  }
}

test "the widest title fits a small phone" with test_tabs {
  tab = open_tab("/?plate={laid_id(two_disc_design(title: "W".repeat(40)))}")
  tab.resize(320, 640)
  expect tab.texts(css("h1")) == ["W".repeat(40)] and not tab.overflows_horizontally(css("html"))
}

// A comb with a pin on every dot, all the stripes and decoys that are allowed, and the longest
// names.
fn crowded_design() -> Design {
  var pins = List<(Int, Int)>()
  var clues: List<Placement> = [disc_at(14, 13, radius: 8)]
  var rng = random.new(1)
  for x in 1..15 by 2 {
    for y in reverse 1..=12 { pins.push((x, y)) }
    for y in 1..=12 { pins.push((x + 1, y)) }
    clues.extend([
      disc_at(x, 1, radius: 8),
      disc_at(x + 1, 12, radius: 8),
      decoy_at(x, 15, line(0, 0, 16, 0), radius: 8),
    ])
  }

  for x in reverse 1..15 { pins.push((x, 13)) }
  for _ in 0..1000 {
    clues.push(stripe_at(rng.below(17), rng.below(17), rng.below(17), rng.below(17)))
  }

  for y in 3..=10 { clues.push(stripe_at(0, y, 16, y)) }
  for x in 0..=8 by 2 {
    for y in 3..=4 {
      clues.extend([stripe_at(x, y, x + 5, y + 5), stripe_at(x, y + 5, x + 5, y)])
    }
  }

  var layout = Layout(closed(pins))
  for placed in clues { _ = layout.add(placed) }
  longest = "👩🏽‍❤️‍💋‍👨🏿".repeat(40)
  Design {
    shape: layout.hidden,
    placements: layout.clues.map(clue => clue.placed),
    names: Names(longest, longest),
  }
}

test "a plate at every limit is offered, and its link opens" with test_tabs {
  set_time_limit(120s)
  chosen = crowded_design()
  tab = open_edited(chosen.shape, chosen.placements)
  for field in ["Title", "Phantom’s name"] { tab.paste(field, chosen.names.title) }
  tab.click("Select")
  drag(tab, (9, 15), (11, 15))
  link = offered_link(tab)
  tab.click("Larger")
  expect link_on(tab) != link
  pin(tab, [(1, 15)])
  tab.click("All this size")
  expect link_on(tab) == link
  tab.click("Try it yourself")
  tab.reload()
  expect tab.address().size < 8000 and tab.texts(css("h1")) == [chosen.names.title]
  expect tab.count(css(".stripe")) == 30 and tab.is_visible("5 are decoys")
  expect tab.count(css(".disc[d*='L11 15L']")) == 1
}
