// The ways in which a page test begins.
import json
import test_tabs { BrowserTab, open_blank_tab, open_tab }
import ./gestures { enclose }
import ./helpers { closed, square, two_discs }
import ./outline { Outline }
import ./placement { Placement }
import ./spelling

// What an earlier visit left in the browser. Each win and outline goes with its plate's id.
pub data Saved {
  wins: List<(Text, Int)> = [],
  outlines: List<(Text, Text)> = [],
  maker_clues: Text? = none,
}

// This spells out the format, and doesn't ask progress.stet for it, so that a change there which
// would lose what people have saved is noticed. As in older versions, a part may be missing.
pub fn save(tab: BrowserTab, saved: Saved) {
  var parts = List<Text>()
  if not saved.wins.is_empty() {
    parts.push(`"fewest_corners":` + json.encode(Map.of(saved.wins, win => win)))
  }

  if not saved.outlines.is_empty() {
    parts.push(`"drafts":` + json.encode(Map.of(saved.outlines, outline => outline)))
  }

  if saved.maker_clues is some(words) { parts.push(`"maker_clues":` + json.encode(words)) }
  save_text(tab, "\{{parts.join(",")}}")
}

pub fn save_text(tab: BrowserTab, text: Str) { tab.store(:local, "shape-that-isnt-there", text) }

pub fn open_saved(address: Str, saved: Saved, browser: Str = "tab") -> BrowserTab {
  tab = open_blank_tab(browser: browser)
  save(tab, saved)
  tab.visit(address)
  tab
}

pub fn open_phone(address: Str, width: Int, height: Int) -> BrowserTab {
  tab = open_blank_tab()
  tab.add_touch_screen()
  tab.visit(address)
  tab.resize(width, height)
  tab
}

pub fn open_maker() -> BrowserTab { open_tab("/?show=maker") }

// The shape is drawn with the mouse, so its clues are scattered, and each pin is a step to undo.
pub fn open_maker_with(pins: [(Int, Int)]) -> BrowserTab {
  tab = open_maker()
  enclose(tab, pins)
  tab
}

// The maker, with clues that were edited on an earlier visit, so there's nothing to undo.
pub fn open_edited(shape: Outline, placements: [Placement], browser: Str = "tab") -> BrowserTab {
  saved = Saved {
    outlines: [("maker", spelling.spell(shape))],
    maker_clues: spelling.spell_clues(placements),
  }

  open_saved("/?show=maker", saved, browser: browser)
}

pub fn open_square_with(placements: [Placement], browser: Str = "tab") -> BrowserTab {
  open_edited(closed(square), placements, browser: browser)
}

pub fn open_two_disc_square() -> BrowserTab { open_square_with(two_discs()) }
