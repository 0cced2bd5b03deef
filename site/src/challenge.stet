// Finds the puzzle that an address names, along with the words that go with it.
import time
import ./cover { Cover }
import ./design { Design }
import ./inspection { clues_of, is_sound }
import ./layout { every_edge_is_shown }
import ./names { Names }
import ./outline { Outline }
import ./plates
import ./puzzle { Puzzle }
import ./scatter
import ./spelling
import ./wild

// `title` and `lesson` show while it's played, and `phantom` and `afterword` once it's won.
pub data Challenge {
  id: Text,
  series: Text,
  title: Text,
  lesson: Text,
  phantom: Text,
  afterword: Text,
  puzzle: Puzzle,
  next_id: Text?,
}

// An id is a plate's number, a date, one such as "wild-7", or what `gift_id` or `laid_id` gives.
pub fn find(id: Str) -> Challenge? {
  // Only one of the twelve numbered plates may leave an edge to the player.
  claim if result is some(found) and id.parse_digits(10) is none {
    every_edge_is_shown(found.puzzle.hidden, found.puzzle.clues)
  }

  if time.Date.parse(id) is some(date) { return of_day(date) }
  if id.strip_prefix("wild-") is some(digits) { return in_the_wild(try digits.parse_digits(10)) }
  if id.strip_prefix("gift-") is some(code) { return from_gift_code(code) }
  if id.strip_prefix("laid-") is some(code) { return from_laid_code(code) }
  number = try id.parse_digits(10)
  if 1 <= number <= plates.all.size { numbered(number) } else { none }
}

pub fn numbered(number: Int) -> Challenge {
  plate = plates.all[number - 1]
  Challenge {
    id: "{number}",
    series: "Plate {number} of {plates.all.size}",
    title: plate.title,
    lesson: plate.lesson,
    phantom: plate.phantom,
    afterword: plate.afterword,
    puzzle: plate.puzzle(),
    next_id: if number < plates.all.size { "{number + 1}" } else { "wild-1" },
  }
}

fn of_day(date: time.Date) -> Challenge {
  seed = Int(date.year) * 10_000 + Int(date.month) * 100 + Int(date.day)
  made = wild.invent(seed, 6 + Int(date.day) % 4)
  Challenge {
    id: "{date}",
    series: "{date}",
    title: "Plate of the day",
    lesson: "Everyone gets these same clues on this date. Some of them are lying.",
    phantom: "A phantom {polygon_name(made.par())}",
    afterword: "There’s a new one at each midnight.",
    puzzle: made,
    next_id: none,
  }
}

fn in_the_wild(number: Int) -> Challenge? {
  if number < 1 { return none }
  made = wild.invent(number, 4 + (number - 1) % 6)
  Challenge {
    id: "wild-{number}",
    series: "Endless plates",
    title: "Sighting no. {number}",
    lesson: "This one was scattered by chance. Every edge has left a trace, but so have the decoys.",
    phantom: "A wild {polygon_name(made.par())}",
    afterword: "Each sighting has one corner more than the last, up to nine, and then they start small again.",
    puzzle: made,
    next_id: number.checked_add(1).map(next => "wild-{next}"),
  }
}

table polygon_name(corners: wild.CornerCount) -> Str {
  4 => "quadrilateral"
  5 => "pentagon"
  6 => "hexagon"
  7 => "heptagon"
  8 => "octagon"
  9 => "nonagon"
}

// The id holds the whole shape and the seed of its scatter, so a link to it needs no server.
pub fn gift_id(shape: Outline, seed: Int) -> Text { "gift-{seed}-{spelling.spell(shape)}" }

fn from_gift_code(code: Str) -> Challenge? {
  (digits, word) = code.cut('-')
  (seed, shape) = (try digits.parse_digits(10), try spelling.parse(try word))
  if not shape.band.is_closed { return none }
  homemade(gift_id(shape, seed), try scatter.around(shape, seed), Names {})
}

// This one holds every clue too, and leaves nothing to chance.
pub fn laid_id(chosen: Design) -> Text { "laid-{chosen.code()}" }

fn from_laid_code(code: Str) -> Challenge? {
  spec read_back = Design.from_code(code)
  claim (result is not none) == (read_back is some(it) and is_sound(it.shape, it.placements))
  claim if result is some(found) and read_back is some(it) {
    found.id == "laid-{code}" and is_as_designed(found, it)
  }

  chosen = try Design.from_code(code)
  made = try inspection.plate_of(chosen.shape, chosen.placements)
  homemade("laid-{code}", made, chosen.names)
}

fn homemade(id: Str, take made: Puzzle, given: Names) -> Challenge {
  Challenge {
    id,
    series: "From a friend",
    title: if given.title.is_empty() { "Someone hid this" } else { given.title },
    lesson: "Stretch an outline that covers everything that’s missing, and none of the ink. Decoys needn’t be explained.",
    phantom: if given.phantom.is_empty() { "There it isn’t" } else { given.phantom },
    afterword: "It was never on the paper at all. Choose Make, and hide one for them in return.",
    puzzle: made,
    next_id: none,
  }
}

// Whether a friend gets the author's shape, clues, decoys and names, and no other clues.
pub spec fn is_as_designed(found: Challenge, chosen: Design) -> Bool {
  found.puzzle.hidden == chosen.shape
    and is_permutation(found.puzzle.clues, clues_of(chosen.placements, Cover(chosen.shape)))
    and (chosen.names.title.is_empty() or found.title == chosen.names.title)
    and (chosen.names.phantom.is_empty() or found.phantom == chosen.names.phantom)
}

pub proof fn laid_link_opens_its_design(id: Str, chosen: Design) {
  require id == laid_id(chosen)
  claim if find(id) returns opened {
    (opened is not none) == is_sound(chosen.shape, chosen.placements)
      and if opened is some(found) { found.id == id and is_as_designed(found, chosen) }
  }

  design.design_reads_back(chosen)
  prove id.strip_prefix("laid-") == chosen.code() and time.Date.parse(id) is none
}

// That goes for a link that was made up or damaged, too.
pub proof fn only_sound_plates_open(id: Str) {
  claim if id.strip_prefix("laid-") is some(code) and find(id) is some(found) {
    Design.from_code(code) is some(chosen)
      and is_sound(chosen.shape, chosen.placements)
      and is_as_designed(found, chosen)
  }
}

pub proof fn gift_link_opens_its_scatter(id: Str, shape: Outline, seed: Int) {
  require id == gift_id(shape, seed) and shape.band.is_closed and seed >= 0
  claim if find(id) returns opened and opened is some(found) {
    found.id == id and found.puzzle == scatter.around(shape, seed)
  }

  claim if find(id) returns opened { (opened is none) == (scatter.around(shape, seed) is none) }

  prove id.starts_with("gift-") and time.Date.parse(id) is none

  // The seed has no dash, so the word comes back whole, and then so does the shape.
  cut_join("{seed}", '-', spelling.spell(shape))
  spelling.outline_reads_back(shape)
}
