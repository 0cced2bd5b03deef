// The twelve numbered plates. The first eight each bring in one new idea.
import ./grid { Point, Segment }
import ./layout { Layout }
import ./outline { Outline }
import ./puzzle { Puzzle }

type Pair = (Int, Int)

// `phantom` is the shape's name, which is kept back until it has been found. A decoy is its center,
// and then the two points that its bite faces.
pub type Plate {
  pub readonly title: Text,
  pub readonly phantom: Text,
  pub readonly lesson: Text,
  pub readonly afterword: Text,
  corners: List<Pair>,
  radius: Int = 15,
  discs: List<Pair> = [],
  stripes: List<(Pair, Pair)> = [],
  decoys: List<(Pair, Pair, Pair)> = [],
}

pub fn Plate.puzzle(self) -> Puzzle { @lay_out().finish() }

fn Plate.lay_out(self) -> Layout {
  var layout = Layout(Outline.around(@corners.map(point)) else panic("{@title} is tangled"))
  for center in @discs {
    if not layout.add(:disc(point(center), @radius)) { panic("a disc doesn't fit in {@title}") }
  }

  for (from, to) in @stripes {
    line = Segment(point(from), point(to))
    if not layout.add(:stripe(line)) { panic("a stripe doesn't fit in {@title}") }
  }

  for (center, first, second) in @decoys {
    facing = Segment(point(first), point(second))
    if not layout.add(:decoy(point(center), @radius, facing)) {
      panic("a decoy doesn't fit in {@title}")
    }
  }

  layout
}

fn point(pair: Pair) -> Point { Point(pair.0, pair.1) }

pub const all: List<Plate> = [
  Plate {
    title: "Three bites",
    phantom: "Kanizsa’s triangle",
    lesson: "You can already see it, though nobody drew it. Stretch an outline that covers everything that’s missing, and none of the ink.",
    afterword: "Gaetano Kanizsa published this figure in 1955. To most people, the triangle looks brighter than the paper around it.",
    corners: [(8, 2), (14, 11), (2, 11)],
    radius: 20,
    discs: [(8, 2), (14, 11), (2, 11)],
    stripes: [((2, 5), (14, 5)), ((14, 5), (8, 14)), ((8, 14), (2, 5))],
  },
  Plate {
    title: "The bare corner",
    phantom: "A tilted square",
    lesson: "Not every corner has a disc. Follow the edges of the bites, and see where they would meet.",
    afterword: "Your eye would sooner believe in one square lying on whole discs than in three discs that happen to be bitten alike.",
    corners: [(6, 2), (14, 6), (10, 14), (2, 10)],
    radius: 23,
    discs: [(6, 2), (14, 6), (2, 10)],
    stripes: [((4, 12), (14, 12))],
  },
  Plate {
    title: "Where the lines stop",
    phantom: "A house",
    lesson: "A stripe stops on the very dot where the shape begins. Two such dots give you an edge.",
    afterword: "When several lines stop in a row, it’s seldom by chance. So your eye supplies something for them to stop at.",
    corners: [(8, 2), (13, 7), (13, 14), (3, 14), (3, 7)],
    radius: 21,
    discs: [(8, 2), (3, 14)],
    stripes: [((1, 6), (15, 6)), ((1, 8), (15, 8)), ((1, 10), (15, 10)), ((11, 16), (11, 2))],
  },
  Plate {
    title: "Two liars",
    phantom: "A kite",
    lesson: "Two of these discs are decoys, and needn’t be explained. A real bite’s edges lead to other bites that point back.",
    afterword: "The decoys have gone, since nothing lined up with them. The eye joins edges that continue each other.",
    corners: [(6, 2), (14, 2), (14, 10), (2, 14)],
    radius: 17,
    discs: [(6, 2), (14, 2), (14, 10), (2, 14)],
    stripes: [((2, 6), (10, 14))],
    decoys: [((2, 2), (6, 2), (2, 14)), ((13, 14), (2, 14), (14, 10))],
  },
  Plate {
    title: "Turning inward",
    phantom: "An arrow",
    lesson: "When more than half of a disc is gone, the outline turns inward there.",
    afterword: "Even a quarter of a disc can look like a whole one that’s mostly hidden. That’s called amodal completion.",
    corners: [(2, 6), (9, 6), (9, 2), (15, 8), (9, 14), (9, 10), (2, 10)],
    radius: 16,
    discs: [(2, 6), (9, 2), (15, 8), (9, 10), (9, 14)],
    stripes: [((5, 4), (5, 12)), ((7, 4), (7, 12)), ((12, 3), (12, 13))],
    decoys: [((2, 14), (2, 6), (9, 14))],
  },
  Plate {
    title: "Only slices",
    phantom: "A cut gem",
    lesson: "No disc sits on a corner here. Each slice is a piece of a longer line.",
    afterword: "With no clue at the corners, many people see them as rounded. Put it in rays to sharpen them.",
    corners: [(5, 3), (11, 3), (15, 7), (8, 14), (1, 7)],
    radius: 20,
    discs: [(8, 3), (14, 5), (2, 5), (12, 11), (4, 11)],
  },
  Plate {
    title: "Rain",
    phantom: "A heart",
    lesson: "There are no discs at all. Many outlines pass through the ends of these stripes, so find the one that turns least often.",
    afterword: "None of these lines runs along the edge that you see. They only end on it.",
    corners: [(8, 6), (11, 3), (15, 7), (8, 14), (1, 7), (5, 3)],
    stripes: List.filled_by(13, i => ((i + 2, 1), (i + 2, 16))),
  },
  Plate {
    title: "Untouched",
    phantom: "A volcano",
    lesson: "A whole disc is a clue too: nothing lies over it. There’s more than one way round.",
    afterword: "Nothing says how deep the crater goes, so someone else may see a different mountain.",
    corners: [(1, 13), (4, 4), (6, 4), (8, 8), (10, 4), (12, 4), (15, 13)],
    discs: [(1, 13), (4, 4), (8, 3), (12, 4), (15, 13), (8, 13)],
    stripes: [((0, 10), (16, 10))],
  },
  Plate {
    title: "Switchback",
    phantom: "A lightning bolt",
    lesson: "Three corners are bare, and two discs are lying.",
    afterword: "The more of an edge that’s backed by ink, the sharper the rest of it looks.",
    corners: [(7, 1), (12, 1), (9, 7), (13, 7), (5, 15), (7, 9), (3, 9)],
    radius: 16,
    discs: [(7, 1), (13, 7), (5, 15), (3, 9)],
    stripes: [((14, 3), (4, 3)), ((3, 5), (13, 5)), ((3, 12), (10, 12))],
    decoys: [((2, 2), (7, 1), (3, 9)), ((13, 13), (13, 7), (5, 15))],
  },
  Plate {
    title: "In the undergrowth",
    phantom: "A fox",
    lesson: "Notches, slices and stripes, all at once. Start from whatever you’re sure of.",
    afterword: "It isn’t only people who see these. Cats, owls and even bees respond to shapes that aren’t there.",
    corners: [(3, 2), (6, 5), (10, 5), (13, 2), (15, 8), (8, 15), (1, 8)],
    radius: 16,
    discs: [(3, 2), (8, 5), (13, 2), (1, 8), (8, 15)],
    stripes: [((5, 14), (5, 1)), ((11, 14), (11, 1)), ((16, 10), (1, 10))],
    decoys: [((14, 14), (8, 15), (15, 8)), ((2, 13), (8, 15), (1, 8)), ((8, 1), (3, 2), (8, 5))],
  },
  Plate {
    title: "Night sky",
    phantom: "A star",
    lesson: "The points are easy. It’s the corners between them that take care.",
    afterword: "In 1984, cells were found in monkeys’ visual cortex that fire for an illusory edge much as they do for a real one.",
    corners: [
      (8, 1), (10, 5), (15, 5), (11, 9), (13, 15), (8, 11), (3, 15), (5, 9), (1, 5), (6, 5),
    ],
    radius: 16,
    discs: [(8, 1), (15, 5), (13, 15), (8, 11), (3, 15), (1, 5)],
    stripes: [((1, 8), (15, 8)), ((5, 3), (11, 3))],
    decoys: [((15, 11), (15, 5), (8, 11)), ((3, 1), (8, 1), (1, 5))],
  },
  Plate {
    title: "Folded paper",
    phantom: "A swan",
    lesson: "Eleven corners, and nothing is symmetrical. Five of the corners are bare.",
    afterword: "That’s the last of the plates that were laid out by hand, and not one of their shapes was ever drawn.",
    corners: [
      (1, 5), (4, 2), (6, 4), (6, 9), (12, 3), (12, 9), (15, 9), (10, 14), (5, 14), (2, 11), (4, 5),
    ],
    discs: [(1, 5), (4, 2), (6, 9), (12, 3), (15, 9), (2, 11), (7, 14), (12, 12)],
    stripes: [((9, 4), (9, 16)), ((10, 3), (10, 16))],
    decoys: [((8, 1), (12, 3), (6, 9)), ((15, 15), (15, 9), (12, 12))],
  },
]
