// Scatters clues around any shape. This only proposes them, and Layout decides which may stay.
import random { Rng }
import ./boundary_proofs
import ./cover { Cover }
import ./fit
import ./grid { Point, Segment }
import ./layout { Layout, every_edge_is_shown }
import ./outline { Outline }
import ./placement { Placement, smallest_radius }
import ./puzzle { Puzzle }
import ./scatter_proofs { are_well_laid }
import ./stripe { Stripe }
import ./thinness { are_easy_to_see }
import ./thinness_proofs { is_squarely_placed }

const attempts = 12
const most_scattered_stripes = 4

// This is in tenths of a square. Only a disc that's placed by hand is larger.
const largest_scattered_radius = 18

// The same shape and seed always give the same puzzle. It's none if the shape is so cramped that
// some edge can't be given a clue.
pub fn around(hidden: Outline, seed: Int) -> Puzzle? {
  claim if result is some(made) { made.hidden == hidden }
  claim if result is some(made) { every_edge_is_shown(hidden, made.clues) }
  claim if result is some(made) { are_well_laid(made.clues, Cover(hidden)) }
  claim if result is some(made) { are_easy_to_see(made.clues, hidden) }

  var rng = random.new(seed)
  for attempt in 0..attempts {
    var layout = Layout(hidden)

    // Bare corners make a better puzzle, so they're only given up when they keep failing.
    notch_corners(edit layout, edit rng, if attempt < attempts / 2 { 0.45 } else { 0.0 })
    slice_edges(edit layout, edit rng)
    add_stripes(edit layout, edit rng)
    if not layout.shows_every_edge() { continue }
    add_decoys(edit layout, edit rng)
    made = layout.finish()
    proof scatter_proofs.well_laid_in_any_order(layout.clues, made.clues, layout.cover)
    return made
  }

  none
}

// The maker tidies each clue before it inspects a plate, so that's how each is tried here.
fn propose(edit layout: Layout, placed: Placement) -> Bool {
  proved require is_squarely_placed(placed, layout.hidden)
  claim stays_well_laid(old layout, layout)
  claim (old layout.clues).is_prefix_of(layout.clues)

  spec before = layout.clues
  if not layout.add(placed.tidied()) { return false }
  spec added = layout.clues[before.size]

  // This keeps the search short.
  prove added.placed == placed.tidied() and added.placed.tidied() == added.placed

  // So does this.
  prove fit.cut(added.placed, layout.cover) returns alone and alone == added
  proof scatter_proofs.one_more_is_well_laid(before, added, layout.cover)
  proof thinness_proofs.squarely_placed_is_not_thin(placed.tidied(), layout.hidden, layout.cover)
  true
}

spec fn stays_well_laid(before: Layout, after: Layout) -> Bool {
  after.hidden == before.hidden
    and after.cover == before.cover
    and (if are_well_laid(before.clues, before.cover) { are_well_laid(after.clues, after.cover) })
    and if are_easy_to_see(before.clues, before.hidden) {
      are_easy_to_see(after.clues, after.hidden)
    }
}

fn notch_corners(edit layout: Layout, edit rng: Rng, bare_chance: F64) {
  claim stays_well_laid(old layout, layout)

  corners = layout.hidden.corners()
  var is_bare = false
  for corner in corners {
    is_bare = not is_bare and rng.chance(bare_chance)
    if is_bare { continue }
    for radius in reverse smallest_radius..=largest_scattered_radius {
      // Each disc leaves room for one as large at the next corner.
      is_greedy = corners.any(other => other != corner and other.is_within(2 * radius + 3, corner))
      if not is_greedy and propose(edit layout, :disc(corner, radius)) { break }
    }
  }
}

fn slice_edges(edit layout: Layout, edit rng: Rng) {
  claim stays_well_laid(old layout, layout)

  corners = layout.hidden.corners()
  for edge in layout.hidden.edges() {
    steps = edge.steps()
    (center, radius) = (steps[steps.size / 2].from, rng.between(12, 15))
    proof boundary_proofs.steps_never_repeat(steps, edge)
    is_near_corner = corners.any(corner => corner.is_within(radius + 5, center))
    if not is_near_corner and rng.chance(0.5) { _ = propose(edit layout, :disc(center, radius)) }
  }
}

fn add_stripes(edit layout: Layout, edit rng: Rng) {
  claim stays_well_laid(old layout, layout)

  var lines = lines_across_grid(), added = List<Stripe>()
  rng.shuffle(edit lines)
  for line in lines {
    if added.size == most_scattered_stripes { return }
    stripe = Stripe.under(layout.cover, trimmed(line, layout.cover) else continue) catch _ {
      continue
    }

    if added.any(other => inks_touch(stripe, other)) { continue }
    if propose(edit layout, :stripe(stripe.line)) { added.push(stripe) }
  }
}

// Two stripes that touch would look like one with a bend in it.
fn inks_touch(a: Stripe, b: Stripe) -> Bool {
  a.inked.any(step => b.inked.any(other => step.meets(other)))
}

// Every row and column.
fn lines_across_grid() -> List<Segment> {
  List.filled_by(grid.size + 1, y => Segment(Point(0, y), Point(grid.size, y)))
    + List.filled_by(grid.size + 1, x => Segment(Point(x, 0), Point(x, grid.size)))
}

// Shortens a line so that it shows for two steps on each side of the shape.
fn trimmed(line: Segment, cover: Cover) -> Segment? {
  steps = line.steps()
  first = try steps.find_where(step => cover.contains_middle(step))
  last = try steps.find_last_where(step => cover.contains_middle(step))
  Segment(steps[max(first - 2, 0)].from, steps[min(last + 2, steps.size - 1)].to)
}

// Each decoy faces two of the nearest corners, so that it looks like one more.
fn add_decoys(edit layout: Layout, edit rng: Rng) {
  claim layout.hidden == old layout.hidden and (old layout.clues).is_prefix_of(layout.clues)
  claim stays_well_laid(old layout, layout)

  corners = layout.hidden.corners()
  var wanted = if corners.size < 7 { 2 } else { 3 }
  for _ in 0..200 {
    if wanted == 0 { return }
    center = Point(rng.between(1, grid.size - 1), rng.between(1, grid.size - 1))
    nearest = corners.sorted_by(corner => Segment(center, corner).length_squared())
    facing = Segment(nearest[0], nearest[rng.between(1, 2)])
    if not grid.is_clear_turn(facing.from, center, facing.to) { continue }
    if propose(edit layout, :decoy(center, rng.between(15, largest_scattered_radius), facing)) {
      wanted -= 1
    }
  }
}
