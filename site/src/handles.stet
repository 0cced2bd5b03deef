// Which clue a press takes hold of, and what dragging does to it. The result may not fit.
import ./grid { Point, Segment }
import ./placement { Placement }

// A stripe's two dots are its ends, and a decoy's are those that it faces.
pub type Part = whole | first_dot | second_dot

pub data Handle { placed: Placement, part: Part, at: Point }

// A press goes to the nearest dot, which can be this many tenths of a square from the ink.
const reach = 8

// There's one for each clue that's at a dot, with the nearest first.
pub fn handles_at(at: Point, placements: [Placement], selected: Placement?) -> List<Handle> {
  placements
    .filter_map(placed => part_at(at, placed, placed == selected)
      .map(part => Handle { placed, part, at }))
    .sorted_by(handle => handle.distance())
}

// A decoy's dots show only while it's selected, and are often under other clues.
fn part_at(at: Point, placed: Placement, is_selected: Bool) -> Part? {
  match placed {
    :decoy(_, _, facing) if is_selected and at == facing.from => :first_dot
    :decoy(_, _, facing) if is_selected and at == facing.to => :second_dot
    :disc(center, radius) | :decoy(center, radius, _) if at.is_within(radius + reach, center) =>
      :whole
    :stripe(line) if at == line.from => :first_dot
    :stripe(line) if at == line.to => :second_dot
    :stripe(line) if line.comes_within(reach, at) => :whole
    else => none
  }
}

// One stripe's end comes before the middle of another that passes through it.
fn Handle.distance(self) -> F64 {
  if @part != :whole { return -1.0 }
  match @placed {
    :disc(center, radius) | :decoy(center, radius, _) =>
      F64(Segment(center, @at).length_squared()).sqrt() - F64(radius) / 10.0
    :stripe(line) => line.distance_to(@at)
  }
}

// A decoy that's moved goes on facing the same dots.
pub fn Handle.pulled(self, to: Point) -> Placement {
  match @placed {
    :disc(center, radius) => :disc(@carry(Segment(center, center), to).from, radius)
    :decoy(center, radius, facing) if @part == :whole =>
      :decoy(@carry(Segment(center, center), to).from, radius, facing)
    :decoy(center, radius, facing) => :decoy(center, radius, @carry(facing, to))
    :stripe(line) => :stripe(@carry(line, to))
  }
}

// Moves the dot that's held. Or else it moves both, and stops where either would leave the grid.
fn Handle.carry(self, dots: Segment, to: Point) -> Segment {
  (a, b) = (dots.from, dots.to)
  match @part {
    :first_dot => Segment(to, b)
    :second_dot => Segment(a, to)
    :whole => {
      dx = (to.x - @at.x).clamp(-min(a.x, b.x), grid.size - max(a.x, b.x))
      dy = (to.y - @at.y).clamp(-min(a.y, b.y), grid.size - max(a.y, b.y))
      Segment(Point(a.x + dx, a.y + dy), Point(b.x + dx, b.y + dy))
    }
  }
}

// A clue's center, if it has one, and its two dots, if it has those.
pub fn dots_of(placed: Placement) -> List<Point> {
  match placed {
    :disc(center, _) => [center]
    :decoy(center, _, facing) => [center, facing.from, facing.to]
    :stripe(line) => [line.from, line.to]
  }
}
