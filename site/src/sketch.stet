// Draws a plate as its author sees it, with its decoys named and its flaws marked.
import ./cover { Cover }
import ./figure { Printed }
import ./fit
import ./grid { Point, Segment }
import ./inspection { Flaw }
import ./offer { Offer }
import ./outline { Outline }
import ./paths
import ./placement { Placement, Radius }
import ./puzzle { Ink }
import ./wording

pub view Sketch(placements: [Placement], shape: Outline) {
  live covered: Cover? = if shape.band.is_closed { Cover(shape) } else { none }

  for index, placed in placements key index {
    if ink_of(placed, @covered) is some(ink) {
      <Printed ink={ink}/>
    } else {
      <Trace placed={placed} class="uncut"/>
    }
  }
  for index, placed in placements key index {
    if placed is :decoy(center, radius, facing) {
      <DecoyTag center={center} radius={radius} facing={facing}/>
    }
  }
}

// It's just above or below the disc, whichever is farther from the bite, and stays on the paper.
view DecoyTag(center: Point, radius: Radius, facing: Segment) {
  side = if facing.from.y + facing.to.y < 2 * center.y { 1 } else { -1 }
  tenths = (10 * center.y + side * (radius + 4)).clamp(-7, 10 * grid.size + 7)

  <text class="decoy-tag" x={center.x} y={F64(tenths) / 10.0}>"decoy"</text>
}

// A clue can't be cut while the outline is open, or if it doesn't fit.
fn ink_of(placed: Placement, covered: Cover?) -> Ink? {
  (fit.cut(placed, try covered) catch _ { return none }).ink
}

// The whole of a disc's rim, or of a stripe's line.
pub view Trace(placed: Placement, ...path) {<path d={paths.of_placement(placed)} .../>}

// Marks whatever stands in the way of a link.
pub view RedMarks(offer: Offer) {
  match offer {
    :no_room(:at_border(corners)) => for index, corner in corners key index {
      <CornerMark
        corner={corner}
        class="at-border"
        aria-label="The corner at {wording.place(corner)} is on the border"
      />
    }
    :no_room(:cramped(edges)) => <EdgeMarks edges={edges}/>
    :flawed(flaw, _) => <FlawMarks flaw={flaw}/>
    :link(_) => {}
  }
}

view FlawMarks(flaw: Flaw) {
  match flaw {
    :still_open => {}
    :too_sharp(corners) => for index, corner in corners key index {
      <CornerMark
        corner={corner}
        class="too-sharp"
        aria-label="Too sharp at {wording.place(corner)}"
      />
    }
    :misplaced(clues) => for index, clue in clues key index {
      <Trace
        placed={clue.placed}
        class="misfit"
        role="img"
        aria-label="{wording.name(clue.placed)} doesn’t fit: {clue.misfit.reason}"
      />
    }
    :too_thin(discs) => for index, disc in discs key index {
      <Trace
        placed={disc}
        class="too-thin"
        role="img"
        aria-label="{wording.name(disc)} has a bite or ink that’s too thin to see"
      />
    }
    :unshown(edges) => <EdgeMarks edges={edges}/>
  }
}

view CornerMark(corner: Point, ...circle) {
  <circle cx={corner.x} cy={corner.y} r="0.65" role="img" .../>
}

view EdgeMarks(edges: [Segment]) {
  for index, edge in edges key index {
    <path
      class="unshown"
      d={paths.of_segments([edge])}
      role="img"
      aria-label="No clue shows the edge {wording.span(edge)}"
    />
  }
}
