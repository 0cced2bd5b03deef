// The printed part of a plate: its grid and its ink.
import ./grid
import ./paths
import ./puzzle { Ink }

// The paper reaches this many squares beyond the grid on each side.
pub const margin = 1
pub const paper_size = grid.size + 2 * margin
pub const view_box = "{-margin} {-margin} {paper_size} {paper_size}"

const dots = List.filled_by(grid.size + 1, y => "M0 {y}h0" + "m1 0h0".repeat(grid.size)).join("")

pub view Dots() { <path class="dots" d={dots}/> }

pub view Printed(ink: Ink) {
  match ink {
    :disc(disc) => <path class="disc" d={paths.of_disc(disc)}/>
    :stripe(stripe) => <path class="stripe" d={paths.of_segments(stripe.inked)}/>
  }
}

// A clue that can be turned on the spot, which breaks the illusion. Its index picks the angle.
pub view Scattered(ink: Ink, index: Int, is_turned: Bool, ...g) {
  (x, y, degrees) = match ink {
    :disc(disc) => (F64(disc.center.x), F64(disc.center.y), 70 + index * 47 % 90)
    :stripe(stripe) => {
      line = stripe.line
      (F64(line.from.x + line.to.x) / 2.0, F64(line.from.y + line.to.y) / 2.0, 14 + index * 11 % 23)
    }
  }

  <g
    class="clue"
    class.turned={is_turned}
    style.transform-origin="{x}px {y}px"
    style.--angle="{if index % 2 == 0 { degrees } else { -degrees }}deg"
    ...
  >
    <Printed ink={ink}/>
  </g>
}
