// The printed part of a plate: its grid and its ink.
import ./grid
import ./paths
import ./puzzle { Ink }

// The paper reaches this many squares beyond the grid on each side.
pub const margin = 1
pub const paper_size = grid.size + 2 * margin
pub const view_box = "{-margin} {-margin} {paper_size} {paper_size}"

const dots = List.filled_by(grid.size + 1, y => "M0 {y}h0" + "m1 0h0".repeat(grid.size)).join("")

pub view Dots() { <path class="dots" d={dots}/> }

pub view Printed(ink: Ink) {
  match ink {
    :disc(disc) => <path class="disc" d={paths.of_disc(disc)}/>
    :stripe(stripe) => <path class="stripe" d={paths.of_segments(stripe.inked)}/>
  }
}
