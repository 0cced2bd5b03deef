// What a player sees once they've won, and their outline has been erased.
import icons { Icon }
import ./grid
import ./outline { Outline }
import ./paths
import ./puzzle { Puzzle }
import ./wording

// The ways to look at a phantom.
pub table Viewing | label: Str | caption: Str {
  alone           | "Alone"    | "Nothing is drawn there. Any edge that you see between the clues is your own."
  rays            | "In rays"  | "It’s the same blank paper, with more lines that stop short. Does it look brighter?"
  scrambled       | "Broken"   | "It’s the same ink, with each piece turned a little. The shape is gone."
}

const ray_count = 120

// Fine lines that turn slowly behind the shape, and stop at its edge.
pub view Rays(outline: Outline) {
  corners = outline.corners()
  x = F64(corners.sum(corner => Int(corner.x))) / F64(corners.size)
  y = F64(corners.sum(corner => Int(corner.y))) / F64(corners.size)

  <clipPath id="outside">
    <path clip-rule="evenodd" d="M-99-99H99V99H-99Z{paths.of_band(outline.band)}"/>
  </clipPath>
  <g class="rays" clip-path="url(#outside)">
    <g transform="translate({x} {y})">
      <path d={paths.of_rays(ray_count, F64(2 * grid.size))}/>
    </g>
  </g>
}

pub view Found(
  puzzle: Puzzle,
  outline: Outline,
  edit viewing: Viewing,
  on.resume,
  children: view(),
) {
  <section class="found" aria-label="You found it">
    <p id="score" tabindex="-1" autofocus>
      <Icon name={if outline.corners().size <= puzzle.par() { icons.star } else { icons.check }}/>
      {wording.score(puzzle, outline)}
    </p>
    <div class="segmented" role="group" aria-label="Show the phantom">
      for choice in Viewing.all {
        <button aria-pressed={@viewing == choice} on.click={@viewing = choice}>
          {choice.label}
        </button>
      }
    </div>
    <p class="caption">{@viewing.caption}</p>
    children()
    <button class="ghost" on.click={on.resume()}>
      <Icon name={icons.pencil}/>"Back to my outline"
    </button>
  </section>
}
