// What a player sees once they've won, and their outline has been erased.
import icons { Icon }
import ./outline { Outline }
import ./puzzle { Puzzle }
import ./wording

// The ways to look at a phantom.
pub table Viewing | label: Str | caption: Str {
  alone           | "Alone"    | "Nothing is drawn there, so any edge that you see is your own. If it’s faint, put it in rays."
  rays            | "In rays"  | "It’s the same blank paper, with more lines that stop short. Does it look brighter?"
  scrambled       | "Broken"   | "It’s the same ink, with each piece turned. The shape is gone."
}

pub view Found(
  puzzle: Puzzle,
  outline: Outline,
  edit viewing: Viewing,
  on.resume,
  children: view(),
) {
  <section class="found" aria-label="You found it">
    <p id="score" tabindex="-1" autofocus>
      <Icon name={if outline.corners().size <= puzzle.par() { icons.star } else { icons.check }}/>
      {wording.score(puzzle, outline)}
    </p>
    children()
    <div class="segmented" role="group" aria-label="Show the phantom">
      for choice in Viewing.all {
        <button aria-pressed={@viewing == choice} on.click={@viewing = choice}>
          {choice.label}
        </button>
      }
    </div>
    <p class="caption">{@viewing.caption}</p>
    <button class="ghost" on.click={on.resume()}>
      <Icon name={icons.pencil}/>"Back to my outline"
    </button>
  </section>
}
