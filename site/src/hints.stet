// Hints are pencilled in one at a time: first the decoys, and then the hidden shape's edges.
import icons { Icon }
import ./figure { Printed }
import ./grid { Segment }
import ./paths
import ./puzzle { Ink, Puzzle }

type Hint = decoy(Ink) | edge(Segment)

fn hints_for(puzzle: Puzzle) -> List<Hint> {
  decoys = puzzle.clues.filter(clue => clue.is_decoy()).map(clue => Hint.decoy(clue.ink))
  decoys + puzzle.hidden.edges().map(edge => Hint.edge(edge))
}

pub view Pencilled(puzzle: Puzzle, taken: Int) {
  for index, hint in hints_for(puzzle)[..taken] key index {
    match hint {
      :decoy(ink) => <g class="known-decoy"><Printed ink={ink}/></g>
      :edge(edge) => <path class="known-edge" d={paths.of_segments([edge])}/>
    }
  }
}

pub view HintButton(puzzle: Puzzle, edit taken: Int) {
  live hints = hints_for(puzzle)

  <div class="hinting">
    <button disabled={@taken == @hints.size} on.click={@taken = min(@taken + 1, @hints.size)}>
      <Icon name={icons.lightbulb}/>"Hint"
    </button>
    <p id="hint" class="muted" aria-live="polite">
      match @hints[..@taken].last() {
        none => ""
        some(:decoy(_)) => "A gray disc is a decoy."
        some(:edge(_)) => "A dotted line is an edge of the hidden shape."
      }
    </p>
  </div>
}
