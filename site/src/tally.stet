// The two counts that decide a puzzle: corners used, and clues explained.
import ./puzzle { Judgment, Puzzle }

pub view Tally(puzzle: Puzzle, judgment: Judgment) {
  decoys = puzzle.decoy_count()

  <dl class="tally">
    <div id="corners">
      <dt>"Corners"</dt>
      <dd><strong>"{judgment.corners}"</strong>" of {puzzle.allowance} allowed"</dd>
      <dd class="pips" aria-hidden="true">
        for index in 0..max(puzzle.allowance, judgment.corners) {
          <span
            class.used={index < judgment.corners}
            class.spare={index >= puzzle.par()}
            class.over={index >= puzzle.allowance}
          ></span>
        }
      </dd>
      <dd class="muted">"Par is {puzzle.par()}"</dd>
    </div>
    <div id="clues">
      <dt>"Clues"</dt>
      <dd><strong>"{judgment.count(:explained)}"</strong>" of {puzzle.clues.size} explained"</dd>
      <dd class="pips" aria-hidden="true">
        for index, verdict in judgment.verdicts key index { <span class={verdict.name}></span> }
      </dd>
      <dd class="muted">
        if decoys == 0 { "No decoys" } else { {decoys.with_noun("is a decoy", "are decoys")} }
      </dd>
    </div>
  </dl>
}
