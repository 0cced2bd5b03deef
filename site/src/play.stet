// The screen on which a puzzle is played.
import icons { Icon }
import ./board { Board }
import ./challenge { Challenge }
import ./desk { Desk, Status, Tools }
import ./editor { Editor }
import ./figure { Dots, Scattered }
import ./hints { HintButton, Pencilled }
import ./marks { Overlay, Underlay }
import ./outline { Outline }
import ./phantom { Found, Viewing }
import ./progress
import ./puzzle { judge }
import ./rays { Rays }
import ./tally { Tally }
import ./wording

// A winning outline stays for a moment with its marks, and is then erased.
type Phase = drawing | marked | erased

const time_to_read_marks = 1400ms

pub view Play(challenge: Challenge) {
  var editor = Editor(progress.draft_in(:plate(challenge.id)))
  var phase = Phase.drawing
  var viewing = Viewing.alone
  var hints_taken = 0

  live puzzle = challenge.puzzle

  // The marks follow a pin while it's being dragged, but only letting go can win.
  live shown = Outline.of(@editor.preview()) else @editor.draft.outline
  live judgment = judge(@shown, @puzzle.clues, @puzzle.allowance)
  live score = @puzzle.score(@editor.draft.outline)

  // Another tab can undo a win, and `notice_win` only hears of that after the screen is drawn.
  live is_erased = @phase == :erased and @score is not none

  task notice_win {
    restart on @score

    corners = @score else {
      @phase = :drawing
      return
    }

    progress.record_win(challenge.id, corners)
    @phase = :marked
    await sleep(time_to_read_marks)
    erase()
  }

  fn erase() {
    @editor.cancel()
    @viewing = :alone
    @phase = :erased
  }

  fn resume() {
    @phase = :drawing
    Window.focus("board")
  }

  <Desk
    editor={edit @editor}
    slot={:plate(challenge.id)}
    commands={desk.outline_commands}
    is_locked={@is_erased}
  >
    <Caption challenge={challenge} is_found={@is_erased}/>
    <Board editor={edit @editor} is_locked={@phase != :drawing} is_erased={@is_erased}>
      <g class="erasable">
        <Underlay clues={@puzzle.clues} verdicts={@judgment.verdicts} band={@shown.band}/>
        <Dots/>
      </g>
      if @is_erased and @viewing == :rays { <Rays outline={@shown} count={120} is_turning={true}/> }
      for index, clue in @puzzle.clues key index {
        <Scattered
          ink={clue.ink}
          index={index}
          is_turned={@is_erased and @viewing == :scrambled}
          class.erasable={@judgment.verdicts[index] == :contradicted}
        />
      }
      <g class="erasable">
        <Pencilled puzzle={@puzzle} taken={@hints_taken}/>
        <Overlay clues={@puzzle.clues} verdicts={@judgment.verdicts} band={@shown.band}/>
      </g>
    </Board>
    if @is_erased {
      <Found puzzle={@puzzle} outline={@shown} viewing={edit @viewing} on.resume={resume()}>
        if challenge.next_id is some(id) {
          <a class="button primary" href="?plate={id}">
            "Next plate" <Icon name={icons.arrow_right}/>
          </a>
        }
      </Found>
    } else {
      <section aria-label="Your outline">
        <Status
          editor={@editor}
          text={wording.play_status(@puzzle, @judgment, @shown.band.pins.size)}
        />
        <Tools editor={edit @editor}/>
        <Tally puzzle={@puzzle} judgment={@judgment}/>
        if @score is not none and @phase == :drawing {
          <button class="primary" on.click={erase()}>
            <Icon name={icons.eye}/>"Erase the outline"
          </button>
        } else {
          <HintButton puzzle={@puzzle} taken={edit @hints_taken}/>
        }
      </section>
    }
  </Desk>
}

view Caption(challenge: Challenge, is_found: Bool) {
  <header>
    <title>"{challenge.title} · The Shape That Isn’t There"</title>
    <p class="series">{challenge.series}</p>
    if is_found {
      <h1 dir="auto">{challenge.phantom}</h1>
      <p class="lesson">{challenge.afterword}</p>
    } else {
      <h1 dir="auto">{challenge.title}</h1>
      <p class="lesson">{challenge.lesson}</p>
    }
  </header>
}
