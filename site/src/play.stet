// The screen on which a puzzle is played.
import ./board { Board }
import ./desk { Desk, Status, Tools }
import ./editor { Editor }
import ./figure { Dots, Printed }
import ./marks { Overlay, Underlay }
import ./outline { Outline }
import ./plates { Plate }
import ./puzzle { judge }
import ./tally { Tally }
import ./wording

pub view Play(plate: Plate) {
  var editor = Editor(Outline())

  live puzzle = plate.puzzle()

  // The marks follow a pin while it's being dragged.
  live shown = Outline.of(@editor.preview()) else @editor.outline
  live judgment = judge(@shown, @puzzle.clues, @puzzle.allowance)

  <Desk editor={edit @editor}>
    <header>
      <h1>{plate.title}</h1>
      <p class="lesson">{plate.lesson}</p>
    </header>
    <Board editor={edit @editor}>
      <Underlay clues={@puzzle.clues} verdicts={@judgment.verdicts} band={@shown.band}/>
      <Dots/>
      for index, clue in @puzzle.clues key index { <g class="clue"><Printed ink={clue.ink}/></g> }
      <Overlay clues={@puzzle.clues} verdicts={@judgment.verdicts} band={@shown.band}/>
    </Board>
    <section aria-label="Your outline">
      <Status editor={@editor} text={wording.status(@puzzle, @judgment, @shown.band.pins.size)}/>
      <Tools editor={edit @editor}/>
      <Tally puzzle={@puzzle} judgment={@judgment}/>
    </section>
  </Desk>
}
