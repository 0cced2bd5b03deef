// The screen on which someone hides a shape of their own, and gets a link to it.
import browser
import icons { Icon }
import widgets/toasts
import ./board { Board }
import ./clue_tools { ClueAids, ClueTools }
import ./desk { Desk, Status, Tools }
import ./figure { Dots }
import ./maker_history { KeepHistory, opening_editor }
import ./name_fields { NameFields }
import ./names { Names }
import ./offer { offer_for }
import ./progress
import ./sketch { RedMarks, Sketch }
import ./wording

pub view Maker() {
  var editor = opening_editor()

  live work = @editor.draft
  live offer = offer_for(@work, Names(progress.title(), progress.phantom()))
  live placements = @offer.placements()

  <KeepHistory editor={edit @editor}/>
  <Desk editor={edit @editor} slot={:maker} commands={desk.outline_commands + desk.clue_commands}>
    <header>
      <title>"Make a plate · The Shape That Isn’t There"</title>
      <p class="series">"Make a plate"</p>
      <h1>"Hide a shape"</h1>
      <p class="lesson">
        "Stretch any outline, and clues will gather around it. Then send it to a friend, who’ll see only the clues."
      </p>
    </header>
    <Board editor={edit @editor}>
      <Dots/>
      <Sketch placements={@placements} shape={@work.outline}/>
      <RedMarks offer={@offer}/>
      if @editor.mode is :arranging(clues) { <ClueAids clues={clues} cursor={@editor.cursor}/> }
    </Board>
    <section aria-label="Your plate">
      <Status editor={@editor} text={wording.maker_status(@offer, @work.outline.band.pins.size)}/>
      <ClueTools editor={edit @editor}/>
      <Tools editor={edit @editor}/>
      if @offer is not :flawed(:still_open | :too_sharp(_), _) {
        <button on.click={@editor.scatter_again()}>
          <Icon name={icons.shuffle}/>"Scatter again"
        </button>
      }
      <NameFields/>
      if @offer is :link(plate) {
        <div class="sending">
          <a class="button" href="?plate={plate.id}"><Icon name={icons.eye}/>"Try it yourself"</a>
          <button class="primary" on.click={copy_link(plate.id)}>
            <Icon name={icons.link}/>"Copy the link"
          </button>
        </div>
      }
    </section>
  </Desk>
}

action copy_link(id: Text) {
  skip if running

  if await Clipboard.write("{window.location.origin}{window.location.pathname}?plate={id}") {
    toasts.show("The link is copied.", kind: :success)
  } else {
    toasts.show("This browser wouldn’t copy it. Try the plate, and copy its address.", kind: :error)
  }
}
