// The screen on which someone hides a shape of their own, and gets a link to it.
import browser
import icons { Icon }
import widgets/toasts
import ./board { Board }
import ./clue_tools { ClueAids, ClueTools }
import ./desk { Desk, Status, Tools }
import ./draft { Draft }
import ./editor { Editor }
import ./figure { Dots }
import ./maker_history { KeepHistory, opening_editor }
import ./name_fields { NameFields }
import ./names { Names }
import ./offer { Offer, offer_for }
import ./progress
import ./puzzle { Puzzle }
import ./sketch { RedMarks, Sketch }
import ./wording

pub view Maker() {
  var editor = opening_editor()

  live work = @editor.draft
  live offer = offer_for(@work, Names(progress.title(), progress.phantom()))
  live placements = @offer.placements()

  <KeepHistory editor={edit @editor}/>
  <Desk editor={edit @editor} slot={:maker} commands={desk.outline_commands + desk.clue_commands}>
    <header>
      <title>"Make a plate · The Shape That Isn’t There"</title>
      <p class="series">"Make a plate"</p>
      <h1>"Hide a shape"</h1>
      <p class="lesson">
        "Stretch any outline, and clues will gather around it. Then send it to a friend, who’ll see only the clues."
      </p>
    </header>
    <Board editor={edit @editor}>
      <Dots/>
      <Sketch placements={@placements} shape={@work.outline}/>
      <RedMarks offer={@offer}/>
      if @editor.mode is :arranging(clues) { <ClueAids clues={clues} cursor={@editor.cursor}/> }
    </Board>
    <section aria-label="Your plate">
      <Status editor={@editor} text={status(@offer, @work.outline.band.pins.size)}/>
      <ClueTools editor={edit @editor}/>
      <Tools editor={edit @editor}/>
      if @offer is not :flawed(:still_open | :too_sharp(_), _) {
        <button on.click={@editor.scatter_again()}>
          <Icon name={icons.shuffle}/>"Scatter again"
        </button>
      }
      <NameFields/>
      if @offer is :link(plate) {
        <div class="sending">
          <a class="button" href="?plate={plate.id}"><Icon name={icons.eye}/>"Try it yourself"</a>
          <button class="primary" on.click={copy_link(plate.id)}>
            <Icon name={icons.link}/>"Copy the link"
          </button>
        </div>
      }
    </section>
  </Desk>
}

fn status(offer: Offer, pin_count: Int) -> Text {
  match offer {
    :no_room(:at_border(_)) =>
      "There’s no room for clues at the border. Pull the marked corners in, or place clues by hand."
    :no_room(:cramped(_)) =>
      "Some edge has no room for a clue. Spread the corners, or place clues by hand."
    :flawed(flaw, _) => match flaw {
      :still_open => wording.next_step(pin_count)
      :too_sharp([_]) => "The marked corner is too sharp to see. Widen it."
      :too_sharp(_) => "The marked corners are too sharp to see. Widen them."
      :misplaced([clue]) => "The marked clue no longer fits: {clue.misfit.reason}"
      :misplaced(_) => "The marked clues no longer fit. Mend or remove them."
      :too_thin([_]) => "The marked disc’s bite or ink is too thin to see."
      :too_thin(_) => "Each marked disc’s bite or ink is too thin to see."
      :unshown([_]) => "No clue shows the marked edge. Give it a bite, or two breaks in stripes."
      :unshown(_) => "No clue shows the marked edges. Give each a bite, or two breaks in stripes."
    }
    :link(plate) => summary(plate.puzzle)
  }
}

fn summary(plate: Puzzle) -> Text {
  decoys = plate.decoy_count()
  clues = (plate.clues.size - decoys).with_noun("real clue", "real clues")
  "It has {plate.par()} corners, {clues} and {decoys.with_noun("decoy", "decoys")}."
}

action copy_link(id: Text) {
  skip if running

  if await Clipboard.write("{window.location.origin}{window.location.pathname}?plate={id}") {
    toasts.show("The link is copied.", kind: :success)
  } else {
    toasts.show("This browser wouldn’t copy it. Try the plate, and copy its address.", kind: :error)
  }
}
