// The screen on which someone hides a shape of their own, and gets a link to it.
import browser
import icons { Icon }
import widgets/toasts
import ./board { Board }
import ./desk { Desk, Status, Tools }
import ./editor { Editor }
import ./figure { Dots, Printed }
import ./grid { Point }
import ./offer { Offer, offer_for }
import ./progress
import ./puzzle { Puzzle }
import ./wording

pub view Maker() {
  var editor = Editor(progress.draft_of(progress.maker_id))

  live offer = offer_for(@editor.draft.outline, @editor.draft.seed)

  <Desk editor={edit @editor} draft_id={progress.maker_id}>
    <header>
      <title>"Make a plate · The Shape That Isn’t There"</title>
      <p class="series">"Make a plate"</p>
      <h1>"Hide a shape"</h1>
      <p class="lesson">
        "Stretch any outline, and clues will gather around it. Then send it to a friend, who’ll see only the clues."
      </p>
    </header>
    <Board editor={edit @editor}>
      <Dots/>
      if @offer is :link(gift) {
        for index, clue in gift.puzzle.clues key index { <Printed ink={clue.ink}/> }
      }
      if @offer is :too_sharp(corners) {
        for index, corner in corners key index { <SharpMark corner={corner}/> }
      }
    </Board>
    <section aria-label="Your plate">
      <Status editor={@editor} text={status(@offer, @editor.draft.outline.band.pins.size)}/>
      <Tools editor={edit @editor}/>
      if @offer is :cramped | :link(_) {
        <button on.click={@editor.scatter_again()}>
          <Icon name={icons.shuffle}/>"Scatter again"
        </button>
      }
      if @offer is :link(gift) {
        <a class="button" href="?plate={gift.id}"><Icon name={icons.eye}/>"Try it yourself"</a>
        <button class="primary" on.click={copy_link(gift.id)}>
          <Icon name={icons.link}/>"Copy the link"
        </button>
      }
    </section>
  </Desk>
}

view SharpMark(corner: Point) {
  <circle
    class="too-sharp"
    cx={corner.x}
    cy={corner.y}
    r="0.65"
    role="img"
    aria-label="Too sharp at {wording.place(corner)}"
  />
}

fn status(offer: Offer, pin_count: Int) -> Text {
  match offer {
    :still_open => wording.next_step(pin_count)
    :too_sharp([_]) => "The marked corner is too sharp to see. Widen it."
    :too_sharp(_) => "The marked corners are too sharp to see. Widen them."
    :cramped => "Some edge has no room for a clue. Spread the corners, and keep off the rim."
    :link(gift) => summary(gift.puzzle)
  }
}

fn summary(plate: Puzzle) -> Text {
  decoys = plate.decoy_count()
  clues = (plate.clues.size - decoys).with_noun("real clue", "real clues")
  "It has {plate.par()} corners, {clues} and {decoys.with_noun("decoy", "decoys")}."
}

action copy_link(id: Text) {
  skip if running

  if await Clipboard.write("{window.location.origin}{window.location.pathname}?plate={id}") {
    toasts.show("The link is copied.", kind: :success)
  } else {
    toasts.show("This browser wouldn’t copy it. Try the plate, and copy its address.", kind: :error)
  }
}
