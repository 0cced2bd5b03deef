// The screen on which someone hides a shape of their own, and gets a link to it.
import browser
import icons { Icon }
import widgets/toasts
import ./board { Board }
import ./clue_tools { ClueAids, ClueTools }
import ./desk { Desk, Status, Tools }
import ./draft { Draft }
import ./editor { Editor }
import ./figure { Dots }
import ./names { Names }
import ./offer { Offer, offer_for }
import ./progress
import ./puzzle { Puzzle }
import ./sketch { FlawMarks, Sketch }
import ./wording

// This keeps the steps to undo while the tab is on another screen.
var last_editor: Editor? = none

fn opening_editor() -> Editor {
  latest = progress.draft_of(progress.maker_id)
  @last_editor?.reopened(latest) else Editor(latest)
}

pub view Maker() {
  var editor = opening_editor()

  live work = @editor.draft
  live offer = offer_for(@work, Names(progress.title(), progress.phantom()))
  live placements = if @offer is :link(gift) {
    gift.puzzle.clues.map(clue => clue.placed)
  } else {
    @work.placements()
  }

  task keep_steps {
    on_exit(() => @last_editor = @editor)
    await until false
  }

  <Desk editor={edit @editor} draft_id={progress.maker_id}>
    <header>
      <title>"Make a plate · The Shape That Isn’t There"</title>
      <p class="series">"Make a plate"</p>
      <h1>"Hide a shape"</h1>
      <p class="lesson">
        "Stretch any outline, and clues will gather around it. Then send it to a friend, who’ll see only the clues."
      </p>
    </header>
    <Board editor={edit @editor}>
      <Dots/>
      <Sketch placements={@placements} shape={@work.outline}/>
      if @offer is :flawed(flaw) { <FlawMarks flaw={flaw}/> }
      if @editor.clues is some(clues) { <ClueAids clues={clues} cursor={@editor.cursor}/> }
    </Board>
    <section aria-label="Your plate">
      <Status editor={@editor} text={status(@offer, @work)}/>
      <ClueTools editor={edit @editor}/>
      <Tools editor={edit @editor}/>
      if @offer is not :flawed(:still_open | :too_sharp(_)) {
        <button on.click={@editor.scatter_again()}>
          <Icon name={icons.shuffle}/>"Scatter again"
        </button>
      }
      <NameFields/>
      if @offer is :link(gift) {
        <div class="sending">
          <a class="button" href="?plate={gift.id}"><Icon name={icons.eye}/>"Try it yourself"</a>
          <button class="primary" on.click={copy_link(gift.id)}>
            <Icon name={icons.link}/>"Copy the link"
          </button>
        </div>
      }
    </section>
  </Desk>
}

view NameFields() {
  <div class="names">
    <label>
      "Title"
      <input
        dir="auto"
        autocomplete="off"
        aria-describedby="naming"
        value={progress.title()}
        on.input={progress.keep_title(value)}
      />
    </label>
    <label>
      "Phantom’s name"
      <input
        dir="auto"
        autocomplete="off"
        aria-describedby="naming"
        value={progress.phantom()}
        on.input={progress.keep_phantom(value)}
      />
    </label>
    <small id="naming" class="muted">
      "Each can be blank, or up to {names.most_characters} characters. The phantom’s name is a secret until the win."
    </small>
  </div>
}

fn status(offer: Offer, work: Draft) -> Text {
  match offer {
    :flawed(:still_open) => wording.next_step(work.outline.band.pins.size)
    :flawed(:too_sharp([_])) => "The marked corner is too sharp to see. Widen it."
    :flawed(:too_sharp(_)) => "The marked corners are too sharp to see. Widen them."
    :flawed(:misplaced([clue])) => "The marked clue no longer fits: {clue.misfit.reason}"
    :flawed(:misplaced(_)) => "The marked clues no longer fit. Mend or remove them."
    :flawed(:too_thin([_])) => "The marked disc’s bite or ink is too thin to see."
    :flawed(:too_thin(_)) => "Each marked disc’s bite or ink is too thin to see."
    :flawed(:at_border(_)) =>
      "There’s no room for clues at the border. Pull the marked corners in, or place clues by hand."
    :flawed(:unshown(_)) if work.by_hand is none =>
      "Some edge has no room for a clue. Spread the corners, or place clues by hand."
    :flawed(:unshown([_])) =>
      "No clue shows the marked edge. Give it a bite, or two breaks in stripes."
    :flawed(:unshown(_)) =>
      "No clue shows the marked edges. Give each a bite, or two breaks in stripes."
    :link(gift) => summary(gift.puzzle)
  }
}

fn summary(plate: Puzzle) -> Text {
  decoys = plate.decoy_count()
  clues = (plate.clues.size - decoys).with_noun("real clue", "real clues")
  "It has {plate.par()} corners, {clues} and {decoys.with_noun("decoy", "decoys")}."
}

action copy_link(id: Text) {
  skip if running

  if await Clipboard.write("{window.location.origin}{window.location.pathname}?plate={id}") {
    toasts.show("The link is copied.", kind: :success)
  } else {
    toasts.show("This browser wouldn’t copy it. Try the plate, and copy its address.", kind: :error)
  }
}
