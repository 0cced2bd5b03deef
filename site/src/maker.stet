// The screen on which someone hides a shape of their own, and gets a link to it.
import browser
import icons { Icon }
import widgets/toasts
import ./board { Board }
import ./clue_tools { ClueAids, ClueTools }
import ./desk { Desk, Status, Tools }
import ./draft { Draft }
import ./editor { Editor }
import ./figure { Dots }
import ./names { Names }
import ./offer { Offer, offer_for }
import ./progress
import ./puzzle { Puzzle }
import ./sketch { RedMarks, Sketch }
import ./wording

// This keeps the steps to undo while the tab is on another screen.
var last_editor: Editor? = none

fn opening_editor() -> Editor {
  latest = progress.draft_in(:maker)
  @last_editor?.reopened(latest) else Editor(latest)
}

pub view Maker() {
  var editor = opening_editor()

  live work = @editor.draft
  live offer = offer_for(@work, Names(progress.title(), progress.phantom()))
  live placements = @offer.placements()

  task keep_steps {
    on_exit(() => @last_editor = @editor)
    await until false
  }

  <Desk editor={edit @editor} slot={:maker} commands={desk.outline_commands + desk.clue_commands}>
    <header>
      <title>"Make a plate · The Shape That Isn’t There"</title>
      <p class="series">"Make a plate"</p>
      <h1>"Hide a shape"</h1>
      <p class="lesson">
        "Stretch any outline, and clues will gather around it. Then send it to a friend, who’ll see only the clues."
      </p>
    </header>
    <Board editor={edit @editor}>
      <Dots/>
      <Sketch placements={@placements} shape={@work.outline}/>
      <RedMarks offer={@offer}/>
      if @editor.mode is :arranging(clues) { <ClueAids clues={clues} cursor={@editor.cursor}/> }
    </Board>
    <section aria-label="Your plate">
      <Status editor={@editor} text={status(@offer, @work.outline.band.pins.size)}/>
      <ClueTools editor={edit @editor}/>
      <Tools editor={edit @editor}/>
      if @offer is not :flawed(:still_open | :too_sharp(_), _) {
        <button on.click={@editor.scatter_again()}>
          <Icon name={icons.shuffle}/>"Scatter again"
        </button>
      }
      <NameFields/>
      if @offer is :link(plate) {
        <div class="sending">
          <a class="button" href="?plate={plate.id}"><Icon name={icons.eye}/>"Try it yourself"</a>
          <button class="primary" on.click={copy_link(plate.id)}>
            <Icon name={icons.link}/>"Copy the link"
          </button>
        </div>
      }
    </section>
  </Desk>
}

view NameFields() {
  <div class="names">
    <NameField
      id="title"
      label="Title"
      text={progress.title()}
      on.keep={progress.keep_title(value)}
    />
    <NameField
      id="phantom"
      label="Phantom’s name"
      text={progress.phantom()}
      on.keep={progress.keep_phantom(value)}
    />
    <small id="naming" class="muted">
      "Each can be blank, or up to {names.most_characters} characters. The phantom’s name is a secret until the win."
    </small>
  </div>
}

view NameField(id: Literal, label: Str, text: Str, on.keep: Text) {
  // What's typed or pasted is cut before it goes in, since the browser can't undo a later cut.
  fn limit(shown: Str, event: TextEvent) {
    (from, to) = event.selection else return
    added = names.on_one_line(event.text.replace("\r\n", "\n"))
    taken = names.part_within_limit(shown[..from], added, shown[to..])
    if taken == added { return }
    event.prevent_default()
    if from < to or not taken.is_empty() { _ = document.exec_command(:insert_text, taken) }
  }

  // An input method's text, or any that's dropped, can only be cut afterward.
  fn keep(edited: Str, event: TextEvent) {
    if names.is_within_limit(edited) { return on.keep(edited) }
    (before, after) = names.cut_back(text, edited, event.selection?.1 else 0)
    on.keep(before + after)

    // The field keeps a word that's being composed until it's finished.
    if not event.is_composing { Window.place_caret(id, before) }
  }

  <label>
    {label}
    <input
      id={id}
      dir="auto"
      autocomplete="off"
      aria-describedby="naming"
      value={text}
      on.beforeinput={if event.input_type == "insertText" { limit(value, event) }}
      on.paste={limit(value, event)}
      on.input={keep(value, event)}
      on.compositionend={keep(value, event)}
    />
  </label>
}

fn status(offer: Offer, pin_count: Int) -> Text {
  match offer {
    :no_room(:at_border(_)) =>
      "There’s no room for clues at the border. Pull the marked corners in, or place clues by hand."
    :no_room(:cramped(_)) =>
      "Some edge has no room for a clue. Spread the corners, or place clues by hand."
    :flawed(flaw, _) => match flaw {
      :still_open => wording.next_step(pin_count)
      :too_sharp([_]) => "The marked corner is too sharp to see. Widen it."
      :too_sharp(_) => "The marked corners are too sharp to see. Widen them."
      :misplaced([clue]) => "The marked clue no longer fits: {clue.misfit.reason}"
      :misplaced(_) => "The marked clues no longer fit. Mend or remove them."
      :too_thin([_]) => "The marked disc’s bite or ink is too thin to see."
      :too_thin(_) => "Each marked disc’s bite or ink is too thin to see."
      :unshown([_]) => "No clue shows the marked edge. Give it a bite, or two breaks in stripes."
      :unshown(_) => "No clue shows the marked edges. Give each a bite, or two breaks in stripes."
    }
    :link(plate) => summary(plate.puzzle)
  }
}

fn summary(plate: Puzzle) -> Text {
  decoys = plate.decoy_count()
  clues = (plate.clues.size - decoys).with_noun("real clue", "real clues")
  "It has {plate.par()} corners, {clues} and {decoys.with_noun("decoy", "decoys")}."
}

action copy_link(id: Text) {
  skip if running

  if await Clipboard.write("{window.location.origin}{window.location.pathname}?plate={id}") {
    toasts.show("The link is copied.", kind: :success)
  } else {
    toasts.show("This browser wouldn’t copy it. Try the plate, and copy its address.", kind: :error)
  }
}
