// The maker's fields for a title and a phantom's name. They take only as much text as a link holds.
import browser
import ./names
import ./progress

pub view NameFields() {
  <div class="names">
    <NameField
      id="title"
      label="Title"
      text={progress.title()}
      on.keep={progress.keep_title(value)}
    />
    <NameField
      id="phantom"
      label="Phantom’s name"
      text={progress.phantom()}
      on.keep={progress.keep_phantom(value)}
    />
    <small id="naming" class="muted">
      "Each can be blank, or up to {names.most_characters} characters. The phantom’s name is a secret until the win."
    </small>
  </div>
}

view NameField(id: Literal, label: Str, text: Str, on.keep: Text) {
  // What's typed or pasted is cut before it goes in, since the browser can't undo a later cut.
  fn cut_before(shown: Str, event: TextEvent) {
    (from, to) = event.selection else return
    added = names.on_one_line(event.text.replace("\r\n", "\n"))
    taken = names.part_within_limit(shown[..from], added, shown[to..])
    if taken == added { return }
    event.prevent_default()
    if from < to or not taken.is_empty() { _ = document.exec_command(:insert_text, taken) }
  }

  // An input method's text, or any that's dropped, can only be cut afterward.
  fn cut_after(edited: Str, event: TextEvent) {
    if names.is_within_limit(edited) { return on.keep(edited) }
    (before, after) = names.cut_back(text, edited, event.selection?.1 else 0)
    on.keep(before + after)

    // The field keeps a word that's being composed until it's finished.
    if not event.is_composing { Window.place_caret(id, before) }
  }

  <label>
    {label}
    <input
      id={id}
      dir="auto"
      autocomplete="off"
      aria-describedby="naming"
      value={text}
      on.beforeinput={if event.input_type == "insertText" { cut_before(value, event) }}
      on.paste={cut_before(value, event)}
      on.input={cut_after(value, event)}
      on.compositionend={cut_after(value, event)}
    />
  </label>
}
