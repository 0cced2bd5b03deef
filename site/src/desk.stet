// What surrounds a board: the screen's layout, its saving, its shortcuts and its editing buttons.
import browser
import icons { Icon }
import widgets/shortcuts { Command }
import ./editor { Editor, Tool }
import ./progress { Slot }
import ./wording

pub type Shortcut =
  | undo
  | redo
  | remove
  | backspace
  | cancel
  | choose(Tool)
  | grow(tenths: Int)
  | resize_all

// These work on any board.
pub const outline_commands: List<Command<Shortcut>> = [
  Command { id: :undo, label: "Undo", keys: "mod+z" },
  Command { id: :redo, label: "Redo", keys: "mod+shift+z" },
  Command { id: :remove, label: "Remove the selected pin or clue", keys: "delete" },
  Command { id: :backspace, label: "Remove the selected pin or clue", keys: "backspace" },
  Command { id: :cancel, label: "Put back what you’re holding", keys: "escape" },
]

// These are only for the maker.
pub const clue_commands: List<Command<Shortcut>> = [
  Command { id: :choose(:outline), label: "Stretch the outline", keys: "1" },
  Command { id: :choose(:clues(:select)), label: "Select clues", keys: "2" },
  Command { id: :choose(:clues(:disc)), label: "Add discs", keys: "3" },
  Command { id: :choose(:clues(:stripe)), label: "Add stripes", keys: "4" },
  Command { id: :choose(:clues(:decoy)), label: "Add decoys", keys: "5" },
  Command { id: :grow(1), label: "Make the selected disc larger", keys: "plus" },
  Command { id: :grow(-1), label: "Make the selected disc smaller", keys: "-" },
  Command { id: :resize_all, label: "Make all the discs this size", keys: "s" },
]

// It saves the editor's draft in `slot`, and hears just the shortcuts in `commands`.
pub view Desk(
  edit editor: Editor,
  slot: Slot,
  commands: [Command<Shortcut>],
  is_locked: Bool = false,
  children: view(),
) {
  var listener = shortcuts.Listener()

  live draft = progress.draft_in(slot)

  task keep_draft {
    restart on @editor.draft

    progress.keep_draft(slot, @editor.draft)
  }

  // Another tab may change the draft, and the next change here has to build on that.
  task follow_draft {
    restart on @draft

    @editor.catch_up(@draft)
  }

  // The focus may be outside the desk, as it is on the top bar.
  task hear_keys { document.on_keydown(event => press_key(event)) }

  fn press_key(event: KeyboardEvent) {
    if is_locked or document.query_selector("dialog[open]") is not none { return }
    shortcut = @listener.press(key_of(event), commands) else return
    event.prevent_default()
    match shortcut {
      :undo => @editor.undo()
      :redo => @editor.redo()
      :remove | :backspace => @editor.remove_selected()
      :cancel => @editor.cancel()
      :grow(tenths) => @editor.grow(tenths)
      :resize_all => @editor.resize_all()
      :choose(tool) => {
        @editor.choose(tool)
        Window.focus("board")
      }
    }
  }

  // It takes the focus from a button that a shortcut removes.
  <main class="desk" tabindex="-1">children()</main>
}

fn key_of(event: KeyboardEvent) -> KeyEvent {
  KeyEvent {
    key: event.key,
    code: event.code,
    // A plus is the same shortcut whether or not it takes Shift to type one.
    shift: event.shift_key and event.key != "+",
    ctrl: event.ctrl_key,
    alt: event.alt_key,
    meta: event.meta_key,
    repeat: event.repeat,
    // That would count the list of sizes too, which takes no text.
    in_text_field: event.in_text_field and document.query_selector("select:focus") is none,
  }
}

// A refusal takes the place of the text.
pub view Status(editor: Editor, text: Str) {
  refusal = wording.refusal(editor)

  <p id="status" role="status" class.refusal={refusal is not none}>{refusal else text}</p>
}

pub view Tools(edit editor: Editor) {
  <div class="tools" role="group" aria-label="Edit the outline">
    <button disabled={not @editor.can_undo()} on.click={@editor.undo()}>
      <Icon name={icons.undo_2}/>"Undo"
    </button>
    <button disabled={not @editor.can_redo()} on.click={@editor.redo()}>
      <Icon name={icons.redo_2}/>"Redo"
    </button>
    <button disabled={not @editor.has_selection()} on.click={@editor.remove_selected()}>
      match @editor.mode {
        :stretching(_) => { <Icon name={icons.pin_off}/>"Unpin" }
        :arranging(_) => { <Icon name={icons.circle_off}/>"Remove" }
      }
    </button>
    <button disabled={not @editor.can_clear()} on.click={@editor.clear()}>
      <Icon name={icons.eraser}/>"Clear"
    </button>
  </div>
}
