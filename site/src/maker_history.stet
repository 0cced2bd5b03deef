// Keeps the maker's steps to undo while the tab is on other screens. They aren't saved, so a reload
// loses them.
import ./editor { Editor }
import ./progress

var last_editor: Editor? = none

pub fn opening_editor() -> Editor {
  latest = progress.draft_in(:maker)
  @last_editor?.reopened(latest) else Editor(latest)
}

// It draws nothing. When its screen is left, it keeps the editor for the next `opening_editor`.
pub view KeepHistory(edit editor: Editor) {
  task keep_on_leaving {
    on_exit(() => @last_editor = @editor)

    // `on_exit` also runs if the task finishes, so this waits until leaving the screen stops it.
    await until false
  }
}
