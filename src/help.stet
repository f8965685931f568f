// The list of keys.
import extra/term_ui as ui
import extra/tui { Style }

const entries: List<(Text, Text)> = [
  ("Shift + arrows", "Select. With Ctrl, the arrows move by words"),
  ("Ctrl-E", "Select the element, and then its parent"),
  ("Ctrl-W", "Wrap the selection, or insert an element"),
  ("Ctrl-U", "Unwrap the element, keeping its text"),
  ("Ctrl-K", "Split the element at the caret"),
  ("Ctrl-R", "Rename the element"),
  ("Ctrl-A", "Edit its attributes, or the next picture's"),
  ("Enter", "Start a new paragraph or list item"),
  ("Backspace, Delete", "On a tag, remove its pair or join two blocks"),
  ("Ctrl-X, -C, -V", "Cut, copy, paste"),
  ("Ctrl-Z, -Y", "Undo, redo"),
  ("Ctrl-T", "Remove all the blank elements"),
  ("Ctrl-O", "List the repairs and warnings"),
  ("Ctrl-S, -Q", "Save, quit"),
]

pub fn show() {
  ui.dialog("help", "Keys", width: :fixed(70), () => {
    for (keys, action) in entries { ui.label("{keys.pad_end(19)}{action}") }
    ui.label("The current element has yellow tags. Esc closes this.", style: Style { dim: true })
  })
}
