// What each key does while the text is being edited.
import extra/tui { Event, Key }
import ./app { App }
import ./menus

pub fn handle(edit app: App, event: Event) {
  match event {
    :paste(text) => app.perform(:paste_text(text))
    :key(:char(char), :ctrl) => control_key(edit app, char)
    :key(:char(char), :plain) => app.perform(:type_char(char))
    :key(:function(1), _) => app.dialog = :help
    :key(:enter, _) => app.perform(:enter)
    :key(:backspace, _) => app.perform(:backspace)
    :key(:delete, _) => app.perform(:delete)
    :key(key, mods) => move(edit app, key, mods.has_ctrl or mods.has_alt, selects: mods.has_shift)
    else => {}
  }
}

fn control_key(edit app: App, char: Char) {
  match char {
    'c' => app.copy_selection()
    'x' => app.perform(:cut)
    'v' => app.perform(:paste)
    'z' => app.undo()
    'y' => app.redo()
    'e' => app.editor.select_more()
    'w' => menus.start_wrapping(edit app)
    'r' => menus.start_renaming(edit app)
    'a' => menus.start_attributes(edit app)
    'u' => app.perform(:unwrap)
    'k' => app.perform(:split)
    't' => app.clear_blanks()
    'o' => app.dialog = :report(0)
    'g' => app.dialog = :help
    'h' => app.perform(:backspace)  // Some terminals send this for Backspace.
    else => {}
  }
}

fn move(edit app: App, key: Key, is_far: Bool, selects: Bool) {
  edit editor = app.editor
  page = max(app.viewport.rows - 1, 1)
  match key {
    :left if is_far => editor.move_to_word_start(selects)
    :right if is_far => editor.move_to_word_end(selects)
    :home if is_far => editor.move_to(0, selects)
    :end if is_far => editor.move_to(editor.document.items.size, selects)
    :left => editor.move_left(selects)
    :right => editor.move_right(selects)
    :home => app.viewport.move_home(edit editor, selects)
    :end => app.viewport.move_end(edit editor, selects)
    :up => app.viewport.move_by(edit editor, -1, selects)
    :down => app.viewport.move_by(edit editor, 1, selects)
    :page_up => app.viewport.move_by(edit editor, -page, selects)
    :page_down => app.viewport.move_by(edit editor, page, selects)
    :escape => editor.move_to(editor.caret)
    else => {}
  }
}
