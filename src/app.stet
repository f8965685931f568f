// The state of an editing session, and the commands that change it. This knows nothing about keys.
import ./blanks
import ./cells
import ./clipboard { Clip }
import ./deleting
import ./document { Document, Edited, Refusal }
import ./editor { Editor }
import ./fixes { Fix }
import ./importing
import ./items { ids_in }
import ./menus { Form, Menu }
import ./reader
import ./reshaping
import ./rules { Rules }
import ./targets
import ./typing
import ./viewport { Viewport }
import ./warnings
import ./writer

pub type Edit =
  | type_char(Char)
  | enter
  | backspace
  | delete
  | cut
  | paste
  | paste_text(Text)
  | unwrap
  | split

// The report has the position of its selected entry.
pub type Dialog = menu(Menu) | form(Form) | report(Size) | help | quit | overwrite

// A message that's shown until the next key.
pub data Notice { text: Text, is_problem: Bool = false }

// `on_disk` is the file as it was last read or saved, or none if there wasn't one. `saved` is the
// document that it held, or none if that needed repairs.
pub data App {
  editor: Editor,
  viewport: Viewport = Viewport.new(),
  on_disk: Frozen<List<u8>>?,
  saved: Frozen<Document>?,
  repairs: Frozen<List<Text>>,
  clip: Frozen<Clip>? = none,
  notice: Notice? = none,
  dialog: Dialog? = none,
}

// `file` is none for a fragment that doesn't exist yet.
pub fn App.new(site: Rules, file: [u8]?) -> App {
  (opened, repairs) = document.open(site, reader.read_bytes(file else []))
  has_news = not repairs.is_empty() or not warnings.all_in(opened).is_empty()
  editor = Editor.new(opened)
  App {
    editor,
    on_disk: file.map(bytes => Frozen.of(copy bytes)),
    saved: if repairs.is_empty() { editor.document } else { none },
    repairs: Frozen.of(repairs.map(repair => "Line {repair.line}: {repair.fix.message()}")),
    dialog: if has_news { :report(0) } else { none },
  }
}

pub fn App.is_modified(self) -> Bool {
  saved = @saved else return true
  saved.items != @editor.document.items
}

pub fn App.tell(edit self, text: Str) { @notice = Notice { text } }
pub fn App.complain(edit self, text: Str) { @notice = Notice { text, is_problem: true } }

// An edit that's refused changes nothing, and says why.
pub fn App.perform(edit self, action: Edit) {
  edited = @result_of(action) catch refusal { return @complain(refusal.message) }
  if action is not :type_char(_) or @editor.has_selection() { @name_lost_targets(action, edited) }
  @editor.apply(edited, is_typing: action is :type_char(char) and char != ' ')
}

fn App.name_lost_targets(edit self, action: Edit, edited: Edited) {
  list = @editor.document.items
  (from, to) = if action is :unwrap { (0, 0) } else { @editor.selection() }
  after = edited.document.items
  undo = editor.difference(after, list, 0)
  lost = targets.lost_by_edit(undo.items, after[undo.from..undo.to], list[from..to])
  if lost.is_empty() { return }
  dropped = "Dropped {writer.attribute_text(lost)}, which a link may lead to"
  @tell(if @notice is some(other) { "{dropped}. {other.text}" } else { dropped })
}

fn App.result_of(edit self, action: Edit) -> Edited {
  document = @editor.document
  (from, to) = @editor.selection()
  match action {
    :backspace if from == to => return deleting.backspace(document.value, from)
    :delete if from == to => return deleting.delete(document.value, from)
    :split => return reshaping.split(document.value, @editor.caret)
    :unwrap => return reshaping.unwrap(document.value, @current_element(), @editor.caret)
    :cut => @copy_selection()
    else => {}
  }

  // The other edits take the place of the selection.
  if from == to { return @insertion(action, document.value, from) }
  cleared = deleting.delete_range(document.value, from, to)
  @insertion(action, cleared.document, cleared.caret)
}

fn App.insertion(edit self, action: Edit, document: Document, caret: Size) -> Edited {
  match action {
    :type_char(char) => typing.type_char(document, caret, char)
    :enter => typing.enter(document, caret)
    :paste => {
      clip = (copy @clip) else fail Refusal { message: "Nothing has been copied yet" }
      repeated = ids_in(clip.items).intersection(ids_in(document.items))
      entries = repeated.map(id => "Pasted: {Fix.removed_id(id).message()}")
      @pasted(document, caret, clip.value, entries)
    }
    :paste_text(text) => {
      (clip, repairs) = importing.clip_for(document, caret, text)
      entries = repairs.map(each => "Pasted line {each.line}: {each.fix.message()}")
      @pasted(document, caret, clip, entries)
    }
    else => Edited { document, caret }
  }
}

// `repairs` are the entries to list for the clip itself.
fn App.pasted(edit self, document: Document, caret: Size, clip: Clip, repairs: [Text]) -> Edited {
  edited = clipboard.paste(document, cells.place_for(document, caret, clip.items), clip)
  lost = targets.lost_by_paste(document.rules, clip.items, edited.document.items)
  @list_paste_repairs(
    repairs + lost.map(target => "Pasted: {Fix.removed_target(target).message()}")
  )
  edited
}

fn App.list_paste_repairs(edit self, entries: [Text]) {
  if entries.is_empty() { return }
  @repairs.edit_value(list => list.extend(entries))
  @tell("Pasted with {entries.size.with_noun("repair", "repairs")}, which Ctrl-O lists")
}

fn App.current_element(self) -> Size {
  @editor.current_element() else fail Refusal { message: "The caret isn't in an element" }
}

pub fn App.copy_selection(edit self) {
  (from, to) = @editor.selection()
  if from == to {
    return @complain("Nothing is selected: use Shift and the arrows, or Ctrl-E")
  }

  @clip = Frozen.of(clipboard.copy_range(@editor.document.value, from, to))
  @tell("Copied")
}

pub fn App.clear_blanks(edit self) {
  cleared = blanks.clear(@editor.document.value, @editor.caret)
  @editor.apply(cleared.edited)
  if cleared.count == 0 {
    return @tell("There are no blank elements, so none were removed")
  }

  message = Fix.removed_blanks(cleared.count, cleared.has_set_numbers).message()
  @repairs.edit_value(list => list.push(message))
  @tell(message)
}

pub fn App.undo(edit self) {
  if not @editor.undo() { @complain("There's nothing to undo") }
}

pub fn App.redo(edit self) {
  if not @editor.redo() { @complain("There's nothing to redo") }
}
