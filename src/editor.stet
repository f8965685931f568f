// A document with its caret, selection and undo history.
import ./characters
import ./document { Change, Document, Edited }
import ./items { Item }
import ./wrapping

// The selection lies between `anchor` and `caret`, and is empty if they're equal. The last change
// in each history is the next to be made.
pub type Editor {
  pub readonly document: Frozen<Document>,
  pub readonly caret: Size = 0,
  pub readonly anchor: Size = 0,
  // Goes up whenever the document changes.
  pub readonly version: Int = 0,
  undo_history: List<Frozen<Change>> = [],
  redo_history: List<Frozen<Change>> = [],
  is_typing: Bool = false,
}

// Starts where the first text is.
pub fn Editor.new(take document: Document) -> Editor {
  caret = document.items.find_where(item => item is not :open(_)) else 0
  Editor { document: Frozen.of(document), caret, anchor: caret }
}

pub fn Editor.selection(self) -> (Size, Size) { (min(@caret, @anchor), max(@caret, @anchor)) }
pub fn Editor.has_selection(self) -> Bool { @caret != @anchor }

pub fn Editor.move_to(edit self, position: Size, selects: Bool = false) {
  require position <= @document.items.size

  @caret = position
  if not selects { @anchor = position }
  @is_typing = false
}

pub fn Editor.move_left(edit self, selects: Bool) {
  if @has_selection() and not selects { return @move_to(@selection().0) }
  if @caret > 0 {
    @move_to(characters.previous(@document.items, @caret), selects)
  }
}

pub fn Editor.move_right(edit self, selects: Bool) {
  if @has_selection() and not selects { return @move_to(@selection().1) }
  if @caret < @document.items.size { @move_to(characters.next(@document.items, @caret), selects) }
}

pub fn Editor.move_to_word_start(edit self, selects: Bool) {
  list = @document.items[..@caret]
  letter = list.find_last_where(is_letter) else return @move_to(0, selects)
  @move_to((list[..letter].find_last_where(item => not is_letter(item)) else -1) + 1, selects)
}

pub fn Editor.move_to_word_end(edit self, selects: Bool) {
  list = @document.items
  letter = @caret + (list[@caret..].find_where(is_letter) else return @move_to(list.size, selects))
  @move_to(
    letter + (list[letter..].find_where(item => not is_letter(item)) else list.size - letter),
    selects,
  )
}

fn is_letter(item: Item) -> Bool { item.role() is :letter(_) }

// Selects the next larger whole element, and at last the whole fragment.
pub fn Editor.select_more(edit self) {
  (from, to) = @selection()
  (start, end) = wrapping.widened(@document.value, from, to)
  (@anchor, @caret) = if (start, end) != (from, to) {
    (end, start)
  } else if @document.path(from).last() is some(parent) {
    (@document.end_of(parent), parent)
  } else {
    (@document.items.size, 0)
  }
}

// Returns the start of the element that commands act on. That's the one that's selected, or else
// the innermost one around the caret.
pub fn Editor.current_element(self) -> Size? {
  (from, to) = @selection()
  starts_element = @has_selection() and @document.items[from] is :open(_) | :void(_)
  if starts_element and @document.end_of(from) == to { from } else { @document.path(@caret).last() }
}

// Letters that are typed one after another, as `is_typing` says, are undone together.
pub fn Editor.apply(edit self, take edited: Edited, is_typing: Bool = false) {
  inverse = difference(edited.document.items, @document.items, @caret)
  if inverse.from == inverse.to and inverse.items.is_empty() { return @move_to(edited.caret) }

  if is_typing
      and @is_typing
      and inverse.items.is_empty()
      and @undo_history.last() is some(last)
      and last.to == inverse.from {
    @undo_history[@undo_history.size - 1].edit_value(change => change.to = inverse.to)
  } else {
    @undo_history.push(Frozen.of(inverse))
  }

  @redo_history.clear()
  @show(edited)
  @is_typing = is_typing
}

// These return false if there's nothing to undo or redo.
pub fn Editor.undo(edit self) -> Bool {
  change = @undo_history.pop() else return false
  inverse = @replay(change.value)
  @redo_history.push(inverse)
  true
}

pub fn Editor.redo(edit self) -> Bool {
  change = @redo_history.pop() else return false
  inverse = @replay(change.value)
  @undo_history.push(inverse)
  true
}

// Makes a change from the history, and returns the one that reverses it.
fn Editor.replay(edit self, change: Change) -> Frozen<Change> {
  edited = @document.changed(change)
  inverse = difference(edited.document.items, @document.items, @caret)
  @show(edited)
  Frozen.of(inverse)
}

fn Editor.show(edit self, take edited: Edited) {
  caret = edited.caret
  @document = Frozen.of(take edited.document)
  @version += 1
  @move_to(caret)
}

// Returns the smallest change that turns `source` into `target`.
pub fn difference(source: [Item], target: [Item], caret: Size) -> Change {
  shorter = min(source.size, target.size)
  var head = 0, tail = 0
  while head < shorter and source[head] == target[head] { head += 1 }
  while head + tail < shorter and source[source.size - 1 - tail] == target[target.size - 1 - tail] {
    tail += 1
  }

  Change { from: head, to: source.size - tail, items: target[head..target.size - tail], caret }
}
