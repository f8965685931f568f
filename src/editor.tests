import ./helpers { marked, scene }
import ./typing

fn editor_for(html: Str) -> Editor {
  at = scene(html)
  var editor = Editor.new(at.document)
  editor.move_to(at.from)
  editor.move_to(at.to, selects: true)
  editor
}

fn Editor.shown(self) -> Text { marked(Edited { document: @document.value, caret: @caret }) }

fn Editor.type_text(edit self, text: Str) {
  for char in text.chars {
    @apply(typing.type_char(@document.value, @caret, char), char != ' ')
  }
}

test "the caret starts in the first text, and stays inside the document" {
  var editor = Editor.new(scene("<ul><li>a</li></ul>").document)
  expect editor.caret == 2
  for _ in 0..9 { editor.move_left(false) }
  expect editor.caret == 0
  for _ in 0..9 { editor.move_right(true) }
  expect editor.selection() == (0, 5)
  editor.move_left(false)
  expect editor.selection() == (0, 0)
}

test "the caret moves by words" {
  var editor = editor_for("<p>on|e <b>two</b></p>")
  for expected in [4, 9, 11] {
    editor.move_to_word_end(false)
    expect editor.caret == expected
  }

  for expected in [6, 1, 0] {
    editor.move_to_word_start(false)
    expect editor.caret == expected
  }
}

test "a selection grows an element at a time, and commands act on that element" {
  var editor = editor_for("<p>a<em>b|</em></p><hr>")
  expect editor.current_element() == 2
  for (selection, element) in [((2, 5), some(2)), ((0, 6), some(0)), ((0, 7), none)] {
    editor.select_more()
    expect editor.selection() == selection and editor.current_element() == element
  }
}

test "typing is undone and redone a word at a time" {
  var editor = editor_for("|")
  editor.type_text("one two")
  for expected in ["<p>one |</p>", "<p>one|</p>"] {
    expect editor.undo() and editor.shown() == expected
  }

  while editor.undo() {}
  expect editor.shown() == "|"
  while editor.redo() {}
  expect editor.shown() == "<p>one two|</p>"
}

test "a new edit can't be followed by a redo" {
  var editor = editor_for("<p>|</p>")
  editor.type_text("a")
  expect editor.undo()
  editor.type_text("b")
  expect not editor.redo()
}
