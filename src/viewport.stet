// The part of the document that's on the screen, and the caret's moves between its rows.
import ./editor { Editor }
import ./layout { Layout }

// `layout` is for this `version` of the document, at this many `columns`. `goal` is the column that
// Up and Down aim for, as long as the caret is still at the position where they left it.
pub type Viewport {
  pub readonly layout: Frozen<Layout>,
  pub readonly top: Int = 0,
  pub readonly rows: Int = 0,
  columns: Int = 0,
  version: Int? = none,
  goal: (Size, Int)? = none,
}

pub fn Viewport.new() -> Viewport { Viewport { layout: Frozen.of(Layout.new([], 0)) } }

// Brings the layout up to date, and scrolls to the caret. The moves below rely on that.
pub fn Viewport.follow(edit self, editor: Editor, columns: Int, rows: Int) {
  if @version != editor.version or @columns != columns {
    @layout = Frozen.of(Layout.new(editor.document.items, columns))
    (@version, @columns) = (editor.version, columns)
  }

  @rows = rows
  row = @layout.row_of(editor.caret)
  @top = max(min(min(@top, row), @layout.rows.size - rows), max(row - rows + 1, 0))
}

// Moves down by this many rows, or up if it's negative.
pub fn Viewport.move_by(edit self, edit editor: Editor, rows: Int, selects: Bool) {
  column = if @goal is some((position, aim)) and position == editor.caret {
    aim
  } else {
    @layout.column_of(editor.document.items, editor.caret)
  }

  row = (@layout.row_of(editor.caret) + rows).clamp(0, @layout.rows.size - 1)
  editor.move_to(@layout.position_at(editor.document.items, row, column), selects)
  @goal = (editor.caret, column)
}

// Goes to the start of the row's text, and from there to before the tag that opens its block.
pub fn Viewport.move_home(self, edit editor: Editor, selects: Bool) {
  row = @layout.row_of(editor.caret)
  start = @layout.rows[row].start
  has_text_after_tag = editor.document.items.get(start) is some(:open(tag))
    and tag.element.is_block()
    and @layout.row_of(start + 1) == row
  editor.move_to(
    if has_text_after_tag and editor.caret != start + 1 { start + 1 } else { start },
    selects,
  )
}

pub fn Viewport.move_end(self, edit editor: Editor, selects: Bool) {
  editor.move_to(@layout.row_end(editor.document.items, @layout.row_of(editor.caret)), selects)
}
