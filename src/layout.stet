// Breaks a document into the rows that the screen shows. Blocks are laid out as they are in the
// saved file, and lines that are too long are wrapped at spaces.
import unicode
import ./characters
import ./items { Item }
import ./writer

// A longer tag or comment is cut short, so that it doesn't crowd out the text.
const max_tag_columns = 36

// A row runs from the position `start` to the next row's.
pub data Row { start: Size, indent: Int }

// One tag or character, at the position `at`.
pub data Cell { at: Size, column: Int, text: Text, width: Int }

pub type Layout { pub readonly rows: List<Row> }

// No row uses the last column, which is left for the caret.
pub fn Layout.new(list: [Item], columns: Int) -> Layout {
  var rows: List<Row> = [Row { start: 0, indent: 0 }]
  var at = 0, column = 0, depth = 0, is_in_pre = false
  var word_start = 0, word_column = 0
  while at < list.size {
    item = list[at]
    end = characters.next(list, at)
    width = width_of(list[at..end])
    indent = min(writer.indent(depth), columns / 2)
    if item is :close(element) and element.is_block() { depth -= 1 }
    row_start = rows[rows.size - 1].start

    if at > 0
        and (writer.starts_line(list[at - 1], item)
          or (is_in_pre and list[at - 1] == :char('\n'))) {
      column = min(writer.indent(depth), indent)
      rows.push(Row { start: at, indent: column })
    } else if column + width >= columns and at > row_start {
      // The whole word moves down if it fits there.
      moves_word = word_start > row_start and indent + column - word_column + width < columns
      rows.push(Row { start: if moves_word { word_start } else { at }, indent })
      column = if moves_word { indent + column - word_column } else { indent }
    }

    column += width
    if item.is_space() { (word_start, word_column) = (end, column) }
    if item is :open(tag) and tag.element.is_block() { depth += 1 }
    if item.element() == :pre { is_in_pre = item is :open(_) }
    at = end
  }

  if list.last() is some(last) and last.ends_line() {
    rows.push(Row { start: list.size, indent: 0 })
  }

  Layout { rows }
}

pub fn Layout.row_of(self, position: Size) -> Size {
  @rows.partition_point(row => row.start <= position) - 1
}

pub fn Layout.cells(self, list: [Item], row: Size) -> List<Cell> {
  row_end = @rows.get(row + 1)?.start else list.size
  var cells = List<Cell>(), at = @rows[row].start, column = @rows[row].indent
  while at < row_end {
    end = characters.next(list, at)
    width = width_of(list[at..end])
    cells.push(Cell { at, column, text: label(list[at..end]), width })
    (at, column) = (end, column + width)
  }

  cells
}

pub fn Layout.column_of(self, list: [Item], position: Size) -> Int {
  row = @row_of(position)
  @rows[row].indent + @cells(list, row).filter(cell => cell.at < position).sum(cell => cell.width)
}

// Returns the position in this row that's nearest to the column.
pub fn Layout.position_at(self, list: [Item], row: Size, column: Int) -> Size {
  cells = @cells(list, row)
  cells.first_where(cell => column <= cell.column + cell.width / 2)?.at else @row_end(list, row)
}

// The position after a row's last cell is drawn on the next row, so a row ends just before that
// cell.
pub fn Layout.row_end(self, list: [Item], row: Size) -> Size {
  if @rows.get(row + 1) is some(next) { characters.previous(list, next.start) } else { list.size }
}

// `piece` is one tag, or the items of one character.
fn label(piece: [Item]) -> Text {
  match piece[0] {
    :open(tag) | :void(tag) =>
      unicode.truncate(printable(writer.start_tag(tag.value)), max_tag_columns, "…>")
    :close(element) => "</{element.name}>"
    :comment(comment) =>
      unicode.truncate(printable("<!--{comment.value}-->"), max_tag_columns, "…-->")
    :char('\t') => "    "
    :char(_) if piece[0].is_space() => " "
    :char(char) => {
      text = characters.text_of(piece)
      is_invisible =
        char == '\u{a0}' or char.is_unsafe_to_print() or unicode.display_width(text) == 0
      if is_invisible { "·" } else { text }
    }
  }
}

fn printable(text: Str) -> Text {
  var shown = ""
  for char in text.chars {
    shown.push_char(if char.is_unsafe_to_print() { ' ' } else { char })
  }

  shown
}

fn width_of(piece: [Item]) -> Int {
  if piece is [:char(' '..='~')] { 1 } else { unicode.display_width(label(piece)) }
}
