// Draws the document's text and tags.
import extra/tui { Frame, Style }
import ./editor { Editor }
import ./element { Element }
import ./headings { Skip }
import ./items { Item }
import ./viewport { Viewport }

const current_tag_style = Style { color: :yellow, bold: true }
const warning_style = Style { color: :red, bold: true, underline: true }

pub fn draw(edit frame: Frame, editor: Editor, viewport: Viewport, skips: [Skip]) {
  document = editor.document
  layout = viewport.layout
  (from, to) = editor.selection()
  current_tags: List<Size> = if editor.current_element() is some(start) {
    [start, document.end_of(start) - 1]
  } else {
    []
  }

  var open = document.open_at(layout.rows.get(viewport.top)?.start else return)
  for row in viewport.top..min(viewport.top + frame.rows, layout.rows.size) {
    for cell in layout.cells(document.items, row) {
      item = document.items[cell.at]
      items.step_over(edit open, item)
      style = if item is :open(_) and skips.any(skip => skip.at == cell.at) {
        warning_style
      } else if current_tags.has(cell.at) {
        current_tag_style
      } else {
        style_of(item, open)
      }

      frame.put(cell.column, row - viewport.top, cell.text, Style {
        ..style,
        reverse: from <= cell.at < to,
      })
    }
  }

  frame.cursor =
    (layout.column_of(document.items, editor.caret), layout.row_of(editor.caret) - viewport.top)
}

fn style_of(item: Item, open: [Element]) -> Style {
  match item {
    :char(_) => Style {
      color: if open.any(element => element is :code | :pre) { :green } else { :usual },
      bold: open.any(
        element => element is :strong | :b | :th | :dt or element.heading_level() is not none
      ),
      italic: open.any(element => element is :em | :i | :cite),
      underline: open.has(:a),
    }
    :comment(_) => Style { dim: true }
    else => Style { color: if item.is_block() { :cyan } else { :magenta } }
  }
}
