// What a letter or Enter does at the caret.
import ./document { Change, Document, Edited, Refusal }
import ./element { Element }
import ./items { Item, Tag, end_tags, first_seen, last_seen, left_open, start_tags }
import ./wrappers
import ./wrapping

// Where text isn't allowed, a letter gets the elements that it needs, such as a paragraph.
pub fn type_char(document: Document, caret: Size, char: Char) -> Edited {
  require caret <= document.items.size
  spec before = document.items[..caret]
  spec after = document.items[caret..]

  // The character goes in at the caret, and nothing that was there changes.
  claim if document.rules.holds_text(left_open(before).last()) {
    succeeds and result.document.items == before + [Item.char(char)] + after
  } else if succeeds and Item.char(char).is_space() {
    result.document.items == document.items
  } else if succeeds {
    any around: List<Element> {
      result.document.items
        == before + start_tags(around) + [Item.char(char)] + end_tags(around) + after
    }
  }

  needed = wrappers_for_text(document, document.open_at(caret))
  if Item.char(char).is_space() and not needed.is_empty() { return Edited { document, caret } }
  added = start_tags(needed) + [Item.char(char)] + end_tags(needed)
  document.changed_exactly(Change {
    from: caret,
    to: caret,
    items: added,
    caret: caret + needed.size + 1,
  })
}

pub fn enter(document: Document, caret: Size) -> Edited {
  open = document.open_at(caret)
  if not document.rules.holds_text(open.last()) {
    return start_text(document, caret, caret, caret, open)
  }

  if open.last() == :figure
      and document.rules.allows(open, :figcaption)
      and last_seen(document.items[..caret]) is not :letter(_)
      and first_seen(document.items[caret..]) is not :letter(_)
      and not has_caption(document, caret, open) {
    return wrapping.insert(document, caret, Tag { element: :figcaption })
  }

  block = open.last_where(element => element.is_block())
  if block == :pre { return type_char(document, caret, '\n') }
  if block is some(element) and can_repeat(element) {
    if leave_container(document, caret) is some(edited) { return edited }

    // Splitting a figure could part its picture from its caption.
    if element is not :figure { return split_block(document, caret) }
  }

  break_line(document, caret)
}

fn break_line(document: Document, caret: Size) -> Edited {
  wrapping.insert(document, caret, Tag { element: :br })
}

// The last of the `open` elements, which are the outer ones around the caret, holds a caption.
fn has_caption(document: Document, caret: Size, open: [Element]) -> Bool {
  parent = document.path(caret).get(open.size - 1) else return false
  var at = parent + 1
  while document.items[at] is not :close(_) {
    if document.items[at].element() == :figcaption { return true }
    at = document.end_of(at)
  }

  false
}

// A second cell would add a column, and a table or a figure has only one caption.
pub fn can_repeat(block: Element) -> Bool {
  not block.is_table_part() and block is not :figcaption | :summary
}

fn wrappers_for_text(document: Document, open: [Element]) -> List<Element> {
  wrappers.find(document.rules, open, none) else fail Refusal { message: "Text isn't allowed here" }
}

// Replaces `from..to` by end tags for the elements that aren't in `open`, and a place to type. If
// that would be a second caption, it breaks the line at the caret instead.
fn start_text(document: Document, caret: Size, from: Size, to: Size, open: [Element]) -> Edited {
  needed = wrappers_for_text(document, open)
  if needed.first() == :figcaption and has_caption(document, caret, open) {
    return break_line(document, caret)
  }

  var leading = end_tags(document.open_at(from)[open.size..]) + start_tags(needed)

  // The tags that are replaced may be all that kept two words apart.
  if leading.is_empty()
      and last_seen(document.items[..from]) is :letter(_)
      and first_seen(document.items[to..]) is :letter(_) {
    leading.push(:char(' '))
  }

  document.changed(Change {
    from,
    to,
    items: leading + end_tags(needed),
    caret: from + leading.size,
  })
}

// In an empty block at the end of a list or a quotation, Enter goes on below that.
fn leave_container(document: Document, caret: Size) -> Edited? {
  [.., container, block] = document.path(caret)[..] else return none
  is_empty_and_last = caret == block + 1 and document.end_of(container) == caret + 2
  if not is_empty_and_last or not document.items[block].is_block() { return none }
  if not can_repeat(document.tag(container).element) { return none }

  from = if block == container + 1 { container } else { block }
  start_text(document, caret, from, caret + 2, document.open_at(container))
}

fn split_block(document: Document, caret: Size) -> Edited {
  // Stepping out of the phrases that start or end here avoids leaving an empty half of one.
  list = document.items
  var at = caret
  while list[at] is :close(element) and not element.is_block() { at += 1 }
  while list[at - 1] is :open(tag) and not tag.element.is_block() { at -= 1 }

  path = document.path(at)
  depth = path.count(start => list[start].is_block()) - 1
  halves = path[depth..].map(start => document.tag(start))
  outside = document.open_at(path[depth])
  is_heading = halves[0].element.heading_level() is not none
  if (is_heading or halves[0].element is :dt) and list[at] is :close(_) {
    return start_text(document, caret, at, at + 1, outside)
  }

  seam = end_tags(halves.map(tag => tag.element)) + halves.map(tag => items.start(tag.split_off()))
  document.changed(Change { from: at, to: at, items: seam, caret: at + seam.size })
}
