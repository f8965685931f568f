// Adds an element, either empty at the caret or around a selection.
import ./document { Change, Document, Edited, Refusal }
import ./element { Element }
import ./items { Item, Tag, end_tags, left_open, may_hold, start_tags }
import ./pairing
import ./wrappers

// Returns the elements that can be inserted at the caret.
pub fn insertable(document: Document, caret: Size) -> List<Element> {
  claim every element: Element {
    result.has(element) == may_hold(document.rules, left_open(document.items[..caret]), element)
  }

  document.rules.allowed(document.open_at(caret))
}

// Inserts an element with the caret inside it. One that can't hold text, such as a list, gets its
// first item too.
pub fn insert(document: Document, caret: Size, tag: Tag) -> Edited {
  open = document.open_at(caret)
  if not document.rules.allows(open, tag.element) { fail not_allowed(tag.element) }

  var added: List<Item> = [items.start(tag)], new_caret = caret + 1
  if not tag.element.is_void() {
    inner = wrappers.find(document.rules, open + [tag.element], none) else []
    added += start_tags(inner) + end_tags([tag.element] + inner)
    new_caret += inner.size
  }

  document.changed(Change { from: caret, to: caret, items: added, caret: new_caret })
}

// Returns the elements that can be wrapped around the selection.
pub fn offered(document: Document, from: Size, to: Size) -> List<Element> {
  var candidates = insertable(document, from)
  for element in insertable(document, widened(document, from, to).0) + Element.all {
    if document.rules.mentions(element) { candidates.push_unique(element) }
  }

  candidates.filter(element => proposal(document, from, to, Tag { element }) is not none)
}

// Leaves the caret just inside the end of the new element.
pub fn wrap(document: Document, from: Size, to: Size, tag: Tag) -> Edited {
  document.changed(proposal(document, from, to, tag) else fail not_allowed(tag.element))
}

fn not_allowed(element: Element) -> Refusal {
  Refusal { message: "<{element.name}> isn't allowed here" }
}

// Returns a change that the rules allow as it is, if there is one.
fn proposal(document: Document, from: Size, to: Size, tag: Tag) -> Change? {
  if tag.element.is_void() { return none }
  if not tag.element.is_block() {
    return admitted(document, try around_each_run(document, from, to, tag))
  }

  (start, end) = widened(document, from, to)
  contents = document.items[start..end]
  if admitted(document, around(start, end, tag, contents)) is some(change) { return change }
  if tag.element is not :ul | :ol { return none }
  admitted(document, around(start, end, tag, as_list_items(document, start, end)))
}

fn admitted(document: Document, take change: Change) -> Change? {
  if document.admits(change) { change } else { none }
}

fn around(from: Size, to: Size, tag: Tag, contents: [Item]) -> Change {
  wrapped = [items.start(tag)] + contents + [Item.close(tag.element)]
  Change { from, to, items: wrapped, caret: from + 1 + contents.size }
}

// A phrase can't cross other tags, so each run of text between them gets one of its own. Returns
// none if there's nothing to wrap.
fn around_each_run(document: Document, from: Size, to: Size, tag: Tag) -> Change? {
  selected = document.items[from..to]
  partners = pairing.partners(selected)
  var wrapped = List<Item>(), run_start = 0, caret: Size? = none
  for at in 0..=selected.size {
    ends_run = at == selected.size
      or selected[at].is_block()
      or (selected[at] is :open(_) | :close(_) and partners[at] is none)
    if not ends_run { continue }

    run = selected[run_start..at]
    if run.any(item => item is :char(_) | :void(_)) {
      wrapped.push(items.start(if caret is none { tag } else { tag.without_id() }))
      wrapped.extend(run)
      caret = from + wrapped.size
      wrapped.push(:close(tag.element))
    } else {
      wrapped.extend(run)
    }

    if selected.get(at) is some(boundary) { wrapped.push(boundary) }
    run_start = at + 1
  }

  Change { from, to, items: wrapped, caret: try caret }
}

// Makes each paragraph a list item, and puts any other block or run of text in one.
fn as_list_items(document: Document, from: Size, to: Size) -> List<Item> {
  var list = List<Item>(), at = from
  while at < to {
    first = document.items[at]
    end = if first.is_block() {
      document.end_of(at)
    } else {
      at + (document.items[at..to].find_where(item => item.is_block()) else to - at)
    }

    if first.element() == :p {
      list.push(items.start(Tag { ..document.tag(at), element: :li }))
      list.extend(document.items[at + 1..end - 1])
    } else {
      list.push(items.start(Tag { element: :li }))
      list.extend(document.items[at..end])
    }

    list.push(:close(:li))
    at = end
  }

  list
}

// Extends a selection to take in the whole of each element that it cuts.
pub fn widened(document: Document, from: Size, to: Size) -> (Size, Size) {
  start = document.path(from).first_where(each => document.end_of(each) <= to) else from
  last = document.path(to).first_where(each => each >= from) else return (start, to)
  (start, document.end_of(last))
}
