// Adds an element, either empty at the caret or around a selection.
import ./document { Change, Document, Edited, Refusal, proposed_by }
import ./element { Element }
import ./items { Item, Tag, end_tags, is_sound, left_open, may_hold, seen, start_tags, words }
import ./pairing
import ./wrappers

// Returns the elements that can be inserted at the caret.
pub fn insertable(document: Document, caret: Size) -> List<Element> {
  claim every element: Element {
    result.has(element) == may_hold(document.rules, left_open(document.items[..caret]), element)
  }

  document.rules.allowed(document.open_at(caret))
}

// Inserts an element with the caret inside it. One that can't hold text, such as a list, gets its
// first item too.
pub fn insert(document: Document, caret: Size, tag: Tag) -> Edited {
  require caret <= document.items.size
  claim succeeds == may_hold(document.rules, left_open(document.items[..caret]), tag.element)

  // All that it can do to the words is to end one at the caret.
  claim if succeeds {
    words(result.document.items) == words(document.items)
      or words(result.document.items)
        == words(document.items[..caret]) + words(document.items[caret..])
  }

  open = document.open_at(caret)
  if not document.rules.allows(open, tag.element) { fail not_allowed(tag.element) }

  var added: List<Item> = [items.start(tag)], new_caret = caret + 1
  if not tag.element.is_void() {
    inner = wrappers.find(document.rules, open + [tag.element], none) else []
    added += start_tags(inner) + end_tags([tag.element] + inner)
    new_caret += inner.size
  }

  proof items.words_around_tags(document.items[..caret], added, document.items[caret..])
  document.changed(Change { from: caret, to: caret, items: added, caret: new_caret })
}

// Returns the elements that can be wrapped around the selection.
pub fn offered(document: Document, from: Size, to: Size) -> List<Element> {
  claim every element: Element {
    if proposal(document, from, to, Tag { element }) returns found {
      result.has(element) == (found is not none)
    }
  }

  var candidates = insertable(document, from)
  others = insertable(document, widened(document, from, to).0) + Element.all
  for at, element in others {
    invariant every each in others[..at] {
      if document.rules.mentions(each) { candidates.has(each) }
    }

    if document.rules.mentions(element) { candidates.push_unique(element) }
  }

  prove every element: Element { Element.all.has(element) }
  prove every element: Element {
    if document.rules.mentions(element) { candidates.has(element) }
  }

  var choices = List<Element>()
  for at, candidate in candidates {
    invariant every element: Element {
      if proposal(document, from, to, Tag { element }) returns found {
        choices.has(element) == (candidates[..at].has(element) and found is not none)
      }
    }

    if proposal(document, from, to, Tag { element: candidate }) is not none {
      choices.push(candidate)
    }
  }

  choices
}

// Leaves the caret just inside the end of the new element.
pub fn wrap(document: Document, from: Size, to: Size, tag: Tag) -> Edited {
  claim succeeds == (proposal(document, from, to, tag) is not none)
  claim if succeeds {
    result.document.items.get(result.caret) == :close(tag.element)
  }

  // A phrase leaves every word as it was. A block only ends the words at its own two ends.
  claim if succeeds and not tag.element.is_block() {
    words(result.document.items) == words(document.items)
  }

  claim if succeeds and tag.element.is_block() {
    words(result.document.items) == words_cut_at(document.items, widened(document, from, to))
  }

  document.changed(proposal(document, from, to, tag) else fail not_allowed(tag.element))
}

spec fn words_cut_at(list: [Item], range: (Size, Size)) -> [Char] {
  (start, end) = range
  if not (start <= end <= list.size) { return [] }
  words(list[..start]) + words(list[start..end]) + words(list[end..])
}

spec fn enclosed(list: [Item], range: (Size, Size), first: Item, last: Item) -> [Item] {
  (start, end) = range
  if not (start <= end <= list.size) { return [] }
  list[..start] + [first] + list[start..end] + [last] + list[end..]
}

fn not_allowed(element: Element) -> Refusal {
  Refusal { message: "<{element.name}> isn't allowed here" }
}

// Returns a change that the rules allow as it is, if there is one.
fn proposal(document: Document, from: Size, to: Size, tag: Tag) -> Change? {
  claim if result is some(change) {
    is_sound(document.rules, proposed_by(document, change))
      and proposed_by(document, change).get(change.caret) == :close(tag.element)
      and words(proposed_by(document, change))
        == if tag.element.is_block() {
          words_cut_at(document.items, widened(document, from, to))
        } else {
          words(document.items)
        }
  }

  claim if result is not none { document.rules.mentions(tag.element) } by {
    if result is some(change) {
      items.open_are_mentioned(document.rules, proposed_by(document, change))
    }
  }

  // A block is never refused if the rules allow it around the widened selection just as that is.
  claim if tag.element.kind() is :block and widened(document, from, to) returns range {
    if is_sound(
      document.rules,
      enclosed(document.items, range, items.start(tag), :close(tag.element)),
    ) {
      result is some(change)
        and proposed_by(document, change)
          == enclosed(document.items, range, items.start(tag), :close(tag.element))
    }
  }

  if tag.element.is_void() { return none }
  if not tag.element.is_block() {
    change = try around_each_run(document, from, to, tag)
    prove document.items == document.items[..from] + document.items[from..to] + document.items[to..]
    proof items.same_words_if_seen_alike(proposed_by(document, change), document.items)
    return admitted(document, change)
  }

  (start, end) = widened(document, from, to)
  contents = document.items[start..end]
  if admitted(document, around(document, start, end, tag, contents)) is some(change) {
    return change
  }

  if tag.element is not :ul | :ol { return none }
  admitted(document, around(document, start, end, tag, as_list_items(document, start, end)))
}

fn admitted(document: Document, take change: Change) -> Change? {
  if document.admits(change) { change } else { none }
}

fn around(document: Document, from: Size, to: Size, tag: Tag, contents: [Item]) -> Change {
  proved require from <= to <= document.items.size and tag.element.is_block()
  claim proposed_by(document, result).get(result.caret) == :close(tag.element)
  claim words(proposed_by(document, result))
    == words(document.items[..from]) + words(contents) + words(document.items[to..])

  proof items.words_between_gaps(
    document.items[..from],
    items.start(tag),
    contents,
    :close(tag.element),
    document.items[to..],
  )
  wrapped = [items.start(tag)] + contents + [Item.close(tag.element)]
  Change { from, to, items: wrapped, caret: from + 1 + contents.size }
}

// A phrase can't cross other tags, so each run of text between them gets one of its own. Returns
// none if there's nothing to wrap.
fn around_each_run(document: Document, from: Size, to: Size, tag: Tag) -> Change? {
  proved require not tag.element.separates_words()
  claim if result is some(change) {
    change.from == from
      and change.to == to
      and from <= to <= document.items.size
      and seen(change.items) == seen(document.items[from..to])
      and change.items.get(change.caret - from) == :close(tag.element)
  }

  selected = document.items[from..to]
  partners = pairing.partners(selected)
  var wrapped = List<Item>(), run_start = 0, caret: Size? = none
  for at in 0..selected.size + 1 {
    invariant 0 <= run_start <= at and (at <= selected.size or run_start == at)
    invariant seen(wrapped) == seen(selected[..min(run_start, selected.size)])
    invariant if caret is some(place) { wrapped.get(place - from) == :close(tag.element) }

    ends_run = at == selected.size
      or selected[at].is_block()
      or (selected[at] is :open(_) | :close(_) and partners[at] is none)
    if not ends_run { continue }

    run = selected[run_start..at]
    proof items.seen_of_range(selected, run_start, at)
    if run.any(item => item is :char(_) | :void(_)) {
      add_element(edit wrapped, if caret is none { tag } else { tag.without_id() }, run)
      caret = from + wrapped.size - 1
    } else {
      wrapped.extend(run)
    }

    prove seen(wrapped) == seen(selected[..at])
    if selected.get(at) is some(boundary) {
      proof items.seen_of_range(selected, at, at + 1)
      prove selected[at..at + 1] == [boundary]
      wrapped.push(boundary)
    }

    run_start = at + 1
  }

  Change { from, to, items: wrapped, caret: try caret }
}

// Makes each paragraph a list item, and puts any other block or run of text in one.
fn as_list_items(document: Document, from: Size, to: Size) -> List<Item> {
  require from <= to <= document.items.size
  claim words(result) == words(document.items[from..to])

  var list = List<Item>(), at = from
  while at < to {
    invariant from <= at <= to and words(list) == words(document.items[from..at])
    invariant at == from
      or at == to
      or document.items[at - 1].is_block()
      or document.items[at].is_block()

    first = document.items[at]
    size = if first is :open(_) and first.is_block() {
      document.end_of(at) - at
    } else {
      max(document.items[at..to].find_where(item => item.is_block()) else to - at, 1)
    }

    part = document.items[at..to][..size]
    proof items.words_of_parts(document.items[from..at], part)
    prove document.items[from..at + size] == document.items[from..at] + part
    if first.element() == :p {
      add_element(edit list, Tag { ..document.tag(at), element: :li }, part[1..size - 1])
      proof items.words_between_gaps([], first, part[1..size - 1], part[size - 1], [])
    } else {
      add_element(edit list, Tag { element: :li }, part)
    }

    at += size
  }

  list
}

fn add_element(edit list: List<Item>, tag: Tag, contents: [Item]) {
  claim list == old list + [items.start(tag)] + contents + [Item.close(tag.element)]
  claim if tag.element.separates_words() {
    words(list) == words(old list) + words(contents)
  } else {
    seen(list) == seen(old list) + seen(contents)
  }

  proof if tag.element.separates_words() {
    items.words_between_gaps(list, items.start(tag), contents, :close(tag.element), [])
  }

  list.push(items.start(tag))
  list.extend(contents)
  list.push(:close(tag.element))
}

// Extends a selection to take in the whole of each element that it cuts.
pub fn widened(document: Document, from: Size, to: Size) -> (Size, Size) {
  around_end = document.path(to)
  shared = around_end.count(each => each < from)
  start = document.path(from).get(shared) else from
  last = around_end.get(shared) else return (start, to)
  (start, document.end_of(last))
}
