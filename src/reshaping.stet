// Changes an element that's already there. Each takes the position of the element's start tag.
import ./document { Change, Document, Edited, Refusal }
import ./element { Element }
import ./items { Attribute, Item, Tag, end_tags, words }
import ./wrappers

// These attributes mean the same on any element, or on both kinds of cell.
const portable_attributes: List<Text> = [
  "id", "class", "style", "title", "lang", "dir", "colspan", "rowspan",
]

// Removes an element's tags. So that a list can be unwrapped, it also removes those of the blocks
// inside that can't stand without it.
pub fn unwrap(document: Document, start: Size, caret: Size) -> Edited {
  claim if succeeds { words(result.document.items) == words(document.items) }

  element = document.tag(start).element
  outside = document.open_at(start)
  is_empty = document.end_of(start) <= start + 2
  if not is_empty
      and wrappers.find(document.rules, outside, none) is some(needed)
      and needed.has(element) {
    fail Refusal { message: "The text here needs its <{element.name}>" }
  }

  document.without_tags(Set.of([start] + stranded_blocks(document, start, outside)), caret)
}

fn stranded_blocks(document: Document, start: Size, outside: [Element]) -> List<Size> {
  var stranded = List<Size>(), at = start + 1
  end = document.end_of(start)
  while at < end {
    if document.items[at] is :open(tag) and tag.element.is_block() {
      if document.rules.allows(outside, tag.element) {
        at = document.end_of(at)
        continue
      }

      stranded.push(at)
    }

    at += 1
  }

  stranded
}

// Returns the elements that could take this one's place, and hold all that it holds.
pub fn new_names(document: Document, start: Size) -> List<Element> {
  document.rules.allowed(document.open_at(start))
    .filter(element => { renaming(document, start, element, start) is not none })
}

pub fn rename(document: Document, start: Size, element: Element, caret: Size) -> Edited {
  change = renaming(document, start, element, caret)
    else fail Refusal { message: "<{element.name}> isn't allowed here" }

  document.changed(change)
}

fn renaming(document: Document, start: Size, element: Element, caret: Size) -> Change? {
  tag = document.tag(start)
  if element == tag.element or element.kind() != tag.element.kind() or element.is_void() {
    return none
  }

  attributes = tag.attributes.filter(each => {
    portable_attributes.has(each.name)
      or each.name.starts_with("data-")
      or each.name.starts_with("aria-")
  })

  end = document.end_of(start)
  renamed = [items.start(Tag { element, attributes })]
    + document.items[start + 1..end - 1]
    + [Item.close(element)]
  change = Change { from: start, to: end, items: renamed, caret }
  if document.admits(change) { change } else { none }
}

pub fn set_attributes(
  document: Document,
  start: Size,
  take attributes: List<Attribute>,
  caret: Size,
) -> Edited {
  tag = Tag { element: document.tag(start).element, attributes }
  document.changed(Change { from: start, to: start + 1, items: [items.start(tag)], caret })
}

// Splits the innermost element in two, and leaves the caret between the halves.
pub fn split(document: Document, caret: Size) -> Edited {
  start = document.path(caret).last()
    else fail Refusal { message: "There's no element here to split" }
  tag = document.tag(start)
  seam = end_tags([tag.element]) + [items.start(tag.without_id())]
  document.changed(Change { from: caret, to: caret, items: seam, caret: caret + 1 })
}
