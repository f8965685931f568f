// Changes an element that's already there. Each takes the position of the element's start tag.
import ./cleaning { is_clean }
import ./document { Change, Document, Edited, Refusal, proposed_by }
import ./element { Element }
import ./items { Attribute, Item, Tag, end_tags, is_sound, left_open, words }
import ./wrappers

// These attributes mean the same on any element, or on both kinds of cell.
const portable_attributes: List<Text> = [
  "id", "class", "style", "title", "lang", "dir", "hidden", "colspan", "rowspan",
]

// Removes an element's tags. So that a list can be unwrapped, it also removes those of the blocks
// inside that can't stand without it.
pub fn unwrap(document: Document, start: Size, caret: Size) -> Edited {
  claim if succeeds { words(result.document.items) == words(document.items) }

  element = document.tag(start).element
  outside = document.open_at(start)
  is_empty = document.end_of(start) <= start + 2
  if not is_empty
      and wrappers.find(document.rules, outside, none) is some(needed)
      and needed.any(each => each == element or (each.is_cell() and element.is_cell())) {
    fail Refusal { message: "The text here needs its <{element.name}>" }
  }

  document.without_tags(Set.of([start] + stranded_blocks(document, start, outside)), caret)
}

fn stranded_blocks(document: Document, start: Size, outside: [Element]) -> List<Size> {
  var stranded = List<Size>(), at = start + 1
  end = document.end_of(start)
  while at < end {
    if document.items[at] is :open(tag) and tag.element.is_block() {
      if document.rules.allows(outside, tag.element) {
        at = document.end_of(at)
        continue
      }

      stranded.push(at)
    }

    at += 1
  }

  stranded
}

// Returns the elements that could take this one's place, and hold all that it holds.
pub fn new_names(document: Document, start: Size) -> List<Element> {
  claim if document.end_of(start) returns end {
    every element: Element {
      result.has(element) == can_rename(document, start, end, element)
    }
  }

  prove every element: Element, end: Size {
    if can_rename(document, start, end, element) and start + 2 <= end <= document.items.size {
      items.may_hold(document.rules, left_open(document.items[..start]), element)
    }
  } by {
    items.step_at(
      document.rules,
      with_tags(document.items, start, end, Frozen.of(Tag { element })),
      start,
    )
  }

  var names = List<Element>()
  allowed = document.rules.allowed(document.open_at(start))
  for at, name in allowed {
    invariant if document.end_of(start) returns end {
      every element: Element {
        names.has(element)
          == (allowed[..at].has(element) and can_rename(document, start, end, element))
      }
    }

    if renaming(document, start, name, start) is not none { names.push(name) }
  }

  names
}

pub fn rename(document: Document, start: Size, element: Element, caret: Size) -> Edited {
  claim succeeds == can_rename(document, start, document.end_of(start), element)
  claim if succeeds { words(result.document.items) == words(document.items) }

  // Both tags get the name that was chosen, and nothing else changes.
  claim if succeeds {
    result.document.items.get(start) is some(:open(tag))
      and tag.element == element
      and result.document.items == with_tags(document.items, start, document.end_of(start), tag)
  }

  change = renaming(document, start, element, caret)
    else fail Refusal { message: "<{element.name}> isn't allowed here" }

  document.changed(change)
}

fn renaming(document: Document, start: Size, element: Element, caret: Size) -> Change? {
  claim (result is not none) == can_rename(document, start, document.end_of(start), element)
  claim if result is some(change) {
    is_sound(document.rules, proposed_by(document, change))
      and is_clean(document.rules, proposed_by(document, change))
      and words(proposed_by(document, change)) == words(document.items)
      and proposed_by(document, change).get(start) is some(:open(tag))
      and tag.element == element
      and proposed_by(document, change)
        == with_tags(document.items, start, document.end_of(start), tag)
  }

  tag = document.tag(start)
  proof items.step_at(document.rules, document.items, start)
  if element == tag.element or element.kind() != tag.element.kind() or element.is_void() {
    return none
  }

  portable = tag.attributes.filter(each => {
    portable_attributes.has(each.name)
      or each.name.starts_with("data-")
      or each.name.starts_with("aria-")
      or (each.name == "headers" and tag.element.is_cell() and element.is_cell())
  })

  attributes =
    cleaning.cleaned_tag(document.rules, Tag { element, attributes: portable }).attributes
  end = document.end_of(start)
  renamed = [items.start(Tag { element, attributes })]
    + document.items[start + 1..end - 1]
    + [Item.close(element)]
  change = Change { from: start, to: end, items: renamed, caret }
  spec list = document.items
  proof items.attributes_are_free(
    document.rules,
    list[..start],
    change.items[0],
    :open(Frozen.of(Tag { element })),
    change.items[1..] + list[end..],
  )
  prove list
    == list[..start] + [list[start]] + list[start + 1..end - 1] + [list[end - 1]] + list[end..]
  proof items.same_words_if_seen_alike(proposed_by(document, change), list)
  prove change.items[0].id() == list[start].id()
  proof cleaning.clean_replacement(document.rules, list, start, end, change.items)
  if document.admits(change) { change } else { none }
}

// The new name is another of the same kind, with which the whole fragment is still sound.
spec fn can_rename(document: Document, start: Int, end: Int, element: Element) -> Bool {
  document.items.get(start) is some(:open(tag))
    and element != tag.element
    and element.kind() == tag.element.kind()
    and is_sound(document.rules, with_tags(document.items, start, end, Frozen.of(Tag { element })))
}

// The list with other tags for the element that's in `start..end`.
spec fn with_tags(list: [Item], start: Int, end: Int, tag: Frozen<Tag>) -> [Item] {
  if not (0 <= start and start + 2 <= end <= list.size) { return list }
  list[..start]
    + [Item.open(tag)]
    + list[start + 1..end - 1]
    + [Item.close(tag.element)]
    + list[end..]
}

pub fn set_attributes(
  document: Document,
  start: Size,
  take attributes: List<Attribute>,
  caret: Size,
) -> Edited {
  claim words(result.document.items) == words(document.items)

  // If the element may have these attributes, it gets them, and nothing else changes.
  spec wanted = document.items.with_item_at(start, items.start(Tag {
    element: document.tag(start).element,
    attributes: (old attributes),
  }))

  claim if is_clean(document.rules, wanted) { result.document.items == wanted }

  tag = Tag { element: document.tag(start).element, attributes }
  spec list = document.items
  proof items.step_at(document.rules, list, start)
  prove list == list[..start] + [list[start]] + list[start + 1..]
  proof items.attributes_are_free(
    document.rules,
    list[..start],
    list[start],
    items.start(tag),
    list[start + 1..],
  )
  proof items.same_words_if_seen_alike(list[..start] + [items.start(tag)] + list[start + 1..], list)
  document.changed(Change { from: start, to: start + 1, items: [items.start(tag)], caret })
}

// Splits the innermost element in two, and leaves the caret between the halves.
pub fn split(document: Document, caret: Size) -> Edited {
  require caret <= document.items.size
  spec before = document.items[..caret]
  spec after = document.items[caret..]
  claim succeeds == (left_open(before).size > 0)

  // Splitting a block ends a word at the caret. Splitting a phrase leaves even that word whole.
  claim if succeeds and left_open(before).last() is some(element) {
    words(result.document.items)
      == if element.separates_words() {
        words(before) + words(after)
      } else {
        words(document.items)
      }
  }

  start = document.path(caret).last()
    else fail Refusal { message: "There's no element here to split" }
  tag = document.tag(start)
  seam = end_tags([tag.element]) + [items.start(tag.split_off())]
  prove document.items == before + after
  prove if not tag.element.separates_words() {
    words(before + seam + after) == words(before + after)
  } by {
    items.same_words_if_seen_alike(before + seam + after, before + after)
  }

  proof items.words_of_parts(before + seam, after)
  document.changed(Change { from: caret, to: caret, items: seam, caret: caret + 1 })
}
