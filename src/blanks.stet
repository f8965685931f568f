// Removes the elements that hold nothing to read, such as <p>&nbsp;</p> and <b></b>.
part stand_ins, proofs/blanks

import ./document { Change, Document, Edited }
import ./element { Element }
import ./items { Item, Role, Tag, content, ends_in_word, retagged, step_over, words }
import ./numbering
import ./rules { Rules }

const no_break_space = '\u{a0}'

// `count` includes the elements that were inside others. `has_set_numbers` says that a list or an
// item needed another start or value, to go on showing the same numbers.
pub data Cleared { edited: Edited, count: Size, has_set_numbers: Bool = false }

// `origins` has the position that each ol and li had before.
type Remainder { items: List<Item>, origins: Map<Size, Size>, caret: Size }

pub fn clear(document: Document, caret: Size) -> Cleared {
  // No word is lost, added, moved, cut in two or run into the next, and no picture or comment goes.
  claim words(spaced(result.edited.document.items)) == words(spaced(document.items))
  claim substance(result.edited.document.items) == substance(document.items)

  list = document.items
  (is_gone, count) = find(list)
  if count == 0 { return Cleared { edited: Edited { document, caret }, count } }

  left = remainder(document.rules, list, is_gone, caret)

  // This is a repair, so even the list that the caret is in keeps its numbers.
  tags = numbering.restore(list, left.items, left.origins, caret: 0)
  change = Change { from: 0, to: list.size, items: retagged(left.items, tags), caret: left.caret }
  proof same_words_if_same_roles(change.items, left.items)
  Cleared { edited: document.changed_exactly(change), count, has_set_numbers: not tags.is_empty() }
}

// Returns whether each item is part of a blank element, and how many of those elements there are.
fn find(list: [Item]) -> (List<Bool>, Size) {
  claim marks_only_filler(list, result.0)

  // `blank_so_far` has the start tags of the open elements that have held only filler.
  var blank_so_far = List<Size>(), ends = Map<Size, Size>(), is_in_pre = false
  for at, item in list {
    invariant every start in blank_so_far { start < at and are_filler(list, start, at) }
    invariant every start, end in ends { end <= at and are_filler(list, start, end) }

    if item.element() == :pre { is_in_pre = item is :open(_) }
    if is_in_pre or not is_filler(item) {
      blank_so_far.clear()
    } else if item is :open(_) {
      blank_so_far.push(at)
    } else if item is :close(_) and blank_so_far.pop() is some(start) {
      ends[start] = at + 1
    }
  }

  var is_gone = List<Bool>(), blank_until = 0
  for at in 0..list.size {
    invariant blank_until <= list.size and are_filler(list, at, blank_until)

    if list[at] is :open(_) and ends.get(at) is some(end) { blank_until = max(blank_until, end) }
    is_gone.push(at < blank_until)
  }

  (is_gone, ends.size)
}

// A blank element is made of nothing but these items, its own tags included.
fn is_filler(item: Item) -> Bool {
  match item {
    :char(char) => item.is_space() or char == no_break_space
    :open(tag) => can_be_blank(tag.element) and tag.id() is none
    :close(element) => can_be_blank(element)
    :void(tag) => tag.element is :br and tag.id() is none
    :comment(_) => false
  }
}

fn can_be_blank(element: Element) -> Bool {
  element is :p | :ul | :ol | :li | :blockquote | :b | :i | :strong | :em | :sub | :sup | :span
    or element.heading_level() is not none
}

fn remainder(rules: Rules, list: [Item], is_gone: [Bool], caret: Size) -> Remainder {
  proved require marks_only_filler(list, is_gone)
  claim words(spaced(result.items)) == words(spaced(list))
  claim substance(result.items) == substance(list)

  replacements = stand_ins(rules, list, is_gone)
  var kept = List<Item>(), origins = Map<Size, Size>(), new_caret = 0
  for at, item in list {
    invariant words(spaced(kept)) == words(spaced(list[..at]))
    invariant substance(kept) == substance(list[..at])
    invariant if ends_in_word(spaced(list[..at])) { ends_in_word(spaced(kept)) }
    invariant if ends_in_word(spaced(kept)) and not ends_in_word(spaced(list[..at])) {
      not is_word_next(list, is_gone, at)
    }

    if not is_gone[at] {
      if item is :open(tag) and tag.element is :ol | :li { origins[kept.size] = at }
      kept.push(item)
    } else if item.role() is not :unseen and replacements.get(at) is some(stand_in) {
      kept.push(stand_in.item())
    }

    if at < caret { new_caret = kept.size }
  }

  Remainder { items: kept, origins, caret: new_caret }
}
