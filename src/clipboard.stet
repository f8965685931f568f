// Copying and pasting. A selection that cuts across elements is balanced when it's copied, and the
// elements around the caret are closed and reopened when it's pasted.
import ./document { Change, Document, Edited }
import ./element { Element }
import ./items { Item, end_tags, start_tags }
import ./numbering
import ./seams

// `items` are balanced. The first `cut_starts` and the last `cut_ends` of them are the tags that
// were added to make them so. `context` is the list or table that they were parts of, if any.
pub data Clip {
  items: List<Item>,
  cut_starts: Size = 0,
  cut_ends: Size = 0,
  context: List<Element> = [],
}

pub fn copy_range(document: Document, from: Size, to: Size) -> Clip {
  (first, last) = (document.path(from), document.path(to))
  shared = last.count(start => start < from)
  starts = first[shared..].map(start => copy document.items[start])
  ends = end_tags(document.open_at(to)[shared..])
  around = document.open_at(from)[..shared]
  context_start = around.find_last_where(element => document.rules.holds_text(element)) else -1
  Clip {
    items: starts + document.items[from..to] + ends,
    cut_starts: starts.size,
    cut_ends: ends.size,
    context: around[context_start + 1..],
  }
}

// Leaves the caret after what's pasted.
pub fn paste(document: Document, caret: Size, clip: Clip) -> Edited {
  open = document.open_at(caret)
  var before = copy document.items[..caret], after = copy document.items[caret..]
  depth = split_depth(open, clip)
  (left_halves, right_halves) = split(edit before, edit after, open.size - depth)
  context = if needs_context(document, open, clip) { clip.context } else { [] }
  var pasted = start_tags(context) + with_unique_ids(clip.items, before + after) + end_tags(context)

  // An element that the selection cut is joined to the half that it meets. A block is never joined
  // to a neighbor that the caret wasn't in.
  for joined in 0..clip.cut_starts {
    is_neighbor = joined >= left_halves and pasted[0].is_block()
    if is_neighbor or not seams.join(edit before, edit pasted) { break }
  }

  before.append(pasted)
  var joined_ends = 0
  while joined_ends < clip.cut_ends {
    is_neighbor = joined_ends >= right_halves and before[before.size - 1].is_block()
    if is_neighbor or not seams.join(edit before, edit after) { break }
    joined_ends += 1
  }

  // These elements are still in two halves, and `after` starts with the second of each.
  halved = document.path(caret)[depth..].first_items(min(left_halves, right_halves))
  proposed =
    with_lists_counted_on(before + after, halved[min(joined_ends, halved.size)..], before.size)
  document.changed(Change { from: 0, to: document.items.size, items: proposed, caret: before.size })
}

// The first halves of some elements start at `firsts`, and their second halves in a row from
// `seam`.
fn with_lists_counted_on(take list: List<Item>, firsts: [Size], seam: Size) -> List<Item> {
  if not firsts.any(start => list[start].element() == :ol) { return list }
  var origins = Map.of(firsts, start => (start, start))
  for index, start in firsts { origins[seam + index] = start }

  items.retagged(list, numbering.count_on(list, origins))
}

// A clip that starts by finishing an element takes the place of the end of a like one at the caret.
// Returns how many of the `open` elements stay whole.
fn split_depth(open: [Element], clip: Clip) -> Size {
  if clip.cut_starts == 0 { return open.size }
  depth = open.find_last_where(element => element == clip.items[0].element()) else return open.size
  if open[depth..].any(element => element.is_table_part()) { open.size } else { depth }
}

// Closes this many elements at the end of `before`, and reopens them at the start of `after`.
// Returns how many halves each side got, since those that would be empty are left out.
fn split(edit before: List<Item>, edit after: List<Item>, count: Size) -> (Size, Size) {
  var left_halves = 0, right_halves = 0
  for _ in 0..count {
    start = seams.last_open(before)
    var tag = items.tag_at(before, start)
    if start == before.size - 1 {
      _ = before.pop()
    } else {
      before.push(:close(tag.element))
      tag = tag.without_id()
      left_halves += 1
    }

    if after[0] is :close(_) {
      _ = after.remove(0)
    } else {
      after.insert(0, items.start(tag))
      right_halves += 1
    }
  }

  (left_halves, right_halves)
}

// Items from a numbered list are still one when they're pasted where there's no list.
fn needs_context(document: Document, open: [Element], clip: Clip) -> Bool {
  first = clip.items.first_where(item => item.is_block())?.element() else return false
  not document.rules.holds(none, first)
    and not open.any(parent => document.rules.holds(parent, first))
}

fn with_unique_ids(pasted: [Item], others: [Item]) -> List<Item> {
  var used = Set<Text>()
  for item in others {
    if item is :open(tag) | :void(tag) and tag.id() is some(id) { used.add(id.value) }
  }

  pasted.map(item => {
    if item is :open(tag) | :void(tag) and tag.id() is some(id) and used.has(id.value) {
      return items.start(tag.without_id())
    }

    copy item
  })
}
