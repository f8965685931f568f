// Delete and Backspace. An element's two tags only ever go together.
import ./cells
import ./characters
import ./cleaning { is_clean }
import ./document { Change, Document, Edited, Refusal }
import ./items { Item, Tag, content, retagged }
import ./pairing
import ./reshaping
import ./rules { Rules }
import ./seams
import ./spacing
import ./targets

// Deletes a selection. An element that it cuts keeps both of its tags, and two that are left facing
// each other are joined if they're alike. A cell is only emptied, unless it's selected alone or
// with its row.
pub fn delete_range(document: Document, from: Size, to: Size) -> Edited {
  claim content(result.document.items)
    == content(document.items[..from]) + content(document.items[to..])

  selected = document.items[from..to]
  partners = pairing.partners(selected)
  emptied = cells.tags_to_keep(selected, partners)
  var before = copy document.items[..from], starts = List<Item>()
  for at, item in selected {
    invariant content(before) == content(document.items[..from]) and content(starts) == []

    is_cut = partners[at] is none
    if item is not :open(_) | :close(_) or not (is_cut or emptied.has(at)) { continue }
    if starts.is_empty() and not (is_cut and item is :open(_)) {
      before.push(item)
    } else {
      starts.push(item)
    }
  }

  var after = starts + document.items[to..]
  for _ in 0..min(before.size - from, starts.size) {
    invariant content(before) == content(document.items[..from])
    invariant content(after) == content(document.items[to..])

    if not seams.join(edit before, edit after) { break }
  }

  list = before + after
  caret = cells.caret_among(document, from, list[from..list.size - (document.items.size - to)])
  document.changed_exactly(Change { from: 0, to: document.items.size, items: list, caret })
}

pub fn backspace(document: Document, caret: Size) -> Edited {
  require caret <= document.items.size
  claim if succeeds {
    from = if caret == 0 { 0 } else { characters.previous(document.items, caret) }
    content(result.document.items)
      == content(document.items[..from]) + content(document.items[caret..])
  }

  if caret == 0 { return Edited { document, caret } }
  from = characters.previous(document.items, caret)
  match document.items[from] {
    :open(tag) if tag.element.is_block() => {
      remove_if_empty(document, from, is_backward: true)
        else join_blocks(document, from)
        else Edited { document, caret: from }
    }
    :close(element) if element.is_block() => Edited { document, caret: from }
    :open(_) => remove_phrase(document, from, caret)
    :close(_) => remove_phrase(document, seams.last_open(document.items[..from]), caret)
    else => delete_range(document, from, caret)
  }
}

pub fn delete(document: Document, caret: Size) -> Edited {
  require caret <= document.items.size
  claim if succeeds {
    to = if caret == document.items.size { caret } else { characters.next(document.items, caret) }
    content(result.document.items)
      == content(document.items[..caret]) + content(document.items[to..])
  }

  next = document.items.get(caret) else return Edited { document, caret }
  stepped = characters.next(document.items, caret)
  start = if next is :close(_) { seams.last_open(document.items[..caret]) } else { caret }
  match next {
    :open(_) | :close(_) if next.is_block() => {
      remove_if_empty(document, start, is_backward: false)
        else (if next is :close(_) { join_blocks(document, stepped) } else { none })
        else Edited { document, caret: stepped }
    }
    :open(_) | :close(_) => remove_phrase(document, start, caret)
    else => delete_range(document, caret, stepped)
  }
}

// A phrase may hold what its parent can't, as an em in pre may hold a picture.
fn remove_phrase(document: Document, start: Size, caret: Size) -> Edited {
  claim if succeeds { content(result.document.items) == content(document.items) }

  edited = reshaping.unwrap(document, start, caret)
  if without_phrases(edited.document.items) != without_phrases(document.items) {
    fail Refusal {
      message: "A line break or a picture here needs its <{document.tag(start).element.name}>",
    }
  }

  edited
}

fn without_phrases(list: [Item]) -> List<Item> {
  claim content(result) == content(list)

  list.filter(item => item.is_block() or item is not :open(_) | :close(_))
}

// Leaves the caret inside the block next to the one that's removed, if there is one, and that's as
// good as joining the two. An empty cell stays, to keep the columns in line.
fn remove_if_empty(document: Document, start: Size, is_backward: Bool) -> Edited? {
  require document.items[start] is :open(_)
  claim if result is some(edited) { content(edited.document.items) == content(document.items) }

  :close(element) = document.items[start + 1] else return none
  if element.is_cell() { return none }
  edited = delete_range(document, start, start + 2)
  list = edited.document.items
  var caret = edited.caret
  if is_backward {
    while list.get(caret - 1) is some(:close(block)) and block.is_block() { caret -= 1 }
  } else {
    while list.get(caret) is some(:open(tag)) and tag.element.is_block() { caret += 1 }
  }

  with_tag(Edited { ..edited, caret }, neighbor_joined(document, start, is_backward))
}

// Returns the new start tag for the block beside an empty one, and where that is once it's gone.
fn neighbor_joined(document: Document, empty: Size, is_backward: Bool) -> (Size, Tag)? {
  list = document.items
  neighbor = list.get(if is_backward { empty - 1 } else { empty + 2 }) else return none
  if not neighbor.is_block() or neighbor.element()?.is_table_part() == true { return none }

  gone = document.tag(empty)
  if is_backward {
    if neighbor is not :close(_) { return none }
    return joined_by(document, seams.last_open(list[..empty - 1]), gone)
  }

  // Enter at the start of a block leaves its id and its number with the empty half.
  :open(next) = neighbor else return none
  if gone != next.value and gone.split_off() == next.value { return (empty, gone) }
  (empty, targets.with_first_id(next.value, gone, next.value, :back))
}

// Returns the position and the new start tag of the block at `first`, once `second` has joined it.
fn joined_by(document: Document, first: Size, second: Tag) -> (Size, Tag) {
  tag = document.tag(first)
  (first, targets.with_first_id(tag, tag, second, :back))
}

fn with_tag(take joined: Edited, replacement: (Size, Tag)?) -> Edited {
  claim content(result.document.items) == content(old joined.document.items)

  (start, tag) = replacement else return joined
  if joined.document.tag(start) == tag { return joined }
  list = retagged(joined.document.items, Map.of_pairs([(start, tag)]))
  joined.document.changed_exactly(Change {
    from: 0,
    to: joined.document.items.size,
    items: list,
    caret: joined.caret,
  })
}

// Adds the contents of the block that starts at `seam` to the one that ends there, if they may go
// in it. An empty block just makes way for the next.
fn join_blocks(document: Document, seam: Size) -> Edited? {
  claim if result is some(edited) { content(edited.document.items) == content(document.items) }

  some(:close(left)) = document.items.get(seam - 1) else return none
  some(:open(right)) = document.items.get(seam) else return none
  if not left.is_block() or not right.element.is_block() { return none }
  if left.is_table_part() or right.element.is_cell() { return none }
  first = seams.last_open(document.items[..seam - 1])
  if remove_if_empty(document, first, false) is some(edited) { return edited }

  if left == right.element { return delete_range(document, seam - 1, seam + 1) }
  end = document.end_of(seam)
  inner = document.items[seam + 1..end - 1]

  // Outside pre, its line breaks and indents wouldn't be saved.
  if right.element is :pre and spacing.tidy(inner) != inner { return none }

  moved = inner + [Item.close(left)]
  change = Change { from: seam - 1, to: end, items: moved, caret: seam - 1 }
  proof joining_keeps_contents(document.rules, document.items, seam, end)
  if not document.admits(change) { return none }
  with_tag(document.changed(change), joined_by(document, first, right.value))
}

// The second block's tags go, and the first's end tag moves to where the second ended.
proof fn joining_keeps_contents(rules: Rules, list: [Item], seam: Int, end: Int) {
  require is_clean(rules, list), 1 <= seam, seam + 2 <= end <= list.size
  require list[seam - 1] is :close(_), list[seam] is :open(_), list[end - 1] is :close(_)

  spec moved = list[seam + 1..end - 1] + [list[seam - 1]]
  spec joined = list[..seam - 1] + moved + list[end..]
  claim is_clean(rules, joined) and content(joined) == content(list)

  prove list[seam - 1..end]
    == [list[seam - 1], list[seam]] + list[seam + 1..end - 1] + [list[end - 1]]
  cleaning.clean_replacement(rules, list, seam - 1, end, moved)
  prove content(list[seam - 1..end]) == content(moved)
  prove list == list[..seam - 1] + list[seam - 1..end] + list[end..]
}
