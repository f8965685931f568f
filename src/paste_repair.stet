// Keeps a document's ids through a paste, since links may lead to them. Making room for a pasted
// block removes the elements at the caret that have nothing in them.
import ./document { Change, Document, Edited, proposed_by }
import ./items { Item, tag_at, words }
import ./reshaping

pub spec fn keeps_ids(before: [Item], after: [Item]) -> Bool {
  every id: Text {
    after.count(item => item.id() == id) >= before.count(item => item.id() == id)
  }
}

// Makes a change to the whole document, in which what's pasted runs from `start` to the caret.
pub fn changed_keeping_ids(document: Document, change: Change, start: Size) -> Edited {
  claim words(result.document.items) == words(proposed_by(document, change))
  claim keeps_ids(document.items, result.document.items)

  plain = document.changed(change)
  lost = lost_ids(document.items, plain.document.items)
  if lost.is_empty() { return plain }

  var pinned = List<Size>()
  for at, item in change.items {
    if item.id() is some(id) and lost.has(id) { pinned.push(at) }
  }

  edited =
    with_id_passed_on(document, change, start, pinned) else document.changed(change, Set.of(pinned))
  if not lost_ids(document.items, edited.document.items).is_empty() {
    panic("an element that was in the document can stay there")
  }

  edited
}

// If the last `pinned` element before the paste is a block, this lets the first pasted block
// replace it and take its id. Returns none if that has an id of its own.
fn with_id_passed_on(document: Document, change: Change, start: Size, pinned: [Size]) -> Edited? {
  claim if result is some(edited) {
    words(edited.document.items) == words(proposed_by(document, change))
  }

  replaced = try pinned.last_where(at => at < start)
  if not change.items[replaced].is_block() { return none }
  id = try tag_at(change.items, replaced).id()
  others = Set.of(pinned.filter(at => at != replaced))
  edited = document.changed(change, others)
  list = edited.document.items

  // It may have stayed after all, to hold one of the others.
  if not lost_ids(document.items, list).has(id.value) { return edited }

  from = document.changed(Change { ..change, caret: start }, others).caret
  first = from
    + try list[from..edited.caret].find_where(item => item.is_block() and item is not :close(_))
  tag = tag_at(list, first)
  if tag.has("id") { return none }
  reshaping.set_attributes(edited.document, first, [id] + tag.attributes, edited.caret)
}

// Returns the ids that fewer elements have `after` than `before`.
fn lost_ids(before: [Item], after: [Item]) -> Set<Text> {
  claim if result.is_empty() { keeps_ids(before, after) }

  left = id_counts(after)
  var lost = Set<Text>()
  for id, count in id_counts(before) {
    if (left.get(id) else 0) < count { lost.add(id) }
  }

  lost
}

fn id_counts(list: [Item]) -> Map<Text, Int> {
  claim every id: Text {
    (result.get(id) else 0) == list.count(item => item.id() == id)
  }

  var counts = Map<Text, Int>()
  for item in list {
    if item.id() is some(id) { counts.increment(id) }
  }

  counts
}
