// Repairs the change that a paste proposes, without losing any of the document's ids.
//
// A repair pins the link targets that it would empty, but after an edit it leaves blocks unpinned,
// so that a pasted block can replace an empty one. Only the finished repair shows which that is, so
// this repairs again if an id has gone, and either passes the id on or pins its element.
import ./document { Change, Document, Edited, proposed_by }
import ./items { Item, tag_at, words }
import ./reshaping
import ./targets { keeps_ids, lost_ids }

// Makes a change to the whole document, in which what's pasted runs from `start` to the caret.
pub fn changed_keeping_ids(document: Document, change: Change, start: Size) -> Edited {
  claim words(result.document.items) == words(proposed_by(document, change))
  claim keeps_ids(document.items, result.document.items)

  plain = document.changed(change)
  lost = lost_ids(document.items, plain.document.items)
  if lost.is_empty() { return plain }

  var pinned = List<Size>()
  for at, item in change.items {
    if item.id() is some(id) and lost.has(id) { pinned.push(at) }
  }

  edited =
    with_id_passed_on(document, change, start, pinned) else document.changed(change, Set.of(pinned))
  if not lost_ids(document.items, edited.document.items).is_empty() {
    panic("an element that was in the document can stay there")
  }

  edited
}

// If the last `pinned` element before the paste is a block, this lets the first pasted block
// replace it and take its id. Returns none if that has an id of its own.
fn with_id_passed_on(document: Document, change: Change, start: Size, pinned: [Size]) -> Edited? {
  claim if result is some(edited) {
    words(edited.document.items) == words(proposed_by(document, change))
  }

  replaced = try pinned.last_where(at => at < start)
  if not change.items[replaced].is_block() { return none }
  gone = tag_at(change.items, replaced)
  id = try gone.id()
  others = Set.of(pinned.filter(at => at != replaced))
  edited = document.changed(change, others)
  list = edited.document.items

  // It may have stayed after all, to hold one of the others.
  if not lost_ids(document.items, list).has(id.value) { return edited }

  from = document.changed(Change { ..change, caret: start }, others).caret
  first = from
    + try list[from..edited.caret].find_where(item => item.is_block() and item is not :close(_))
  tag = tag_at(list, first)
  if tag.has("id") { return none }
  joined = targets.with_first_id(tag, tag, gone, :front)
  reshaping.set_attributes(edited.document, first, joined.attributes, edited.caret)
}
