// Joins two elements that meet at a place where a list of items has been cut in two.
import ./items { Attribute, Item, Tag, content, tag_at, words }
import ./targets

pub type Side = left | right

// If `before` ends with an element and `after` starts with another like it, this makes them one, by
// removing the two tags that meet. It has the attributes of the `kept` one.
pub fn join(edit before: List<Item>, edit after: List<Item>, kept: Side = :left) -> Bool {
  claim if not result { before == old before and after == old after }
  claim if result {
    (old before).last() is some(:close(_))
      and (old after).first() is some(:open(_))
      and before.map(item => item.role())
        == (old before)[..(old before).size - 1].map(item => item.role())
      and after == (old after)[1..]
  }

  claim words(before) == words(old before) and words(after) == words(old after)
  claim content(before) == content(old before) and content(after) == content(old after)

  if before.last() is not some(:close(_)) { return false }
  some(:open(right)) = after.first() else return false
  start = last_open(before[..before.size - 1])
  left = tag_at(before, start)
  if not are_alike(left, right.value) { return false }

  before[start] =
    :open(Frozen.of(Tag { ..left, attributes: joined_attributes(left, right.value, kept) }))

  prove before[..before.size - 1].map(item => item.role())
    == (old before)[..before.size - 1].map(item => item.role())
  _ = before.pop()
  proof items.same_words_if_seen_alike(before, (old before)[..before.size])
  proof items.leading_tags_add_no_words([after[0]], after[1..])
  _ = after.remove(0)
  true
}

fn joined_attributes(left: Tag, right: Tag, kept: Side) -> List<Attribute> {
  var tag = if kept is :left { copy left } else { copy right }

  // The right half's numbers are for where that started, so counting goes on from the left.
  if tag.element is :ol | :li {
    for name in ["start", "reversed", "value"] {
      tag = if left.attribute(name) is some(first) {
        tag.with_attribute(name, first.value)
      } else {
        tag.without(name)
      }
    }
  }

  // The side that's kept comes first, so that a paste never displaces an id of the document's.
  targets.with_first_id(tag, tag, if kept is :left { right } else { left }, :front).attributes
}

// Joining cells or rows would move a table's columns, and joining two links would change one.
fn are_alike(left: Tag, right: Tag) -> Bool {
  if left.element != right.element or left.element.is_table_part() { return false }
  left.element.is_block() or left.without_id() == right.without_id()
}

// Returns the position of the innermost start tag that's still open at the end of the list.
pub fn last_open(list: [Item]) -> Size {
  var depth = 0
  for at, item in reverse list {
    if item is :close(_) { depth += 1 }
    if item is :open(_) { depth -= 1 }
    if depth < 0 { return at }
  }

  panic("the list ends inside an element")
}
