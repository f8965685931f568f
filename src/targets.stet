// Link targets: what they are, which one a join has, and which ones a repair or an edit has lost.
import ./fixes { Fix }
import ./items { Attribute, Item, Tag }
import ./pairing
import ./rules { Rules }

// Returns the attributes that a link may lead to.
pub fn of(item: Item) -> List<Attribute> {
  :open(tag) | :void(tag) = item else return []
  tag.attributes.filter(each => each.name == "id" or (each.name == "name" and tag.element is :a))
}

// Where an id goes among the attributes of a tag that had none.
pub type IdPlace = front | back

// Two elements that are joined have the first id of the two. `joined` is the start tag that's left.
pub fn with_first_id(joined: Tag, first: Tag, second: Tag, place: IdPlace) -> Tag {
  id = first.id() else second.id() else return joined
  if place is :back or joined.has("id") { return joined.with_attribute("id", id.value) }
  Tag { ..joined, attributes: [id] + joined.attributes }
}

// Returns the positions of the targets that a repair has removed for being empty.
pub fn emptied(source: [Item], fixes: [(Size, Fix)]) -> List<Size> {
  fixes
    .filter(((at, fix)) => fix is :removed_empty(_) and not of(source[at]).is_empty())
    .map(((at, _)) => at)
}

// Returns the targets that an edit `removed` and hasn't `added` again, other than those of whole
// elements in the `selected` items.
pub fn lost_by_edit(removed: [Item], added: [Item], selected: [Item]) -> List<Attribute> {
  lost = missing(removed, added)
  if lost.is_empty() { return lost }

  var deleted = Set<Attribute>()
  for at, partner in pairing.partners(selected) {
    if partner is not none or selected[at] is :void(_) { deleted.extend(of(selected[at])) }
  }

  lost.filter(target => not deleted.has(target))
}

// Returns the targets that didn't arrive. Those that the rules don't allow are listed by cleaning.
pub fn lost_by_paste(rules: Rules, pasted: [Item], after: [Item]) -> List<Attribute> {
  missing(pasted, after).filter(target => rules.attributes.allows(:a, target))
}

fn missing(before: [Item], after: [Item]) -> List<Attribute> {
  wanted = before.flat_map(of)
  if wanted.is_empty() { return wanted }
  left = Set.of(after.flat_map(of))
  wanted.filter(target => not left.has(target))
}

pub spec fn keeps_ids(before: [Item], after: [Item]) -> Bool {
  every id: Text {
    after.count(item => item.id() == id) >= before.count(item => item.id() == id)
  }
}

// Returns the ids that fewer elements have `after` than `before`.
pub fn lost_ids(before: [Item], after: [Item]) -> Set<Text> {
  claim if result.is_empty() { keeps_ids(before, after) }

  left = id_counts(after)
  var lost = Set<Text>()
  for id, count in id_counts(before) {
    if (left.get(id) else 0) < count { lost.add(id) }
  }

  lost
}

fn id_counts(list: [Item]) -> Map<Text, Int> {
  claim every id: Text {
    (result.get(id) else 0) == list.count(item => item.id() == id)
  }

  var counts = Map<Text, Int>()
  for item in list {
    if item.id() is some(id) { counts.increment(id) }
  }

  counts
}
