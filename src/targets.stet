// Finds the link targets that an edit has removed, so that staff can be told.
import ./document { Document }
import ./editor
import ./items { Attribute, Item }
import ./pairing

// Returns the targets that are gone `after` an edit, other than those of whole elements in the
// `selected` items.
pub fn lost_by_edit(before: [Item], selected: [Item], after: [Item]) -> List<Attribute> {
  undo = editor.difference(after, before, 0)
  lost = missing(undo.items, after[undo.from..undo.to])
  if lost.is_empty() { return lost }

  var deleted = Set<Attribute>()
  for at, partner in pairing.partners(selected) {
    if partner is not none or selected[at] is :void(_) { deleted.extend(selected[at].targets()) }
  }

  lost.filter(target => not deleted.has(target))
}

// Returns the targets that didn't arrive. Those that the rules don't allow are listed by cleaning.
pub fn lost_by_paste(pasted: [Item], after: Document) -> List<Attribute> {
  missing(pasted, after.items).filter(target => after.rules.attributes.allows(:a, target))
}

fn missing(before: [Item], after: [Item]) -> List<Attribute> {
  wanted = before.flat_map(Item.targets)
  if wanted.is_empty() { return wanted }
  left = Set.of(after.flat_map(Item.targets))
  wanted.filter(target => not left.has(target))
}
