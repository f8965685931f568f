// What it means for attributes to be clean, and for cleaning to do no harm.
part of cleaning

// Each attribute, class and address is one that the rules allow, and no id appears twice.
pub spec fn is_clean(rules: Rules, list: [Item]) -> Bool {
  are_allowed(rules, list) and every id: Text { uses_of(id, list) <= 1 }
}

pub spec fn are_allowed(rules: Rules, list: [Item]) -> Bool {
  every item in list { is_allowed(rules, item) }
}

pub spec fn is_allowed(rules: Rules, item: Item) -> Bool {
  :open(tag) | :void(tag) = item else return true
  every attribute in tag.attributes { rules.attributes.allows(tag.element, attribute) }
}

pub spec fn uses_of(id: Text, list: [Item]) -> Int { list.count(item => item.id() == id) }

// Only start tags differ, and not even those if the list was clean `before`.
pub spec fn is_cleaned_from(rules: Rules, before: [Item], after: [Item]) -> Bool {
  if is_clean(rules, before) { return after == before }
  after.size == before.size
    and every at, item in before { item is :open(_) | :void(_) or after[at] == item }
}

// Ids aside, an attribute that's allowed stays as it is. Classes aside too, there are no others,
// and they're in the same order.
spec fn keeps_attributes(rules: Rules, before: Tag, after: Tag) -> Bool {
  after.attributes.filter(each => is_plain(each)) == before.attributes.filter(
    each => is_plain(each) and rules.attributes.allows(before.element, each)
  )
    and every each in before.attributes {
      if each.name == "class" and rules.attributes.allows(before.element, each) {
        after.attributes.has(each)
      }
    }
}

spec fn is_plain(attribute: Attribute) -> Bool {
  attribute.name != "id" and attribute.name != "class"
}

spec fn keeps_allowed(rules: Rules, before: Item, after: Item) -> Bool {
  :open(tag) | :void(tag) = before else return after == before
  after is :open(clean) | :void(clean)
    and clean.element == tag.element
    and keeps_attributes(rules, tag.value, clean.value)
}

pub proof fn clean_replacement(rules: Rules, list: [Item], from: Int, to: Int, added: [Item]) {
  require is_clean(rules, list), 0 <= from <= to <= list.size, are_allowed(rules, added)
  require every id: Text { uses_of(id, added) <= uses_of(id, list[from..to]) }
  claim is_clean(rules, list[..from] + added + list[to..])
}

proof fn plain_without_id(attributes: [Attribute]) {
  claim attributes.filter(each => each.name != "id").filter(each => is_plain(each))
    == attributes.filter(each => is_plain(each))

  if attributes.size > 0 { plain_without_id(attributes[..attributes.size - 1]) }
}
