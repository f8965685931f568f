// Removes the attributes, classes and addresses that the rules don't allow, and repeated ids.
part proofs/cleaning

import ./addresses { is_address }
import ./element { Element }
import ./fixes { Fix, Repair }
import ./items { Attribute, Item, Tag, ends_in_word, is_nested, is_sound, left_open, words }
import ./rules { Rules }

// Something that a tag may not have. An `id` is one that another element has.
pub type Fault = attribute(Text) | class(Text) | address(Attribute) | id(Text)

pub fn Fault.message(self, element: Element) -> Text {
  match self {
    :attribute("class") => "<{element.name}> may not have an empty class"
    :attribute(name) => "<{element.name}> may not have the attribute {name}"
    :class(name) => "<{element.name}> may not have the class {name}"
    :address(address) => "<{element.name}> may not have {address.name}=\"{address.value}\""
    :id(id) => "Another element has id=\"{id}\""
  }
}

// Lists what cleaning takes from this tag, in order. Other elements have the `used` ids.
pub fn faults(rules: Rules, tag: Tag, used: Set<Text>) -> List<Fault> {
  claim result.is_empty() == every each in tag.attributes {
    rules.attributes.allows(tag.element, each) and not (each.name == "id" and used.has(each.value))
  }

  var found = List<Fault>()
  for attribute in tag.attributes {
    if attribute.name == "id" and used.has(attribute.value) { found.push(:id(attribute.value)) }
    if rules.attributes.allows(tag.element, attribute) { continue }

    unlisted =
      attribute.classes().filter(class => not rules.attributes.lists_class(tag.element, class))
    if not unlisted.is_empty() {
      found.append(unlisted.map(class => Fault.class(class)))
    } else if is_address(attribute.name) {
      found.push(:address(attribute))
    } else {
      found.push(:attribute(attribute.name))
    }
  }

  found
}

pub fn needs_cleaning(rules: Rules, list: [Item]) -> Bool {
  claim result == not is_clean(rules, list)

  var used = Set<Text>()
  for at, item in list {
    invariant is_clean(rules, list[..at])
    invariant every id: Text { used.has(id) == (uses_of(id, list[..at]) > 0) }

    :open(tag) | :void(tag) = item else continue
    if not tag.attributes.all(each => rules.attributes.allows(tag.element, each)) { return true }
    id = item.id() else continue
    if used.has(id) { return true }
    used.add(id)
  }

  false
}

// Every item keeps its position.
pub fn cleaned(rules: Rules, take list: List<Item>) -> List<Item> {
  claim is_clean(rules, result)
  claim is_cleaned_from(rules, old list, result)
  claim every at, item in old list { keeps_allowed(rules, item, result[at]) }

  // The first element to have an id keeps it.
  claim every at, item in old list {
    if item.id() is some(id) and uses_of(id, (old list)[..at]) == 0 { result[at].id() == id }
  }

  claim words(result) == words(old list) and is_sound(rules, result) == is_sound(rules, old list)

  if not needs_cleaning(rules, list) { return list }

  var done = List<Item>(), used = Set<Text>()
  for at, item in list {
    invariant words(done) == words(list[..at]) and ends_in_word(done) == ends_in_word(list[..at])
    invariant left_open(done) == left_open(list[..at])
    invariant is_nested(rules, done) == is_nested(rules, list[..at])
    invariant are_allowed(rules, done) and done.size == at
    invariant every id: Text { used.has(id) == (uses_of(id, list[..at]) > 0) }
    invariant every i in 0..at { keeps_allowed(rules, list[i], done[i]) }
    invariant every id: Text {
      uses_of(id, done) == if used.has(id) { 1 } else { 0 }
    }

    done.push(cleaned_item(rules, item, used))
    if item.id() is some(id) { used.add(id) }
  }

  done
}

fn cleaned_item(rules: Rules, item: Item, used: Set<Text>) -> Item {
  claim is_allowed(rules, result) and keeps_allowed(rules, item, result)
  claim result.id() == if item.id() is some(id) and used.has(id) { none } else { item.id() }

  :open(tag) | :void(tag) = item else return item
  var clean = cleaned_tag(rules, tag.value)
  proof plain_without_id(clean.attributes)
  if item.id() is some(id) and used.has(id) { clean = clean.without_id() }
  if item is :open(_) { :open(Frozen.of(clean)) } else { :void(Frozen.of(clean)) }
}

pub fn cleaned_tag(rules: Rules, tag: Tag) -> Tag {
  claim result.element == tag.element and result.id() == tag.id()
  claim every each in result.attributes { rules.attributes.allows(tag.element, each) }
  claim keeps_attributes(rules, tag, result)

  var attributes = List<Attribute>()
  for at, attribute in tag.attributes {
    invariant attributes.first_where(each => each.name == "id")
      == tag.attributes[..at].first_where(each => each.name == "id")
    invariant attributes.filter(each => is_plain(each)) == tag.attributes[..at].filter(
      each => is_plain(each) and rules.attributes.allows(tag.element, each)
    )

    trimmed = with_listed_classes(rules, tag.element, attribute)
    if rules.attributes.allows(tag.element, trimmed) { attributes.push(trimmed) }
  }

  Tag { element: tag.element, attributes }
}

fn with_listed_classes(rules: Rules, element: Element, attribute: Attribute) -> Attribute {
  if attribute.name != "class" or rules.attributes.allows(element, attribute) { return attribute }
  kept = attribute.classes().filter(class => rules.attributes.lists_class(element, class))
  Attribute { name: attribute.name, value: kept.join(" ") }
}

// Lists what cleaning takes from these tags, each of which has its position in `lines`.
pub fn repairs(
  rules: Rules,
  tags: Map<Size, Frozen<Tag>>,
  lines: [Int],
  take used: Set<Text>,
) -> List<Repair> {
  var found = List<Repair>(), lines_by_name = Map<Text, List<Int>>()
  for at, tag in tags {
    line = lines[at]
    for fault in faults(rules, tag.value, used) {
      match fault {
        :attribute("name") if tag.element is :a and tag.attribute("name") is some(target) => {
          found.push(Repair { line, fix: :removed_target(target) })
        }
        :attribute(name) => lines_by_name.get_or_insert(name, []).push(line)
        :class(_) => lines_by_name.get_or_insert("class", []).push(line)
        :address(attribute) => found.push(Repair { line, fix: :removed_address(attribute) })
        :id(id) => found.push(Repair { line, fix: :removed_id(id) })
      }
    }

    if tag.id() is some(id) { used.add(id.value) }
  }

  for name, places in lines_by_name {
    line = places.min() else panic("a name is listed with its first line")
    found.push(Repair { line, fix: :removed_unlisted(name, places.size) })
  }

  found
}
