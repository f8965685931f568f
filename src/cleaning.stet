// Removes the attributes, classes and addresses that the rules don't allow, and repeated ids.
import ./addresses { is_address }
import ./element { Element }
import ./fixes { Fix, Repair }
import ./items { Attribute, Item, Tag }
import ./rules { Rules }

// Something that a tag may not have. An `id` is one that another element has.
pub type Fault = attribute(Text) | class(Text) | address(Attribute) | id(Text)

pub fn Fault.message(self, element: Element) -> Text {
  match self {
    :attribute("class") => "<{element.name}> may not have an empty class"
    :attribute(name) => "<{element.name}> may not have the attribute {name}"
    :class(name) => "<{element.name}> may not have the class {name}"
    :address(address) => "<{element.name}> may not have {address.name}=\"{address.value}\""
    :id(id) => "Another element has id=\"{id}\""
  }
}

// Lists what cleaning takes from this tag, in order. Other elements have the `used` ids.
pub fn faults(rules: Rules, tag: Tag, used: Set<Text>) -> List<Fault> {
  var found = List<Fault>()
  for attribute in tag.attributes {
    if is_repeated(attribute, used) { found.push(:id(attribute.value)) }
    if rules.attributes.allows(tag.element, attribute) { continue }

    unlisted =
      attribute.classes().filter(class => not rules.attributes.lists_class(tag.element, class))
    if not unlisted.is_empty() {
      found.append(unlisted.map(class => Fault.class(class)))
    } else if is_address(attribute.name) {
      found.push(:address(attribute))
    } else {
      found.push(:attribute(attribute.name))
    }
  }

  found
}

fn is_repeated(attribute: Attribute, used: Set<Text>) -> Bool {
  attribute.name == "id" and used.has(attribute.value)
}

pub fn needs_cleaning(rules: Rules, list: [Item]) -> Bool {
  var used = Set<Text>()
  for item in list {
    :open(tag) | :void(tag) = item else continue
    if not tag.attributes.all(each => rules.attributes.allows(tag.element, each)) { return true }
    id = item.id() else continue
    if used.has(id) { return true }
    used.add(id)
  }

  false
}

// Every item keeps its position.
pub fn cleaned(rules: Rules, take list: List<Item>) -> List<Item> {
  if not needs_cleaning(rules, list) { return list }

  var done = List<Item>(), used = Set<Text>()
  for item in list {
    done.push(cleaned_item(rules, item, used))
    if item.id() is some(id) { used.add(id) }
  }

  done
}

fn cleaned_item(rules: Rules, item: Item, used: Set<Text>) -> Item {
  match item {
    :open(tag) => :open(Frozen.of(cleaned_tag(rules, tag.value, used)))
    :void(tag) => :void(Frozen.of(cleaned_tag(rules, tag.value, used)))
    else => item
  }
}

pub fn cleaned_tag(rules: Rules, tag: Tag, used: Set<Text> = Set()) -> Tag {
  attributes = tag.attributes
    .map(each => with_listed_classes(rules, tag.element, each))
    .filter(each => rules.attributes.allows(tag.element, each) and not is_repeated(each, used))
  Tag { element: tag.element, attributes }
}

fn with_listed_classes(rules: Rules, element: Element, attribute: Attribute) -> Attribute {
  if attribute.name != "class" or rules.attributes.allows(element, attribute) { return attribute }
  kept = attribute.classes().filter(class => rules.attributes.lists_class(element, class))
  Attribute { name: attribute.name, value: kept.join(" ") }
}

// Lists what cleaning takes from these tags, each of which has its position in `lines`.
pub fn repairs(
  rules: Rules,
  tags: Map<Size, Frozen<Tag>>,
  lines: [Int],
  take used: Set<Text>,
) -> List<Repair> {
  var found = List<Repair>(), lines_by_name = Map<Text, List<Int>>()
  for at, tag in tags {
    line = lines[at]
    for fault in faults(rules, tag.value, used) {
      match fault {
        :attribute(name) => lines_by_name.get_or_insert(name, []).push(line)
        :class(_) => lines_by_name.get_or_insert("class", []).push(line)
        :address(attribute) => found.push(Repair { line, fix: :removed_address(attribute) })
        :id(id) => found.push(Repair { line, fix: :removed_id(id) })
      }
    }

    if tag.id() is some(id) { used.add(id.value) }
  }

  for name, places in lines_by_name {
    line = places.min() else panic("a name is listed with its first line")
    found.push(Repair { line, fix: :removed_unlisted(name, places.size) })
  }

  found
}
