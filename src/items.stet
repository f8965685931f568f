// A fragment is a flat list of items: characters, tags and comments. This module says what it means
// for such a list to be sound, and what its words are.
part proofs/items

import ./element { Element }
import ./rules { Rules }

pub data Attribute { name: Text, value: Text }

pub fn Attribute.classes(self) -> List<Str> {
  if @name != "class" { return [] }
  @value.split_in(ascii_set(" \t\n\r\x0c")).filter(class => not class.is_empty())
}

// A Tag is shared, so that a list of items is small and quick to copy.
pub data Tag { element: Element, attributes: List<Attribute> = [] }

pub fn Tag.attribute(self, name: Str) -> Attribute? {
  @attributes.first_where(attribute => attribute.name == name)
}

pub fn Tag.has(self, name: Str) -> Bool { @attributes.any(attribute => attribute.name == name) }
pub fn Tag.id(self) -> Attribute? { @attribute("id") }

// An attribute that's already there keeps its place.
pub fn Tag.with_attribute(self, name: Str, value: Str) -> Tag {
  var attributes = copy @attributes
  if attributes.find_where(attribute => attribute.name == name) is some(at) {
    attributes[at].value = value
  } else {
    attributes.push(Attribute { name, value })
  }

  Tag { element: @element, attributes }
}

pub fn Tag.without(self, name: Str) -> Tag {
  Tag { ..self, attributes: @attributes.filter(attribute => attribute.name != name) }
}

// Returns the tag for another part of the same element. An id may only be used once on a page.
pub fn Tag.without_id(self) -> Tag { @without("id") }

// The same for a part that's split off to be an element of its own. A new item has the next number.
pub fn Tag.split_off(self) -> Tag {
  if @element is :li { @without_id().without("value") } else { @without_id() }
}

// `void` is an element that has no end tag, such as br.
pub type Item =
  | char(Char)
  | open(Frozen<Tag>)
  | close(Element)
  | void(Frozen<Tag>)
  | comment(Frozen<Text>)

// Returns the item that starts this element, which is all of it if it's void.
pub fn start(take tag: Tag) -> Item {
  if tag.element.is_void() { :void(Frozen.of(tag)) } else { :open(Frozen.of(tag)) }
}

// These return the tags for elements that are inside one another, which are given outermost first.
pub fn start_tags(nested: [Element]) -> List<Item> { nested.map(element => start(Tag { element })) }

pub fn end_tags(nested: [Element]) -> List<Item> {
  nested.reversed().map(element => Item.close(element))
}

pub fn as_items(text: Str) -> List<Item> { text.char_list().map(char => Item.char(char)) }

pub fn tag_at(list: [Item], start: Size) -> Tag {
  match list[start] {
    :open(tag) | :void(tag) => tag.value
    else => panic("an element starts at this position")
  }
}

pub fn Item.element(self) -> Element? {
  match self {
    :open(tag) | :void(tag) => tag.element
    :close(element) => element
    :char(_) | :comment(_) => none
  }
}

pub fn Item.id(self) -> Text? {
  if self is :open(tag) | :void(tag) { tag.id()?.value } else { none }
}

pub fn ids_in(list: [Item]) -> Set<Text> {
  var used = Set<Text>()
  for item in list {
    if item.id() is some(id) { used.add(id) }
  }

  used
}

pub fn Item.is_block(self) -> Bool { @element() is some(element) and element.is_block() }

pub fn Item.starts_hidden(self) -> Bool { self is :open(tag) | :void(tag) and tag.has("hidden") }

// A browser starts a new line at this item.
pub fn Item.ends_line(self) -> Bool { @is_block() or @element() == :br }

// These are the characters that HTML collapses. A no-break space isn't one.
pub fn Item.is_space(self) -> Bool { self is :char(' ' | '\t' | '\n' | '\r' | '\x0c') }

// What an item is to a reader: part of a word, something that keeps words apart, or neither.
pub type Role = letter(Char) | gap | unseen

pub fn Item.role(self) -> Role {
  if @is_space() { return :gap }
  if self is :char(char) { return :letter(char) }
  if @element() is some(element) and element.separates_words() { :gap } else { :unseen }
}

// These return the role of the first or the last item that a reader sees, if there is one.
pub fn first_seen(list: [Item]) -> Role {
  claim result == (seen(list).first() else :unseen)

  list.first_where(item => item.role() is not :unseen)?.role() else :unseen
}

pub fn last_seen(list: [Item]) -> Role {
  claim result == (seen(list).last() else :unseen)

  list.last_where(item => item.role() is not :unseen)?.role() else :unseen
}

// Returns whether `item` may come next, inside the `open` elements.
pub fn fits(rules: Rules, open: [Element], item: Item) -> Bool {
  claim result == may_follow(rules, open, item)

  match item {
    :char(_) => rules.holds_text(open.last())
    :open(tag) => not tag.element.is_void() and rules.allows(open, tag.element)
    :void(tag) => tag.element.is_void() and rules.allows(open, tag.element)
    :close(element) => open.last() == element
    :comment(_) => true
  }
}

// Updates the `open` elements for an item that fits.
pub fn step_over(edit open: List<Element>, item: Item) {
  claim open == stepped(old open, item)

  if item is :open(tag) { open.push(tag.element) }
  if item is :close(_) { _ = open.pop() }
}

// Gives the start tag at each of these positions the attributes of the tag that's listed for it.
pub fn retagged(list: [Item], tags: Map<Size, Tag>) -> List<Item> {
  claim words(result) == words(list)
  claim every rules: Rules { is_sound(rules, result) == is_sound(rules, list) }
  claim content(result) == content(list)
  claim result.map(item => item.role()) == list.map(item => item.role())

  var done = List<Item>()
  for at, item in list {
    invariant words(done) == words(list[..at]) and ends_in_word(done) == ends_in_word(list[..at])
    invariant left_open(done) == left_open(list[..at])
    invariant content(done) == content(list[..at])
    invariant done.map(each => each.role()) == list[..at].map(each => each.role())
    invariant every rules: Rules { is_nested(rules, done) == is_nested(rules, list[..at]) }

    if item is :open(tag) and tags.get(at) is some(other) {
      done.push(:open(Frozen.of(Tag { element: tag.element, attributes: other.attributes })))
    } else {
      done.push(item)
    }
  }

  done
}

// Every tag is balanced, and everything is nested as the rules allow.
pub spec fn is_sound(rules: Rules, items: [Item]) -> Bool {
  is_nested(rules, items) and left_open(items).size == 0
}

// Like `is_sound`, but elements may still be open at the end.
pub spec fn is_nested(rules: Rules, items: [Item]) -> Bool {
  last = items.last() else return true
  before = items[..items.size - 1]
  is_nested(rules, before) and may_follow(rules, left_open(before), last)
}

pub spec fn may_follow(rules: Rules, open: [Element], item: Item) -> Bool {
  match item {
    :char(_) => rules.holds_text(open.last())
    :open(tag) => not tag.element.is_void() and may_hold(rules, open, tag.element)
    :void(tag) => tag.element.is_void() and may_hold(rules, open, tag.element)
    :close(element) => open.last() == element
    :comment(_) => true
  }
}

// These are like `is_nested` and `left_open`, for items that start inside the `open` elements.
pub spec fn may_all_follow(rules: Rules, open: [Element], items: [Item]) -> Bool {
  last = items.last() else return true
  before = items[..items.size - 1]
  may_all_follow(rules, open, before) and may_follow(rules, open_after(open, before), last)
}

pub spec fn open_after(open: [Element], items: [Item]) -> [Element] {
  last = items.last() else return open
  stepped(open_after(open, items[..items.size - 1]), last)
}

pub spec fn may_hold(rules: Rules, open: [Element], child: Element) -> Bool {
  rules.holds(open.last(), child)
    and every ban in rules.bans { not (ban.inner == child and open.has(ban.outer)) }
}

// The elements that are open after these items, outermost first.
pub spec fn left_open(items: [Item]) -> [Element] {
  last = items.last() else return []
  stepped(left_open(items[..items.size - 1]), last)
}

pub spec fn stepped(open: [Element], item: Item) -> [Element] {
  match item {
    :open(tag) => open + [tag.element]
    :close(_) if open.size > 0 => open[..open.size - 1]
    else => open
  }
}

// All but the tags that come in pairs: each letter, space, line break, picture and comment.
pub spec fn content(items: [Item]) -> [Item] {
  items.filter(item => item is not :open(_) | :close(_))
}

// The visible words in order, each with a space before it. Two lists have the same `words` only if
// no word is lost, added, moved, cut in two or run into its neighbor.
pub spec fn words(items: [Item]) -> [Char] {
  last = items.last() else return []
  before = items[..items.size - 1]
  :letter(char) = last.role() else return words(before)
  if ends_in_word(before) { words(before) + [char] } else { words(before) + [' ', char] }
}

// A letter that came next would be part of the last word.
pub spec fn ends_in_word(items: [Item]) -> Bool {
  last = items.last() else return false
  match last.role() {
    :letter(_) => true
    :gap => false
    :unseen => ends_in_word(items[..items.size - 1])
  }
}
