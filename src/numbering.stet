// Finds the `start` and `value` attributes that keep list items' numbers through a repair.
import ./counting { Counting }
import ./items { Item, Tag, tag_at }
import ./lists { Lists }
import ./pairing

// Returns the start tags to replace in `repaired`, by their positions, so that each item shows the
// number that it had in `source`. `origins` has the position in `source` of each list and item that
// came from there.
pub fn restore(source: [Item], repaired: [Item], origins: Map<Size, Size>) -> Map<Size, Tag> {
  numbers = numbers_in(source)
  copies = later_parts(origins)
  var tags = Map<Size, Tag>()
  for list, members in numbered_lists(repaired) {
    wanted = members.map(item => numbers.get(try origins.get(item)))
    counting = counting_of(repaired, list, members, copies).showing(wanted)
    set_number(edit tags, repaired, list, counting.start)
    for index, item in members {
      set_number(edit tags, repaired, item, counting.values[index])
    }
  }

  tags
}

// Returns the number of each item that has one.
fn numbers_in(source: [Item]) -> Map<Size, i32> {
  var numbers = Map<Size, i32>()
  for list, members in numbered_lists(source) {
    for index, number in counting_of(source, list, members, Set()).numbers() {
      numbers[members[index]] = number
    }
  }

  numbers
}

// Returns the items of each numbered list. A browser doesn't count those that are hidden.
fn numbered_lists(source: [Item]) -> Map<Size, List<Size>> {
  var found = lists.find(source, pairing.partners(source)).members
  found.retain((list, _) => source[list].element() == :ol)
  for _, edit members in found {
    members.retain(item => not tag_at(source, item).has("hidden"))
  }

  found
}

// Returns the start tags that reopen an element.
fn later_parts(origins: Map<Size, Size>) -> Set<Size> {
  var seen = Set<Size>(), later = Set<Size>()
  for at, origin in origins {
    if seen.has(origin) { later.add(at) } else { seen.add(origin) }
  }

  later
}

// The `copies` only have their start or value from an earlier part, so those are left out.
fn counting_of(source: [Item], list: Size, members: [Size], copies: Set<Size>) -> Counting {
  tag = tag_at(source, list)
  Counting {
    start: if copies.has(list) { none } else { number_in(tag) },
    is_reversed: tag.has("reversed"),
    values: members.map(at => if copies.has(at) { none } else { number_in(tag_at(source, at)) }),
  }
}

fn set_number(edit tags: Map<Size, Tag>, source: [Item], at: Size, number: i32?) {
  tag = tag_at(source, at)
  if number_in(tag) == number { return }
  name = number_attribute(tag)
  tags[at] = if number is some(n) { tag.with_attribute(name, "{n}") } else { tag.without(name) }
}

// As in a browser, what follows the digits is ignored, and so is a number that's too large.
fn number_in(tag: Tag) -> i32? {
  text = (try tag.attribute(number_attribute(tag))).value.trim_start()
  sign_size = if text.starts_with("-") or text.starts_with("+") { 1 } else { 0 }
  i32.of(try text[..text.skip(sign_size, ascii_set("0123456789"))].to_int())
}

fn number_attribute(tag: Tag) -> Str {
  if tag.element is :ol { "start" } else { "value" }
}
