// Finds the `start` and `value` attributes that keep list items' numbers through a repair or
// a paste.
import ./counting { Counting }
import ./items { Item, Tag, tag_at }
import ./outline { Outline }
import ./pairing

// The position of a numbered list's start tag, and those of the items that it counts.
type Part { list: Size, members: List<Size> }

// Returns the start tags to replace in `repaired`, by their positions, so that each item shows the
// number that it had in `source`. `origins` has the position in `source` of each list and item that
// came from there.
//
// A list around the `caret` is being edited, and may have gained or lost items. So its parts only
// go on counting from one another.
pub fn restore(
  source: [Item],
  repaired: [Item],
  origins: Map<Size, Size>,
  caret: Size,
) -> Map<Size, Tag> {
  if not origins.any((at, _) => repaired.get(at)?.element() == :ol) { return Map() }

  partners = pairing.partners(source)
  edited = origins.filter((_, start) => partners[start] is some(end) and start < caret <= end)
  numbers = numbers_in(source)
  copies = later_parts(origins)
  var tags = count_on(repaired, edited)
  for part in numbered_lists(repaired) {
    if edited.has(part.list) { continue }
    wanted = part.members.map(item => numbers.get(try origins.get(item)))
    renumber(edit tags, repaired, part, copies, wanted)
  }

  tags
}

// Returns the start tags to replace so that the parts of each list count as if they were still one.
// Start tags that have the same entry in `origins`, which is in order, are parts of one element.
pub fn count_on(source: [Item], origins: Map<Size, Size>) -> Map<Size, Tag> {
  var tags = Map<Size, Tag>(), parts_by_origin = Map<Size, List<Part>>()
  for part in numbered_lists(source) {
    if origins.get(part.list) is some(origin) {
      parts_by_origin.get_or_insert(origin, []).push(part)
    }
  }

  copies = later_parts(origins)
  for _, parts in parts_by_origin {
    (whole, places) = rejoined(parts, origins)
    is_uncut = parts.size == 1 and whole.members.size == places.size
    if is_uncut { continue }

    numbers = counting_of(source, whole, copies).numbers()
    for part in parts {
      renumber(edit tags, source, part, copies, part.members.map(at => some(numbers[places[at]])))
    }
  }

  tags
}

// Also returns each item's index in the whole list. Two halves of an item count as one, unless
// another item has come between them.
fn rejoined(parts: [Part], origins: Map<Size, Size>) -> (Part, Map<Size, Int>) {
  var members = List<Size>(), places = Map<Size, Int>()
  for item in parts.flat_map(part => copy part.members) {
    is_second_half =
      members.last() is some(last) and origins.has(item) and origins.get(item) == origins.get(last)
    if not is_second_half { members.push(item) }
    places[item] = members.size - 1
  }

  (Part { list: parts[0].list, members }, places)
}

// Returns the number of each item that has one.
fn numbers_in(source: [Item]) -> Map<Size, i32> {
  var numbers = Map<Size, i32>()
  for part in numbered_lists(source) {
    for index, number in counting_of(source, part, Set()).numbers() {
      numbers[part.members[index]] = number
    }
  }

  numbers
}

// A browser doesn't count the items that are hidden.
fn numbered_lists(source: [Item]) -> List<Part> {
  Outline.of(source).members.filter_map((list, members) => {
    if source[list].element() != :ol { return none }
    Part { list, members: members.filter(item => not tag_at(source, item).has("hidden")) }
  })
}

// Returns the start tags that reopen an element.
fn later_parts(origins: Map<Size, Size>) -> Set<Size> {
  var seen = Set<Size>(), later = Set<Size>()
  for at, origin in origins {
    if seen.has(origin) { later.add(at) } else { seen.add(origin) }
  }

  later
}

// The `copies` only have their start or value from an earlier part, so those are left out.
fn counting_of(source: [Item], part: Part, copies: Set<Size>) -> Counting {
  tag = tag_at(source, part.list)
  Counting {
    start: if copies.has(part.list) { none } else { number_in(tag) },
    is_reversed: tag.has("reversed"),
    values: part.members.map(at => {
      if copies.has(at) { none } else { number_in(tag_at(source, at)) }
    }),
  }
}

// Adds to `tags` the ones that make this part show the `wanted` numbers.
fn renumber(
  edit tags: Map<Size, Tag>,
  source: [Item],
  part: Part,
  copies: Set<Size>,
  wanted: [i32?],
) {
  counting = counting_of(source, part, copies).showing(wanted)
  set_number(edit tags, source, part.list, counting.start)
  for index, item in part.members { set_number(edit tags, source, item, counting.values[index]) }
}

fn set_number(edit tags: Map<Size, Tag>, source: [Item], at: Size, number: i32?) {
  tag = tag_at(source, at)
  if number_in(tag) == number { return }
  name = number_attribute(tag)
  tags[at] = if number is some(n) { tag.with_attribute(name, "{n}") } else { tag.without(name) }
}

// As in a browser, what follows the digits is ignored, and so is a number that's too large.
fn number_in(tag: Tag) -> i32? {
  text = (try tag.attribute(number_attribute(tag))).value.trim_start()
  sign_size = if text.starts_with("-") or text.starts_with("+") { 1 } else { 0 }
  i32.of(try text[..text.skip(sign_size, ascii_set("0123456789"))].to_int())
}

fn number_attribute(tag: Tag) -> Str {
  if tag.element is :ol { "start" } else { "value" }
}
