// Writes items as tidy HTML, with each block on a line of its own.
import ./items { Attribute, Item, Tag }
import ./spacing

// Deeper blocks aren't indented further, so that there's room left for their text.
const max_indented_depth = 12

pub fn write(list: [Item]) -> Text {
  tidied = spacing.tidy(list)
  var text = "", depth = 0, is_in_pre = false
  for at, item in tidied {
    if item is :close(element) and element.is_block() { depth -= 1 }
    if tidied[..at].last() is some(previous) {
      if not is_in_pre and starts_line(previous, item) { text.add("\n{" ".repeat(indent(depth))}") }

      // A browser drops one line break after <pre>.
      if item == :char('\n') and previous is :open(tag) and tag.element is :pre { text.push('\n') }
    }

    if item is :open(tag) and tag.element.is_block() { depth += 1 }
    if item.element() == :pre { is_in_pre = item is :open(_) }
    add_item(edit text, item)
  }

  if not text.is_empty() { text.push('\n') }
  text
}

// Returns whether a new line starts between these two items, in the file and on the screen.
pub fn starts_line(previous: Item, next: Item) -> Bool {
  (next.is_block() and next is not :close(_)) or (previous.ends_line() and previous is not :open(_))
}

// Returns the columns before a line that's inside this many blocks.
pub fn indent(depth: Int) -> Int { 2 * min(depth, max_indented_depth) }

pub fn start_tag(tag: Tag) -> Text {
  if tag.attributes.is_empty() { return "<{tag.element.name}>" }
  "<{tag.element.name} {attribute_text(tag.attributes)}>"
}

pub fn attribute_text(attributes: [Attribute]) -> Text {
  var text = ""
  for attribute in attributes {
    if not text.is_empty() { text.push(' ') }
    text.add("{attribute.name}=\"")
    for char in attribute.value.chars {
      if char == '"' { text.add("&quot;") } else { add_escaped(edit text, char) }
    }

    text.push('"')
  }

  text
}

fn add_item(edit text: Text, item: Item) {
  match item {
    :char(char) => add_escaped(edit text, char)
    :open(tag) | :void(tag) => text.add(start_tag(tag.value))
    :close(element) => text.add("</{element.name}>")
    :comment(comment) => text.add("<!--{comment.value}-->")
  }
}

// Characters that can't be seen in a file are written as references too.
fn add_escaped(edit text: Text, char: Char) {
  match char {
    '&' => text.add("&amp;")
    '<' => text.add("&lt;")
    '>' => text.add("&gt;")
    '\u{a0}' => text.add("&nbsp;")
    '\u{ad}' => text.add("&shy;")
    '\r' | '\u{200b}' | '\u{feff}' => text.add("&#{Int(char)};")
    else => text.push_char(char)
  }
}
