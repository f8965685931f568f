// Writes items as tidy HTML, with each block on a line of its own.
import ./items { Attribute, Item, Tag, ends_in_word, words }
import ./spacing

// Deeper blocks aren't indented further, so that there's room left for their text.
const max_indented_depth = 12

pub fn write(list: [Item]) -> Text {
  // Each item is written once, in order, and nothing else is.
  claim result == laid_out(list).flat_map(item => spelling(item))

  lines = laid_out(list)
  var text = ""
  for at, item in lines {
    invariant text == lines[..at].flat_map(each => spelling(each))

    add_item(edit text, item)
  }

  text
}

// Returns the items with the white space that the file has.
fn laid_out(list: [Item]) -> List<Item> {
  claim words(result) == words(list)
  claim result.filter(item => not item.is_space()) == list.filter(item => not item.is_space())

  tidied = spacing.tidy(list)
  var lines = List<Item>(), depth = 0, is_in_pre = false
  for at, item in tidied {
    invariant words(lines) == words(tidied[..at])
      and ends_in_word(lines) == ends_in_word(tidied[..at])
    invariant lines.filter(each => not each.is_space())
      == tidied[..at].filter(each => not each.is_space())

    if item is :close(element) and element.is_block() { depth -= 1 }
    if tidied[..at].last() is some(previous) {
      if not is_in_pre and starts_line(previous, item) { break_line(edit lines, indent(depth)) }

      // A browser drops one line break after <pre>.
      if item == :char('\n') and previous is :open(tag) and tag.element is :pre {
        break_line(edit lines, 0)
      }
    }

    if item is :open(tag) and tag.element.is_block() { depth += 1 }
    if item.element() == :pre { is_in_pre = item is :open(_) }
    lines.push(item)
  }

  if not lines.is_empty() { break_line(edit lines, 0) }
  lines
}

fn break_line(edit lines: List<Item>, columns: Int) {
  claim words(lines) == words(old lines) and not ends_in_word(lines)
  claim lines.filter(item => not item.is_space()) == (old lines).filter(item => not item.is_space())

  lines.push(:char('\n'))
  for _ in 0..columns { lines.push(:char(' ')) }
}

// Returns whether a new line starts between these two items, in the file and on the screen.
pub fn starts_line(previous: Item, next: Item) -> Bool {
  (next.is_block() and next is not :close(_)) or (previous.ends_line() and previous is not :open(_))
}

// Returns the columns before a line that's inside this many blocks.
pub fn indent(depth: Int) -> Int { 2 * min(depth, max_indented_depth) }

pub fn start_tag(tag: Tag) -> Text {
  if tag.attributes.is_empty() { return "<{tag.element.name}>" }
  "<{tag.element.name} {attribute_text(tag.attributes)}>"
}

pub fn attribute_text(attributes: [Attribute]) -> Text {
  var text = ""
  for attribute in attributes {
    if not text.is_empty() { text.push(' ') }
    text.add("{attribute.name}=\"")
    for char in attribute.value.chars {
      if char == '"' { text.add("&quot;") } else { add_escaped(edit text, char) }
    }

    text.push('"')
  }

  text
}

fn add_item(edit text: Text, item: Item) {
  claim text == old text + spelling(item)

  match item {
    :char(char) => add_escaped(edit text, char)
    :open(tag) | :void(tag) => text.add(start_tag(tag.value))
    :close(element) => text.add("</{element.name}>")
    :comment(comment) => text.add("<!--{comment.value}-->")
  }
}

// Characters that can't be seen in a file are written as references too.
fn add_escaped(edit text: Text, char: Char) {
  claim text == old text + escaped(char)

  match char {
    '&' => text.add("&amp;")
    '<' => text.add("&lt;")
    '>' => text.add("&gt;")
    '\u{a0}' => text.add("&nbsp;")
    '\u{ad}' => text.add("&shy;")
    '\r' | '\u{200b}' | '\u{feff}' => text.add("&#{Int(char)};")
    else => text.push_char(char)
  }
}

spec fn spelling(item: Item) -> [u8] {
  match item {
    :char(char) => escaped(char)
    :open(tag) | :void(tag) => start_tag(tag.value).bytes
    :close(element) => "</".bytes + element.name.bytes + ">".bytes
    :comment(comment) => "<!--".bytes + comment.value.bytes + "-->".bytes
  }
}

spec fn escaped(char: Char) -> [u8] {
  // Text can never be taken for a tag, or for a reference that it isn't.
  claim not result.has('<') and not result.has('>')
  claim if result.has('&') { result[0] == '&' and result.last() == ';' }

  match char {
    '&' => "&amp;".bytes
    '<' => "&lt;".bytes
    '>' => "&gt;".bytes
    '\r' => "&#13;".bytes
    '\u{a0}' => "&nbsp;".bytes
    '\u{ad}' => "&shy;".bytes
    '\u{200b}' => "&#8203;".bytes
    '\u{feff}' => "&#65279;".bytes
    else => utf8_of(Int(char))
  }
}
