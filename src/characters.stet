// Steps over text as a person sees it, so that an accent or an emoji is never cut in two.
import unicode
import ./items { Item }

// Returns the position after the tag or the whole character at `at`.
pub fn next(list: [Item], at: Size) -> Size {
  require at < list.size
  claim if list[at] is not :char(_) { result == at + 1 }

  // Nothing in ASCII attaches to the character before it.
  if list[at] is not :char(_) or not is_beyond_ascii(list, at + 1) { return at + 1 }

  var window = 2
  loop {
    size = unicode.first_graphemes(text_of(list[at..].first_items(window)), 1).char_count()
    if size < window { return at + size }
    window *= 2
  }
}

// Returns the position of the tag or the whole character that ends at `at`.
pub fn previous(list: [Item], at: Size) -> Size {
  require at > 0
  claim result < at <= list.size and (list[result] is :char(_) or result == at - 1)

  var start = at - 1
  while is_beyond_ascii(list, start) and list.get(start - 1) is some(:char(_)) { start -= 1 }
  while next(list, start) < at { start = next(list, start) }
  start
}

// Returns the characters before the first item that isn't one.
pub fn text_of(list: [Item]) -> Text {
  var text = ""
  for item in list {
    :char(char) = item else break
    text.push_char(char)
  }

  text
}

fn is_beyond_ascii(list: [Item], at: Size) -> Bool {
  list.get(at) is some(:char(char)) and Int(char) > 127
}
