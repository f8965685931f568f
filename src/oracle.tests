// The two main rules, written out plainly from SPEC.md, for tests to judge the code by.
import html
import html/appearance
import ./element { Element }
import ./items { Item, Tag }
import ./rules { Rules }

pub fn is_sound(site: Rules, list: [Item]) -> Bool {
  var open = List<Element>()
  for item in list {
    contents = if open.last() is some(parent) { site.inside[parent] } else { site.top }
    match item {
      :char(_) => if not contents.has_text { return false }
      :open(tag) | :void(tag) => {
        is_banned = site.bans.any(ban => ban.inner == tag.element and open.has(ban.outer))
        if is_banned or not contents.elements.has(tag.element) { return false }
        if item is :open(_) { open.push(tag.element) }
      }
      :close(element) => if open.pop() != element { return false }
      :comment(_) => {}
    }
  }

  open.is_empty()
}

// Returns, for each letter of a sound list, the elements that it's in, outermost first.
pub fn tags_around_letters(list: [Item]) -> List<List<Tag>> {
  var open = List<Tag>(), found = List<List<Tag>>()
  for item in list {
    if item is :open(tag) { open.push(tag.value) }
    if item is :close(_) { _ = open.pop() }
    if item.role() is :letter(_) { found.push(open) }
  }

  found
}

pub fn keeps_words_apart(name: Str) -> Bool {
  // NOTES.md counts these too, since each is a block or stands in a line as a picture does.
  ours_alone = "area body col colgroup embed head html img input marquee tbody tfoot thead"
  appearance.separates_words(name) or ours_alone.words().any(each => each == name)
}

const within_words: List<Text> = [
  "a", "abbr", "b", "cite", "code", "em", "font", "i", "q", "span", "strong", "sub", "sup", "wbr",
]

pub fn words(list: [Item]) -> List<Text> {
  var text = ""
  for item in list {
    if item is :char(char) { text.push_char(char) }
    if item.element() is some(element) and not within_words.has(element.name) { text.push(' ') }
  }

  split_words(text)
}

// The same for HTML that's well formed. This reads it with the library's tokenizer, and not ours.
pub fn words_of_html(written: Str) -> List<Text> {
  var text = ""
  for token in html.tokens(written) {
    match token {
      :text(part) => text.add(part)
      :start(html.Tag { name, .. }) | :end(name) => if not within_words.has(name) { text.push(' ') }
      :comment(_) => {}
    }
  }

  split_words(text)
}

fn split_words(text: Str) -> List<Text> {
  text.split_in(ascii_set(" \t\n\r\x0c")).filter(word => not word.is_empty()).map(word => copy word)
}
