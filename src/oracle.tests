// The main rules, written out plainly from the owner's words, for tests to judge the code by.
import html
import html/appearance
import ./element { Element }
import ./items { Attribute, Item, Tag }
import ./rules { Rules }

pub fn is_sound(site: Rules, list: [Item]) -> Bool {
  var open = List<Element>()
  for item in list {
    contents = if open.last() is some(parent) { site.inside[parent] } else { site.top }
    match item {
      :char(_) => if not contents.has_text { return false }
      :open(tag) | :void(tag) => {
        is_banned = site.bans.any(ban => ban.inner == tag.element and open.has(ban.outer))
        if is_banned or not contents.elements.has(tag.element) { return false }
        if item is :open(_) { open.push(tag.element) }
      }
      :close(element) => if open.pop() != element { return false }
      :comment(_) => {}
    }
  }

  open.is_empty()
}

// Returns the attributes that each start tag may keep. It only knows addresses that are plainly
// written, and leaves the others to addresses.tests.
pub fn allowed_attributes(site: Rules, list: [Item]) -> List<List<Attribute>> {
  var found = List<List<Attribute>>(), ids = List<Text>()
  for item in list {
    :open(tag) | :void(tag) = item else continue
    var kept = List<Attribute>()
    for attribute in tag.attributes {
      if attribute.name == "id" and ids.has(attribute.value) { continue }
      if attribute.name == "id" { ids.push(attribute.value) }
      value = allowed_value(site, tag.element, attribute.name, attribute.value) else continue
      kept.push(Attribute { name: attribute.name, value })
    }

    found.push(kept)
  }

  found
}

const on_their_own_elements: List<Text> = [
  "ol start", "ol reversed", "ol type", "li value", "td colspan", "td rowspan", "th colspan",
  "th rowspan",
]

fn allowed_value(site: Rules, element: Element, name: Str, value: Str) -> Text? {
  if name is "href" | "src" | "cite"
      and site.attributes.schemes is some(schemes)
      and value.cut(':') is (scheme, some(rest))
      and not schemes.has(scheme) {
    is_picture =
      element is :img and name == "src" and scheme == "data" and rest.starts_with("image/")
    if not is_picture { return none }
  }

  is_always = name is "id" | "hidden" or on_their_own_elements.has("{element.name} {name}")
  if is_always or site.attributes.listed.is_empty() { return value }
  listed = try site.attributes.listed.get(element)
  if listed.names.has(name) { return value }

  classes = value.words().filter(class => listed.classes.has(class))
  if name != "class" or classes.is_empty() { return none }
  if classes.size == value.words().count() { value } else { classes.join(" ") }
}

pub fn attributes(list: [Item]) -> List<List<Attribute>> {
  list.filter_map(item => if item is :open(tag) | :void(tag) {
    some(copy tag.attributes)
  } else {
    none
  })
}

pub fn is_clean(site: Rules, list: [Item]) -> Bool {
  attributes(list) == allowed_attributes(site, list)
}

// Returns, for each letter of a sound list, the elements that it's in, outermost first.
pub fn tags_around_letters(list: [Item]) -> List<List<Tag>> {
  var open = List<Tag>(), found = List<List<Tag>>()
  for item in list {
    if item is :open(tag) { open.push(tag.value) }
    if item is :close(_) { _ = open.pop() }
    if item.role() is :letter(_) { found.push(open) }
  }

  found
}

pub fn keeps_words_apart(name: Str) -> Bool {
  // NOTES.md counts these too, since each is a block or stands in a line as a picture does.
  ours_alone = "area body col colgroup embed head html img input marquee tbody tfoot thead"
  appearance.separates_words(name) or ours_alone.words().any(each => each == name)
}

const within_words: List<Text> = [
  "a", "abbr", "b", "cite", "code", "em", "font", "i", "q", "span", "strong", "sub", "sup", "wbr",
]

pub fn words(list: [Item]) -> List<Text> {
  var text = ""
  for item in list {
    if item is :char(char) { text.push_char(char) }
    if item.element() is some(element) and not within_words.has(element.name) { text.push(' ') }
  }

  split_words(text)
}

// The same for HTML that's well formed. This reads it with the library's tokenizer, and not ours.
pub fn words_of_html(written: Str) -> List<Text> {
  var text = ""
  for token in html.tokens(written) {
    match token {
      :text(part) => text.add(part)
      :start(html.Tag { name, .. }) | :end(name) => if not within_words.has(name) { text.push(' ') }
      :comment(_) => {}
    }
  }

  split_words(text)
}

fn split_words(text: Str) -> List<Text> {
  text.split_in(ascii_set(" \t\n\r\x0c")).filter(word => not word.is_empty()).map(word => copy word)
}
