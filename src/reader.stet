// Turns HTML into items, in the order they're written, and mends mistakes inside single tags.
//
// A browser hides all the words that follow an unclosed quote or an unfinished tag. Those are the
// words that a repair has to keep, so this finds where each tag ends for itself.
import html
import html/scan
import ./element { Element }
import ./encodings { byte_order_mark }
import ./fixes { Fix, Repair }
import ./items { Attribute, Item, Tag, as_items }
import ./link_slashes
import ./source { Source }
import ./word_gaps { Labels }

// Readers never see what's in these elements, so they're removed whole.
const script_like: List<Text> = ["script", "style", "title", "template"]

// These are obsolete, and a browser shows each as it does a pre.
const other_names_for_pre: List<Text> = ["listing", "xmp", "plaintext"]

// A browser shows any markup in these elements as text.
table Sample | has_references: Bool | has_end_tag: Bool {
  textarea   | true                 | true
  xmp        | false                | true
  plaintext  | false                | false
}

const name_chars = ascii_set_where(c => c is 'a'..='z' | 'A'..='Z' | '0'..='9' | '-' | '_' | ':')
const blanks = ascii_set(" \t\n\x0c")
const between_attributes = ascii_set(" \t\n\x0c/")

// `unended` has the elements, and `<!--`, that are known to have no end in the rest of the text.
// `sample` is the one that's being read, if any.
type Reader {
  source: Source = Source.new(),
  line: Int = 1,
  unended: Set<Text> = Set(),
  sample: Sample? = none,
  // The position of the end tag that each `<a/>` was given, and that of its repair.
  slashes: Map<Size, Size> = Map(),
  labels: Labels = Labels.new(),
}

pub fn read(written: Str) -> Source {
  text = scan.normalize_text(written.trim_prefix(byte_order_mark))
  var reader = Reader {}, rest: Str = text
  while not rest.is_empty() {
    size = reader.read_next(rest)
    reader.line += rest[..size].count("\n")
    rest = rest[size..]
  }

  gone = link_slashes.take_back_ends(edit reader.source, reader.slashes)
  word_gaps.with_words_apart(take reader.source, reader.labels.edges_without(gone))
}

// Like `read`, for a file that may not be in UTF-8.
pub fn read_bytes(bytes: [u8]) -> Source {
  if bytes.utf8() is some(text) { return read(text) }
  (text, repair) = encodings.guess(bytes)
  var source = read(text)
  source.repairs.push(repair)
  source
}

// Reads the attributes of a start tag, such as `href="/" class=wide`. Returns none if any is
// broken.
pub fn read_attributes(written: Str) -> List<Attribute>? {
  source = read("<span {written} >")
  [:open(tag)] = source.items[..] else return none
  if source.repairs.is_empty() { tag.attributes } else { none }
}

// Returns whether the text starts with a tag, a comment or a declaration, white space aside.
pub fn starts_with_markup(text: Str) -> Bool {
  rest = text.trim_prefix(byte_order_mark).trim_start()
  var reader = Reader {}
  rest.starts_with("<") and reader.read_next(rest) > "<".size
}

// Reads whatever `rest` starts with, and returns its size. So do the methods below.
fn Reader.read_next(edit self, rest: Str) -> Size {
  proved require not rest.is_empty()
  claim 0 < result <= rest.size

  // Text is kept whole, with its references decoded wherever a browser decodes them.
  claim if rest[0] != '<' and old @sample is not some(:xmp | :plaintext) {
    @source.items == old @source.items + as_items(html.unescape(rest[..result]))
  }

  claim if rest[0] != '<' and old @sample is some(:xmp | :plaintext) {
    @source.items == old @source.items + as_items(rest[..result])
  }

  claim if rest[0] == '<' { is_kept_or_markup(old @source, @source, rest[..result]) }

  if @sample is some(sample)
      and sample.has_end_tag
      and scan.is_end_tag(rest.bytes, 0, sample.name) {
    @sample = none
  }

  if @sample is none {
    if rest.starts_with("<!--") { return @read_comment(rest) }
    if rest.starts_with("<!") or rest.starts_with("<?") { return @read_declaration(rest) }

    name_start = if rest.starts_with("</") { 2 } else { 1 }
    if rest.starts_with("<") and rest.get(name_start) is some(first) and first.is_letter() {
      return @read_tag(rest, name_start)
    }

    if rest.starts_with("<") and scan.markup_at(rest.bytes, 0) is not :text {
      return @keep_bracket()
    }
  }

  if rest.starts_with("<") {
    @add(:char('<'))
    return 1
  }

  // Text is read a line at a time, so that each character has the right line.
  size = if rest.starts_with("\n") { 1 } else { rest.find_in(ascii_set("<\n")) else rest.size }
  has_references = @sample?.has_references else true
  text = if has_references { html.unescape(rest[..size]) } else { copy rest[..size] }
  for char in text.chars { @add(:char(char)) }
  size
}

// A `<` is kept as text, unless it starts markup that's finished, or an element that's listed as
// removed whole. Markup leaves the characters that were read before it as they are, and adds none.
spec fn is_kept_or_markup(before: Source, after: Source, piece: [u8]) -> Bool {
  if piece.size == 1 { return after.items == before.items + [Item.char('<')] }
  is_finished = piece.last() == '>' or (piece.last() == '\n' and piece.get(piece.size - 2) == '>')
  is_listed = after.repairs.size > before.repairs.size
    and after.repairs.last()?.fix is some(:removed_whole(_))
  (is_finished or is_listed)
    and after.items.filter(item => item is :char(_))
      == before.items.filter(item => item is :char(_))
}

// A comment with no end would hide all the words that follow, so it's kept as text.
fn Reader.read_comment(edit self, rest: Str) -> Size {
  proved require rest.size >= 2 and rest[0] == '<'
  claim 0 < result <= rest.size and is_kept_or_markup(old @source, @source, rest[..result])

  if @unended.has("<!--") { return @keep_bracket() }
  found = scan.comment(rest.bytes, 0)
  if not rest[..found.end].ends_with("-->") and not rest[..found.end].ends_with("--!>") {
    @unended.add("<!--")
    return @keep_bracket()
  }

  @add(:comment(Frozen.of(copy rest[found.text_start..found.text_end])))
  found.end
}

fn Reader.read_declaration(edit self, rest: Str) -> Size {
  proved require rest.size >= 2 and rest[0] == '<'
  claim 0 < result <= rest.size and is_kept_or_markup(old @source, @source, rest[..result])

  if not (rest[1..].find_in(ascii_set("<>")) is some(end) and rest[1 + end] == '>') {
    return @keep_bracket()
  }

  @note(:removed_declaration)
  rest.find_or_end('>') + 1
}

fn Reader.read_tag(edit self, rest: Str, name_start: Size) -> Size {
  proved require name_start >= 1
  claim 0 < result <= rest.size and is_kept_or_markup(old @source, @source, rest[..result])

  name = tag_name(rest[name_start..]) else return @keep_bracket()
  name_end = name_start + name.size
  (size, open_quote) = tag_end(rest, name, name_end) else return @keep_bracket()
  @labels.follow(name, rest[..size], @source.items.size)
  if name_start == 2 {
    @add_end_tag(name)
    if not rest[name_end..size - 1].is_blank() { @note(:trimmed_end(name)) }
    return size
  }

  if script_like.has(name) and @script_end(rest, name, size) is some(end) {
    @note_lost_id(rest[..size])
    @note(:removed_whole(name))
    return end
  }

  if open_quote is some(quote) {
    @note(:closed_quote(name))
    @add_start_tag(name, "{rest[..size - 1]}{Char(quote)}>")
  } else {
    @add_start_tag(name, rest[..size])
  }

  // If a sample's end tag is missing, what follows is more likely to be the rest of the page.
  if Sample.from_name(name) is some(sample)
      and (not sample.has_end_tag or @find_end_tag(rest, name, size) is not none) {
    @sample = sample
  }

  // As in a browser, a line break straight after <pre> isn't part of its text.
  if element_named(name) == :pre and rest.get(size) == '\n' { size + 1 } else { size }
}

// Returns the name that the text starts with, if it could be a tag's. An address in angle brackets,
// such as <ann@example.edu> or <https://example.edu>, has none.
fn tag_name(text: Str) -> Text? {
  name = text[..text.skip(0, name_chars)]
  is_ended = text.get(name.size) is some(next) and (blanks.has(next) or next is '/' | '>')
  if is_ended and not name.ends_with(":") { name.lower_ascii() } else { none }
}

// Returns the size of the tag that `rest` starts with, and the quote that it leaves open, if any.
// Returns none if the text ends, or another tag starts, before this one is finished.
fn tag_end(rest: Str, name: Str, name_end: Size) -> (Size, u8?)? {
  claim if result is some((size, _)) { name_end < size <= rest.size and rest[size - 1] == '>' }

  // Only a quote lets a tag run past a `>`, or into another tag.
  claim if result is some((size, _)) {
    every i in name_end..size - 1 {
      if rest[i] is '<' | '>' {
        any j in name_end..i { rest[j] is '"' | '\'' }
      }
    }
  }

  var at = name_end
  loop {
    invariant name_end <= at
    invariant every i in name_end..at {
      if rest.get(i) is some('<' | '>') {
        any j in name_end..i { rest.get(j) is some('"' | '\'') }
      }
    }

    // An `=` that has no name before it starts no value, so a quote after it may be anything's.
    at = rest.skip(at, between_attributes)
    if rest.get(at) == '=' { return none }

    at += try rest[at..].find_in(ascii_set("<>=/"))
    if rest[at] == '<' { return none }
    if rest[at] == '>' { return (at + 1, none) }
    if rest[at] == '/' { continue }

    at = rest.skip(at + 1, blanks)
    quote = try rest.get(at)
    if quote is not '"' | '\'' {
      at += try rest[at..].find_in(ascii_set("<> \t\n\x0c"))
      continue
    }

    (value, after) = rest[at + 1..].cut(quote)
    if after is some(next) and is_closed(name, value, next) {
      at += value.size + 2
      continue
    }

    end = try value.find('>')
    if last_markup(value[..end]) is not none { return none }
    return (at + end + 2, quote)
  }
}

// Returns whether the quote between `value` and `next` is the one that ends the value, in a tag
// with this name. If that one is missing, this one belongs to some later text or tag.
fn is_closed(name: Str, value: Str, next: Str) -> Bool {
  can_follow = next.starts_with(">") or next.starts_with("/>") or next.skip(0, blanks) > 0
  if value.has('>') and not can_follow { return false }
  markup = last_markup(value) else return true

  lower = value.lower_ascii()
  has_own_end_tag = lower.contains("</{name}>") and not lower.contains("<{name}")
  not has_own_end_tag and not is_cut_short(markup)
}

// Returns the text from the last `<` that could start a tag or a comment.
fn last_markup(text: Str) -> Str? {
  var end = text.size
  loop {
    end = try text[..end].find_last('<')
    if scan.markup_at(text.bytes, end) is not :text { return text[end..] }
  }
}

// The text starts a comment, or a tag that has a value, and ends before that does.
fn is_cut_short(markup: Str) -> Bool {
  if markup.starts_with("<!--") { return not markup.contains("-->") }

  var attributes = List<scan.Attribute>()
  tag = markup[1..].trim_prefix("/")
  name = tag_name(tag) else return false

  // An unknown name is more likely to be part of a comparison, unless the quote starts its value.
  has_value = if element_named(name) is none { tag.trim_end().ends_with("=") } else { tag.has('=') }
  has_value and scan.tag(tag.bytes, 0, edit attributes) is none
}

// Returns the end of a script-like element's end tag. Without one, there's no telling where the
// element stops, so it's all kept as text.
fn Reader.script_end(edit self, rest: Str, name: Str, contents_start: Size) -> Size? {
  if not may_hold_own_tag(name, rest[..contents_start])
      and starts_again(rest[contents_start..], name) {
    return none
  }

  end_tag = try @find_end_tag(rest, name, contents_start)

  // An end tag that's unfinished is left to be read as text, with the words that follow it.
  (size, _) = tag_end(rest[end_tag..], name, "</".size + name.size) else return end_tag
  @source.has_end_tag = true
  end_tag + size
}

// Templates nest, and a script may write another unless its code is in a separate file.
fn may_hold_own_tag(name: Str, start_tag: Str) -> Bool {
  if name != "script" { return name == "template" }
  html.tokens(start_tag).first() is some(:start(tag)) and tag.get("src") is none
}

// The next tag that has this name is a start tag.
fn starts_again(text: Str, name: Str) -> Bool {
  for piece in text[text.find_or_end('<')..].split('<') {
    tag = piece.trim_prefix("/")
    if tag[..tag.skip(0, name_chars)].equals_no_case_ascii(name) {
      return not piece.starts_with("/")
    }
  }

  false
}

// Returns where the end tag starts, for an element whose contents aren't read as markup.
fn Reader.find_end_tag(edit self, rest: Str, name: Str, contents_start: Size) -> Size? {
  if @unended.has(name) { return none }
  end_tag = scan.raw_text_end(rest.bytes, contents_start, name)
  if end_tag < rest.size { return end_tag }
  @unended.add(name)
  none
}

fn element_named(name: Str) -> Element? {
  if other_names_for_pre.has(name) { :pre } else { Element.from_name(name) }
}

fn Reader.add_start_tag(edit self, name: Str, written: Str) {
  claim @source.items.filter(item => item is :char(_))
    == (old @source.items).filter(item => item is :char(_))

  element = element_named(name) else {
    @note(:removed_unknown(name))
    return @note_lost_id(written)
  }

  if element.name != name { @note(:rewrote_as_pre(name)) }

  var attributes = List<Attribute>(), seen = Set<Text>()
  var at = written.skip(1 + name.size, between_attributes)
  while at < written.size - 1 {
    (each, end) = scan.attribute(written.bytes, at)
    at = written.skip(end, between_attributes)
    key = written[each.name_start..each.name_end].lower_ascii()
    if seen.has(key) or key.find_in(ascii_set("\"'<=")) is not none {
      @note(:removed_attribute(key))
      continue
    }

    seen.add(key)
    value = html.unescape_attribute(written[each.value_start..each.value_end])
    attributes.push(Attribute { name: key, value })
  }

  @add(items.start(Tag { element, attributes }))
  if element.is_void() or not scan.is_self_closing(written.bytes[1..]) { return }
  if element.is_tabular() { return @note(:ignored_slash(element)) }
  if element is :a { @slashes[@source.items.size] = @source.repairs.size }
  @note(:expanded(element))
  @add(:close(element))
}

fn Reader.note_lost_id(edit self, start_tag: Str) {
  if html.tokens(start_tag).first() is some(:start(tag)) and tag.get("id") is some(value) {
    @note(:removed_target(Attribute { name: "id", value }))
  }
}

fn Reader.add_end_tag(edit self, name: Str) {
  if element_named(name) is not none or script_like.has(name) { @source.has_end_tag = true }
  element = element_named(name) else return @note(:removed_unknown("/{name}"))
  if element is not :br { return @add(:close(element)) }
  @note(:rewrote_end_br)
  @add(items.start(Tag { element }))
}

fn Reader.keep_bracket(edit self) -> Size {
  @note(:escaped_bracket)
  @add(:char('<'))
  1
}

fn Reader.add(edit self, take item: Item) { @source.add(item, @line) }

fn Reader.note(edit self, take fix: Fix) { @source.repairs.push(Repair { line: @line, fix }) }
