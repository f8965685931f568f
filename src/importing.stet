// Turns text that's pasted from another program into a clip.
import html/scan
import ./clipboard { Clip }
import ./document { Document }
import ./element { Element }
import ./fixes { Repair }
import ./hiding
import ./items { Item, Tag, as_items, first_seen, ids_in, last_seen }
import ./pairing
import ./reader
import ./rules { Rules }
import ./source { Source }

// HTML is read and repaired, unless it's going in a code sample.
pub fn clip_for(target: Document, caret: Size, pasted: Str) -> (Clip, List<Repair>) {
  text = scan.normalize_text(pasted)
  open = target.open_at(caret)
  if open.has(:pre) { return (Clip { items: as_items(text) }, []) }

  source = reader.read(text.trim_end())
  if open.has(:code) or not is_html(text, source) {
    return (plain_clip(text, if open.has(:li) { :li } else { target.rules.paragraph else :p }), [])
  }

  used = ids_in(target.items)
  (list, repairs) = match source.items.first_where(item => item.is_block())?.element() {
    some(first) => repair_blocks(target.rules, source, used, first, open)
    none => repair_line(target.rules, source, used)
  }

  original = source.items + as_items(text[text.trim_end().size..])
  (Clip { items: with_outer_gaps(original, list) }, repairs)
}

// Prose can have what looks like a start tag, as in `0<p and q>1`, so it takes more than that.
fn is_html(text: Str, source: Source) -> Bool {
  if source.items.all(item => item is :char(_)) { return false }
  source.has_end_tag
    or source.items.any(item => item.element() is some(:br | :hr | :img))
    or reader.starts_with_markup(text)
}

// Part of a line doesn't need the paragraph that it gets. A letter stands in for the text before
// it, so that a <br> at its start is kept.
fn repair_line(rules: Rules, source: Source, used: Set<Text>) -> (List<Item>, List<Repair>) {
  (repaired, repairs) = document.mended(rules, source.between(as_items("x"), []), used)
  list = repaired.filter(item => not item.is_block())
  (list[1..], repairs.filter(repair => repair.fix is not :added(_)))
}

// An item doesn't need the list that it gets if one is `open` at the caret, and the same for a
// cell.
fn repair_blocks(
  rules: Rules,
  source: Source,
  used: Set<Text>,
  first: Element,
  open: [Element],
) -> (List<Item>, List<Repair>) {
  if not open.any(parent => rules.holds(parent, first)) {
    return document.mended(rules, source, used)
  }

  whole = if first.is_table_part() and open.has(:table) { in_table(source) } else { source }
  (repaired, repairs) = document.mended(rules, whole, used)
  without_wrappers(repaired, repairs, first)
}

// A browser only reads rows and cells as such inside a table.
fn in_table(source: Source) -> Source {
  var whole = source.between(items.start_tags([:table]), items.end_tags([:table]))
  whole.repairs.push(Repair { line: 1, fix: :added(:table) })
  whole
}

// Takes back the elements that a repair began by adding around the `first` block.
fn without_wrappers(
  take list: List<Item>,
  take repairs: List<Repair>,
  first: Element,
) -> (List<Item>, List<Repair>) {
  partners = pairing.partners(list)
  var tags = List<Size>()
  for at, item in list {
    if item is :comment(_) { continue }
    :open(tag) = item else break
    if tag.element == first or not tag.attributes.is_empty() { break }
    added = repairs.find_where(repair => repair.fix == :added(tag.element)) else break
    _ = repairs.remove(added)
    tags.extend([at, partners[at] else panic("a repair leaves every tag paired")])
  }

  for at in reverse tags.sorted() { _ = list.remove(at) }
  (list, repairs)
}

// Adds a space at each end where the `original` would have kept a word apart, and `list` wouldn't.
fn with_outer_gaps(original: [Item], take list: List<Item>) -> List<Item> {
  var lost = lost_gaps(original, list)
  if list.any(Item.starts_hidden) {
    shown = lost_gaps(hiding.masked(original), hiding.masked(list))
    lost = (lost.0 or shown.0, lost.1 or shown.1)
  }

  if lost.0 { list.insert(0, :char(' ')) }
  if lost.1 { list.push(:char(' ')) }
  list
}

fn lost_gaps(original: [Item], list: [Item]) -> (Bool, Bool) {
  (
    first_seen(original) is :gap and first_seen(list) is not :gap,
    last_seen(original) is :gap and last_seen(list) is not :gap,
  )
}

// A blank line starts a new block, and any other line break is a space.
fn plain_clip(text: Str, block: Element) -> Clip {
  lines = text.split('\n').list()
  paragraphs = lines.split_where(line => line.is_blank()).filter(group => not group.is_empty())
  if paragraphs.size <= 1 { return Clip { items: as_items(text.replace("\n", " ")) } }

  tag = Tag { element: block }
  var list = List<Item>()
  for group in paragraphs {
    if not list.is_empty() { list.extend([Item.close(block), items.start(copy tag)]) }
    list.append(as_items(group.join(" ")))
  }

  Clip { items: with_outer_gaps(as_items(text), list), starts: [tag], ends: [block] }
}
