// Turns text that's pasted from another program into a clip.
import html/scan
import ./clipboard { Clip }
import ./document { Document }
import ./element { Element }
import ./fixes { Repair }
import ./items { Item, Tag, as_items, first_seen, last_seen }
import ./reader

// Text that has an HTML tag is read as HTML and repaired, unless it's going in a code sample.
pub fn clip_for(target: Document, caret: Size, pasted: Str) -> (Clip, List<Repair>) {
  text = scan.normalize_text(pasted)
  open = target.open_at(caret)
  if open.has(:pre) { return (Clip { items: as_items(text) }, []) }

  source = reader.read(text.trim_end())
  if open.has(:code) or source.items.all(item => item is :char(_)) {
    return (plain_clip(text, if open.has(:li) { :li } else { target.rules.paragraph else :p }), [])
  }

  (repaired, repairs) = document.open(target.rules, source)
  original = source.items + as_items(text[text.trim_end().size..])
  if source.items.any(item => item.is_block()) {
    return (Clip { items: with_outer_gaps(original, repaired.items) }, repairs)
  }

  // This is part of a line, so it doesn't need the paragraph that it got.
  line = with_outer_gaps(original, repaired.items.filter(item => not item.is_block()))
  (Clip { items: line }, repairs.filter(repair => repair.fix is not :added(_)))
}

// Adds a space at each end where the `original` would have kept a word apart, and `list` wouldn't.
fn with_outer_gaps(original: [Item], take list: List<Item>) -> List<Item> {
  if first_seen(original) is :gap and first_seen(list) is not :gap { list.insert(0, :char(' ')) }
  if last_seen(original) is :gap and last_seen(list) is not :gap { list.push(:char(' ')) }
  list
}

// A blank line starts a new block, and any other line break is a space.
fn plain_clip(text: Str, block: Element) -> Clip {
  lines = text.split('\n').list()
  paragraphs = lines.split_where(line => line.is_blank()).filter(group => not group.is_empty())
  if paragraphs.size <= 1 { return Clip { items: as_items(text.replace("\n", " ")) } }

  tag = Tag { element: block }
  var list = List<Item>()
  for group in paragraphs {
    if not list.is_empty() { list.extend([Item.close(block), items.start(copy tag)]) }
    list.append(as_items(group.join(" ")))
  }

  Clip { items: with_outer_gaps(as_items(text), list), starts: [tag], ends: [block] }
}
