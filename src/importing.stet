// Turns text that's pasted from another program into a clip.
import html/scan
import ./clipboard { Clip }
import ./document { Document }
import ./element { Element }
import ./fixes { Repair }
import ./items { Item, Tag, as_items }
import ./reader

// Text that has an HTML tag is read as HTML and repaired, unless it's going in a code sample.
pub fn clip_for(target: Document, caret: Size, pasted: Str) -> (Clip, List<Repair>) {
  text = scan.normalize_text(pasted)
  open = target.open_at(caret)
  if open.has(:pre) { return (Clip { items: as_items(text) }, []) }

  source = reader.read(text.trim_end())
  if open.has(:code) or source.items.all(item => item is :char(_)) {
    return (plain_clip(text, if open.has(:li) { :li } else { target.rules.paragraph else :p }), [])
  }

  (repaired, repairs) = document.open(target.rules, source)
  if source.items.any(item => item.is_block()) { return (Clip { items: repaired.items }, repairs) }

  // This is part of a line, so it keeps its outer spaces, and doesn't need the paragraph that it
  // got.
  line = as_items(if text.starts_with(" ") { " " } else { "" })
    + repaired.items.filter(item => not item.is_block())
    + as_items(if text.ends_with(" ") { " " } else { "" })
  (Clip { items: line }, repairs.filter(repair => repair.fix is not :added(_)))
}

// A blank line starts a new block, and any other line break is a space.
fn plain_clip(text: Str, block: Element) -> Clip {
  lines = text.split('\n').list()
  paragraphs = lines.split_where(line => line.is_blank()).filter(group => not group.is_empty())
  if paragraphs.size <= 1 { return Clip { items: as_items(text.replace("\n", " ")) } }

  tag = Tag { element: block }
  var list = List<Item>()
  for group in paragraphs {
    if not list.is_empty() { list.extend([Item.close(block), items.start(copy tag)]) }
    list.append(as_items(group.join(" ")))
  }

  Clip { items: list, starts: [tag], ends: [block] }
}
