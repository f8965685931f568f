// Keeps words apart at the tags of a box, such as a button, and at those of a chart's labels.
import html/scan
import ./hiding
import ./items { Item, first_seen, last_seen }
import ./source { Source }

// SVG's tags don't become items, so `edges` has the positions where its text tags were.
pub type Labels { svg_depth: Size = 0, edges: List<Size> = [] }

pub fn Labels.new() -> Labels { Labels {} }

// Call this for each tag that's read. Outside an svg, a text tag means nothing to a browser, and
// may be in the middle of a word.
pub fn Labels.follow(edit self, name: Str, tag: Str, position: Size) {
  if name == "text" and @svg_depth > 0 { @edges.push(position) }
  if name != "svg" { return }
  if tag.starts_with("</") {
    if @svg_depth > 0 { @svg_depth -= 1 }
  } else if not scan.is_self_closing(tag.bytes[1..]) {
    @svg_depth += 1
  }
}

// Returns where the edges are, once the items at these positions, which are in order, have gone.
pub fn Labels.edges_without(self, gone: [Size]) -> Set<Size> {
  Set.of(@edges.map(edge => Size(edge - gone.partition_point(at => at < edge))))
}

// Adds a space wherever only the tag of a box or a label parts two words, so that they stay apart
// if that's removed. The space goes inside a box, where a browser doesn't show it.
pub fn with_words_apart(take source: Source, label_edges: Set<Size>) -> Source {
  claim result.items.filter(item => not item.is_space())
    == (old source.items).filter(item => not item.is_space())

  var gaps = missing_gaps(source.items, label_edges)
  if source.items.any(Item.starts_hidden) {
    gaps.add_all(missing_gaps(hiding.masked(source.items), label_edges))
  }

  if gaps.is_empty() { return source }

  var spaced = source.emptied()
  for at, item in source.items {
    if gaps.has(at) { spaced.add(:char(' '), source.lines[at]) }
    spaced.add(item, source.lines[at])
  }

  spaced
}

fn missing_gaps(list: [Item], label_edges: Set<Size>) -> Set<Size> {
  var gaps = Set<Size>(), start = 0
  for at, item in list {
    is_box = item.element()?.is_box() == true
    if not is_box and not label_edges.has(at) { continue }
    if last_seen(list[start..at]) is :letter(_) and first_seen(list[at..]) is :letter(_) {
      gaps.add(if is_box and item is :open(_) { at + 1 } else { at })
    }

    start = at
  }

  gaps
}
