// Decides whether each `<a/>` is an empty link, or the start of one that has an end tag.
import ./items { Item }
import ./outline { Outline }
import ./source { Source }

// Takes back the end tag that an `<a/>` was given, if its own would otherwise be stray. `slashes`
// has the position of each such tag, and that of its repair. Returns the positions of those that
// went, in order.
pub fn take_back_ends(edit source: Source, slashes: Map<Size, Size>) -> List<Size> {
  if slashes.is_empty() { return [] }

  spare = spare_ends(source.items, slashes)
  var kept = source.emptied(), gone = List<Size>()
  for at, item in source.items {
    if spare.has(at) {
      kept.repairs[slashes[at]].fix = :ignored_slash(:a)
      gone.push(at)
    } else {
      kept.add(item, source.lines[at])
    }
  }

  source = kept
  gone
}

// The position of a link's tag, and that of the innermost block around it.
type LinkTag { at: Size, block: Size? }

// Each `</a>` that no open link has a right to belongs to the nearest `<a/>` that has no other.
fn spare_ends(list: [Item], slashes: Map<Size, Size>) -> Set<Size> {
  block_ends = Outline.of(list).ends
  var blocks = List<Size>(), open = List<LinkTag>(), emptied = List<LinkTag>(), spare = Set<Size>()
  for at, item in list {
    if item.is_block() {
      while blocks.last() is some(last)
          and (list[last].element() == :p or block_ends.get(last) == at) {
        _ = blocks.pop()
      }

      if item is :open(_) { blocks.push(at) }
    }

    if item.element() != :a { continue }
    tag = LinkTag { at, block: blocks.last() }
    if item is :open(_) {
      open.push(tag)
    } else if slashes.has(at) {
      _ = open.pop()
      emptied.push(tag)
    } else if open.last() is some(link) and takes_end(link, tag, emptied.last()) {
      emptied.truncate(emptied.partition_point(given => given.at < link.at))
      _ = open.pop()
    } else if emptied.pop() is some(given) {
      spare.add(given.at)
    }
  }

  spare
}

// An open link takes the next end tag, unless that and a later `<a/>` are both in other blocks.
fn takes_end(link: LinkTag, end: LinkTag, emptied: LinkTag?) -> Bool {
  rival = emptied else return true
  rival.at < link.at or rival.block == link.block or end.block == link.block
}
