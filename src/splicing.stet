// Adds and removes tags in HTML that has been read. Whichever it's asked for, no word changes.
import ./fixes { Repair }
import ./items { Item, ends_in_word, words }
import ./source { Source }

pub data Added { item: Item, line: Int } where item is not :char(_)

// These are by positions in the source. Tags are only added `before` an item that's outside any
// word or ends one, or before the end of the source.
pub data Splices {
  before: Map<Size, List<Added>> = Map(),
  dropped: Set<Size> = Set(),
  repairs: List<Repair> = [],
}

pub fn Splices.add_before(edit self, at: Size, take item: Item, line: Int) {
  @before.get_or_insert(at, []).push(Added { item, line })
}

// A space takes the place of a dropped tag that kept words apart.
pub fn Splices.applied(self, source: Source) -> Source {
  claim words(result.items) == words(source.items)

  var spliced = source.emptied(), is_in_word = false
  for at, item in source.items {
    invariant words(spliced.items) == words(source.items[..at])
    invariant is_in_word == ends_in_word(spliced.items)
      and is_in_word == ends_in_word(source.items[..at])

    is_gap = item.role() is :gap
    is_kept = item is :char(_) or not @dropped.has(at)
    if (is_gap or not is_in_word) and @before.get(at) is some(tags) { add_tags(edit spliced, tags) }

    if is_kept or is_gap {
      spliced.add(if is_kept { item } else { :char(' ') }, source.lines[at])
    }

    if item.role() is not :unseen { is_in_word = not is_gap }
  }

  if @before.get(source.items.size) is some(tags) { add_tags(edit spliced, tags) }
  spliced.repairs.extend(@repairs)
  spliced
}

fn add_tags(edit spliced: Source, tags: [Added]) {
  claim words(spliced.items) == words(old spliced.items)
  claim if ends_in_word(spliced.items) { ends_in_word(old spliced.items) }

  for tag in tags { spliced.add(tag.item, tag.line) }
}
