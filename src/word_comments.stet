// Removes the comments that Word uses for its conditions.
import ./fixes { Repair }
import ./items { Item, ends_in_word, words }
import ./reader { Source }

pub fn removed(source: Source) -> Source {
  claim result.items == source.items.filter(item => not is_from_word(item))
  claim words(result.items) == words(source.items)

  first = source.items.find_where(is_from_word) else return source
  var kept = List<Item>(), lines = List<Int>()
  for at, item in source.items {
    invariant ends_in_word(kept) == ends_in_word(source.items[..at])

    if is_from_word(item) { continue }
    kept.push(item)
    lines.push(source.lines[at])
  }

  repair = Repair {
    line: source.lines[first],
    fix: :removed_word_comments(source.items.size - kept.size),
  }

  Source { ..source, items: kept, lines, repairs: source.repairs + [repair] }
}

fn is_from_word(item: Item) -> Bool {
  item is :comment(text) and (text.value.starts_with("[if ") or text.value.starts_with("[endif]"))
}
