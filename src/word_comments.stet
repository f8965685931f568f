// Removes the comments that Word uses for its conditions.
import ./fixes { Repair }
import ./items { Item, ends_in_word, words }
import ./source { Source }

pub fn removed(source: Source) -> Source {
  claim result.items == source.items.filter(item => not is_from_word(item))
  claim words(result.items) == words(source.items)

  first = source.items.find_where(is_from_word) else return source
  var kept = source.emptied()
  for at, item in source.items {
    invariant ends_in_word(kept.items) == ends_in_word(source.items[..at])

    if not is_from_word(item) { kept.add(item, source.lines[at]) }
  }

  count = source.items.size - kept.items.size
  kept.repairs.push(Repair { line: source.lines[first], fix: :removed_word_comments(count) })
  kept
}

fn is_from_word(item: Item) -> Bool {
  item is :comment(text) and (text.value.starts_with("[if ") or text.value.starts_with("[endif]"))
}
