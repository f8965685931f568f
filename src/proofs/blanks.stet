// What it means for clearing the blank elements to do no harm.
part of blanks

// The list as a reader sees it, to whom a no-break space is a space like any other.
spec fn spaced(list: [Item]) -> [Item] {
  list.map(item => if item == :char('\u{a0}') { Item.char(' ') } else { item })
}

// The content, other than spaces of either kind and line breaks.
spec fn substance(list: [Item]) -> [Item] {
  content(list)
    .filter(item => not item.is_space() and item != :char('\u{a0}') and item.element() != :br)
}

spec fn are_filler(list: [Item], from: Int, to: Int) -> Bool {
  every at, item in list {
    if from <= at < to { is_filler(item) }
  }
}

spec fn marks_only_filler(list: [Item], is_gone: [Bool]) -> Bool {
  is_gone.size == list.size and every at, item in list {
    if is_gone[at] { is_filler(item) }
  }
}

// Of the items that stay from `at` on, the first that's seen is part of a word.
spec fn is_word_next(list: [Item], is_gone: [Bool], at: Int) -> Bool {
  decreases list.size - at

  item = list.get(at) else return false
  if is_gone.get(at) == true or item.role() is :unseen {
    return is_word_next(list, is_gone, at + 1)
  }

  item.role() is :letter(char) and char != '\u{a0}'
}

// The item at `at` ends a word, and is the first of some that go and are all that's before the
// next.
spec fn parts_words(list: [Item], is_gone: [Bool], at: Int) -> Bool {
  item = list.get(at) else return false
  is_gone.get(at) == true
    and item.role() is not :unseen
    and ends_in_word(spaced(list[..at]))
    and is_word_next(list, is_gone, at)
}

spec fn follows_word(gap: Gap) -> Bool { gap.last_letter is some(char) and char != '\u{a0}' }

proof fn same_words_if_same_roles(one: [Item], other: [Item]) {
  require one.map(item => item.role()) == other.map(item => item.role())
  claim words(spaced(one)) == words(spaced(other))

  prove spaced(one).map(item => item.role()) == spaced(other).map(item => item.role())

  items.same_words_if_seen_alike(spaced(one), spaced(other))
}
