// Lemmas about lists of items that are put together from parts.
part of items

pub proof fn nesting_of_parts(rules: Rules, first: [Item], second: [Item]) {
  claim left_open(first + second) == open_after(left_open(first), second)
  claim is_nested(rules, first + second)
    == (is_nested(rules, first) and may_all_follow(rules, left_open(first), second))

  if second.size > 0 { nesting_of_parts(rules, first, second[..second.size - 1]) }
}

// The same items can't close two different sets of open elements.
pub proof fn same_start(rules: Rules, one: [Element], other: [Element], items: [Item]) {
  require may_all_follow(rules, one, items), may_all_follow(rules, other, items)
  require open_after(one, items) == open_after(other, items)
  claim one == other

  if items.size > 0 { same_start(rules, one, other, items[..items.size - 1]) }
}

// Part of a sound list can be replaced by just those items that fit, and leave the same ones open.
pub proof fn sound_replacement(rules: Rules, items: [Item], from: Int, to: Int, added: [Item]) {
  require is_sound(rules, items), 0 <= from <= items.size, 0 <= to <= items.size
  claim is_sound(rules, items[..from] + added + items[to..])
    == (may_all_follow(rules, left_open(items[..from]), added)
      and open_after(left_open(items[..from]), added) == left_open(items[..to]))

  nesting_of_parts(rules, items[..from], items[from..])
  nesting_of_parts(rules, items[..to], items[to..])
  nesting_of_parts(rules, items[..from], added)
  nesting_of_parts(rules, items[..from] + added, items[to..])
  if is_sound(rules, items[..from] + added + items[to..]) {
    same_start(rules, left_open(items[..from] + added), left_open(items[..to]), items[to..])
  }
}

pub proof fn start_follows(rules: Rules, open: [Element], items: [Item], count: Int) {
  require 0 <= count <= items.size
  claim if may_all_follow(rules, open, items) { may_all_follow(rules, open, items[..count]) }

  if count < items.size { start_follows(rules, open, items[..items.size - 1], count) }
}

pub proof fn step_at(rules: Rules, items: [Item], at: Int) {
  require is_nested(rules, items), 0 <= at < items.size
  claim may_follow(rules, left_open(items[..at]), items[at])
  claim left_open(items[..at + 1]) == stepped(left_open(items[..at]), items[at])

  if at < items.size - 1 { step_at(rules, items[..items.size - 1], at) }
}

// What a reader sees of these items.
pub spec fn seen(items: [Item]) -> [Role] {
  items.map(item => item.role()).filter(role => role is not :unseen)
}

pub proof fn seen_of_range(items: [Item], from: Int, to: Int) {
  require 0 <= from <= to <= items.size
  claim seen(items[..to]) == seen(items[..from]) + seen(items[from..to])

  prove items[..to] == items[..from] + items[from..to]
}

pub proof fn seen_of_roles(items: [Item], first: [Item], second: [Item]) {
  require items.map(item => item.role()) == (first + second).map(item => item.role())
  claim seen(items) == seen(first) + seen(second)

  prove seen(items) == seen(first + second)
}

pub proof fn same_words_if_seen_alike(one: [Item], other: [Item]) {
  require seen(one) == seen(other)
  claim words(one) == words(other) and ends_in_word(one) == ends_in_word(other)
  decreases one.size + other.size

  if one.last() is some(last) and last.role() is :unseen {
    same_words_if_seen_alike(one[..one.size - 1], other)
  } else if other.last() is some(last) and last.role() is :unseen {
    same_words_if_seen_alike(one, other[..other.size - 1])
  } else if one.size > 0 and other.size > 0 {
    same_words_if_seen_alike(one[..one.size - 1], other[..other.size - 1])
  }
}

// A letter that came just before would be part of the first word.
pub spec fn starts_in_word(items: [Item]) -> Bool { seen(items).first() is some(:letter(_)) }

pub proof fn word_ends(items: [Item]) {
  claim ends_in_word(items) == (seen(items).last() is some(:letter(_)))
  claim if starts_in_word(items) or ends_in_word(items) { words(items).size > 0 }

  if items.size > 0 { word_ends(items[..items.size - 1]) }
}

proof fn ends_of_parts(first: [Item], second: [Item]) {
  claim ends_in_word(first + second)
    == ends_in_word(if seen(second).size == 0 { first } else { second })
  claim if seen(second).size == 0 { words(second).size == 0 and not ends_in_word(second) }

  if second.size > 0 { ends_of_parts(first, second[..second.size - 1]) }
}

// Two lists that are put together keep their words, but for the two that may meet.
pub proof fn words_of_parts(first: [Item], second: [Item]) {
  claim if ends_in_word(first) and starts_in_word(second) {
    words(second).size > 0 and words(first + second) == words(first) + words(second)[1..]
  } else {
    words(first + second) == words(first) + words(second)
  }

  if second.size > 0 {
    before = second[..second.size - 1]
    words_of_parts(first, before)
    ends_of_parts(first, before)
    prove seen(second) == seen(before) + seen([second[second.size - 1]])
  }
}

// An element's attributes have no bearing on where it may go, or on what it may hold.
pub proof fn attributes_are_free(
  rules: Rules,
  before: [Item],
  one: Item,
  other: Item,
  after: [Item],
) {
  require (one is :open(_) and other is :open(_)) or (one is :void(_) and other is :void(_))
  require one.element() == other.element()
  claim is_sound(rules, before + [one] + after) == is_sound(rules, before + [other] + after)

  nesting_of_parts(rules, before + [one], after)
  nesting_of_parts(rules, before + [other], after)
}

pub proof fn words_between_gaps(
  before: [Item],
  left: Item,
  inner: [Item],
  right: Item,
  after: [Item],
) {
  require left.role() is :gap, right.role() is :gap
  claim words(before + [left] + inner + [right] + after)
    == words(before) + words(inner) + words(after)

  words_of_parts(before + [left], inner)
  words_of_parts(before + [left] + inner + [right], after)
}

pub proof fn open_are_mentioned(rules: Rules, items: [Item]) {
  require is_nested(rules, items)
  claim every element in left_open(items) { rules.mentions(element) }
  claim every item in items {
    if item is :close(element) { rules.mentions(element) }
  }

  if items.size > 0 { open_are_mentioned(rules, items[..items.size - 1]) }
}

pub spec fn are_tags(items: [Item]) -> Bool {
  every item in items { item is not :char(_) }
}

pub proof fn tags_add_no_words(items: [Item], tags: [Item]) {
  require are_tags(tags)
  claim words(items + tags) == words(items) and words(tags) == [] and not ends_in_word(tags)

  if tags.size > 0 { tags_add_no_words(items, tags[..tags.size - 1]) }
}

pub proof fn leading_tags_add_no_words(tags: [Item], items: [Item]) {
  require are_tags(tags)
  claim words(tags + items) == words(items)

  tags_add_no_words([], tags)
  words_of_parts(tags, items)
}

pub proof fn words_around_tags(before: [Item], tags: [Item], after: [Item]) {
  require are_tags(tags)
  claim words(before + tags + after) == words(before + after)
    or words(before + tags + after) == words(before) + words(after)

  tags_add_no_words(before, tags)
  ends_of_parts(before, tags)
  words_of_parts(before + tags, after)
  words_of_parts(before, after)
}
