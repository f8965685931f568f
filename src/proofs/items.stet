// Lemmas about lists of items that are put together from parts.
part of items

pub proof fn nesting_of_parts(rules: Rules, first: [Item], second: [Item]) {
  claim left_open(first + second) == open_after(left_open(first), second)
  claim is_nested(rules, first + second)
    == (is_nested(rules, first) and may_all_follow(rules, left_open(first), second))

  if second.size > 0 { nesting_of_parts(rules, first, second[..second.size - 1]) }
}

// The same items can't close two different sets of open elements.
pub proof fn same_start(rules: Rules, one: [Element], other: [Element], items: [Item]) {
  require may_all_follow(rules, one, items), may_all_follow(rules, other, items)
  require open_after(one, items) == open_after(other, items)
  claim one == other

  if items.size > 0 { same_start(rules, one, other, items[..items.size - 1]) }
}

// Part of a sound list can be replaced by just those items that fit, and leave the same ones open.
pub proof fn sound_replacement(rules: Rules, items: [Item], from: Int, to: Int, added: [Item]) {
  require is_sound(rules, items), 0 <= from <= items.size, 0 <= to <= items.size
  claim is_sound(rules, items[..from] + added + items[to..])
    == (may_all_follow(rules, left_open(items[..from]), added)
      and open_after(left_open(items[..from]), added) == left_open(items[..to]))

  nesting_of_parts(rules, items[..from], items[from..])
  nesting_of_parts(rules, items[..to], items[to..])
  nesting_of_parts(rules, items[..from], added)
  nesting_of_parts(rules, items[..from] + added, items[to..])
  if is_sound(rules, items[..from] + added + items[to..]) {
    same_start(rules, left_open(items[..from] + added), left_open(items[..to]), items[to..])
  }
}

pub proof fn start_follows(rules: Rules, open: [Element], items: [Item], count: Int) {
  require 0 <= count <= items.size
  claim if may_all_follow(rules, open, items) { may_all_follow(rules, open, items[..count]) }

  if count < items.size { start_follows(rules, open, items[..items.size - 1], count) }
}
