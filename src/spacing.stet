// Removes the white space that a browser wouldn't show.
import ./items { Item, ends_in_word, is_nested, is_sound, left_open, words }
import ./rules { Rules }

// Outside pre, each run of white space becomes one space, and none is left at either end of a line.
// A space in a hidden element isn't part of a run that goes on after it.
pub fn tidy(list: [Item]) -> List<Item> {
  claim words(result) == words(list)
  claim every rules: Rules {
    if is_sound(rules, list) { is_sound(rules, result) }
  }

  claim result.filter(item => not item.is_space()) == list.filter(item => not item.is_space())

  var kept = List<Item>(), is_in_pre = false, needs_no_space = true, owes_space = false

  // For each open element, this says whether it's hidden and came where a space was needed.
  var hides_need = List<Bool>()
  for at, item in list {
    invariant ends_in_word(list[..at]) == (ends_in_word(kept) and not owes_space)
    invariant if needs_no_space { not ends_in_word(kept) }
    invariant left_open(kept) == left_open(list[..at])
    invariant every rules: Rules {
      if is_nested(rules, list[..at]) {
        is_nested(rules, kept) and (not owes_space or rules.holds_text(left_open(kept).last()))
      }
    }

    if item.is_space() and not is_in_pre {
      owes_space = not needs_no_space
      continue
    }

    if owes_space and not item.ends_line() {
      kept.push(:char(' '))
      needs_no_space = true
    }

    kept.push(item)
    owes_space = false
    if item is :open(_) { hides_need.push(item.starts_hidden() and not needs_no_space) }
    if item.role() is not :unseen { needs_no_space = item.ends_line() }
    if item is :close(_) and hides_need.pop() == true and not item.is_block() {
      needs_no_space = false
    }

    if item.element() == :pre { is_in_pre = item is :open(_) }
  }

  kept
}
