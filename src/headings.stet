// Finds headings that skip a level, such as an h4 straight after an h2.
import ./document { Document }
import ./element { Element }
import ./items { Item }
import ./rules { Rules }

// The heading at position `at` has this `level`, and the one before it has `previous`.
pub data Skip { at: Size, level: Int, previous: Int }

pub fn Skip.message(self) -> Text {
  "<h{@level}> skips a level: expected <h{@previous + 1}> or higher"
}

pub fn skips(document: Document) -> List<Skip> {
  find_skips(document.items, page_level(document.rules))
}

// The page around the fragment has the h1, and any other levels above those that the rules allow.
fn page_level(rules: Rules) -> Int {
  highest = Element.all
    .filter(element => rules.mentions(element))
    .filter_map(element => element.heading_level())
    .min()
  max((highest else 1) - 1, 1)
}

fn find_skips(list: [Item], first_level: Int) -> List<Skip> {
  // Every heading that skips a level gets a warning, and nothing else does.
  claim every at in 0..list.size {
    result.any(skip => skip.at == at) == is_skip(list, at, first_level)
  }

  var found = List<Skip>(), previous = first_level
  for at, item in list {
    invariant previous == level_after(list[..at], first_level)

    if item is :open(tag) and tag.element.heading_level() is some(level) {
      if level - 1 > previous { found.push(Skip { at, level, previous }) }
      previous = level
    }
  }

  found
}

spec fn is_skip(list: [Item], at: Int, first_level: Int) -> Bool {
  list.get(at) is some(:open(tag))
    and tag.element.heading_level() is some(level)
    and level >= level_after(list[..at], first_level) + 2
}

// The level of the last heading in the list.
spec fn level_after(list: [Item], first_level: Int) -> Int {
  last = list.last() else return first_level
  if last is :open(tag) and tag.element.heading_level() is some(level) { return level }
  level_after(list[..list.size - 1], first_level)
}
