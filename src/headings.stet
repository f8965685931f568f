// Finds headings that skip a level, such as an h4 straight after an h2.
import ./document { Document }
import ./element { Element }
import ./items { Item }
import ./rules { Rules }

// The heading at position `at` has this `level`, and the one before it has `previous`.
pub data Skip { at: Size, level: Int, previous: Int }

pub fn Skip.message(self) -> Text {
  "<h{@level}> skips a level: expected <h{@previous + 1}> or higher"
}

pub fn skips(document: Document) -> List<Skip> {
  spec first_level = page_level(document.rules)

  // Every heading that skips a level gets a warning, and nothing else does.
  claim every at in 0..document.items.size {
    result.any(skip => skip.at == at) == is_skip(document.items, at, first_level)
  }

  // A warning names its own heading's level, and that of the heading before it.
  claim every skip in result {
    skip.at < document.items.size
      and document.items[skip.at].element()?.heading_level() == skip.level
      and skip.previous == level_after(document.items[..skip.at], first_level)
  }

  // The level that a warning asks for exists, and isn't the one that the heading has already.
  claim every skip in result { 2 <= skip.previous + 1 < skip.level <= 6 }

  var found = List<Skip>(), previous = page_level(document.rules)
  for at, item in document.items {
    invariant previous == level_after(document.items[..at], first_level) and previous >= 1

    if item is :open(tag) and tag.element.heading_level() is some(level) {
      if level - 1 > previous { found.push(Skip { at, level, previous }) }
      previous = level
    }
  }

  found
}

// The page around the fragment has the h1, and any other levels above those that the rules allow.
fn page_level(rules: Rules) -> Int {
  highest = Element.all
    .filter(element => rules.mentions(element))
    .filter_map(element => element.heading_level())
    .min()
  max((highest else 1) - 1, 1)
}

spec fn is_skip(list: [Item], at: Int, first_level: Int) -> Bool {
  list.get(at) is some(:open(tag))
    and tag.element.heading_level() is some(level)
    and level >= level_after(list[..at], first_level) + 2
}

// The level of the last heading in the list.
spec fn level_after(list: [Item], first_level: Int) -> Int {
  last = list.last() else return first_level
  if last is :open(tag) and tag.element.heading_level() is some(level) { return level }
  level_after(list[..list.size - 1], first_level)
}
