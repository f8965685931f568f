// Finds what has to take the place of blank elements, so that a page's lines read as they did.
import ./element { Element }
import ./items { Item, Tag, step_over }
import ./rules { Rules }

pub type StandIn = line_break | space

pub fn StandIn.item(self) -> Item {
  match self {
    :line_break => :void(Frozen.of(Tag { element: :br }))
    :space => :char(' ')
  }
}

// What has been passed since the last word or picture, if there's one on this line. `line_end` is
// where blank elements ended the line, and what may stand there instead.
type Stretch {
  follows_word: Bool = false,
  has_space: Bool = false,
  line_end: (Size, StandIn)? = none,
}

// Each is listed at the first item that's seen of those that it replaces.
pub fn find(rules: Rules, list: [Item], is_gone: [Bool]) -> Map<Size, StandIn> {
  var found = Map<Size, StandIn>(), open = List<Element>()
  var stretch = Stretch {}, place: Size? = none
  for at, item in list {
    if is_gone[at] {
      if item.role() is not :unseen and place is none { place = at }
      if item.ends_line() { stretch.lose_line_end(rules, open, place else at) }
    } else {
      place = none
      step_over(edit open, item)
      stretch.pass(item, edit found)
    }
  }

  found
}

fn Stretch.lose_line_end(edit self, rules: Rules, open: [Element], place: Size) {
  if not @follows_word or @line_end is some((_, :line_break)) { return }
  if rules.allows(open, :br) {
    @line_end = (place, :line_break)
  } else if @line_end is none and rules.holds_text(open.last()) {
    @line_end = (place, :space)
  }
}

// Goes past an item that stays.
fn Stretch.pass(edit self, item: Item, edit found: Map<Size, StandIn>) {
  if item.ends_line() {
    self = Stretch {}
  } else if item.is_space() {
    @has_space = true
  } else if item.role() is not :unseen and item != :char('\u{a0}') {
    if @line_end is some((place, stand_in)) and (stand_in is :line_break or not @has_space) {
      found[place] = stand_in
    }

    self = Stretch { follows_word: true }
  }
}
