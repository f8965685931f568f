// Finds what has to take the place of blank elements, so that a page's lines read as they did.
import ./element { Element }
import ./items { Item, Tag, step_over }
import ./rules { Rules }

const no_break_space = '\u{a0}'

pub type StandIn = line_break | space | no_break_space

pub fn StandIn.item(self) -> Item {
  match self {
    :line_break => :void(Frozen.of(Tag { element: :br }))
    :space => :char(' ')
    :no_break_space => :char(no_break_space)
  }
}

// What a reader has seen lately. Nothing in a hidden element counts once that has ended.
type Stretch {
  // These are about the last word or picture, if there's one on this line. `line_end` is where
  // blank elements have ended the line since, and what may stand there instead.
  follows_word: Bool = false,
  has_space: Bool = false,
  line_end: (Size, StandIn)? = none,
  // These are about the last letter, if all that's been seen since is blank elements.
  last_letter: Char? = none,
  gap: (Size, StandIn)? = none,
}

// Each is listed at the first item that's seen of those that it replaces.
pub fn find(rules: Rules, list: [Item], is_gone: [Bool]) -> Map<Size, StandIn> {
  var found = Map<Size, StandIn>(), open = List<Element>(), place: Size? = none

  // For each open element that's hidden, this has the stretch to go back to.
  var stretch = Stretch {}, outside = List<Stretch?>()
  for at, item in list {
    if item.starts_hidden() {
      outside.push(stretch)
      stretch = Stretch { last_letter: stretch.last_letter }
    } else if item is :open(_) | :void(_) {
      outside.push(none)
    }

    if not is_gone[at] {
      place = none
      step_over(edit open, item)
      stretch.pass(item, edit found)
    } else if item.role() is not :unseen {
      place = place else at
      stretch.lose_gap(item, place else at)
      if item.ends_line() { stretch.lose_line_end(rules, open, place else at) }
    }

    if item is :close(_) | :void(_) and outside.pop() is some(some(before)) {
      stretch = before

      // A hidden block or line break is saved with white space after it.
      if is_gone[at] and item.ends_line() { stretch.lose_gap(item, place else at) }
    }
  }

  found
}

fn Stretch.lose_gap(edit self, item: Item, place: Size) {
  is_space = item.role() is :gap or @gap is some((_, :space))
  @gap = (@gap?.0 else place, if is_space { :space } else { :no_break_space })
}

fn Stretch.lose_line_end(edit self, rules: Rules, open: [Element], place: Size) {
  if not @follows_word or @line_end is some((_, :line_break)) { return }
  if rules.allows(open, :br) {
    @line_end = (place, :line_break)
  } else if @line_end is none and rules.holds_text(open.last()) {
    @line_end = (place, :space)
  }
}

// Goes past an item that stays.
fn Stretch.pass(edit self, item: Item, edit found: Map<Size, StandIn>) {
  role = item.role()
  if role is :unseen { return }
  if role is :letter(after) and @last_letter is some(before) and @gap is some((place, stand_in)) {
    if stand_in is :space or (before != no_break_space and after != no_break_space) {
      found[place] = stand_in
    }
  }

  if item.ends_line() {
    self = Stretch {}
  } else if item.is_space() {
    @has_space = true
  } else if item != :char(no_break_space) {
    if @line_end is some((place, stand_in)) and (stand_in is :line_break or not @has_space) {
      found[place] = stand_in
    }

    self = Stretch { follows_word: true }
  }

  @last_letter = if role is :letter(char) { char } else { none }
  @gap = none
}
