// Finds what has to take the place of blank elements, so that the text reads as it did.
part of blanks

type StandIn = line_break | space | no_break_space

fn StandIn.item(self) -> Item {
  match self {
    :line_break => :void(Frozen.of(Tag { element: :br }))
    :space => :char(' ')
    :no_break_space => :char(no_break_space)
  }
}

// Each is listed at the first item that's seen of those that it replaces. The text is read twice,
// since words have to stay apart whether or not what's hidden is shown. The page's needs come
// first, and then this adds what's missing, reading hidden elements like any others.
fn stand_ins(rules: Rules, list: [Item], is_gone: [Bool]) -> Map<Size, StandIn> {
  proved require marks_only_filler(list, is_gone)
  claim every at in 0..list.size {
    if parts_words(list, is_gone, at) { result.has(at) }
  }

  var found = on_the_page(rules, list, is_gone), gap = Gap {}
  for at, item in list {
    invariant if ends_in_word(spaced(list[..at])) { follows_word(gap) and gap.start is none }
    invariant every place in 0..at {
      if parts_words(list, is_gone, place) and not found.has(place) {
        follows_word(gap) and gap.start == place and is_word_next(list, is_gone, at)
      }
    }

    role = item.role()
    if role is :unseen { continue }
    if is_gone[at] {
      gap.widen(item, at)
    } else if gap.end(role) is some((place, stand_in)) and not found.has(place) {
      found[place] = stand_in
    }
  }

  found
}

// What has gone since the last item that stays and is seen, which may have been a letter.
type Gap { last_letter: Char? = none, start: Size? = none, has_space: Bool = false }

fn Gap.widen(edit self, gone: Item, place: Size) {
  @start = @start else place
  if gone.role() is :gap { @has_space = true }
}

// Goes on to an item that stays and is seen, and returns what has to stand for the gap. Between two
// letters that's a space, but for only no-break spaces it's one of those, if none is beside it.
fn Gap.end(edit self, role: Role) -> (Size, StandIn)? {
  letter = if role is :letter(char) { some(char) } else { none }
  ended = replace(edit self, Gap { last_letter: letter })
  (place, before, after) = (try ended.start, try ended.last_letter, try letter)
  if ended.has_space { return (place, :space) }
  if before == no_break_space or after == no_break_space { return none }
  (place, :no_break_space)
}

// What a reader has seen lately. Nothing in a hidden element counts once that has ended.
type Stretch {
  gap: Gap = Gap {},
  // These are about the last word or picture, if there's one on this line. `line_end` is where
  // blank elements have ended the line since, and what may stand there instead.
  follows_word: Bool = false,
  has_space: Bool = false,
  line_end: (Size, StandIn)? = none,
}

// This reads past hidden elements, and keeps lines apart as well as words.
fn on_the_page(rules: Rules, list: [Item], is_gone: [Bool]) -> Map<Size, StandIn> {
  var found = Map<Size, StandIn>(), open = List<Element>(), place: Size? = none

  // For each open element that's hidden, this has the stretch to go back to.
  var stretch = Stretch {}, outside = List<Stretch?>()
  for at, item in list {
    if item.starts_hidden() {
      outside.push(stretch)
      stretch = Stretch { gap: Gap { last_letter: stretch.gap.last_letter } }
    } else if item is :open(_) | :void(_) {
      outside.push(none)
    }

    if not is_gone[at] {
      place = none
      step_over(edit open, item)
      stretch.pass(item, edit found)
    } else if item.role() is not :unseen {
      place = place else at
      stretch.gap.widen(item, place else at)
      if item.ends_line() { stretch.lose_line_end(rules, open, place else at) }
    }

    if item is :close(_) | :void(_) and outside.pop() is some(some(before)) {
      stretch = before

      // A hidden block or line break is saved with white space after it.
      if is_gone[at] and item.ends_line() { stretch.gap.widen(item, place else at) }
    }
  }

  found
}

fn Stretch.lose_line_end(edit self, rules: Rules, open: [Element], place: Size) {
  if not @follows_word or @line_end is some((_, :line_break)) { return }
  if rules.allows(open, :br) {
    @line_end = (place, :line_break)
  } else if @line_end is none and rules.holds_text(open.last()) {
    @line_end = (place, :space)
  }
}

// Goes past an item that stays.
fn Stretch.pass(edit self, item: Item, edit found: Map<Size, StandIn>) {
  role = item.role()
  if role is :unseen { return }
  if @gap.end(role) is some((place, stand_in)) { found[place] = stand_in }
  if item.ends_line() {
    self = Stretch {}
  } else if item.is_space() {
    @has_space = true
  } else if item != :char(no_break_space) {
    if @line_end is some((place, stand_in)) and (stand_in is :line_break or not @has_space) {
      found[place] = stand_in
    }

    self = Stretch { gap: @gap, follows_word: true }
  }
}
