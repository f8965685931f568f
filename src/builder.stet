// Builds a sound list of items with the same words as its source, whatever tags it's offered.
//
// Choosing good tags is the planner's job. None of its choices can break the nesting or a word,
// since an offer that would do so is refused here.
import ./element { Element }
import ./items { Item, Tag, ends_in_word, fits, is_nested, is_sound, left_open, step_over, words }
import ./rules { Rules }

pub type Builder {
  pub readonly rules: Rules,
  pub readonly built: List<Item> = [],
  open: List<Element> = [],
  pub readonly is_in_word: Bool = false,
}
  claim is_nested(@rules, @built) and @open == left_open(@built)
  claim @is_in_word == ends_in_word(@built)
  // A word that has been started can always be finished, or followed by a space.
  claim if @is_in_word { @rules.holds_text(@open.last()) }

pub fn Builder.new(rules: Rules) -> Builder {
  claim identical(result.rules, rules) and result.built.is_empty()

  Builder { rules }
}

// Adds a tag, a comment or a space, or returns false if it can't go here. One that would end a word
// needs `may_end_word`.
pub fn Builder.offer(edit self, item: Item, may_end_word: Bool) -> Bool {
  claim identical(@rules, old @rules) and words(@built) == words(old @built)
  claim if not may_end_word or not old @is_in_word { @is_in_word == old @is_in_word }

  if not fits(@rules, @open, item) { return false }
  match item.role() {
    :letter(_) => return false
    :gap => if @is_in_word and not may_end_word { return false }
    :unseen => if @is_in_word and not @rules.holds_text(@parent_after(item)) { return false }
  }

  @add(item)
  true
}

// Offers each of the moves in turn, and goes on past any that's refused.
pub fn Builder.offer_all(edit self, moves: [Item], may_end_word: Bool) {
  claim identical(@rules, old @rules) and words(@built) == words(old @built)
  claim if not may_end_word { @is_in_word == old @is_in_word }

  for move in moves { _ = @offer(move, may_end_word) }
}

// Adds a letter. If no text may go here, it starts a new paragraph at the top.
pub fn Builder.add_letter(edit self, char: Char) {
  proved require Item.char(char).role() is :letter(_)
  claim identical(@rules, old @rules) and @is_in_word
  claim words(@built) == words(old @built) + if old @is_in_word { [char] } else { [' ', char] }

  if not @rules.holds_text(@open.last()) {
    @close_all()
    if @rules.paragraph is some(element) { @add(:open(Frozen.of(Tag { element }))) }
  }

  @add(:char(char))
}

// Adds a space, unless something already ends the last word.
pub fn Builder.end_word(edit self) {
  claim identical(@rules, old @rules) and words(@built) == words(old @built)
  claim not @is_in_word

  if @is_in_word { @add(:char(' ')) }
}

pub fn Builder.finish(take self) -> List<Item> {
  claim is_sound(old @rules, result) and words(result) == words(old @built)

  if not @open.is_empty() {
    @end_word()
    @close_all()
  }

  take @built
}

fn Builder.close_all(edit self) {
  proved require not @is_in_word
  claim identical(@rules, old @rules) and words(@built) == words(old @built)
  claim @open.is_empty() and not @is_in_word

  while @open.last() is some(element) { @add(:close(element)) }
}

fn Builder.parent_after(self, item: Item) -> Element? {
  match item {
    :open(tag) => tag.element
    :close(_) => @open.get(@open.size - 2)
    else => @open.last()
  }
}

fn Builder.add(edit self, item: Item) {
  proved require items.may_follow(@rules, @open, item)
  proved require if @is_in_word and item.role() is :unseen {
    @rules.holds_text(@parent_after(item))
  }

  claim identical(@rules, old @rules) and @built == old @built + [item]

  @built.push(item)
  step_over(edit @open, item)
  match item.role() {
    :letter(_) => @is_in_word = true
    :gap => @is_in_word = false
    :unseen => {}
  }
}
