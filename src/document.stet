// A fragment that's being edited. Every edit makes a new Document, and every Document is sound,
// with attributes that are clean.
import ./cleaning { is_clean, is_cleaned_from }
import ./element { Element }
import ./fixes { Repair }
import ./items { Item, Tag, fits, is_sound, left_open, step_over, words }
import ./planner { Exceptions }
import ./repair
import ./rules { Rules }
import ./source { Source }
import ./spacing
import ./tables
import ./word_comments

// A position in a Document is an index into `items`. The caret at a position is before that item.
pub type Document { pub readonly rules: Rules, pub readonly items: List<Item> }
  claim is_sound(@rules, @items)
  claim is_clean(@rules, @items)

// A proposal to replace the items in `from..to`. `caret` is a position in the list that results.
pub data Change { from: Size, to: Size, items: List<Item>, caret: Size }

pub data Edited { document: Document, caret: Size }

// Why an edit can't be made, in words for the user.
pub data Refusal { message: Text }

// Repairs a fragment that has been read, and lists the repairs in the order of their lines.
pub fn open(rules: Rules, source: Source) -> (Document, List<Repair>) {
  claim identical(result.0.rules, rules) and words(result.0.items) == words(source.items)

  (list, repairs) = mended(rules, source, Set())
  (cleaned(rules, list), repairs)
}

// Like `open`, for a fragment that's going where the `used` ids are. What cleaning will remove is
// listed, but is still there, since an element may yet lose its tags and leave its id to another.
pub fn mended(rules: Rules, received: Source, used: Set<Text>) -> (List<Item>, List<Repair>) {
  claim is_sound(rules, result.0) and words(result.0) == words(received.items)

  source = tables.written_out(rules, word_comments.removed(received))
  repaired = repair.repair(rules, source.items)
  found = repaired.fixes.map(((at, fix)) => Repair { line: source.lines[at], fix })
  removals = cleaning.repairs(rules, repaired.kept_tags, source.lines, copy used)
  (spacing.tidy(repaired.items), (source.repairs + found + removals).sorted_by(each => each.line))
}

// Makes a change, and repairs whatever it would have broken. `pinned` has positions in the list
// that results, of elements that have to stay even if they're left empty.
pub fn Document.changed(self, change: Change, pinned: Set<Size> = Set()) -> Edited {
  claim identical(result.document.rules, @rules)
  claim words(result.document.items) == words(proposed_by(self, change))

  // A change that needs no repair is made just as it is, but for any attributes that need cleaning.
  claim if is_sound(@rules, proposed_by(self, change)) {
    is_cleaned_from(@rules, proposed_by(self, change), result.document.items)
      and result.caret == change.caret
  }

  proposed = @items_after(change)
  if not @admits(change) {
    return rebuilt(@rules, proposed, change.caret, Exceptions { pinned })
  }

  Edited { document: cleaned(@rules, proposed), caret: change.caret }
}

// Makes a change that's known to need no repair, so nothing else can be touched.
pub fn Document.changed_exactly(self, change: Change) -> Edited {
  claim result.document.items == proposed_by(self, change) and result.caret == change.caret

  proposed = @items_after(change)
  if not @admits(change) or cleaning.needs_cleaning(@rules, proposed) {
    panic("this change needs no repair")
  }

  Edited { document: Document { rules: @rules, items: proposed }, caret: change.caret }
}

fn Document.items_after(self, change: Change) -> List<Item> {
  var list = copy @items[..change.from]
  list.extend(change.items)
  list.extend(@items[change.to..])
  list
}

pub spec fn proposed_by(document: Document, change: Change) -> [Item] {
  list = document.items
  list[..min(change.from, list.size)] + change.items + list[min(change.to, list.size)..]
}

// Removes the elements that start at these positions, but not their contents.
pub fn Document.without_tags(self, starts: Set<Size>, caret: Size) -> Edited {
  claim identical(result.document.rules, @rules) and words(result.document.items) == words(@items)

  rebuilt(@rules, @items, caret, Exceptions { unwanted: starts })
}

fn rebuilt(rules: Rules, list: [Item], caret: Size, exceptions: Exceptions) -> Edited {
  claim identical(result.document.rules, rules) and words(result.document.items) == words(list)

  repaired = repair.repair_edit(rules, list, caret, exceptions)
  Edited { document: cleaned(rules, repaired.items), caret: repaired.caret }
}

fn cleaned(rules: Rules, take list: List<Item>) -> Document {
  proved require is_sound(rules, list)
  claim identical(result.rules, rules) and words(result.items) == words(old list)
  claim is_cleaned_from(rules, old list, result.items)

  Document { rules, items: cleaning.cleaned(rules, list) }
}

// Returns whether the change can be made just as it is, with no repair.
pub fn Document.admits(self, change: Change) -> Bool {
  require change.from <= change.to <= @items.size
  claim result == is_sound(@rules, proposed_by(self, change))

  proof items.sound_replacement(@rules, @items, change.from, change.to, change.items)
  var stack = @open_at(change.from)
  for at, item in change.items {
    invariant items.may_all_follow(@rules, left_open(@items[..change.from]), change.items[..at])
    invariant stack == items.open_after(left_open(@items[..change.from]), change.items[..at])

    proof items.start_follows(@rules, left_open(@items[..change.from]), change.items, at + 1)
    if not fits(@rules, stack, item) { return false }
    step_over(edit stack, item)
  }

  stack == @open_at(change.to)
}

// Returns the elements around a position, outermost first.
pub fn Document.open_at(self, position: Size) -> List<Element> {
  claim result == left_open(@items[..position])

  var stack = List<Element>()
  for at in 0..position { step_over(edit stack, @items[at]) }

  stack
}

// Like `open_at`, but returns the positions of their start tags.
pub fn Document.path(self, position: Size) -> List<Size> {
  claim are_starts_of(@items[..position], result, left_open(@items[..position]))

  var starts = List<Size>()
  for at, item in @items[..position] {
    if item is :open(_) { starts.push(at) }
    if item is :close(_) { _ = starts.pop() }
  }

  starts
}

pub spec fn are_starts_of(list: [Item], starts: [Size], elements: [Element]) -> Bool {
  starts.size == elements.size and every depth, start in starts {
    list.get(start) is some(:open(tag)) and tag.element == elements[depth]
  }
}

pub fn Document.tag(self, start: Size) -> Tag { items.tag_at(@items, start) }

// Returns the position just after the element that starts at `start`.
pub fn Document.end_of(self, start: Size) -> Size {
  claim start < result <= @items.size
  claim if @items[start] is :void(_) { result == start + 1 }

  // It's the first place where the element is no longer open, so its own end tag is just before.
  claim if @items[start] is :open(tag) {
    start + 2 <= result
      and @items[result - 1] == :close(tag.element)
      and left_open(@items[..result]) == left_open(@items[..start])
      and every at in start + 1..result {
        left_open(@items[..start + 1]).is_prefix_of(left_open(@items[..at]))
      }
  }

  var depth = 0
  for at in start..@items.size {
    invariant if at > start and @items[start] is :open(_) {
      depth > 0 and depth == left_open(@items[..at]).size - left_open(@items[..start]).size
    }

    proof items.step_at(@rules, @items, at)
    if @items[at] is :open(_) { depth += 1 }
    if @items[at] is :close(_) { depth -= 1 }
    if depth == 0 { return at + 1 }
  }

  panic("every start tag in a Document has an end tag")
}
