// Copying and pasting. A selection that cuts across elements is balanced when it's copied, and the
// elements around the caret are closed and reopened when it's pasted.
part proofs/clipboard

import ./document { Change, Document, Edited, proposed_by }
import ./element { Element }
import ./items {
  Item, Tag, are_tags, end_tags, ends_in_word, first_seen, ids_in, last_seen, seen, start_tags,
  starts_in_word, words,
}
import ./numbering
import ./paste_repair
import ./seams
import ./targets { keeps_ids }

// `items` are what was selected. `starts` and `ends` are the elements that its two ends cut,
// outermost first. `context` is the list, table or figure that they were parts of, if any.
pub data Clip {
  items: List<Item>,
  starts: List<Tag> = [],
  ends: List<Element> = [],
  context: List<Element> = [],
}

fn Clip.balanced(self) -> List<Item> {
  @starts.map(tag => items.start(tag)) + @items + end_tags(@ends)
}

pub fn copy_range(document: Document, from: Size, to: Size) -> Clip {
  claim result.items == document.items[from..to]

  shared = document.path(to).count(start => start < from)
  around = document.open_at(from)[..shared]
  context_start = around.find_last_where(element => {
    document.rules.holds_text(element) and element is not :figure
  }) else -1

  Clip {
    items: document.items[from..to],
    starts: document.path(from)[shared..].map(start => document.tag(start)),
    ends: document.open_at(to)[shared..],
    context: around[context_start + 1..],
  }
}

// Leaves the caret after what's pasted.
pub fn paste(document: Document, caret: Size, clip: Clip) -> Edited {
  // The words are those of the selection put in at the caret. All that can differ is that a word
  // ends at either seam.
  claim any ends_left: Bool, ends_right: Bool {
    words(result.document.items) == words(
      spliced(document.items[..caret], clip.items, document.items[caret..], ends_left, ends_right)
    )
  }

  // A link that led somewhere in the document still does.
  claim keeps_ids(document.items, result.document.items)

  open = document.open_at(caret)
  var before = copy document.items[..caret], after = copy document.items[caret..]
  depth = split_depth(open, clip)
  (left_halves, right_halves) = split(edit before, edit after, open.size - depth)
  paste_start = before.size
  context = if needs_context(document, open, clip) { clip.context } else { [] }
  used = ids_in(before + after)

  opening = start_tags(context) + without_ids(clip.starts.map(tag => items.start(tag)), used)
  join_starts(edit before, opening, clip.starts.size, left_halves)

  proof items.word_ends(before)
  proof items.word_ends(document.items[..caret])

  // A half that would have been empty is left out, but its tag may have kept two words apart.
  was_apart = last_seen(document.items[..caret]) is not :letter(_)
  if was_apart and last_seen(before) is :letter(_) and first_seen(clip.items) is not :gap {
    before.push(:char(' '))
  }

  spec left = before
  prove words(left) == words(document.items[..caret])
  prove ends_in_word(document.items[..caret])
    or not ends_in_word(left)
    or seen(clip.items).first() == :gap
  before.append(without_ids(clip.items, used))
  prove seen(before) == seen(left + clip.items)
  closing = end_tags(context + clip.ends)
  joined_ends = join_ends(edit before, closing, edit after, clip.ends.size, right_halves)
  if first_seen(document.items[caret..]) is not :letter(_)
      and first_seen(after) is :letter(_)
      and last_seen(before) is not :gap {
    proof items.words_of_parts([Item.char(' ')], after)
    after.insert(0, :char(' '))
  }

  spec unjoined = closing[..closing.size - joined_ends]
  prove words(after) == words(document.items[caret..])
  proof finish_paste(
    document.items[..caret],
    left,
    clip.items,
    unjoined,
    before,
    after,
    document.items[caret..],
  )

  // These elements are still in two halves, and `after` starts with the second of each.
  halved = document.path(caret)[depth..].first_items(min(left_halves, right_halves))
  proposed =
    with_lists_counted_on(before + after, halved[min(joined_ends, halved.size)..], before.size)
  change = Change { from: 0, to: document.items.size, items: proposed, caret: before.size }
  prove proposed_by(document, change) == change.items
  paste_repair.changed_keeping_ids(document, change, paste_start)
}

spec fn spliced(
  before: [Item],
  inner: [Item],
  after: [Item],
  ends_left: Bool,
  ends_right: Bool,
) -> [Item] {
  before + gap_if(ends_left) + inner + gap_if(ends_right) + after
}

spec fn gap_if(is_wanted: Bool) -> [Item] {
  if is_wanted { [Item.char(' ')] } else { [] }
}

// Adds the `opening` tags to `before`. Each of the elements that the selection `cut` is joined to
// the half that it meets, but a block is never joined to a neighbor that the caret wasn't in.
fn join_starts(edit before: List<Item>, take opening: List<Item>, cut: Size, halves: Size) {
  proved require are_tags(opening)
  claim words(before) == words(old before)

  for joined in 0..cut {
    invariant are_tags(opening) and words(before) == words(old before)

    is_neighbor = joined >= halves and opening[0].is_block()
    if is_neighbor or not seams.join(edit before, edit opening) { break }
  }

  proof items.tags_add_no_words(before, opening)
  before.append(opening)
}

// The same for the `closing` tags and what comes `after` them. Returns how many it joined.
fn join_ends(
  edit before: List<Item>,
  closing: [Item],
  edit after: List<Item>,
  cut: Size,
  halves: Size,
) -> Size {
  proved require cut <= closing.size and are_tags(closing)
  claim result <= cut and words(after) == words(old after)
  claim seen(before) == seen(old before) + seen(closing[..closing.size - result])

  before.extend(closing)
  var joined = 0
  while joined < cut {
    // Each join takes off one of the closing tags, and never any of what was selected.
    invariant joined <= cut
      and before.map(item => item.role())
        == (old before + closing[..closing.size - joined]).map(item => item.role())

    is_neighbor = joined >= halves and before[before.size - 1].is_block()
    if is_neighbor or not seams.join(edit before, edit after, kept: :right) { break }
    joined += 1
  }

  proof items.seen_of_roles(before, old before, closing[..closing.size - joined])
  joined
}

// The first halves of some elements start at `firsts`, and their second halves in a row from
// `seam`.
fn with_lists_counted_on(take list: List<Item>, firsts: [Size], seam: Size) -> List<Item> {
  claim words(result) == words(old list)

  if not firsts.any(start => list[start].element() == :ol) { return list }
  var origins = Map.of(firsts, start => (start, start))
  for index, start in firsts { origins[seam + index] = start }

  items.retagged(list, numbering.count_on(list, origins))
}

// A clip that starts by finishing an element takes the place of the end of a like one at the caret.
// Returns how many of the `open` elements stay whole.
fn split_depth(open: [Element], clip: Clip) -> Size {
  first = clip.starts.first() else return open.size
  depth = open.find_last_where(element => element == first.element) else return open.size
  if open[depth..].any(element => element.is_table_part()) { open.size } else { depth }
}

// Closes this many elements at the end of `before`, and reopens them at the start of `after`.
// Returns how many halves each side got, since those that would be empty are left out. An element
// that's empty already keeps one half if it has attributes.
fn split(edit before: List<Item>, edit after: List<Item>, count: Size) -> (Size, Size) {
  claim words(before) == words(old before) and words(after) == words(old after)

  var left_halves = 0, right_halves = 0
  for _ in 0..count {
    start = seams.last_open(before)
    var tag = items.tag_at(before, start)
    is_only_half = after[0] is :close(_) and not tag.attributes.is_empty()
    if start == before.size - 1 and not is_only_half {
      _ = before.pop()
    } else {
      before.push(:close(tag.element))
      tag = tag.without_id()
      left_halves += 1
    }

    if after[0] is :close(_) {
      proof items.leading_tags_add_no_words([after[0]], after[1..])
      _ = after.remove(0)
    } else {
      proof items.leading_tags_add_no_words([items.start(tag)], after)
      after.insert(0, items.start(tag))
      right_halves += 1
    }
  }

  (left_halves, right_halves)
}

// Items from a numbered list are still one when they're pasted where there's no list.
fn needs_context(document: Document, open: [Element], clip: Clip) -> Bool {
  first = clip.balanced().first_where(item => item.is_block())?.element() else return false
  not document.rules.holds(none, first)
    and not open.any(parent => document.rules.holds(parent, first))
}

fn without_ids(pasted: [Item], used: Set<Text>) -> List<Item> {
  claim result.map(item => item.role()) == pasted.map(item => item.role())
  claim if are_tags(pasted) { are_tags(result) }

  pasted.map(item => {
    if item is :open(tag) | :void(tag) and tag.id() is some(id) and used.has(id.value) {
      return items.start(tag.without_id())
    }

    copy item
  })
}
