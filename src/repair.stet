// Makes any list of items sound, without changing its words or the numbers of its list items.
import ./builder { Builder }
import ./fixes { Fix }
import ./items { Item, Tag, ends_in_word, is_sound, retagged, words }
import ./markup { Markup }
import ./numbering
import ./planner { Exceptions, Planner }
import ./rules { Rules }
import ./targets

// Each fix has the position in the source that it's about. `caret` is a position in `items`.
// `kept_tags` are the draft's.
pub data Repaired {
  items: List<Item>,
  fixes: List<(Size, Fix)>,
  kept_tags: Map<Size, Frozen<Tag>>,
  caret: Size,
}

// `origins` has the position in the source of each list and item that came from there. `too_soon`
// has the start tags that were opened too soon.
type Attempt { repaired: Repaired, origins: Map<Size, Size>, too_soon: Set<Size> }

// Repairs HTML from a file or another program. No link target is removed for being empty. `caret`
// is a position in the source to keep track of.
pub fn repair(rules: Rules, source: [Item], caret: Size = 0) -> Repaired {
  claim is_sound(rules, result.items)
  claim words(result.items) == words(source)

  markup = Markup.as_a_browser_reads(rules, source)
  finished(source, settled(rules, markup, caret, Exceptions {}, _ => true), caret)
}

// Repairs an edit to a sound document. Its tags are meant as they stand, so content between a
// list's items is a new item. A paste may replace an empty block, and paste_repair.stet sees to its
// id.
pub fn repair_edit(rules: Rules, source: [Item], caret: Size, exceptions: Exceptions) -> Repaired {
  claim is_sound(rules, result.items)
  claim words(result.items) == words(source)

  markup = Markup.as_written(rules, source)
  finished(source, settled(rules, markup, caret, exceptions, tag => not tag.is_block()), caret)
}

// Rebuilds the source until that leaves no empty element behind, and removes no link target that it
// `may_pin`.
fn settled(
  rules: Rules,
  source: Markup,
  caret: Size,
  take exceptions: Exceptions,
  may_pin: fn(Item) -> Bool,
) -> Attempt {
  claim is_sound(rules, result.repaired.items)
  claim words(result.repaired.items) == words(source.items)

  var attempt = rebuild(rules, source, caret, exceptions)
  if not attempt.too_soon.is_empty() {
    // The first try left empty elements behind, as for the b in <p><b><h2>, so open those later.
    exceptions.late = attempt.too_soon.difference(exceptions.pinned)
    attempt = rebuild(rules, source, caret, exceptions)
  }

  // Keeping one link target can leave another empty.
  loop {
    emptied = targets.emptied(source.items, attempt.repaired.fixes)
    wanted = Set.of(emptied.filter(at => may_pin(source.items[at])))
    if exceptions.pinned.has_all(wanted) { return attempt }
    exceptions.pinned.add_all(wanted)
    exceptions.late = exceptions.late.difference(wanted)
    attempt = rebuild(rules, source, caret, exceptions)
  }
}

// Lists the link targets that went with their tags, and gives list items back their numbers.
fn finished(source: [Item], take attempt: Attempt, caret: Size) -> Repaired {
  claim words(result.items) == words(old attempt.repaired.items)
  claim every rules: Rules {
    is_sound(rules, result.items) == is_sound(rules, old attempt.repaired.items)
  }

  var repaired = take attempt.repaired
  if repaired.fixes.is_empty() { return repaired }

  for at, item in source {
    if item is not :open(_) | :void(_) or repaired.kept_tags.has(at) { continue }
    for target in targets.of(item) { repaired.fixes.push((at, :removed_target(target))) }
  }

  tags = numbering.restore(source, repaired.items, attempt.origins, caret)
  for at, tag in tags {
    if attempt.origins.get(at) is some(origin) {
      repaired.fixes.push((origin, :renumbered(tag.element)))
    }
  }

  repaired.items = retagged(repaired.items, tags)
  repaired
}

fn rebuild(rules: Rules, source: Markup, caret: Size, exceptions: Exceptions) -> Attempt {
  claim is_sound(rules, result.repaired.items)
  claim words(result.repaired.items) == words(source.items)

  var plan = Planner.new(rules, source, exceptions), output = Builder.new(rules)
  var new_caret = 0, origins = Map<Size, Size>()
  for at, item in source.items {
    invariant words(output.built) == words(source.items[..at])
    invariant output.is_in_word == ends_in_word(source.items[..at])

    plan.plan(at)
    for (move, origin) in plan.draft.origins { origins[output.built.size + move] = origin }

    role = item.role()
    output.offer_all(plan.draft.moves, may_end_word: role is :gap)
    match role {
      :letter(char) => output.add_letter(char)
      :gap => output.end_word()
      :unseen => {}
    }

    if at < caret { new_caret = output.built.size }
  }

  plan.finish()
  output.offer_all(plan.draft.moves, may_end_word: true)
  repaired = Repaired {
    items: output.finish(),
    fixes: plan.fixes,
    kept_tags: plan.draft.kept_tags,
    caret: new_caret,
  }

  Attempt { repaired, origins, too_soon: plan.opened_too_soon }
}
