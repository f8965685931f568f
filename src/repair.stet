// Makes any list of items sound, without changing its words or the numbers of its list items.
import ./builder { Builder }
import ./fixes { Fix }
import ./items { Item, Tag, ends_in_word, is_sound, retagged, words }
import ./outline { Outline }
import ./numbering
import ./pairing
import ./planner { Exceptions, Planner }
import ./rules { Rules }
import ./targets

// Each fix has the position in the source that it's about. `caret` is a position in `items`.
// `kept_tags` are the planner's.
pub data Repaired {
  items: List<Item>,
  fixes: List<(Size, Fix)>,
  kept_tags: Map<Size, Frozen<Tag>>,
  caret: Size,
}

// `origins` has the position in the source of each list and item that came from there. `too_soon`
// has the start tags that were opened too soon.
type Attempt { repaired: Repaired, origins: Map<Size, Size>, too_soon: Set<Size> }

// `caret` is a position in the source to keep track of. `is_edit` says that the source is an edit
// to a sound document, so content between a list's items is a new item.
pub fn repair(
  rules: Rules,
  source: [Item],
  caret: Size = 0,
  exceptions: Exceptions = Exceptions {},
  is_edit: Bool = false,
) -> Repaired {
  claim is_sound(rules, result.items)
  claim words(result.items) == words(source)

  outline = if is_edit { Outline {} } else { Outline.of(source) }
  partners = pairing.partners(source, outline.last_items(), keeps_tables: rules.mentions(:table))
  var attempt = rebuild(rules, source, partners, outline, caret, exceptions)
  var wanted = copy exceptions
  if not attempt.too_soon.is_empty() {
    // The first try left empty elements behind, as for the b in <p><b><h2>, so open those later.
    wanted.late = attempt.too_soon.difference(exceptions.pinned)
    attempt = rebuild(rules, source, partners, outline, caret, wanted)
  }

  // Keeping one link target can leave another empty.
  loop {
    found = targets.emptied(source, attempt.repaired.fixes)
    emptied = Set.of(found.filter(at => not (is_edit and source[at].is_block())))
    if wanted.pinned.has_all(emptied) { break }
    wanted.pinned.add_all(emptied)
    wanted.late = wanted.late.difference(emptied)
    attempt = rebuild(rules, source, partners, outline, caret, wanted)
  }

  var repaired = take attempt.repaired
  if repaired.fixes.is_empty() { return repaired }

  for at, item in source {
    if item is not :open(_) | :void(_) or repaired.kept_tags.has(at) { continue }
    for target in targets.of(item) { repaired.fixes.push((at, :removed_target(target))) }
  }

  tags = numbering.restore(source, repaired.items, attempt.origins, caret)
  for at, tag in tags {
    if attempt.origins.get(at) is some(origin) {
      repaired.fixes.push((origin, :renumbered(tag.element)))
    }
  }

  repaired.items = retagged(repaired.items, tags)
  repaired
}

fn rebuild(
  rules: Rules,
  source: [Item],
  partners: [Size?],
  outline: Outline,
  caret: Size,
  exceptions: Exceptions,
) -> Attempt {
  claim is_sound(rules, result.repaired.items) and words(result.repaired.items) == words(source)

  var plan = Planner.new(rules, source, partners, outline, exceptions), output = Builder.new(rules)
  var new_caret = 0, origins = Map<Size, Size>()
  for at, item in source {
    invariant words(output.built) == words(source[..at])
    invariant output.is_in_word == ends_in_word(source[..at])

    plan.plan(at)
    for (move, origin) in plan.origins { origins[output.built.size + move] = origin }

    role = item.role()
    output.offer_all(plan.moves, may_end_word: role is :gap)
    match role {
      :letter(char) => output.add_letter(char)
      :gap => output.end_word()
      :unseen => {}
    }

    if at < caret { new_caret = output.built.size }
  }

  plan.finish()
  output.offer_all(plan.moves, may_end_word: true)
  repaired = Repaired {
    items: output.finish(),
    fixes: plan.fixes,
    kept_tags: plan.kept_tags,
    caret: new_caret,
  }

  Attempt { repaired, origins, too_soon: plan.opened_too_soon }
}
