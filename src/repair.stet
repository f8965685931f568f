// Makes any list of items sound, without changing its words.
import ./builder { Builder }
import ./fixes { Fix }
import ./items { Item, ends_in_word, is_sound, words }
import ./pairing
import ./planner { Exceptions, Planner }
import ./rules { Rules }

// Each fix has the position in the source that it's about. `caret` is a position in `items`.
pub data Repaired { items: List<Item>, fixes: List<(Size, Fix)>, caret: Size }

// `caret` is a position in the source to keep track of. The elements whose start tags are at the
// `unwanted` positions are left out, though not their contents.
pub fn repair(
  rules: Rules,
  source: [Item],
  caret: Size = 0,
  unwanted: Set<Size> = Set(),
) -> Repaired {
  claim is_sound(rules, result.items)
  claim words(result.items) == words(source)

  partners = pairing.partners(source)
  (first_try, late) = rebuild(rules, source, partners, caret, Exceptions { unwanted })
  if late.is_empty() { return first_try }

  // The first try left empty elements behind, as for the b in <p><b><h2>, so open those later.
  rebuild(rules, source, partners, caret, Exceptions { unwanted, late }).0
}

// Also returns the start tags that were opened too soon.
fn rebuild(
  rules: Rules,
  source: [Item],
  partners: [Size?],
  caret: Size,
  exceptions: Exceptions,
) -> (Repaired, Set<Size>) {
  claim is_sound(rules, result.0.items) and words(result.0.items) == words(source)

  var plan = Planner.new(rules, source, partners, exceptions), output = Builder.new(rules)
  var new_caret = 0
  for at, item in source {
    invariant words(output.built) == words(source[..at])
    invariant output.is_in_word == ends_in_word(source[..at])

    plan.plan(at)
    role = item.role()
    output.offer_all(plan.moves, may_end_word: role is :gap)
    match role {
      :letter(char) => output.add_letter(char)
      :gap => output.end_word()
      :unseen => {}
    }

    if at < caret { new_caret = output.built.size }
  }

  plan.finish()
  output.offer_all(plan.moves, may_end_word: true)
  (Repaired { items: output.finish(), fixes: plan.fixes, caret: new_caret }, plan.opened_too_soon)
}
