// Leaves out what's marked hidden, for code that has to know what a reader sees side by side.
import ./items { Item }
import ./pairing

// Replaces each item of a hidden element by an empty comment, so that the rest keep their
// positions. One that has no end tag is taken to end at the next block's tag.
pub fn masked(list: [Item]) -> List<Item> {
  partners = pairing.partners(list)
  mask = Item.comment(Frozen.of(""))
  var shown = List<Item>(), hidden_until = 0, is_unended = false
  for at, item in list {
    if item.is_block() { is_unended = false }
    if item.starts_hidden() {
      hidden_until = max(hidden_until, (partners[at] else at) + 1)
      if item is :open(_) and partners[at] is none { is_unended = true }
    }

    shown.push(if at < hidden_until or is_unended { mask } else { item })
  }

  shown
}
