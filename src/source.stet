// HTML that has been read, and hasn't yet been repaired.
import ./fixes { Repair }
import ./items { Item }

// `lines` has the line that each item came from. `repairs` are those made so far. `has_end_tag`
// says whether one was written, for any of HTML's own elements.
pub type Source {
  pub readonly items: List<Item> = [],
  pub readonly lines: List<Int> = [],
  pub repairs: List<Repair> = [],
  pub has_end_tag: Bool = false,
}
  claim @lines.size == @items.size

pub fn Source.new() -> Source { Source {} }

// Returns a Source to rewrite this one into, with its repairs but none of its items.
pub fn Source.emptied(self) -> Source { Source { repairs: @repairs, has_end_tag: @has_end_tag } }

pub fn Source.add(edit self, take item: Item, line: Int) {
  @items.push(item)
  @lines.push(line)
}

// What goes `before` is on the first line, and what goes `after` is on the last.
pub fn Source.between(self, before: [Item], after: [Item]) -> Source {
  lines = List.filled(before.size, 1) + @lines + List.filled(after.size, @lines.last() else 1)
  Source { ..self, items: before + @items + after, lines }
}
