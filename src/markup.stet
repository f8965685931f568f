// The items that a repair starts from, and how their tags belong together. Elements are known by
// the positions of their start tags.
import ./items { Item }
import ./outline { Outline }
import ./pairing
import ./rules { Rules }

pub type Markup {
  pub readonly items: [Item],
  pub readonly partners: List<Size?>,
  outline: Outline?,
}

// HTML from outside means what a browser makes of it, however its tags are written.
pub fn Markup.as_a_browser_reads(rules: Rules, list: [Item]) -> Markup {
  outline = Outline.of(list)
  partners = pairing.partners(list, outline.last_items(), keeps_tables: rules.mentions(:table))
  Markup { items: list, partners, outline }
}

// This goes by the tags alone, so no item belongs to a list, and none has a number to keep.
pub fn Markup.as_written(rules: Rules, list: [Item]) -> Markup {
  partners = pairing.partners(list, keeps_tables: rules.mentions(:table))
  Markup { items: list, partners, outline: none }
}

// The element has an end tag at the position `at`, or later.
pub fn Markup.has_end_from(self, start: Size, at: Size) -> Bool {
  @partners[start] is some(end) and end >= at
}

// Returns the outermost of the blocks that a browser ends at this tag.
pub fn Markup.outermost_ended(self, at: Size) -> Size? { (try @outline).outermost_ended.get(at) }

// Returns the tag at which a browser ends this block, which may not be its own.
pub fn Markup.end_in_browser(self, block: Size) -> Size? { (try @outline).ends.get(block) }

pub fn Markup.list_of(self, item: Size) -> Size? { (try @outline).owners.get(item) }

// Returns the last item of this list that starts before `at`.
pub fn Markup.item_before(self, list: Size, at: Size) -> Size? {
  members = try (try @outline).members.get(list)
  members.get(members.partition_point(item => item < at) - 1)
}

// For a list item, returns the position of the next one, or else of the list's end tag.
pub fn Markup.limit_of(self, item: Size) -> Size? {
  if @items[item].element() != :li { return none }
  @next_item(item) else @partners[try @list_of(item)]
}

// This is a numbered list, a list inside one, or an item of either.
pub fn Markup.is_counted(self, start: Size) -> Bool {
  @outline is some(outline) and outline.counted.has(start)
}

// This is a counted list or item that has ended by the position `at`. An item ends at the next one,
// even if a browser puts that inside it.
pub fn Markup.has_stopped_counting(self, start: Size, at: Size) -> Bool {
  if not @is_counted(start) { return false }
  (@end_in_browser(start) is some(end) and end <= at)
    or (@next_item(start) is some(next) and next <= at)
}

fn Markup.next_item(self, item: Size) -> Size? { (try @outline).next_items.get(item) }
