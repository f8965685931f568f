// Keeps a repair from tearing a table apart, or adding a cell to it.
part of planner

// A table or a part of one is open at this depth or deeper, and there's more of it to come.
fn Planner.table_goes_on(self, depth: Size) -> Bool {
  open_table.goes_on(@draft.open[depth..], index => @is_paired(depth + index), @source.items[@at..])
}

// A table isn't torn apart for an element that's in one of its cells. The element gives way.
fn Planner.keeps_in(self, depth: Size, content: Element?) -> Bool {
  element = content else return false
  @draft.open[depth].is_cell() and (@is_paired(depth) or not element.is_table_part())
}

// The element that starts here stands between a table's cells, and reaches into the next.
fn Planner.is_around_cell(self) -> Bool {
  @draft.open.last()?.is_tabular() == true
    and @source.items[@at..@source.partners[@at] else @at].any(
      item => item is :open(tag) and tag.element.is_cell()
    )
}

// A pinned phrase that's around a cell waits for that, so as not to get one of its own.
fn Planner.open_pinned_phrases(edit self) {
  if @exceptions.pinned.is_empty() { return }
  for phrase in @waiting.filter(each => not each.was_open and @exceptions.pinned.has(each.origin)) {
    if not @waiting.any(each => each.origin == phrase.origin) { continue }
    @waiting.retain(each => each.origin != phrase.origin)
    if @make_room_for(phrase.tag.element) {
      @draft.push(phrase.tag, phrase.origin)
    } else {
      @note(phrase.origin, :removed(phrase.tag.element))
    }
  }
}
