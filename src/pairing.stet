// Works out which end tag belongs to which start tag, even in broken markup.
import ./element { Element }
import ./items { Item }

// Returns, for each tag, the position of the other tag in its pair, if it has one.
//
// A block's end tag also ends any blocks left open inside it, which stay unpaired. A phrase, such
// as em, pairs with the next end tag of its name, even across other elements.
//
// `last_items` has the last item of some lists. An end tag that would end one of those before that
// item stays unpaired.
pub fn partners(list: [Item], last_items: Map<Size, Size> = Map()) -> List<Size?> {
  var found: List<Size?> = List.filled(list.size, none)
  var unended = Map<Element, List<Size>>(), blocks = List<(Size, Element)>()
  var unfinished = List<(Size, Size)>()
  for at, item in list {
    if item is :open(tag) {
      unended.get_or_insert(family(tag.element), []).push(at)
      if tag.element.is_block() { blocks.push((at, family(tag.element))) }
      if last_items.get(at) is some(last) { unfinished.push((at, last)) }
    }

    :close(element) = item else continue
    edit starts = unended.get_or_insert(family(element), [])
    start = starts.last() else continue
    while unfinished.last() is some((_, last)) and last < at { _ = unfinished.pop() }
    if element.is_block() and unfinished.last() is some((inner, _)) and inner >= start { continue }

    _ = starts.pop()
    found[start] = at
    found[at] = start
    while element.is_block() and blocks.pop() is some((inner, name)) and inner != start {
      _ = unended.get_or_insert(name, []).pop()
    }
  }

  found
}

// As in a browser, any heading's end tag ends any heading.
pub fn family(element: Element) -> Element {
  if element.heading_level() is none { element } else { :h1 }
}
