// Works out which end tag belongs to which start tag, even in broken markup.
import ./element { Element }
import ./items { Item }

// Returns, for each tag, the position of the other tag in its pair, if it has one.
//
// A block's end tag also ends any blocks left open inside it, which stay unpaired. A phrase, such
// as em, pairs with the next end tag of its name, even across other elements.
pub fn partners(list: [Item]) -> List<Size?> {
  var found: List<Size?> = List.filled(list.size, none)
  var unended = Map<Element, List<Size>>(), blocks = List<(Size, Element)>()
  for at, item in list {
    if item is :open(tag) {
      unended.get_or_insert(family(tag.element), []).push(at)
      if tag.element.is_block() { blocks.push((at, family(tag.element))) }
    }

    :close(element) = item else continue
    start = unended.get_or_insert(family(element), []).pop() else continue
    found[start] = at
    found[at] = start
    while element.is_block() and blocks.pop() is some((inner, name)) and inner != start {
      _ = unended.get_or_insert(name, []).pop()
    }
  }

  found
}

// As in a browser, any heading's end tag ends any heading.
fn family(element: Element) -> Element {
  if element.heading_level() is none { element } else { :h1 }
}
