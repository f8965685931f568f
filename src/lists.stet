// Works out which list each item belongs to, even in broken markup.
import ./element { Element }
import ./items { Item }

// Lists and items are known by the positions of their start tags.
pub data Lists { members: Map<Size, List<Size>> = Map(), owners: Map<Size, Size> = Map() }

// As in a browser, an item belongs to the innermost list around it, whatever stands between them.
pub fn find(source: [Item], partners: [Size?]) -> Lists {
  var found = Lists {}, open = List<Size>()
  for at, item in source {
    if item is :close(element) and element.is_block() and partners[at] is some(start) {
      open.truncate(open.partition_point(list => list < start))
    }

    :open(tag) = item else continue
    if is_list(tag.element) {
      open.push(at)
      found.members[at] = []
    } else if tag.element is :li and open.last() is some(list) {
      found.members[list].push(at)
      found.owners[at] = list
    }
  }

  found
}

fn is_list(element: Element) -> Bool { element is :ol | :ul | :menu }
