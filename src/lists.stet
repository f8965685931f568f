// Works out which list each item belongs to, even in broken markup.
import ./element { Element }
import ./items { Item }

// Lists and items are known by the positions of their start tags.
pub data Lists {
  members: Map<Size, List<Size>> = Map(),  // the items of each list
  owners: Map<Size, Size> = Map(),         // the list of each item
  // For each item, the next one in its list, or else the list's end tag if it has one.
  limits: Map<Size, Size> = Map(),
}

// As in a browser, an item belongs to the innermost list around it, whatever stands between them.
pub fn find(source: [Item], partners: [Size?]) -> Lists {
  var found = Lists {}, open = List<Size>()
  for at, item in source {
    if item is :close(element) and element.is_block() and partners[at] is some(start) {
      open.truncate(open.partition_point(list => list < start))
    }

    :open(tag) = item else continue
    if is_list(tag.element) {
      open.push(at)
      found.members[at] = []
    } else if tag.element is :li and open.last() is some(list) {
      if found.members[list].last() is some(previous) { found.limits[previous] = at }
      if partners[list] is some(end) { found.limits[at] = end }
      found.members[list].push(at)
      found.owners[at] = list
    }
  }

  found
}

// Returns the last item of this list that starts before `at`.
pub fn Lists.item_before(self, list: Size, at: Size) -> Size? {
  members = try @members.get(list)
  members.get(members.partition_point(item => item < at) - 1)
}

fn is_list(element: Element) -> Bool { element is :ol | :ul | :menu }
