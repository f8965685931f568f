// Finds the elements that can be added around something, so that it may go where it is.
import ./element { Element, plain_blocks }
import ./rules { Rules }

// These can be added around anything without changing what it means.
const fillers: List<Element> = [:p, :li, :dd, :tr, :tbody, :td, :figcaption]

// These are only added around their own parts, as a list is around an item.
const containers: List<Element> = [:ul, :ol, :dl, :table, :colgroup, :figure, :details]

// Returns the fewest elements to open, outermost first, after which `content` may go inside the
// `open` ones. A content of none stands for text.
pub fn find(rules: Rules, open: [Element], content: Element?) -> List<Element>? {
  claim if content is none { (result is some([])) == rules.holds_text(open.last()) }

  var usual = copy fillers
  if rules.paragraph is some(paragraph) { usual.push_unique(paragraph) }
  usual.extend(containers_for(content))
  if search(rules, open, content, usual) is some(path) { return path }

  // Under unusual rules, any block is better than having nowhere to type.
  if content is not none { return none }
  others = Element.all.filter(element => element.kind() is :block and not plain_blocks.has(element))
  search(rules, open, none, plain_blocks + others)
}

fn search(
  rules: Rules,
  open: [Element],
  content: Element?,
  take unused: List<Element>,
) -> List<Element>? {
  claim if content is none { (result is some([])) == rules.holds_text(open.last()) }

  var paths: List<List<Element>> = [[]]
  while not paths.is_empty() {
    invariant if content is none and rules.holds_text(open.last()) { paths.first() is some([]) }

    path = paths.remove(0)
    parent = path.last() else open.last()
    is_held = if content is some(element) {
      rules.holds(parent, element)
    } else {
      rules.holds_text(parent)
    }

    if is_held and obeys_bans(rules, open, path, content) { return path }

    for wrapper in unused.filter(each => rules.holds(parent, each)) { paths.push(path + [wrapper]) }
    unused.retain(each => not rules.holds(parent, each))
  }

  none
}

fn obeys_bans(rules: Rules, open: [Element], path: [Element], content: Element?) -> Bool {
  var stack = copy open
  for wrapper in path {
    if not rules.allows(stack, wrapper) { return false }
    stack.push(wrapper)
  }

  element = content else return true
  rules.allows(stack, element)
}

pub fn containers_for(content: Element?) -> [Element] {
  if content is some(element) and is_part(element) { containers } else { [] }
}

fn is_part(element: Element) -> Bool {
  element.is_table_part() or element is :li | :dt | :dd | :figcaption | :summary
}
