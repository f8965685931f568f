// A site's rules, and the file that they're written in. site.rules explains the format.
import ./attribute_rules { AttributeRules }
import ./element { Element, plain_blocks }

// What one element, or the top of the fragment, may hold directly.
pub data Contents { has_text: Bool = false, elements: List<Element> = [] }

// `inner` may not be inside `outer` at any depth.
pub data Ban { outer: Element, inner: Element }

// `paragraph` is the element that loose text is put in, or none if text may stand at the top.
pub type Rules {
  pub readonly top: Contents,
  pub readonly inside: Map<Element, Contents>,
  pub readonly bans: List<Ban>,
  pub readonly paragraph: Element?,
  pub readonly attributes: Frozen<AttributeRules>,
}
  // There's always somewhere to put a word, so a repair never has to leave one out.
  claim match @paragraph {
    none => @holds_text(none)
    some(block) => block.kind() is :block and @holds(none, block) and @holds_text(block)
  }

// A parent of none is the top of the fragment.
pub fn Rules.holds_text(self, parent: Element?) -> Bool {
  element = parent else return @top.has_text
  @inside.get(element) is some(contents) and contents.has_text
}

pub fn Rules.holds(self, parent: Element?, child: Element) -> Bool {
  element = parent else return @top.elements.has(child)
  @inside.get(element) is some(contents) and contents.elements.has(child)
}

// Returns whether `child` may go inside the `open` elements, which are listed outermost first.
pub fn Rules.allows(self, open: [Element], child: Element) -> Bool {
  @holds(open.last(), child) and not @bans.any(ban => ban.inner == child and open.has(ban.outer))
}

// Returns the elements that may go inside the `open` ones, in the order that the file gives them.
pub fn Rules.allowed(self, open: [Element]) -> List<Element> {
  listed = if open.last() is some(parent) {
    @inside.get(parent)?.elements else []
  } else {
    @top.elements
  }

  listed.filter(child => @allows(open, child))
}

pub fn Rules.mentions(self, element: Element) -> Bool {
  @holds(none, element) or @inside.any((_, contents) => contents.elements.has(element))
}

// `line` is none for a mistake in the file as a whole.
pub data Mistake { line: Int?, message: Text }

const built_in_file: [u8] = embed "site.rules"

pub fn built_in() -> Rules {
  parse(built_in_file.utf8_lossy()) catch e { panic("the built-in rules: {e.message}") }
}

type Draft {
  groups: Map<Text, List<Text>> = Map(),
  top: Contents? = none,
  inside: Map<Element, Contents> = Map(),
  bans: List<Ban> = [],
  attributes: AttributeRules = AttributeRules.new(),
}

pub fn parse(text: Str) -> Rules {
  var draft = Draft {}
  for index, line in text.lines() {
    draft.add_line(line.cut('#').0) catch e { fail Mistake { ..e, line: index + 1 } }
  }

  top = draft.top else fail mistake("there's no line for top")
  check_defined(top, draft.inside)
  for _, contents in draft.inside { check_defined(contents, draft.inside) }

  paragraph = if top.has_text { none } else { some(find_paragraph(top, draft.inside)) }
  Rules {
    top,
    inside: draft.inside,
    bans: draft.bans,
    paragraph,
    attributes: Frozen.of(draft.attributes),
  }
}

pub fn mistake(message: Str) -> Mistake { Mistake { line: none, message } }

fn Draft.add_line(edit self, line: Str) {
  if line.is_blank() { return }
  if line.trim().starts_with("@") { return @add_attribute_line(line) }
  if line.cut('=') is (written, some(members)) {
    name = written.trim().lower_ascii()
    if not name.starts_with("$") { fail mistake("a group's name starts with $") }
    if @groups.has(name) { fail mistake("{name} is defined twice") }
    @groups[name] = @expand(members)
    return
  }

  (left, some(right)) = line.cut(':') else fail mistake("expected a line such as ul: li")
  if left.trim().equals_no_case_ascii("schemes") { return @attributes.set_schemes(@expand(right)) }

  parents = @expand(left)
  if parents.is_empty() { fail mistake("expected an element before the colon") }
  for name in parents {
    parent = if name == "top" { none } else { some(element_named(name)) }
    @add_rule(parent, @expand(right))
  }
}

fn Draft.add_attribute_line(edit self, line: Str) {
  (left, some(right)) = line.cut(':') else fail mistake("expected a line such as @a: href")
  for word in left.words() {
    if not word.starts_with("@") or word == "@" {
      fail mistake("expected @ and an element, in place of {word}")
    }

    for target in @expand(word[1..]) { @attributes.add_line(target, @expand(right)) }
  }
}

// Splits a list into its words, and replaces each group by its members. Only a class keeps its
// case.
fn Draft.expand(self, list: Str) -> List<Text> {
  var words = List<Text>()
  for written in list.words() {
    word = if written.starts_with(".") { copy written } else { written.lower_ascii() }
    if not word.starts_with("$") {
      words.push_unique(word)
      continue
    }

    members = @groups.get(word) else fail mistake("no earlier line defines {word}")
    for member in members { words.push_unique(member) }
  }

  words
}

fn Draft.add_rule(edit self, parent: Element?, words: [Text]) {
  var contents = Contents {}
  for word in words {
    if word == "text" {
      contents.has_text = true
    } else if word.strip_prefix("!") is some(banned) {
      outer = parent else fail mistake("to ban {banned} everywhere, leave it out of every line")
      @bans.push(Ban { outer, inner: element_named(banned) })
    } else {
      contents.elements.push(element_named(word))
    }
  }

  check_contents(parent, contents)
  if parent is some(element) {
    if @inside.has(element) { fail mistake("{element.name} has two lines") }
    @inside[element] = contents
  } else {
    if @top is not none { fail mistake("top has two lines") }
    @top = contents
  }
}

pub fn element_named(name: Str) -> Element {
  Element.from_name(name) else fail mistake("{name} isn't an element that a fragment can have")
}

// Refuses rules that HTML doesn't permit, and those that could force a word to be cut in half.
fn check_contents(parent: Element?, contents: Contents) {
  if not contents.has_text
      and contents.elements.first_where(e => not e.separates_words()) is some(e) {
    fail mistake("whatever holds {e.name} has to hold text too")
  }

  element = parent else return
  if element.is_void() and contents != Contents {} {
    fail mistake("{element.name} can't hold anything")
  }

  if element.kind() is :phrase and not contents.has_text {
    fail mistake("{element.name} has to hold text")
  }

  if element is :textarea and not contents.elements.is_empty() {
    fail mistake("textarea can only hold text")
  }

  is_line_of_text = not element.is_block() or element is :p | :pre
  if is_line_of_text and contents.elements.first_where(e => e.is_block()) is some(block) {
    fail mistake("{element.name} can't hold {block.name}, which is a block")
  }
}

fn check_defined(contents: Contents, inside: Map<Element, Contents>) {
  for element in contents.elements {
    if not element.is_void() and not inside.has(element) {
      fail mistake("no line says what {element.name} may hold")
    }
  }
}

// Prefers a plain block, and otherwise takes the first block at the top that holds text.
fn find_paragraph(top: Contents, inside: Map<Element, Contents>) -> Element {
  candidates = top.elements.filter(e => {
    e.kind() is :block and inside.get(e) is some(contents) and contents.has_text
  })

  if plain_blocks.first_where(block => candidates.has(block)) is some(plain) { return plain }
  candidates.first() else fail mistake("top has to hold text, or an element such as p that does")
}
