// What the tests share: ways to show items, to make up markup and rules, and to open and edit.
import ./app { App, Edit }
import ./document { Change, Document, Edited }
import ./editor { Editor }
import ./items { Item }
import ./reader
import ./rules { Rules }
import ./writer

// Shows items with no escaping or layout, and with tags in square brackets.
pub fn spelled(list: [Item]) -> Text {
  var text = ""
  for item in list {
    match item {
      :char(char) => text.push_char(char)
      :open(tag) | :void(tag) => {
        attributes = tag.attributes.map(each => " {each.name}={each.value}").join("")
        text.add("[{tag.element.name}{attributes}]")
      }
      :close(element) => text.add("[/{element.name}]")
      :comment(comment) => text.add("[!{comment.value}]")
    }
  }

  text
}

// Returns the characters that aren't white space.
pub fn letters(list: [Item]) -> Text { spelled(list.filter(item => item.role() is :letter(_))) }

pub fn ids(list: [Item]) -> List<Text> {
  list.filter_map(item => if item is :open(tag) | :void(tag) { tag.id()?.value } else { none })
}

// Returns the HTML that would be saved, without its line breaks and indents.
pub fn one_line(list: [Item]) -> Text {
  writer.write(list).lines().map(line => line.trim()).join("")
}

// Each number picks a piece of markup, so that most are tags that may or may not belong together.
pub type Jumble = List<u8>

// For tests that do a lot with each number. test/large.py tries long fragments.
pub type FewChoices = List<u8> where it.size <= 100

// Generated numbers are mostly small, so this moves each by its position in their list. The step is
// a prime that's larger than any list of pieces, so a run of zeros still reaches them all.
pub fn spread(number: Int, position: Int) -> Int { number + position * 101 }

// Returns the pieces that the numbers choose.
pub fn chosen<T: Copy>(pieces: [T], choices: Jumble) -> List<T> {
  List.filled_by(choices.size, at => copy pieces[spread(choices[at], at) % pieces.size])
}

const tag_names: List<Text> =
  "p h2 h4 ul ol li blockquote table tr td figure figcaption pre div a em b code font".words()
    .map(name => copy name)

const other_pieces: List<Text> = [
  "x",
  "y",
  "z",
  "one two",
  "é",
  " ",
  "\n",
  "<br>",
  "<img>",
  "<hr>",
  "<wbr>",
  "<!--c-->",
  "<!--[if c]-->",
  "<a id=n>",
  "<p class='lead x' id=n>",
  "<em onclick=x>",
  "<img src=cid:x alt=y id=m>",
]

pub fn jumble(choices: Jumble) -> Text {
  var html = ""
  for position, choice in choices {
    pick = spread(choice / 3, position)
    html.add(match choice % 3 {
      0 => other_pieces[pick % other_pieces.size]
      1 => "<{tag_names[pick % tag_names.size]}>"
      else => "</{tag_names[pick % tag_names.size]}>"
    })
  }

  html
}

const built_in_file: [u8] = embed "site.rules"

pub fn built_in_with(lines: Str) -> Rules { rules.parse("{built_in_file.utf8_lossy()}{lines}") }

pub type RuleSet = built_in | loose | awkward

pub fn RuleSet.rules(self) -> Rules {
  match self {
    :built_in => rules.built_in()
    :loose => loose_rules()
    :awkward => awkward_rules()
  }
}

pub fn rule_sets() -> List<Rules> { RuleSet.all.map(RuleSet.rules) }

// These allow text at the top, and beside blocks.
fn loose_rules() -> Rules {
  written = """
    $all = text p div ul h2 a em br wbr img
    top div li: $all
    p h2 a em: text a em wbr
    ul: li
    """
  rules.parse(written)
}

// These have no p, and allow no text directly in a figure, a cell or an item.
pub fn awkward_rules() -> Rules {
  written = """
    top: div figure table ul br
    div: text em !code
    em: text b code
    b code: text
    figure: img figcaption
    figcaption: text code
    table: tr
    tr: td
    td: div table !img
    ul: li
    li: figure
    @div @em: .lead onclick
    @br @em: title*
    """
  rules.parse(written)
}

// A document with a caret, or a selection in `from..to`.
pub data Scene { document: Document, from: Size, to: Size }

// Reads sound HTML in which | marks the caret, or two of them mark the ends of a selection.
pub fn scene(marked: Str, site: Rules = rules.built_in()) -> Scene {
  var list = List<Item>(), marks = List<Size>()
  for item in reader.read(marked).items {
    if item == :char('|') { marks.push(list.size) } else { list.push(item) }
  }

  empty = document.open(site, reader.read("")).0
  built = empty.changed(Change { from: 0, to: 0, items: list, caret: 0 }).document
  if built.items != list { panic("the scene isn't sound: {marked}") }
  Scene { document: built, from: marks.first() else 0, to: marks.last() else 0 }
}

// Returns a document as it is, with | at the caret.
pub fn marked(edited: Edited) -> Text {
  list = edited.document.items
  "{spelled(list[..edited.caret])}|{spelled(list[edited.caret..])}"
    .replace("[", "<")
    .replace("]", ">")
}

// Returns a scene under each set of rules, with a selection that the two numbers choose.
pub fn generated_scenes(written: Jumble, first: u8, second: u8) -> List<Scene> {
  rule_sets().map(site => {
    opened = document.open(site, reader.read(jumble(written))).0
    (one, other) =
      (Int(first) * 7 % (opened.items.size + 1), Int(second) * 11 % (opened.items.size + 1))
    Scene { document: opened, from: min(one, other), to: max(one, other) }
  })
}

// Returns a session that has this scene's document and selection.
pub fn app_at(at: Scene) -> App {
  var app = App {
    editor: Editor.new(at.document),
    on_disk: none,
    saved: none,
    repairs: Frozen.of([]),
  }

  app.editor.move_to(at.from)
  app.editor.move_to(at.to, selects: true)
  app
}

pub fn performed(at: Scene, action: Edit) -> App {
  var app = app_at(at)
  app.perform(action)
  app
}

// What a session has come to. `file` is what it would save, and `saved` is that on one line.
// `marked` has | at the caret, and `repairs` are the entries that Ctrl-O lists.
pub data Outcome { file: Text, saved: Text, marked: Text, repairs: List<Text> }

fn outcome(app: App) -> Outcome {
  whole = app.editor.document.value
  Outcome {
    file: writer.write(whole.items),
    saved: one_line(whole.items),
    marked: marked(Edited { document: whole, caret: app.editor.caret }),
    repairs: app.repairs.value,
  }
}

// Opens a file, and checks that what it saves opens again as it is, with nothing to repair.
pub fn opened(file: [u8], site: Rules = rules.built_in()) -> Outcome {
  first = outcome(App.new(site, file))
  (again, repairs) = document.open(site, reader.read(first.file))
  expect repairs == [] and writer.write(again.items) == first.file
  first
}

pub fn saved(written: Str, site: Rules = rules.built_in()) -> Text { opened(written, site).saved }

// Pastes from the terminal, at the | in `target`.
pub fn pasted(text: Str, target: Str, site: Rules = rules.built_in()) -> Outcome {
  outcome(performed(scene(target, site), :paste_text(text)))
}
