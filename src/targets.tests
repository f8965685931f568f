// No repair or join removes a link target without naming it.
import random
import ./app { App, Edit }
import ./document
import ./helpers { Scene, app_at, one_line, opened, performed, rule_sets, scene }
import ./reader
import ./writer

// Returns what's saved, and what the last of the actions had to say.
fn edited(written: Str, actions: [Edit]) -> (Text, Text) {
  var app = app_at(scene(written))
  for action in actions { app.perform(action) }
  (one_line(app.editor.document.items), app.told())
}

fn App.told(self) -> Text { (@notice?.text else "") + @repairs.join("\n") }

test "an anchor or a block that a link may lead to isn't removed for being empty" {
  (written, saved) = each(
    (`<a id="fees"> </a><h2>Fees</h2>`, `<p><a id="fees"></a></p><h2>Fees</h2>`),
    (`<a name="fees"><span></span></a><h2>Fees</h2>`, `<p><a name="fees"></a></p><h2>Fees</h2>`),
    (`<p id="s"><p>x`, `<p id="s"></p><p>x</p>`),
    (`<p><a name="s"><a name="t">x</a>`, `<p><a name="s"></a><a name="t">x</a></p>`),
  )
  expect opened(written).saved == saved
}

test "a pasted anchor stays too, and so does one that's at the caret" {
  expect edited("|<hr>", [:paste_text(`<a id="s"> </a>`)]).0 == `<p><a id="s"></a></p><hr>`
  expect edited(`<p><a name="s">|</a></p>`, [:paste_text("<hr>")]).0
    == `<p><a name="s"></a></p><hr>`
}

test "a target that goes with its tags is listed with its value" {
  name = each("div", "span", "my-own")
  page = opened("<{name} id=fees><h2>Costs</h2></{name}>")
  expect page.saved == "<h2>Costs</h2>" and page.repairs.any(entry => entry.contains(`id="fees"`))
  expect edited("<table><tr><td>|</td></tr></table>", [:paste_text("<h2 id=fees>a</h2>")]).1
    .contains(`id="fees"`)
}

test "Enter and then Backspace leave a block as it was" {
  written = each(
    `<h2 id="fees">|Fees</h2>`,
    `<h2 lang="en" id="fees">|Fees</h2>`,
    `<ol><li value="7">|Fees</li></ol>`,
  )
  expect edited(written, [:enter, :backspace]) == (written.replace("|", ""), "")
}

test "joined blocks have the first id of the two, and the notice names the other" {
  expect edited(`<p>x</p><p id="later">|y</p>`, [:backspace]) == (`<p id="later">xy</p>`, "")
  expect edited(`<h2>x|</h2><p id="later">y</p>`, [:delete]) == (`<h2 id="later">xy</h2>`, "")
  (saved, told) = edited(`<p id="first">x</p><p id="later">|y</p>`, [:backspace])
  expect saved == `<p id="first">xy</p>` and told.contains(`id="later"`)
}

const names: List<Text> =
  "p p h2 ul ol li li blockquote table tr td caption pre div a a a em span my-own br hr img".words()
    .map(name => copy name)

// Returns markup in which every start tag has a target of its own, and those targets as written.
fn drawn_markup(edit dice: random.Rng, size: Size, prefix: Str) -> (Text, List<Text>) {
  var written = "", targets = List<Text>()
  for index in 0..size {
    name = names[dice.below(names.size)]
    target = "{if name == "a" and index % 2 == 0 { "name" } else { "id" }}=\"{prefix}{index}\""
    pick = dice.below(10)
    if pick >= 5 { targets.push(target) }
    written.add(match pick {
      0 => "x"
      1 => " "
      2..=4 => "</{name}>"
      else => "<{name} {target}>"
    })
  }

  (written, targets)
}

fn unnamed(targets: [Text], saved: Str, told: Str) -> List<Text> {
  targets.filter(target => not saved.contains(target) and not told.contains(target))
}

test "opening keeps or names every target, and removes none for being empty" (seed: u64) {
  var dice = random.new(seed)
  for site in rule_sets() + [rules.parse("top: p\np: text a\na: text\n@a: href")] {
    for size in 1..25 {
      (written, targets) = drawn_markup(edit dice, size, "t")
      page = opened(written, site)
      (saved, listed) = (page.saved, page.repairs.join("\n"))
      is_right = unnamed(targets, saved, listed).is_empty() and not listed.contains("had nothing")
      expect (if is_right { "" } else { "{written} gives {saved}: {listed}" }) == ""
    }
  }
}

fn targets_in(list: [Item]) -> List<Text> {
  list.filter_map(item => {
    :open(tag) | :void(tag) = item else return none
    writer.attribute_text([try tag.attributes.first_where(each => each.name is "id" | "name")])
  })
}

// A target only goes unnamed if its whole element was selected.
fn expect_targets_kept(at: Scene, action: Edit, pasted: [Text]) {
  (whole, list) = (at.document, at.document.items)
  starts =
    List.filled_by(list.size, start => start).filter(start => list[start] is :open(_) | :void(_))
  spared = starts.filter(start => start < at.from or whole.end_of(start) > at.to)
  app = performed(at, action)
  saved = one_line(app.editor.document.items)
  lost = unnamed(targets_in(spared.map(start => copy list[start])) + pasted, saved, app.told())
  expect (if lost.is_empty() { "" } else { "{action} in {one_line(list)} loses {lost}" }) == ""
}

test "an edit keeps or names every target that isn't selected, and every one that's pasted" (
  seed: u64,
) {
  var dice = random.new(seed)
  for site in rule_sets() {
    whole = document.open(site, reader.read(drawn_markup(edit dice, 16, "t").0)).0
    for from in 0..=whole.items.size {
      to = if dice.below(2) == 0 { from } else { from + dice.below(whole.items.size - from + 1) }
      at = Scene { document: whole, from, to }
      for action in [Edit.backspace, :delete, :cut, :enter, :type_char('x'), :unwrap] {
        expect_targets_kept(at, action, [])
      }

      (text, pasted) = drawn_markup(edit dice, 6, "p")
      expect_targets_kept(at, :paste_text("<!---->{text}"), pasted)
    }
  }
}

test "whichever two blocks are joined, by either key, the result has the first id" {
  blocks = ["<p%>a</p>", "<p%></p>", "<h2%>b</h2>", "<h2%></h2>"]
  (left, right) = (each(blocks), each(blocks))
  (first, second) = (each("", ` id="one"`), each("", ` id="two"`))
  (action, written) = each(
    (Edit.backspace, left.replace("%", first) + right.replace("%>", "{second}>|")),
    (Edit.delete, left.replace("%", first).replace("</", "|</") + right.replace("%", second)),
  )
  (saved, told) = edited(written, [action])
  expect saved.count("</") == 1
  expect saved.cut('>').0.ends_with(if first.is_empty() { second } else { first })
  expect told.contains("two") == (not first.is_empty() and not second.is_empty())
}
