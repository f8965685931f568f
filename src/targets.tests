// No repair or join removes a link target without naming it.
import ./app { App, Edit }
import ./document
import ./helpers { app_at, one_line, scene }
import ./reader
import ./rules { Rules }
import ./writer

// Returns what's saved, which has to open again with nothing to repair, and the list of repairs.
fn opened(written: Str, site: Rules = rules.built_in()) -> (Text, Text) {
  (whole, repairs) = document.open(site, reader.read(written))
  expect document.open(site, reader.read(writer.write(whole.items))).1 == []
  (one_line(whole.items), repairs.map(each => each.fix.message()).join("\n"))
}

// Returns what's saved, and what the last of the actions had to say.
fn edited(written: Str, actions: [Edit]) -> (Text, Text) {
  var app = app_at(scene(written))
  for action in actions { app.perform(action) }
  (one_line(app.editor.document.items), app.told())
}

fn App.told(self) -> Text { (@notice?.text else "") + @repairs.join("\n") }

test "an anchor or a block that a link may lead to isn't removed for being empty" {
  (written, saved) = each(
    (`<a id="fees"> </a><h2>Fees</h2>`, `<p><a id="fees"></a></p><h2>Fees</h2>`),
    (`<a name="fees"><span></span></a><h2>Fees</h2>`, `<p><a name="fees"></a></p><h2>Fees</h2>`),
    (`<p id="s"><p>x`, `<p id="s"></p><p>x</p>`),
    (`<p><a name="s"><a name="t">x</a>`, `<p><a name="s"></a><a name="t">x</a></p>`),
  )
  expect opened(written).0 == saved
}

test "a pasted anchor stays too, and so does one that's at the caret" {
  expect edited("|<hr>", [:paste_text(`<a id="s"> </a>`)]).0 == `<p><a id="s"></a></p><hr>`
  expect edited(`<p><a name="s">|</a></p>`, [:paste_text("<hr>")]).0
    == `<p><a name="s"></a></p><hr>`
}

test "a target that goes with its tags is listed with its value" {
  name = each("div", "span", "my-own")
  (saved, listed) = opened("<{name} id=fees><h2>Costs</h2></{name}>")
  expect saved == "<h2>Costs</h2>" and listed.contains(`id="fees"`)
  expect edited("<table><tr><td>|</td></tr></table>", [:paste_text("<h2 id=fees>a</h2>")]).1
    .contains(`id="fees"`)
}

test "Enter and then Backspace leave a block as it was" {
  written = each(
    `<h2 id="fees">|Fees</h2>`,
    `<h2 lang="en" id="fees">|Fees</h2>`,
    `<ol><li value="7">|Fees</li></ol>`,
  )
  expect edited(written, [:enter, :backspace]) == (written.replace("|", ""), "")
}

test "joined blocks have the first id of the two, and the notice names the other" {
  expect edited(`<p>x</p><p id="later">|y</p>`, [:backspace]) == (`<p id="later">xy</p>`, "")
  expect edited(`<h2>x|</h2><p id="later">y</p>`, [:delete]) == (`<h2 id="later">xy</h2>`, "")
  (saved, told) = edited(`<p id="first">x</p><p id="later">|y</p>`, [:backspace])
  expect saved == `<p id="first">xy</p>` and told.contains(`id="later"`)
}
