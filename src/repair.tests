import ./helpers { Jumble, jumble, one_line, rule_sets }
import ./oracle
import ./reader
import ./writer

fn repaired(html: Str) -> Text {
  one_line(repair(rules.built_in(), reader.read(html).items).items)
}

fn fixes_for(html: Str) -> List<Fix> {
  repair(rules.built_in(), reader.read(html).items).fixes.map(((_, fix)) => fix)
}

test "missing end tags are added, and stray ones removed" {
  expect repaired("<p>a<p>b") == "<p>a</p><p>b</p>"
  expect repaired("<ul><li>a<li>b</ul>") == "<ul><li>a</li><li>b</li></ul>"
  expect repaired("<ul><li>a</li><h2>b</h2>") == "<ul><li>a</li></ul><h2>b</h2>"
  expect repaired("<table><tr><td><td>b<tr><td>c</table>")
    == "<table><tr><td></td><td>b</td></tr><tr><td>c</td></tr></table>"
  expect repaired("<p>un</em>broken</p></p>") == "<p>unbroken</p>"
  expect repaired("<h2>a</h3>b") == "<h2>a</h2><p>b</p>"
  expect repaired("<p><b>a</p><p>b</p>") == "<p><b>a</b></p><p>b</p>"
}

test "elements that overlap are closed and reopened, and only the first part keeps the id" {
  expect repaired("<p><b>a<i>b</b>c</i></p>") == "<p><b>a<i>b</i></b><i>c</i></p>"
  expect repaired("<b id=x><p>a</p> <p>b</p></b>") == `<p><b id="x">a</b></p><p><b>b</b></p>`
  expect repaired("<h2>a<p>b</p>c</h2>") == "<h2>a</h2><p>b</p><h2>c</h2>"
  expect repaired("<p><a href=1>a<a href=2>b</a></p>")
    == `<p><a href="1">a</a><a href="2">b</a></p>`
}

test "loose content gets the wrappers that it needs" {
  expect repaired("un<b>bro</b>ken") == "<p>un<b>bro</b>ken</p>"
  expect repaired("<li>a</li><li>b</li>c") == "<ul><li>a</li><li>b</li></ul><p>c</p>"
  expect repaired("<ol>a<p>b</p></ol>") == "<ol><li>a<p>b</p></li></ol>"
  expect repaired("<td>a</td>") == "<table><tr><td>a</td></tr></table>"
  expect repaired("<a href=x><img></a><a id=y></a>") == `<p><a href="x"><img></a><a id="y"></a></p>`
}

test "loose text gets a plain block if there is one, whatever order the rules list them in" {
  plain = each("p", "div", "section")
  other = each("h1", "h2", "h6", "pre", "blockquote", "address", "summary")
  names = each("{plain} {other}", "{other} {plain}")
  site = rules.parse("top: {names}\n{names}: text")
  expect one_line(repair(site, reader.read("a").items).items) == "<{plain}>a</{plain}>"

  nested = rules.parse("top: text aside\naside: {names}\n{names}: text")
  expect one_line(repair(nested, reader.read("<aside>a</aside>").items).items)
    == "<aside><{plain}>a</{plain}></aside>"
}

test "an element that isn't allowed goes, and its words stay apart" {
  expect repaired("<div>a</div><div><font>b</font>c</div>") == "<p>a</p><p>bc</p>"
  expect repaired("<ul><li>a<div>b</div>c</li></ul>") == "<ul><li>a b c</li></ul>"
  expect repaired("<table><tr><td>a<h2>b</h2></td></tr></table>")
    == "<table><tr><td>a b</td></tr></table>"
  expect repaired("<p>a</p><br><pre>b<br>c</pre>") == "<p>a</p><pre>b c</pre>"
}

test "making room leaves no empty elements behind" {
  expect repaired("<p><b> <h2>a</h2></b></p>") == "<h2><b>a</b></h2>"
  expect repaired("<ul><li><h2>a</h2>b</li></ul>") == "<h2>a</h2><ul><li>b</li></ul>"
}

test "each repair is listed once" {
  expect fixes_for("<p>a") == [Fix.added_end(:p)]
  expect fixes_for("<b>a</b></i>") == [Fix.added(:p), Fix.removed_end(:i)]
  expect fixes_for("<p><font>a</font></p>") == [Fix.removed(:font)]
  expect fixes_for("<b><p>a</p><p>b</p><p>c</p></b>") == [Fix.moved(:b), Fix.interrupted(:b)]
  expect fixes_for("<p><hr></p>") == [Fix.removed_empty(:p)]
}

test "a repair is sound, keeps the words, and is listed if it changes anything" (written: Jumble) {
  source = reader.read(jumble(written)).items
  for site in rule_sets() {
    result = repair(site, source)
    expect oracle.is_sound(site, result.items)
    expect oracle.words(result.items) == oracle.words(source)
    is_same =
      result.items.filter(item => not item.is_space()) == source.filter(item => not item.is_space())
    expect result.fixes.is_empty() == is_same
  }
}

test "sound markup is left exactly as it is" (written: Jumble, caret: u8) {
  for site in rule_sets() {
    sound = repair(site, reader.read(jumble(written)).items).items
    at = caret % (sound.size + 1)
    again = repair(site, sound, at)
    expect again.items == sound and again.fixes.is_empty() and again.caret == at
  }
}

test "what's written reads back the same, with nothing to repair" (written: Jumble, text: Text) {
  for site in rule_sets() {
    sound = repair(site, reader.read(jumble(written) + text).items).items
    saved = writer.write(sound)
    source = reader.read(saved)
    again = repair(site, source.items)
    expect source.repairs.is_empty() and again.fixes.is_empty()
    expect oracle.words(again.items) == oracle.words(sound) and writer.write(again.items) == saved
  }
}

test "the builder never has to overrule the planner" (written: Jumble) {
  source = reader.read(jumble(written)).items
  exceptions = Exceptions {}
  for site in rule_sets() {
    markup = Markup.as_a_browser_reads(site, source)
    var plan = Planner.new(site, markup, exceptions), output = Builder.new(site)
    for at, item in source {
      plan.plan(at)
      for move in plan.draft.moves { expect output.offer(move, item.role() is :gap) }
      size = output.built.size
      if item.role() is :gap { output.end_word() }
      if item.role() is :letter(char) { output.add_letter(char) }
      expect output.built.size <= size + 1
    }
  }
}
