import ./helpers { Jumble, generated_scenes, marked, one_line, scene }
import ./oracle
import ./reader

test "opening lists each repair by the line that it's about" {
  (opened, repairs) = open(rules.built_in(), reader.read("<p>one\n  two <b>three\n<x></i></p>"))
  expect one_line(opened.items) == "<p>one two <b>three </b></p>"
  expect repairs.map(each => "{each.line} {each.fix.message()}") == [
    "2 Added the missing </b>",
    "3 Removed the unknown tag <x>, and kept any text",
    "3 Removed a stray </i>",
  ]
}

test "a position knows the elements around it" {
  at = scene("<p>a</p><ul><li><em>b|</em></li></ul>")
  expect at.document.open_at(at.from) == [Element.ul, Element.li, Element.em]
  expect at.document.path(at.from) == [3, 4, 5] and at.document.end_of(4) == 9
}

test "a change that breaks the rules is repaired, and the caret follows it" {
  at = scene("<h2>a|b</h2>")
  change = Change { from: 2, to: 2, items: reader.read("<p>x</p>").items, caret: 4 }
  expect not at.document.admits(change)
  expect marked(at.document.changed(change)) == "<h2>a</h2><p>x|</p><h2>b</h2>"
}

test "a change is admitted just when it leaves the document sound" (
  written: Jumble,
  from: u8,
  to: u8,
) {
  for at in generated_scenes(written, from, to) {
    list = at.document.items
    change = Change { from: at.from, to: at.to, items: [], caret: at.from }
    is_fine = oracle.is_sound(at.document.rules, list[..at.from] + list[at.to..])
    expect at.document.admits(change) == is_fine
  }
}
