import ./helpers { Jumble, Scene, built_in_with, generated_scenes, marked, scene }
import ./oracle
import ./rules

fn innermost(at: Scene) -> Size { at.document.path(at.from).last() else panic("no element") }

fn unwrapped(html: Str) -> Text {
  at = scene(html)
  marked(unwrap(at.document, innermost(at), at.from))
}

fn names_for(html: Str) -> Text {
  at = scene(html)
  new_names(at.document, innermost(at)).map(element => element.name).join(" ")
}

test "unwrapping removes both tags, and keeps the caret in its text" {
  expect unwrapped("<p>a<em>b|c</em>d</p>") == "<p>ab|cd</p>"
  expect unwrapped("<h2>a|b</h2>") == "<p>a|b</p>"
  expect unwrapped("<blockquote>|<p>a</p><ul><li>b</li></ul></blockquote>")
    == "|<p>a</p><ul><li>b</li></ul>"
  expect unwrapped("<p>|</p>") == "|"
}

test "unwrapping a list or a table makes paragraphs" {
  expect unwrapped("<ul>|<li>a<ol><li>b</li></ol></li><li>c</li></ul>")
    == "|<p>a</p><ol><li>b</li></ol><p>c</p>"
  expect unwrapped("<table>|<tr><td>a</td><td>b</td></tr></table>") == "|<p>a</p><p>b</p>"
}

test "unwrapping a block doesn't run its words into their neighbors" {
  expect unwrapped("<ul><li>a<p>b|</p>c</li></ul>") == "<ul><li>a b| c</li></ul>"
}

test "an element that its text needs can't be unwrapped" {
  expect unwrapped("<p>a|</p>") fails Refusal { message: "The text here needs its <p>" }
  expect unwrapped("<ul><li>a|</li></ul>") fails Refusal { .. }
  expect unwrapped("<table><tr>|<td>a</td></tr></table>") fails Refusal { .. }
}

test "a heading cell can't be unwrapped either" {
  expect unwrapped("<table><tr><th>a|<p>b</p>c</th><td>d</td></tr></table>") fails Refusal { .. }
}

test "unwrapping anything in a row leaves the later cells in their columns" {
  name = each("td", "th")
  contents = each("a", "<br>", "a<p>b</p>c", "<ul><li>a</li><li><b>b</b></li></ul>")
  whole = scene("<table><tr><{name} colspan=2>{contents}</{name}><td>z</td></tr></table>").document
  for start, item in whole.items {
    if start == 0 or item is not :open(_) { continue }
    after = unwrap(whole, start, 0) catch _ { continue }
    spans = after.document.items.filter_map(each => {
      if each is :open(tag) and tag.element.is_cell() {
        some(tag.attribute("colspan")?.value else "1")
      } else {
        none
      }
    })

    expect spans == ["2", "1"]
  }
}

test "a new name has to fit its place and its contents" {
  expect names_for("<ul>|<li>a</li></ul>") == "ol"
  expect names_for("<p>a|<img></p>") == "h2 h3 h4 h5 h6 h1 figure"
  expect names_for("<pre><em>|<a>a</a></em></pre>") == "strong code"
  expect names_for("<ul><li>a|</li></ul>") == ""
}

test "renaming changes both tags, and keeps the attributes that still apply" {
  at = scene("<p><a href=x class=y data-z=1>a|b</a></p>", built_in_with("@all: href class data-z"))
  expect marked(rename(at.document, 1, :em, at.from)) == "<p><em class=y data-z=1>a|b</em></p>"
  expect rename(at.document, 1, :h2, at.from) fails Refusal { .. }
}

test "renaming keeps headers only between cells, and only if the new name may have it" {
  (name, line, expected) = each(
    (Element.th, "@td @th: headers", "<th headers=y>|</th>"),
    (Element.th, "@td: headers", "<th>|</th>"),
    (Element.p, "@all: headers", "<p>|</p>"),
  )
  at = scene("<td headers=y>|</td>", rules.parse("top: p td th\np td th: text\n{line}"))
  expect marked(rename(at.document, 0, name, at.from)) == expected
}

test "attributes can be replaced" {
  at = scene("<p><a href=x>a|</a></p>")
  expect marked(set_attributes(at.document, 1, [Attribute { name: "id", value: "y" }], at.from))
    == "<p><a id=y>a|</a></p>"
}

test "splitting makes two of an element, but not of its id" {
  at = scene("<p><a id=x href=y>a|b</a></p>")
  expect marked(split(at.document, at.from)) == "<p><a id=x href=y>a</a>|<a href=y>b</a></p>"
  expect split(at.document, 0) fails Refusal { .. }
}

test "unwrapping and renaming keep the words of any element" (written: Jumble) {
  for at in generated_scenes(written, 0, 0) {
    expected = oracle.words(at.document.items)
    for start, item in at.document.items.first_items(12) {
      if item is not :open(_) { continue }
      for element in new_names(at.document, start).first_items(2) {
        renamed = rename(at.document, start, element, 0).document
        expect renamed.tag(start).element == element and oracle.words(renamed.items) == expected
      }

      after = unwrap(at.document, start, 0) catch _ { continue }
      expect oracle.words(after.document.items) == expected
    }
  }
}
