import ./helpers { Jumble, generated_scenes, letters, marked, scene }

fn without_selection(html: Str) -> Text {
  at = scene(html)
  marked(delete_range(at.document, at.from, at.to))
}

fn after_backspace(html: Str) -> Text {
  at = scene(html)
  marked(backspace(at.document, at.from))
}

fn after_delete(html: Str) -> Text {
  at = scene(html)
  marked(delete(at.document, at.from))
}

test "an element that a selection cuts keeps both its tags" {
  expect without_selection("<p>a|b<em>c</em><b>d|e</b></p>") == "<p>a|<b>e</b></p>"
  expect without_selection("<h2>a|b</h2><p>c|d</p>") == "<h2>a|</h2><p>d</p>"
}

test "the two ends of a deletion are joined if they're alike" {
  expect without_selection("<p><b>a|</b></p><hr><p id=x><b>|d</b></p>") == "<p id=x><b>a|d</b></p>"
  expect without_selection("<p><a href=1>a|</a> <a href=2>|b</a></p>")
    == "<p><a href=1>a|</a><a href=2>b</a></p>"
  expect without_selection("<table><tr><td>a|b</td><td>c|d</td></tr></table>")
    == "<table><tr><td>a|</td><td>d</td></tr></table>"
}

test "a character goes whole, and nothing happens at the ends" {
  expect after_backspace("<p>ae\u{301}|<br></p>") == "<p>a|<br></p>"
  expect after_delete("<p>a|<br>b</p>") == "<p>a|b</p>"
  expect after_backspace("|<p></p>") == "|<p></p>" and after_delete("<p></p>|") == "<p></p>|"
}

test "deleting either tag of a phrase removes both" {
  expect after_backspace("<p><em>|a</em></p>") == "<p>|a</p>"
  expect after_backspace("<p><em>a</em>|</p>") == "<p>a|</p>"
  expect after_delete("<p>|<em>a</em></p>") == "<p>|a</p>"
  expect after_delete("<p><em>a|</em></p>") == "<p>a|</p>"
}

test "a phrase's tags stay if a line break or a picture in it needs them" {
  contents = each("a<br>b", "a<img>b")
  expect after_backspace("<pre><em>|{contents}</em></pre>") fails document.Refusal { .. }
  expect after_delete("<pre><em>{contents}|</em></pre>") fails document.Refusal { .. }
}

test "a code sample isn't joined to a block that would lose its line breaks" {
  expect after_backspace("<p>a</p><pre>|b\nc</pre>") == "<p>a</p>|<pre>b\nc</pre>"
  expect after_backspace("<p>a</p><pre>|b c</pre>") == "<p>a|b c</p>"
  expect after_backspace("<pre>a</pre><pre>|b\nc</pre>") == "<pre>a|b\nc</pre>"
}

test "at the edge of a block, the blocks are joined if the rules allow" {
  expect after_backspace("<p>a</p><p>|b</p>") == "<p>a|b</p>"
  expect after_delete("<h2>a|</h2><p>b</p>") == "<h2>a|b</h2>"
  expect after_backspace("<ul><li>a</li></ul><p>|b</p>") == "<ul><li>a</li></ul>|<p>b</p>"
  expect after_delete("<p>a|</p><hr>") == "<p>a</p>|<hr>"
  expect after_backspace("<p>a</p>|") == "<p>a|</p>"
}

test "an empty block is removed" {
  expect after_backspace("<ul><li>a</li></ul><p>|</p>") == "<ul><li>a|</li></ul>"
  expect after_delete("<p>|</p><h2>a</h2>") == "<h2>|a</h2>"
  expect after_backspace("<p></p><h2>|a</h2>") == "<h2>|a</h2>"
}

test "deleting removes just the selected letters" (written: Jumble, from: u8, to: u8) {
  for at in generated_scenes(written, from, to) {
    list = at.document.items
    edited = delete_range(at.document, at.from, at.to)
    expect letters(edited.document.items[..edited.caret]) == letters(list[..at.from])
    expect letters(edited.document.items[edited.caret..]) == letters(list[at.to..])
  }
}
