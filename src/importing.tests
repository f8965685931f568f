import ./helpers { marked, scene }

fn pasted(text: Str, target: Str) -> (Text, Int) {
  at = scene(target)
  (clip, repairs) = clip_for(at.document, at.from, text)
  (marked(clipboard.paste(at.document, at.from, clip)), repairs.size)
}

test "plain text is pasted as it is, with a paragraph for each blank line" {
  expect pasted("a &amp; <TBD>\rb", "<p>x|y</p>") == ("<p>xa &amp; <TBD> b|y</p>", 0)
  expect pasted("a\r\n \r\nb\nc", "<p>x|y</p>") == ("<p>xa</p><p>b c|y</p>", 0)
  expect pasted("a\n\nb", "<ul><li>x|y</li></ul>") == ("<ul><li>xa</li><li>b|y</li></ul>", 0)
  expect pasted("a", "|") == ("<p>a|</p>", 0)
}

test "HTML is repaired by itself, so its tags can't pair with the document's" {
  expect pasted(" <b>a</em> ", "<p><em>x|y</em></p>") == ("<p><em>x <b>a</b> |y</em></p>", 2)
  expect pasted("<li>a<li>b", "<p>x|y</p>") == ("<p>x</p><ul><li>a</li><li>b</li></ul>|<p>y</p>", 3)
}

test "text that's pasted between two items is a new item, as it is when it's typed" {
  expect pasted("b", "<ol><li>a</li>|<li>c</li></ol>").0
    == "<ol><li>a</li><li>b|</li><li>c</li></ol>"
}

test "a code sample gets the text itself" {
  expect pasted("<b>\n\na", "<pre>|</pre>").0 == "<pre><b>\n\na|</pre>"
  expect pasted("<b>", "<p><code>|</code></p>").0 == "<p><code><b>|</code></p>"
}
