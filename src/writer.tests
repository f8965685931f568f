import html
import ./reader

fn rewritten(written: Str) -> Text { write(reader.read(written).items) }

test "each block has its own line, indented by its depth" {
  expect rewritten("<H2>T</H2><ul><li>a<ul><li>b</li></ul></li><li><p>c<br>d</p></li></ul><hr/>")
    == """
      <h2>T</h2>
      <ul>
        <li>a
          <ul>
            <li>b</li>
          </ul>
        </li>
        <li>
          <p>c<br>
            d</p>
        </li>
      </ul>
      <hr>

      """
  expect rewritten("") == ""
}

test "white space is collapsed, but still keeps words and pictures apart" {
  expect rewritten("<p>\n a \t b <em> c</em> <img> d \n</p>") == "<p>a b <em>c</em> <img> d</p>\n"
}

test "pre is written exactly" {
  for written in ["<pre>\n\n a  b\n</pre>\n", "<pre>a<br> b&#13;</pre>\n"] {
    expect rewritten(written) == written
  }
}

test "text and attributes are escaped" {
  expect rewritten(`<a title='"<&>"' hidden>1 < 2 & 3&#160;é</a><!-- a&b -->`).trim()
    == `<a title="&quot;&lt;&amp;&gt;&quot;" hidden="">1 &lt; 2 &amp; 3&nbsp;é</a><!-- a&b -->`
}

// The reader never lets a zero byte in.
test "a browser reads back each character of the first two planes, in text and in a value" {
  plane = each(0..2)
  var text = ""
  for code in max(plane << 16, 1)..(plane + 1) << 16 {
    if Char.of(u32(code)) is some(char) { text.push_char(char) }
  }

  tag = Tag { element: :pre, attributes: [Attribute { name: "title", value: text }] }
  tokens = html.tokens(write([items.start(tag)] + items.as_items(text) + [Item.close(:pre)]))
  expect tokens[0] is :start(start) and start.attributes == [("title", text)]
  expect tokens.map(token => if token is :text(part) { copy part } else { "" }).join("")
    == "{text}\n"
}
