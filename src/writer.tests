import ./reader

fn rewritten(html: Str) -> Text { write(reader.read(html).items) }

test "each block has its own line, indented by its depth" {
  expect rewritten("<H2>T</H2><ul><li>a<ul><li>b</li></ul></li><li><p>c<br>d</p></li></ul><hr/>")
    == """
      <h2>T</h2>
      <ul>
        <li>a
          <ul>
            <li>b</li>
          </ul>
        </li>
        <li>
          <p>c<br>
            d</p>
        </li>
      </ul>
      <hr>

      """
  expect rewritten("") == ""
}

test "white space is collapsed, but still keeps words and pictures apart" {
  expect rewritten("<p>\n a \t b <em> c</em> <img> d \n</p>") == "<p>a b <em>c</em> <img> d</p>\n"
}

test "pre is written exactly" {
  for html in ["<pre>\n\n a  b\n</pre>\n", "<pre>a<br> b&#13;</pre>\n"] {
    expect rewritten(html) == html
  }
}

test "text and attributes are escaped" {
  expect rewritten(`<a title='"<&>"' hidden>1 < 2 & 3&#160;é</a><!-- a&b -->`).trim()
    == `<a title="&quot;&lt;&amp;&gt;&quot;" hidden="">1 &lt; 2 &amp; 3&nbsp;é</a><!-- a&b -->`
}
