import ./helpers { Jumble, awkward_rules, generated_scenes, letters, marked, rule_sets, scene }
import ./oracle
import ./reader
import ./rules

fn typed(html: Str, char: Char) -> Text {
  at = scene(html)
  marked(type_char(at.document, at.from, char))
}

fn after_enter(html: Str) -> Text {
  at = scene(html)
  marked(enter(at.document, at.from))
}

test "a letter gets whatever elements it needs" {
  expect typed("<p>a|b</p>", '&') == "<p>a&|b</p>"
  expect typed("|", 'x') == "<p>x|</p>"
  expect typed("<ul>|<li>a</li></ul>", 'x') == "<ul><li>x|</li><li>a</li></ul>"
  expect typed("<figure>|<img></figure>", 'x') == "<figure>x|<img></figure>"
  expect typed("<p>a</p>|", ' ') == "<p>a</p>|"
}

test "a letter makes a caption where the rules let a figure hold no text" {
  at = scene("<figure>|<img></figure>", awkward_rules())
  expect marked(type_char(at.document, at.from, 'x'))
    == "<figure><figcaption>x|</figcaption><img></figure>"
}

test "Enter splits the block, and the phrases in it" {
  expect after_enter("<p id=x><em>a|b</em></p>") == "<p id=x><em>a</em></p><p><em>|b</em></p>"
  expect after_enter("<p><em>a|</em></p>") == "<p><em>a</em></p><p>|</p>"
  expect after_enter("<p>a<em>|b</em></p>") == "<p>a</p><p>|<em>b</em></p>"
  expect after_enter("<ol><li>a|</li></ol>") == "<ol><li>a</li><li>|</li></ol>"
}

test "Enter after a heading or a term, or between blocks, starts ordinary text" {
  expect after_enter("<h2>a|</h2>") == "<h2>a</h2><p>|</p>"
  expect after_enter("<h2>a|b</h2>") == "<h2>a</h2><h2>|b</h2>"
  expect after_enter("<dl><dt>a|</dt></dl>") == "<dl><dt>a</dt><dd>|</dd></dl>"
  expect after_enter("<hr>|<hr>") == "<hr><p>|</p><hr>"
}

test "Enter beside a figure's picture starts a caption" {
  expect after_enter("<figure><img>|</figure>")
    == "<figure><img><figcaption>|</figcaption></figure>"
}

test "Enter breaks the line where it would split a figure, or start a second caption" {
  figure = each(
    "<figure>a|b</figure>",
    "<figure><img src=a.png alt=x>Photo:|Ann<figcaption>Quad</figcaption></figure>",
    "<figure><a><img>|</a></figure>",
    "<figure><img>|<figcaption>a</figcaption></figure>",
    "<figure><figcaption></figcaption><img>|</figure>",
  )
  expect after_enter(figure) == figure.replace("|", "<br>|")
}

test "Enter leaves one figure with one caption, at any caret and whatever else it may hold" {
  holds = each("text br em p h2 ul", "text em", "br h2 ul", "h2 ul", "p", "")
  site = rules.parse(
    "top: p figure\nfigure: img figcaption {holds}\nul: li\np h2 li em figcaption: text br"
  )
  parts = [("em", "a <em>b</em>"), ("h2", "<h2>a</h2><ul><li></li></ul>"), ("p", "<p></p>")]
  inner = parts.filter(part => holds.contains(part.0)).map(part => copy part.1).join("")
  whole = scene("<figure>{inner}<img><figcaption>c</figcaption>{inner}</figure>", site).document
  for caret in 0..=whole.items.size {
    edited = enter(whole, caret) catch refusal {
      expect refusal.message == "<br> isn't allowed here" and not holds.contains("br")
      continue
    }

    expect edited.document.items.count(item => item.element() is some(:figure | :figcaption)) == 4
  }
}

test "Enter in an empty last item leaves the list" {
  expect after_enter("<ul><li>a</li><li>|</li></ul>") == "<ul><li>a</li></ul><p>|</p>"
  expect after_enter("<ul><li>|</li></ul>") == "<p>|</p>"
}

test "leaving an empty list keeps the words on either side of it apart" {
  expect after_enter("<ul><li>a<ul><li>|</li></ul>b</li></ul>") == "<ul><li>a |b</li></ul>"
}

test "Enter breaks the line in pre or in a cell" {
  expect after_enter("<pre>a|b</pre>") == "<pre>a\n|b</pre>"
  expect after_enter("<table><tr><td>a|</td></tr></table>")
    == "<table><tr><td>a<br>|</td></tr></table>"
}

test "typing and Enter leave the other letters where they were" (written: Jumble, place: u8) {
  for at in generated_scenes(written, place, place) {
    (before, after) = (letters(at.document.items[..at.from]), letters(at.document.items[at.from..]))
    with_letter = type_char(at.document, at.from, '#')
    expect with_letter.document.items[with_letter.caret - 1] == :char('#')
    expect letters(with_letter.document.items) == "{before}#{after}"

    with_break = enter(at.document, at.from) catch _ { continue }
    expect letters(with_break.document.items[..with_break.caret]) == before
    expect letters(with_break.document.items[with_break.caret..]) == after
  }
}

test "Enter can only end a word at the caret, even in an element that's just been inserted" {
  site = each(rule_sets())
  written = "ab<ul><li>cd<p>e<em>f</em></p></li></ul><table><tr><td>gh</td></tr></table>"
  opened = document.open(site, reader.read(written)).0
  for caret in 0..=opened.items.size {
    inserted = wrapping.insertable(opened, caret)
      .map(element => wrapping.insert(opened, caret, Tag { element }))
    for at in inserted + [Edited { document: opened, caret }] {
      list = at.document.items
      edited = enter(at.document, at.caret) catch _ { continue }
      found = oracle.words(edited.document.items)
      expect found == oracle.words(list)
        or found == oracle.words(list[..at.caret]) + oracle.words(list[at.caret..])
    }
  }
}

test "a letter finds its way down through unusual rules, or is refused if there's none" {
  site = rules.parse("top: p ul ol\nul: li\nli: figure\nfigure: p\nol: hr\np: text")
  at = scene("<ul>|</ul><ol>|</ol>", site)
  expect marked(type_char(at.document, at.from, 'x'))
    == "<ul><li><figure><p>x|</p></figure></li></ul><ol></ol>"
  expect type_char(at.document, at.to, 'x') fails Refusal { .. }
}
