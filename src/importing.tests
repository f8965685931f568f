import ./deleting
import ./helpers { Outcome, one_line, pasted, rule_sets, scene, spelled }
import ./oracle
import ./rules

// Returns the text with its caret, and how many repairs are listed.
fn counted(outcome: Outcome) -> (Text, Int) { (outcome.marked, outcome.repairs.size) }

test "plain text is pasted as it is, with a paragraph for each blank line" {
  expect counted(pasted("a &amp; <TBD>\rb", "<p>x|y</p>")) == ("<p>xa &amp; <TBD> b|y</p>", 0)
  expect counted(pasted("a\r\n \r\nb\nc", "<p>x|y</p>")) == ("<p>xa</p><p>b c|y</p>", 0)
  expect counted(pasted("a\n\nb", "<ul><li>x|y</li></ul>"))
    == ("<ul><li>xa</li><li>b|y</li></ul>", 0)
  expect counted(pasted("a", "|")) == ("<p>a|</p>", 0)
}

test "HTML is repaired by itself, so its tags can't pair with the document's" {
  expect counted(pasted(" <b>a</em> ", "<p><em>x|y</em></p>"))
    == ("<p><em>x <b>a</b> |y</em></p>", 2)
  expect counted(pasted("<li>a<li>b", "<p>x|y</p>"))
    == ("<p>x</p><ul><li>a</li><li>b</li></ul>|<p>y</p>", 3)
}

test "text that's pasted between two items is a new item, as it is when it's typed" {
  expect pasted("b", "<ol><li>a</li>|<li>c</li></ol>").marked
    == "<ol><li>a</li><li>b|</li><li>c</li></ol>"
}

test "items, rows and cells go into the list or table that they're pasted in" {
  expect counted(pasted("<li>b</li>\n", "<ol><li>a</li>|<li>c</li></ol>"))
    == ("<ol><li>a</li><li>b</li>|<li>c</li></ol>", 0)
  expect counted(pasted("<td>b", "<table><tr><td>a</td>|<td>c</td></tr></table>"))
    == ("<table><tr><td>a</td><td>b</td>|<td>c</td></tr></table>", 1)
}

test "an element that's deleted comes back as it was when its HTML is pasted there" {
  whole = scene(
    each(
      "<ol><li>a<ul><li>b</li><li><p>c</p></li></ul></li><li>d<br><b>e</b><img></li></ol>",
      "<table><caption>a</caption><thead><tr><th>b</th></tr></thead><tr><td>c</td><td></td></tr></table>",
      "<dl><dt>a</dt><dd>b</dd></dl><figure><img><figcaption>c</figcaption></figure><hr>",
    )
  ).document
  for start, item in whole.items {
    if item is not :open(_) | :void(_) { continue }
    end = whole.end_of(start)
    rest = deleting.delete_range(whole, start, end).document
    (clip, repairs) = clip_for(rest, start, one_line(whole.items[start..end]))
    expect spelled(clipboard.paste(rest, start, clip).document.items) == spelled(whole.items)
    expect repairs.is_empty()
  }
}

test "the second part of a list counts on from the first, with any items gained or lost" {
  heading = "<h2>n</h2>"
  expect pasted(heading, "<ol><li>a</li><li>b|c</li></ol>").marked
    == "<ol><li>a</li><li>b</li></ol><h2>n</h2>|<ol start=2><li>c</li></ol>"
  expect pasted(heading, "<ol><li>a</li><li>|</li><li>c</li></ol>").marked
    == "<ol><li>a</li></ol><h2>n</h2>|<ol start=2><li>c</li></ol>"
  expect pasted("<p>b</p>{heading}", "<ol><li>a</li>|<li>c</li></ol>").marked
    == "<ol><li>a</li><li><p>b</p></li></ol><h2>n</h2>|<ol start=3><li>c</li></ol>"
}

test "both halves of an item show its number, where a pasted block may stand between them" {
  site = rules.parse("top: p hr ol\nol: li hr\np li: text")
  expect pasted("<hr>", "<ol><li>a|b</li><li>c</li></ol>", site).marked
    == "<ol><li>a</li><hr>|<li value=1>b</li><li>c</li></ol>"
}

test "a pasted list keeps its numbers, even where fitting it moves an item's contents out" {
  expect pasted("<ol><li>a<hr></li><li>b</li></ol>", "|").marked
    == "<ol><li>a</li></ol><hr><ol start=2><li>b</li></ol>|"

  site = rules.parse("top: p h2 ol div\ndiv: ol !h2\nol: li\nli: text h2\np h2: text")
  list = "<ol><li><h2>a</h2></li><li>b</li></ol>"
  expect pasted(list, "<div>|</div>", site).marked.contains("<ol start=2><li>b</li></ol>")
}

test "a paste whose only markup is Word's comments is still HTML" {
  expect counted(pasted("<!--[if !supportLists]-->1. <!--[endif]-->", "<p>x|y</p>"))
    == ("<p>x1. |y</p>", 1)
  expect counted(pasted("<!--[endif]-->", "<p>x|y</p>")) == ("<p>x|y</p>", 1)
}

test "a code sample gets the text itself" {
  expect pasted("<b>\n\na", "<pre>|</pre>").marked == "<pre><b>\n\na|</pre>"
  expect pasted("<b>", "<p><code>|</code></p>").marked == "<p><code><b>|</code></p>"
}

const scraps: List<Text> = [
  "", "a", " ", "\n", "\n\n", "<b>", "</b>", "<br>", "<img>", "<p>", "</h2>",
]

test "a paste from the terminal runs no words together, and only a block cuts one" {
  site = each(rule_sets())
  target = document.open(site, reader.read("xy")).0
  caret = target.items.find(:char('y')) else panic("the y is kept")
  is_early = each(false, true)
  for first in scraps {
    for second in scraps {
      for third in scraps {
        text = if is_early { "{first}c{second}{third}" } else { "{first}{second}c{third}" }
        edited = clipboard.paste(target, caret, clip_for(target, caret, text).0)
        is_markup =
          text.trim().starts_with("<") or ["</", "<br>", "<img>"].any(tag => text.contains(tag))
        html = if is_markup { copy text } else { text.replace("<", "&lt;") }
        has_paragraphs = not is_markup and text.trim().contains("\n\n")
        has_block = has_paragraphs or html.contains("<p>") or html.contains("</h2>")
        gaps: List<Text> = if has_block { ["", " "] } else { [""] }
        found = oracle.words(edited.document.items)
        expect gaps.any(
          left => gaps.any(right => found == oracle.words_of_html("x{left}{html}{right}y"))
        )
      }
    }
  }
}

test "white space at either end of a paste keeps it apart from the text there" {
  expect pasted("<b> a</b>\n", "<p>x|y</p>").marked == "<p>x<b> a</b> |y</p>"
  expect pasted("<br>a", "<p>x|y</p>").marked == "<p>x<br>a|y</p>"
  expect pasted("a\n\nb\n", "<p>x|y</p>").marked == "<p>xa</p><p>b |y</p>"
}
