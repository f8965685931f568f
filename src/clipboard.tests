import ./deleting
import ./helpers { Jumble, generated_scenes, letters, marked, scene, spelled }
import ./oracle

fn clip_of(html: Str) -> Clip {
  at = scene(html)
  copy_range(at.document, at.from, at.to)
}

fn pasted(source: Str, target: Str) -> Text {
  at = scene(target)
  marked(paste(at.document, at.from, clip_of(source)))
}

test "a copy is balanced" {
  expect spelled(clip_of("<p><em>a|b</em></p><h2>c|d</h2>").items) == "[p][em]b[/em][/p][h2]c[/h2]"
  expect spelled(clip_of("<p><em>a|b|</em></p>").items) == "b"
}

test "part of a phrase is pasted as a whole one" {
  expect pasted("<p><em>a|b</em>c|</p>", "<p>x|y</p>") == "<p>x<em>b</em>c|y</p>"
  expect pasted("<p><em>a|b</em>c|</p>", "<p><em>x|y</em></p>") == "<p><em>xb</em>c|<em>y</em></p>"
}

test "parts of paragraphs carry on the paragraph that they're pasted in" {
  source = "<p>a|b</p><p>c|d</p>"
  expect pasted(source, "<p>x|y</p>") == "<p>xb</p><p>c|y</p>"
  expect pasted(source, "<p>w</p><p>|</p><p>z</p>") == "<p>w</p><p>b</p><p>c</p>|<p>z</p>"
  expect pasted(source, "<h2><b>x|y</b></h2>")
    == "<h2><b>x</b></h2><p><b>b</b></p><p><b>c</b></p>|<h2><b>y</b></h2>"
}

test "list items bring their list if they need one" {
  source = "<ol><li>a|b</li><li>c|d</li></ol>"
  expect pasted(source, "<p>x|y</p>") == "<p>x</p><ol><li>b</li><li>c</li></ol>|<p>y</p>"
  expect pasted(source, "<ul><li>x|y</li></ul>") == "<ul><li>xb</li><li>c|y</li></ul>"
}

test "a numbered list that a paste splits goes on counting" {
  target = "<ol start=4><li>x|y</li><li>z</li></ol>"
  expect pasted("<ol><li>a|b</li></ol><h2>c|d</h2>", target)
    == "<ol start=4><li>xb</li></ol><h2>c</h2>|<ol start=4><li>y</li><li>z</li></ol>"
  expect pasted("<ol><li>a|b</li><li>c</li></ol><h2>d|e</h2>", target)
    == "<ol start=4><li>xb</li><li>c</li></ol><h2>d</h2>|<ol start=6><li>y</li><li>z</li></ol>"
}

test "an item that's pasted inside another is counted like any other" {
  expect pasted("<ol>|<li>b</li>|</ol>", "<ol><li>x|y</li><li>z</li></ol>")
    == "<ol><li>x</li><li>b</li>|<li>y</li><li>z</li></ol>"
}

test "what the rules ban at the caret is moved out, or loses its tags" {
  expect pasted("<p>|<a href=1>b</a>|</p>", "<p><a href=2>x|y</a></p>")
    == "<p><a href=2>x</a><a href=1>b</a>|<a href=2>y</a></p>"
  expect pasted("<p>|<b>b</b>|</p>", "<pre>x|y</pre>") == "<pre>xb|y</pre>"
}

test "an id that's in use isn't pasted again" {
  expect pasted("|<hr id=a><hr id=b>|", "<hr id=a>|") == "<hr id=a><hr><hr id=b>|"
}

test "cutting and pasting in the same place changes nothing" {
  at = scene(
    each(
      "<p id=1>a|b</p><p>c|d</p>",
      "<p id=1>|b</p><p>c|</p>",
      "<p><em>a|b</em>c<b>d|e</b></p>",
      "<p>a|b<a id=1>c|d</a></p>",
      "<ul><li><b>a|b</b></li><li>c</li><li><b>d|e</b></li></ul>",
      "<h2>a</h2>|<p>b</p>|<p>c</p>",
    )
  )
  cut = deleting.delete_range(at.document, at.from, at.to)
  restored = paste(cut.document, cut.caret, copy_range(at.document, at.from, at.to))
  expect spelled(restored.document.items) == spelled(at.document.items)
}

test "any selection pastes anywhere with all of its letters" (
  written: Jumble,
  from: u8,
  to: u8,
  place: u8,
) {
  for at in generated_scenes(written, from, to) {
    list = at.document.items
    caret = Int(place) * 13 % (list.size + 1)
    edited = paste(at.document, caret, copy_range(at.document, at.from, at.to))
    result = edited.document.items
    expect oracle.is_sound(at.document.rules, result)
    expect letters(result[..edited.caret]) == letters(list[..caret] + list[at.from..at.to])
    expect letters(result[edited.caret..]) == letters(list[caret..])
  }
}
