import ./helpers { Jumble, generated_scenes, marked, scene }
import ./oracle

fn inserted(html: Str, element: Element) -> Text {
  at = scene(html)
  marked(insert(at.document, at.from, Tag { element }))
}

fn wrapped(html: Str, element: Element) -> Text {
  at = scene(html)
  marked(wrap(at.document, at.from, at.to, Tag { element }))
}

fn offers(html: Str) -> Text {
  at = scene(html)
  offered(at.document, at.from, at.to).map(element => element.name).join(" ")
}

test "an element is inserted with the caret where its text goes" {
  expect inserted("<p>a|b</p>", :em) == "<p>a<em>|</em>b</p>"
  expect inserted("<p>a|b</p>", :br) == "<p>a<br>|b</p>"
  expect inserted("|", :table) == "<table><tr><td>|</td></tr></table>"
  expect inserted("<p>a|b</p>", :ul) fails Refusal { .. }
}

test "a phrase is closed and reopened around the tags that a selection cuts" {
  expect wrapped("<p>a|b<b>c</b>|d</p>", :em) == "<p>a<em>b<b>c</b>|</em>d</p>"
  expect wrapped("<p><b>a|b</b>c|d</p>", :em) == "<p><b>a<em>b</em></b><em>c|</em>d</p>"
  expect wrapped("<h2>a|b</h2><p>c|d</p>", :em) == "<h2>a<em>b</em></h2><p><em>c|</em>d</p>"
}

test "a block takes in the whole of the blocks that a selection cuts" {
  expect wrapped("<p>a|b</p><p>c|d</p>", :blockquote)
    == "<blockquote><p>ab</p><p>cd</p>|</blockquote>"
  expect wrapped("<p>a|b</p><p>c|d</p>", :ol) == "<ol><li>ab</li><li>cd</li>|</ol>"
  expect wrapped("<ul><li>a|b|</li></ul>", :ul) == "<ul><li>a<ul><li>b</li>|</ul></li></ul>"
}

test "only what can hold the selection is offered" {
  expect offers("<pre>a|b|c</pre>") == "strong em a code"
  expect offers("<pre>|<a>b</a>|</pre>") == "strong em code"
  expect offers("|<p></p>|") == "ul ol blockquote"
  expect offers("|<hr>|") == ""
}

test "whatever is offered is what's added, and nothing else can be" (
  written: Jumble,
  from: u8,
  to: u8,
) {
  for at in generated_scenes(written, from, to) {
    before = at.document.items
    for element in insertable(at.document, at.from) {
      after = insert(at.document, at.from, Tag { element }).document.items
      expect after[at.from].element() == element and after[..at.from] == before[..at.from]
      expect after.last_items(before.size - at.from) == before[at.from..]
    }

    choices = offered(at.document, at.from, at.to)
    for element in [
      Element.em,
      Element.a,
      Element.code,
      Element.p,
      Element.ul,
      Element.blockquote,
    ] {
      after = wrap(at.document, at.from, at.to, Tag { element }) catch _ {
        expect not choices.has(element)
        continue
      }

      expect choices.has(element) and after.document.open_at(after.caret).last() == element
      expect oracle.words(after.document.items).join("") == oracle.words(before).join("")
    }
  }
}

// Each of these tags has its partner here too.
fn is_whole(list: [Item]) -> Bool {
  var depth = 0
  for item in list {
    if item is :open(_) { depth += 1 }
    if item is :close(_) { depth -= 1 }
    if depth < 0 { return false }
  }

  depth == 0
}

const samples: List<Text> = [
  "<h2>a<b>b</b></h2><hr><p><a>c<em>d</em></a> <img></p>",
  "<ul><li>a<p>b</p>c<ol><li></li></ol></li></ul><pre>d<code>e</code></pre>",
  "<table><tr><td>a</td><td><p>b</p></td></tr></table><figure><img></figure>",
]

test "a selection is widened just as far as it takes to cut no element" {
  sample = scene(samples[each(0..samples.size)]).document
  list = sample.items
  for from in 0..list.size {
    for to in from + 1..=list.size {
      (start, end) = widened(sample, from, to)
      expect start <= from and to <= end and is_whole(list[start..end])
      for first in start..=from {
        for last in to..=end {
          expect is_whole(list[first..last]) == ((first, last) == (start, end))
        }
      }
    }
  }
}

test "the menu opens for a selection that's inside 40,000 elements" {
  at = scene("<p>" + "<b>x".repeat(40_000) + "|y|" + "</b>".repeat(40_000) + "</p>")
  expect offered(at.document, at.from, at.to).has(:em)
}

test "a phrase is offered for part of a line just when its tags could go around it" {
  sample = scene(samples[each(0..samples.size)]).document
  list = sample.items
  for from in 0..list.size {
    for to in from + 1..=list.size {
      selected = list[from..to]
      is_part_of_line = is_whole(selected) and not selected.any(item => item.is_block())
      if not is_part_of_line or not selected.any(item => item is :char(_) | :void(_)) { continue }

      choices = offered(sample, from, to)
      for element in Element.all.filter(each => each.kind() is :phrase) {
        expected =
          list[..from] + start_tags([element]) + selected + end_tags([element]) + list[to..]
        expect choices.has(element) == oracle.is_sound(sample.rules, expected)
        if choices.has(element) {
          expect wrap(sample, from, to, Tag { element }).document.items == expected
        }
      }
    }
  }
}
