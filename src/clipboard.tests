import ./deleting
import ./helpers {
  built_in_with, Jumble, Scene, generated_scenes, ids, letters, marked, scene, spelled,
}
import ./oracle

fn clip_of(html: Str) -> Clip {
  at = scene(html)
  copy_range(at.document, at.from, at.to)
}

// Copies the selection of `source`, and pastes it at the caret of `target`.
fn copied_to(source: Str, target: Str) -> Text {
  at = scene(target)
  marked(paste(at.document, at.from, clip_of(source)))
}

test "a copy is balanced" {
  expect spelled(clip_of("<p><em>a|b</em></p><h2>c|d</h2>").balanced())
    == "[p][em]b[/em][/p][h2]c[/h2]"
  expect spelled(clip_of("<p><em>a|b|</em></p>").balanced()) == "b"
}

test "part of a phrase is pasted as a whole one" {
  expect copied_to("<p><em>a|b</em>c|</p>", "<p>x|y</p>") == "<p>x<em>b</em>c|y</p>"
  expect copied_to("<p><em>a|b</em>c|</p>", "<p><em>x|y</em></p>")
    == "<p><em>xb</em>c|<em>y</em></p>"
}

test "parts of paragraphs carry on the paragraph that they're pasted in" {
  source = "<p>a|b</p><p>c|d</p>"
  expect copied_to(source, "<p>x|y</p>") == "<p>xb</p><p>c|y</p>"
  expect copied_to(source, "<p>w</p><p>|</p><p>z</p>") == "<p>w</p><p>b</p><p>c</p>|<p>z</p>"
  expect copied_to(source, "<h2><b>x|y</b></h2>")
    == "<h2><b>x</b></h2><p><b>b</b></p><p><b>c</b></p>|<h2><b>y</b></h2>"
}

test "list items bring their list if they need one" {
  source = "<ol><li>a|b</li><li>c|d</li></ol>"
  expect copied_to(source, "<p>x|y</p>") == "<p>x</p><ol><li>b</li><li>c</li></ol>|<p>y</p>"
  expect copied_to(source, "<ul><li>x|y</li></ul>") == "<ul><li>xb</li><li>c|y</li></ul>"
}

test "a picture and its caption bring their figure" {
  expect copied_to("<figure>|<img><figcaption>a</figcaption>|</figure>", "<p>x|y</p>")
    == "<p>x</p><figure><img><figcaption>a</figcaption></figure>|<p>y</p>"
  expect copied_to("<figure>|<img>|</figure>", "<p>x|y</p>") == "<p>x<img>|y</p>"
}

test "a numbered list that a paste splits goes on counting" {
  target = "<ol start=4><li>x|y</li><li>z</li></ol>"
  expect copied_to("<ol><li>a|b</li></ol><h2>c|d</h2>", target)
    == "<ol start=4><li>xb</li></ol><h2>c</h2>|<ol start=4><li>y</li><li>z</li></ol>"
  expect copied_to("<ol><li>a|b</li><li>c</li></ol><h2>d|e</h2>", target)
    == "<ol start=4><li>xb</li><li>c</li></ol><h2>d</h2>|<ol start=6><li>y</li><li>z</li></ol>"
}

test "an item that's pasted inside another is counted like any other" {
  expect copied_to("<ol>|<li>b</li>|</ol>", "<ol><li>x|y</li><li>z</li></ol>")
    == "<ol><li>x</li><li>b</li>|<li>y</li><li>z</li></ol>"
}

test "what the rules ban at the caret is moved out, or loses its tags" {
  expect copied_to("<p>|<a href=1>b</a>|</p>", "<p><a href=2>x|y</a></p>")
    == "<p><a href=2>x</a><a href=1>b</a>|<a href=2>y</a></p>"
  expect copied_to("<p>|<b>b</b>|</p>", "<pre>x|y</pre>") == "<pre>xb|y</pre>"
}

test "an id that's in use isn't pasted again" {
  expect copied_to("|<hr id=a><hr id=b>|", "<hr id=a>|") == "<hr id=a><hr><hr id=b>|"
}

test "the text after the caret keeps its block's attributes" {
  expect copied_to("<p>a|b</p><p hidden>c|d</p>", "<p>x|y</p>") == "<p>xb</p><p>c|y</p>"
  expect copied_to("<p>a|b</p><p id=c>c|d</p>", "<p id=y lang=fr>|y</p>")
    == "<p>b</p><p id=y lang=fr>c|y</p>"
}

test "a list or an item that's joined to a pasted one counts on from it" {
  expect copied_to("<ol><li>a|b</li><li>c|d</li></ol>", "<ol><li value=5>x|y</li></ol>")
    == "<ol><li value=5>xb</li><li>c|y</li></ol>"
  expect copied_to(
    "<ol><li>a|b</li></ol><ol start=7><li>c|d</li></ol>",
    "<ol type=a start=3><li>x|y</li></ol>",
  ) == "<ol type=a start=3><li>xb</li></ol><ol type=a start=7><li>c|y</li></ol>"
}

test "an empty block keeps its attributes when a paste carries it on" {
  expect copied_to("<p>a|b</p><p>c|d</p>", "<p id=x>|</p>") == "<p id=x>b</p><p>c</p>|"
}

test "cutting and pasting in the same place changes nothing" {
  at = scene(
    each(
      "<p id=1>a|b</p><p>c|d</p>",
      "<p id=1>|b</p><p>c|</p>",
      "<p><em>a|b</em>c<b>d|e</b></p>",
      "<p>a|b<a id=1>c|d</a></p>",
      "<ul><li><b>a|b</b></li><li>c</li><li><b>d|e</b></li></ul>",
      "<h2>a</h2>|<p>b</p>|<p>c</p>",
    )
  )
  cut = deleting.delete_range(at.document, at.from, at.to)
  restored = paste(cut.document, cut.caret, copy_range(at.document, at.from, at.to))
  expect spelled(restored.document.items) == spelled(at.document.items)
}

test "any selection pastes anywhere with all of its letters" (
  written: Jumble,
  from: u8,
  to: u8,
  place: u8,
) {
  for at in generated_scenes(written, from, to) {
    list = at.document.items
    caret = Int(place) * 13 % (list.size + 1)
    edited = paste(at.document, caret, copy_range(at.document, at.from, at.to))
    result = edited.document.items
    expect oracle.is_sound(at.document.rules, result)
    expect letters(result[..edited.caret]) == letters(list[..caret] + list[at.from..at.to])
    expect letters(result[edited.caret..]) == letters(list[caret..])
  }
}

// Every letter is different, and what's copied is made capitals, so each is known after a paste.
const samples: List<Text> = [
  "<h2 class=h>a<b class=x>bc</b></h2><p><a href=1 id=n>d<em>ef</em></a> g</p>",
  "<ul class=u><li>a<p lang=fr>bc</p>d<ol><li>e</li></ol>f</li><li><b>g</b></li></ul>",
  "<table><tr><td>a<br>b</td><td><p>c</p>d</td></tr></table><p><b class=y>ef</b><a href=2>g</a></p>",
  "<p id=i class=p>a</p><p id=j></p><p id=k hidden>b</p><ol type=a><li>c</li></ol>",
]

// Calls `check` with each selection of one sample, and each caret in another.
fn each_paste(check: fn(Scene, Scene, Edited)) {
  site = built_in_with("@all: class")
  source = scene(samples[each(0..samples.size)], site).document
  target = scene(samples[each(0..samples.size)], site).document
  capitals = source.items.map(item => {
    if item is :char(char) { Item.char(char.upper_ascii()) } else { copy item }
  })

  copied = source.changed(Change { from: 0, to: capitals.size, items: capitals, caret: 0 }).document
  for from in 0..capitals.size {
    for to in from + 1..=capitals.size {
      clip = copy_range(copied, from, to)
      for caret in 0..=target.items.size {
        check(
          Scene { document: copied, from, to },
          Scene { document: target, from: caret, to: caret },
          paste(target, caret, clip),
        )
      }
    }
  }
}

test "a paste runs no words together, and only cuts one where it brings a block" {
  each_paste((source, target, edited) => {
    selected = source.document.items[source.from..source.to]
    (before, after) = (target.document.items[..target.from], target.document.items[target.from..])
    gaps: List<List<Item>> = if selected.any(item => item.is_block()) {
      [[], [:char(' ')]]
    } else {
      [[]]
    }

    found = oracle.words(edited.document.items)
    expect gaps.any(
      left => gaps.any(right => found == oracle.words(before + left + selected + right + after))
    )
  })
}

test "words stay apart where a paste takes the place of a paragraph's tag" {
  expect copied_to("<ul><li>a|b</li><li>c|d</li></ul>", "<ul><li>w<p>|y</p></li></ul>")
    == "<ul><li>w b</li><li>c|<p>y</p></li></ul>"
  expect copied_to("<ul><li><p>a|b</p>c|d</li></ul>", "<ul><li><p>x|</p>z</li></ul>")
    == "<ul><li><p>xb</p>c| z</li></ul>"
}

// Returns the elements around each letter, outermost first, without what only one part may have.
fn surroundings(list: [Item]) -> Map<Char, List<Tag>> {
  var found = Map<Char, List<Tag>>()
  chars = letters(list).char_list()
  for index, tags in oracle.tags_around_letters(list) {
    found[chars[index]] = tags.map(tag => tag.without("id").without("start").without("value"))
  }

  found
}

fn phrases(tags: [Tag]) -> List<Tag> { tags.filter(tag => not tag.element.is_block()) }

// Returns how many elements are open all through the selection. Those aren't copied.
fn shared_depth(at: Scene) -> Int {
  List.filled_by(at.to - at.from + 1, step => at.document.open_at(at.from + step).size).min() else 0
}

test "the text around a paste stays in its own elements, with their attributes" {
  each_paste((_, target, edited) => {
    found = surroundings(edited.document.items)
    for char, tags in surroundings(target.document.items) { expect found[char] == tags }
  })
}

test "pasted text is in the elements that it was copied with, and otherwise only the caret's" {
  each_paste((source, target, edited) => {
    found = surroundings(edited.document.items)
    came_in = surroundings(source.document.items)
    at_caret =
      target.document.path(target.from).map(start => target.document.tag(start).without("id"))
    is_in_cell = at_caret.any(tag => tag.element.is_cell())
    for char in letters(source.document.items[source.from..source.to]).chars {
      copied = came_in[char][shared_depth(source)..]
      for tag in phrases(copied) { expect found[char].has(tag) }
      for tag in phrases(found[char]) { expect copied.has(tag) or at_caret.has(tag) }

      // A block may be joined to a like one at the caret, and a cell can't hold every block.
      for tag in copied {
        is_joined = found[char].any(each => each.element == tag.element and at_caret.has(each))
        is_refused = is_in_cell and not target.document.rules.holds(:td, tag.element)
        if tag.element.is_block() { expect found[char].has(tag) or is_joined or is_refused }
      }
    }
  })
}

test "a paste leaves no id in use twice, and loses none that was there" {
  each_paste((_, target, edited) => {
    found = ids(edited.document.items)
    expect Set.of(found).size == found.size
    for id in ids(target.document.items) { expect found.has(id) }
  })
}
