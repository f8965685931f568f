import ./clipboard
import ./helpers { marked, pasted }
import ./importing
import ./reader
import ./rules

test "the id goes to the first block that arrives, and the other attributes don't" {
  expect pasted("<hr><p>n</p>", "<p id=s hidden>|</p>").marked == "<hr id=s><p>n</p>|"
  expect pasted("<hr><p>n</p>", "<table><tr><td><p id=s>|</p></td></tr></table>").marked
    == "<table><tr><td><p id=s>n</p>|</td></tr></table>"
}

test "a pasted id that's in use doesn't count as the block's own" {
  expect pasted("<h2 id=s>n</h2>", "<h2 id=s>|</h2>").marked == "<h2 id=s>n</h2>|"
  expect pasted("<h2 id=t>n</h2>", "<p id=s>|</p><hr id=t>").marked == "<h2 id=s>n</h2>|<hr id=t>"
}

test "an id is passed on even if a later element had it too in the file" {
  opened = document.open(rules.built_in(), reader.read("<p id=s></p><hr id=s>")).0
  clip = importing.clip_for(opened, 1, "<h2>n</h2>").0
  expect marked(clipboard.paste(opened, 1, clip)) == "<h2 id=s>n</h2>|<hr>"
}

test "of several empty blocks, the innermost passes on its id and the others stay" {
  expect pasted("<h2>n</h2>", "<ul id=u><li id=s>|</li></ul>").marked
    == "<ul id=u></ul><h2 id=s>n</h2>|"
}

test "a phrase or a line break that has an id stays, in its block" {
  expect pasted("<hr>", "<p id=s><a id=t>|</a></p>").marked == "<p id=s><a id=t></a></p><hr>|"
  expect pasted("<hr>", "<p id=s>|<br id=t></p>").marked == "<hr>|<p id=s><br id=t></p>"
}

test "an empty item is only counted if it stays" {
  list = "<ol><li>a</li><li id=s>|</li><li>c</li></ol>"
  expect pasted("<hr>", list).marked == "<ol><li>a</li></ol><hr id=s>|<ol start=2><li>c</li></ol>"
  expect pasted("<hr id=t>", list).marked
    == "<ol><li>a</li><li id=s></li></ol><hr id=t>|<ol start=3><li>c</li></ol>"
}
