import ./document
import ./helpers { one_line }
import ./reader
import ./rules { Rules }

fn saved(html: Str, site: Rules = rules.built_in()) -> Text {
  one_line(document.open(site, reader.read(html)).0.items)
}

test "a list that's cut in two goes on counting" {
  fee = "<table><tr><td>£50</td></tr></table>"
  expect saved("<ol><li>Apply</li><li>Pay{fee}</li><li>Wait</li></ol>")
    == "<ol><li>Apply</li><li>Pay</li></ol>{fee}" + `<ol start="3"><li>Wait</li></ol>`
  expect saved(
    "<ol><li><h2>Apply</h2>Fill in the form.</li><li><h2>Pay</h2>Send the fee.</li></ol>"
  )
    == "<h2>Apply</h2><ol><li>Fill in the form.</li></ol>"
      + `<h2>Pay</h2><ol start="2"><li>Send the fee.</li></ol>`
}

test "both halves of an item show its number" {
  expect saved(`<ol id="s" type="a" start="4"><li>one</li><li>two<hr>more</li><li>three</li></ol>`)
    == `<ol id="s" type="a" start="4"><li>one</li><li>two</li></ol><hr>`
      + `<ol type="a" start="5"><li>more</li><li>three</li></ol>`
}

test "an item whose contents are all moved out is still counted" {
  expect saved(`<ol><li value="10">ten</li><li><pre>x</pre></li><li>twelve</li></ol>`)
    == `<ol><li value="10">ten</li></ol><pre>x</pre><ol start="12"><li>twelve</li></ol>`
}

test "a reversed list counts down from the number of items that it came with" {
  expect saved("<ol reversed><li>three</li><li>two<hr></li><li>one</li></ol>")
    == `<ol reversed="" start="3"><li>three</li><li>two</li></ol><hr>`
      + `<ol reversed=""><li>one</li></ol>`
}

test "a sub-list that's cut keeps its numbers, and so does the list around it" {
  expect saved(
    "<ol><li>A</li><li>B<ol><li>b1</li><li>b2<hr></li><li>b3</li></ol></li><li>C</li></ol>"
  )
    == "<ol><li>A</li><li>B<ol><li>b1</li><li>b2</li></ol></li></ol><hr>"
      + `<ol start="2"><li><ol start="3"><li>b3</li></ol></li><li>C</li></ol>`
}
