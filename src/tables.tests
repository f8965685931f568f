// A repair leaves each cell in the row and column that a browser gives it.
import ./clipboard
import ./document
import ./helpers { one_line, scene }
import ./importing
import ./reader
import ./rules { Rules }
import ./writer

// Also checks that the saved file opens again with nothing to repair.
fn saved(written: Str, site: Rules = rules.built_in()) -> Text {
  list = document.open(site, reader.read(written)).0.items
  expect document.open(site, reader.read(writer.write(list))).1 == []
  one_line(list)
}

fn pasted(text: Str, target: Str) -> Text {
  at = scene(target)
  clip = importing.clip_for(at.document, at.from, text).0
  one_line(clipboard.paste(at.document, at.from, clip).document.items)
}

test "tags that are missing, stray or written with a slash move no cell" {
  written = each(
    "<table><tr><td>Maths<td>9000</td></td></tr><tr><td>Law</td><td>8000</td></tr></table>",
    "<table><tr><td>Maths<td>9000<tr><td>Law<td>8000</td></td></tr></td></td></tr></table>",
    "<table><td>Maths</td><td>9000</td></tr><td>Law</td><td>8000</td></tr></table>",
    "<table><tr><td>Maths</td><td>9000</td></tr><tr><td/>Law</td><td>8000</td></tr></table>",
  )
  fees = "<table><tr><td>Maths</td><td>9000</td></tr><tr><td>Law</td><td>8000</td></tr></table>"
  expect saved(written) == fees
  expect pasted(written, "|") == fees
}

test "rows and cells that are pasted in a table are read as its own would be" {
  expect pasted("<tr><td>b<td>c</td></td></tr>", "<table><tr><td>a</td></tr>|</table>")
    == "<table><tr><td>a</td></tr><tr><td>b</td><td>c</td></tr></table>"
  expect pasted("<td>b<td>c</td></td>", "<table><tr><td>a</td>|</tr></table>")
    == "<table><tr><td>a</td><td>b</td><td>c</td></tr></table>"
}

test "a table in a cell loses its tags, even if the cell has no end tag" {
  expect saved("<table><tr><td>Mon<table><tr><td>am</td></tr></table><td>Room 1</td></tr></table>")
    == "<table><tr><td>Mon am</td><td>Room 1</td></tr></table>"
}

test "text outside any cell gets one" {
  expect saved("<table><tr><td>Law</td>8000</td></tr></table>")
    == "<table><tr><td>Law</td><td>8000</td></tr></table>"
}

test "an empty row or definition stays without its end tag" {
  expect saved("<table><tr><td rowspan=2>a<tr><tr><td>b</table>")
    == `<table><tr><td rowspan="2">a</td></tr><tr></tr><tr><td>b</td></tr></table>`
  expect saved("<dl><dt>a<dd><dt>b<dd>c</dl>") == "<dl><dt>a</dt><dd></dd><dt>b</dt><dd>c</dd></dl>"
}
