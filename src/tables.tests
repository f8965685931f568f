// A repair leaves each cell in the row and column that a browser gives it.
import random
import ./browser { Grid }
import ./helpers { opened, pasted, saved }
import ./rules { Rules }

test "tags that are missing, stray or written with a slash move no cell" {
  written = each(
    "<table><tr><td>Maths<td>9000</td></td></tr><tr><td>Law</td><td>8000</td></tr></table>",
    "<table><tr><td>Maths<td>9000<tr><td>Law<td>8000</td></td></tr></td></td></tr></table>",
    "<table><td>Maths</td><td>9000</td></tr><td>Law</td><td>8000</td></tr></table>",
    "<table><tr><td>Maths</td><td>9000</td></tr><tr><td/>Law</td><td>8000</td></tr></table>",
  )
  fees = "<table><tr><td>Maths</td><td>9000</td></tr><tr><td>Law</td><td>8000</td></tr></table>"
  expect saved(written) == fees
  expect pasted(written, "|").saved == fees
}

test "rows and cells that are pasted in a table are read as its own would be" {
  expect pasted("<tr><td>b<td>c</td></td></tr>", "<table><tr><td>a</td></tr>|</table>").saved
    == "<table><tr><td>a</td></tr><tr><td>b</td><td>c</td></tr></table>"
  expect pasted("<td>b<td>c</td></td>", "<table><tr><td>a</td>|</tr></table>").saved
    == "<table><tr><td>a</td><td>b</td><td>c</td></tr></table>"
}

test "a table in a cell loses its tags, even if the cell has no end tag" {
  expect saved("<table><tr><td>Mon<table><tr><td>am</td></tr></table><td>Room 1</td></tr></table>")
    == "<table><tr><td>Mon am</td><td>Room 1</td></tr></table>"
}

test "an item in a cell keeps its number, and the cell stays whole" {
  site = rules.parse("top: p ol\nol: li\np: text\nli td: text ol table\ntable: tr\ntr: td")
  expect saved("<ol><li>a<table><tr><td><li>b<li>c<td>d</table><li>e</ol>", site)
    == `<ol><li>a<table><tr><td><ol start="2"><li>b</li><li>c</li></ol></td><td>d</td></tr></table>`
      + `</li><li value="4">e</li></ol>`
}

test "an empty list between cells doesn't change the numbers of a list around the table" {
  inner =
    each("<ol><li></li></ol>", "<ol><li id=x></li></ol>", "<ol><li><ol></li><li></li></ol></ol>")
  written = "<ol><li>a<table><tr><td>b</td>{inner}<td>c</table><li>d</ol>"
  expect saved(written).ends_with(`<ol start="2"><li>d</li></ol>`)
  expect saved(written.replace(inner, "<li></li>")).ends_with(`<ol start="3"><li>d</li></ol>`)
}

test "text outside any cell gets one" {
  expect saved("<table><tr><td>Law</td>8000</td></tr></table>")
    == "<table><tr><td>Law</td><td>8000</td></tr></table>"
  expect saved("<table><tr><td>a</td>b</td><img></td><h2>c</h2><td>d</table>")
    == "<table><tr><td>a</td><td>b</td><td><img></td><td>c</td><td>d</td></tr></table>"
}

test "a heading before the first row or after the last is moved out" {
  expect saved("<table><h2>a</h2><tr><td>b</td></tr><h2>c</h2>{each("</table>", "")}")
    == "<h2>a</h2><table><tr><td>b</td></tr></table><h2>c</h2>"
}

test "an anchor between cells goes in the next cell, and that's listed" {
  written = `<table><tr><a name="law"></a><td>Law</td><td>8000</td></tr></table>`
  expect saved(written) == `<table><tr><td><a name="law"></a>Law</td><td>8000</td></tr></table>`
  expect opened(written).repairs
    == ["Line 1: Moved <a>, which stood outside the table's cells, into one"]
}

test "after the last cell, an anchor goes at the end of that" {
  anchor = each("<a id=x></a>", "<a id=x> </a>", "<a id=x>", "<a id='x'/>")
  ending = each("</td>%</tr></table>", "</tr>%</table>", "</td>%", "</tr>%<caption></caption>")
  expect saved("<table><tr><td>a<td>b{ending.replace("%", anchor)}")
    .starts_with(`<table><tr><td>a</td><td>b<a id="x"></a></td></tr>`)
}

test "an anchor that's pasted between cells gets no cell of its own" {
  row = "<table><tr><td>a</td>%<td>b</td></tr>#</table>"
  expect pasted("<a id=x></a>", row.replace("%", "|").replace("#", "")).saved
    == `<table><tr><td>a</td><td><a id="x"></a>b</td></tr></table>`
  expect pasted("<a id=x></a>", row.replace("%", "").replace("#", "|")).saved
    == `<table><tr><td>a</td><td>b<a id="x"></a></td></tr></table>`
}

test "a block with no text adds no cell, and doesn't cut the table" {
  (loose, before) = each(
    ("<p></p>", ""),
    ("<blockquote><p>", ""),
    ("<hr>", "<hr>"),
    ("<h2 id=x>", `<h2 id="x"></h2>`),
  )
  expect saved("<table><tr><td>a</td>{loose}<td>b</td></tr></table>")
    == "{before}<table><tr><td>a</td><td>b</td></tr></table>"
  expect saved("<table><caption>c{loose}</caption><tr><td>a</td></tr></table>")
    == "{before}<table><caption>c</caption><tr><td>a</td></tr></table>"
}

test "an empty row or definition stays without its end tag" {
  expect saved("<table><tr><td rowspan=2>a<tr><tr><td>b</table>")
    == `<table><tr><td rowspan="2">a</td></tr><tr></tr><tr><td>b</td></tr></table>`
  expect saved("<dl><dt>a<dd><dt>b<dd>c</dl>") == "<dl><dt>a</dt><dd></dd><dt>b</dt><dd>c</dd></dl>"
}

test "a kind of cell that the rules don't allow becomes the other kind" {
  site = rules.parse("top: p table\np td: text\ntable: tr\ntr: td")
  page = opened("<table><tr><th>Fee</th><td>9000</td></tr></table>", site)
  expect page.saved == "<table><tr><td>Fee</td><td>9000</td></tr></table>"
  expect page.repairs == ["Line 1: Changed <th>, which isn't allowed there, to <td>"]
}

test "where a stray </tbody> ends a rowspan, the next rows get a tbody" {
  expect saved("<table><tr><td rowspan=2>a</td></tr></tbody><tr><td>b</td></tr></table>")
    == `<table><tr><td rowspan="2">a</td></tr><tbody><tr><td>b</td></tr></tbody></table>`
}

test "an <hr> after the last row is moved after the table" {
  page = opened("<table><tr><td>a</td></tr><hr></table>")
  expect page.saved == "<table><tr><td>a</td></tr></table><hr>"
  expect page.repairs == ["Line 1: Moved <hr>, which stood in no cell, out of the table"]
}

test "a table that's directly in another ends that one" {
  page = opened("<table><tr><td>a</td></tr><table><tr><td>b</td></tr></table>")
  expect page.saved == "<table><tr><td>a</td></tr></table><table><tr><td>b</td></tr></table>"
  expect page.repairs == ["Line 1: Added the missing </table>"]
}

// Returns the tables that were written with cells.
fn grids(written: Str) -> List<Grid> {
  var tables = browser.Tables {}
  tables.read(written)
  tables.grids.filter(grid => grid.cells.any(cell => not cell.title.is_empty()))
}

// These are the built-in rules, some that allow a table almost anywhere, and some that have no th,
// no caption, and no text directly in a cell.
fn sites() -> List<Rules> {
  generous = """
    top td th li div: text p h2 hr ol ul div table a b br wbr img
    p h2 a b caption: text a b br wbr img
    ol ul: li
    table: caption colgroup thead tbody tr
    colgroup: col
    thead tbody: tr
    tr: td th
    """
  strict = "top: p table\np: text a\na: text\ntable: tbody thead\ntbody thead: tr\ntr: td\ntd: p"
  [rules.built_in(), rules.parse(generous), rules.parse(strict)]
}

const part_names: List<Text> =
  "td td td td td th tr tr tr tbody thead caption colgroup table".words().map(name => copy name)

const other_names: List<Text> = "p h2 ol ul li li div a b font".words().map(name => copy name)
const spans: List<Text> = ["", "", "", "", " rowspan=2", " rowspan=3", " colspan=2", " /"]

const textless: List<Text> = [
  "<hr>", "<br>", "<wbr>", "<!--c-->", "<p></p>", "<p id=%>", "<li id=%></li>", "<a name=%>",
  "<a id=%></a>", "<a name=%> </a>", "<a href=%></a>", "<b lang=fr>", "<br id=%>", "<input>",
]

// Draws any tags at all, but no text outside a cell, and no table in a caption.
fn drawn_table(edit dice: random.Rng, size: Size) -> Text {
  var written = "", tables = browser.Tables {}
  for index in 0..size {
    part = part_names[dice.below(part_names.size)]
    other = other_names[dice.below(other_names.size)]
    piece = match dice.below(13) {
      0..=8 if tables.open.is_empty() => if dice.below(3) == 0 { "<table>" } else { "<{other}>" }
      0..=3 if part != "table" or tables.open.last() != "caption" =>
        "<{part} title={index}{spans[dice.below(spans.size)]}>"
      4..=5 => "</{part}>"
      6 => "</{other}>"
      7 => "<{other}>"
      8..=9 => textless[dice.below(textless.size)].replace("%", "{index}")
      _ if not tables.is_in_cell() => " "
      else => "w{index}"
    }

    tables.read(piece)
    written.add(piece)
  }

  written
}

fn misplaced(site: Rules, written: Str) -> Text? {
  file = saved(written, site)
  if grids(file) == grids(written) { none } else { "{written} is saved as {file}" }
}

test "each cell keeps the row, the column and the text that a browser gives it" (seed: u64) {
  var dice = random.new(seed)
  for site in sites() {
    for size in 5..45 {
      written = drawn_table(edit dice, size)
      expect misplaced(site, written) is none
    }
  }
}
