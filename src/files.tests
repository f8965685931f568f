// Follows words from the bytes that are opened to the bytes that are saved. The words to expect are
// known from how each file is made up, so a word that the reader loses can't go unnoticed.
import html
import random
import ./document
import ./element { Element }
import ./helpers { Jumble, chosen, jumble, one_line, opened, rule_sets, spelled }
import ./oracle
import ./reader
import ./rules { Rules }
import ./writer

// Each is written as on the left, and shown as on the right. A % stands for a word of its own.
const whole_pieces: List<(Text, Text)> = [
  ("%", "%"),
  (" % ", " % "),
  ("\r\n%", " %"),
  (`"%" `, `"%" `),
  (`%" % `, `%" % `),
  ("%' %", "%' %"),
  ("% = %", "% = %"),
  ("% < %", "% < %"),
  ("%<3", "%<3"),
  ("é%字😀", "é%字😀"),
  ("%&amp;%", "%&%"),
  ("&amp;lt;%", "&lt;%"),
  ("&lt;b&gt;%&lt;/b&gt;", "<b>%</b>"),
  ("&lt;!--%--&gt;", "<!--%-->"),
  ("&quot;%&apos;", `"%'`),
  ("&eacute;%&#233;&#xE9;", "é%éé"),
  ("&#147;%&#x1F600;", "“%😀"),
  ("&copy %&pound5", "© %£5"),
  ("R&D% & %&zzz;", "R&D% & %&zzz;"),
  ("&am<b></b>p;%", "&amp;%"),
  ("%&nbsp;%&shy;%&#8203;", "%\u{a0}%\u{ad}%\u{200b}"),
  ("%&#32;%&#13;%&Tab;", "% % % "),
  ("<p>", " "),
  ("</P >", " "),
  ("<ul><li>", " "),
  ("<td>%</td>", " % "),
  ("<pre>\n%\n%</pre>", " % % "),
  ("<div\nclass = 'a b'>", " "),
  ("<br/>", " "),
  (`<img alt=" no " src=a.png>`, " "),
  ("<b>", ""),
  ("</b>", ""),
  ("<b>% > %</b>", "% > %"),
  ("<o:p>%</o:p>", "%"),
  ("<svg><text>%<tspan>%</tspan></text><TEXT x=1><a>%</a></TEXT></svg>", " %% % "),
  ("<svg><svg></svg><g><text>%</text></g></svg>", " % "),
  ("<svg><path/></svg>", ""),
  ("<svg/>", ""),
  ("</svg>", ""),
  ("%<text>%</text>", "%%"),
  (`<a href="/x?a=1&copy=2">%</a>`, "%"),
  (`<a title="no > no">%`, "%"),
  (`<a title='no > 12" no'>%`, "%"),
  (`<a title="no > <b>no</b>" id=n>%`, "%"),
  (`<a title="<a href='/'>no</a>">%</a>`, "%"),
  (`<a href="/x"id="y">%`, "%"),
  (`<a href="/x"/>%</a>`, "%"),
  (`<!-- 12" no > -->`, ""),
  ("<!DOCTYPE no>", ""),
  ("<style>no > no</style>", ""),
  ("<title>no</title>", ""),
  (`<script>no("<script></" + "script>")</script>`, ""),
  (`<script><!-- no("<script></script>") --></script>`, ""),
]

// Replaces each % by a word, so that no two are the same.
fn numbered(text: Str) -> Text {
  var done = "", count = 0
  for char in text.chars {
    if char == '%' { count += 1 }
    if char == '%' { done.add("w{count}.") } else { done.push_char(char) }
  }

  done
}

fn expect_words_saved(pieces: [(Text, Text)]) {
  file = numbered(pieces.map(piece => copy piece.0).join(""))
  shown = numbered(pieces.map(piece => copy piece.1).join(""))
  for site in rule_sets() {
    expect oracle.words_of_html(opened(file, site).file) == shown.words().map(word => copy word)
  }
}

test "a file is saved with just the words that it shows" (choices: Jumble) {
  expect_words_saved(chosen(whole_pieces, choices))
}

test "the words are kept whichever two pieces meet" {
  for first in whole_pieces {
    for second in whole_pieces { expect_words_saved([first, second]) }
  }
}

// These are the only elements whose contents may go.
const never_shown: List<Text> = ["script", "style", "title", "template"]

// These stand in a line as a picture does.
const players: List<Text> = ["audio", "video", "object"]

// Returns the words by the library's tokenizer, for any elements at all.
fn shown_words(file: Str) -> List<Text> {
  var text = "", is_left_out = false
  for token in html.tokens(file) {
    match token {
      :text(part) => if not is_left_out { text.add(part) }
      :start(html.Tag { name, .. }) | :end(name) => {
        if never_shown.has(name) {
          is_left_out = token is :start(_)
        } else if oracle.keeps_words_apart(name) or players.has(name) {
          text.push(' ')
        }
      }
      :comment(_) => {}
    }
  }

  text.words().map(word => copy word)
}

test "whatever element text is in, it's saved as a browser shows it" {
  others =
    "xmp listing plaintext xml svg math nobr blink meter o:p my-own".words().map(name => copy name)

  // A browser never shows what's in an iframe.
  known = Element.all.filter(element => element is not :iframe)
  contents = each("b", "b <i>c</i>", "b&amp;c", "b <!-- c --> d", "<style>b</style>", "<b c>d")
  for name in known.map(element => copy element.name) + others + never_shown {
    end_tag = if html.is_void(name) { "" } else { "</{name}>" }
    file = "a<{name}>{contents}{end_tag}y<i>&amp;z</i>"
    for site in rule_sets() {
      expect shown_words(opened(file, site).file) == shown_words(file)
    }
  }
}

test "two buttons, or the words on either side of a video, don't become one word" {
  site = rules.built_in()
  expect opened("<button>Yes</button><button>No</button>", site).file == "<p>Yes No</p>\n"
  expect opened("Watch<iframe src=v></iframe>Apply", site).file == "<p>Watch Apply</p>\n"
}

// A browser would hide the words that come after these.
const broken_pieces: List<Text> = [
  `<a href="/x>%</a>`,
  `<a href='/x>%</a>`,
  `<a href=/x">%</a>`,
  `<a href="/x %</a>`,
  `<a href="/x" %</a>`,
  `<a href="/x % `,
  `<img src="a.png>%`,
  `<img src=a.png alt='%`,
  `<p class="x'>%`,
  "<p % %",
  "<p class= %",
  "</b %",
  `</b x=">%`,
  "<! %",
  "<style>no</style %",
  "<style>%",
  "<title>%",
  "<script src=a>%",
  `<script src="a"/>%`,
  "<%@example.edu>",
  "%<%",
]

// Some of the markup may be kept as text too, so this only looks for the numbered words.
fn expect_no_word_lost(site: Rules, pieces: [Text]) {
  file = numbered(pieces.join(""))
  shown = oracle.words_of_html(opened(file, site).file).join(" ")
  expect numbers_of_words(shown) == numbers_of_words(file)
}

fn numbers_of_words(text: Str) -> List<Int> {
  text.split('w').filter_map(rest => rest.cut('.').0.to_int())
}

test "no word is lost after an unclosed quote or an unfinished tag" (choices: Jumble) {
  expect_no_word_lost(
    rules.built_in(),
    chosen(whole_pieces.map(piece => copy piece.0) + broken_pieces, choices),
  )
}

test "no word is lost, whichever two pieces follow a broken one" {
  pieces = whole_pieces.map(piece => copy piece.0) + broken_pieces
  site = rules.built_in()
  first = broken_pieces[each(0..broken_pieces.size)]
  for second in pieces {
    for third in pieces { expect_no_word_lost(site, [first, second, third]) }
  }
}

const scraps: List<Text> = [
  "%",
  "%",
  " ",
  "<",
  ">",
  ">",
  "/",
  "=",
  `="`,
  `"`,
  `">`,
  "'",
  "<a ",
  "</a",
  "<p>",
  "&",
]

test "every word that a browser shows is saved, and the file reopens as it is" (seed: u64) {
  site = rules.built_in()
  var dice = random.new(seed)
  for _ in 0..200 {
    inside = List.filled_by(9, _ => copy scraps[dice.below(scraps.size)])
    file = numbered("<a {inside.join("")}>%")
    text = opened(file, site).file
    (reopened, repairs) = document.open(site, reader.read(text))
    expect repairs.is_empty() and writer.write(reopened.items) == text
    if has_tag_in_value(file) { continue }

    kept = numbers_of_words(oracle.words_of_html(text).join(" "))
    for number in numbers_of_words(oracle.words_of_html(file).join(" ")) { expect kept.has(number) }
  }
}

// In `<a b="<a c=">d">`, a browser shows the d. NOTES.md has us take it for the second tag's value.
fn has_tag_in_value(file: Str) -> Bool {
  html.tokens(file).any(token => {
    token is :start(tag) and tag.attributes.any(((_, value)) => value.has('<') and value.has('='))
  })
}

// Returns the text's bytes in Windows-1252, which are those of Latin-1 but for a few signs.
fn in_windows_1252(text: Str) -> List<u8> {
  text.char_list().map(char => match char {
    '€' => 0x80
    '„' => 0x84
    '…' => 0x85
    '’' => 0x92
    '“' => 0x93
    '”' => 0x94
    else => u8(Int(char))
  })
}

test "an old file keeps the letters that look like UTF-8" {
  file = each("<p>“CAFÉ”</p>\n", "<p>JOSÉ’S café, „Gruß“</p>\n")
  expect opened(in_windows_1252(file)).file == file
}

test "a file that's mostly UTF-8 may have a part in Windows-1252" {
  file = concat(["<p>café “x”</p>", in_windows_1252("<p>naïve</p>")])
  expect opened(file).file == "<p>café “x”</p>\n<p>naïve</p>\n"
}

// In Windows-1252, each word has this many seeming UTF-8 characters, and this many stray bytes.
const old_words: List<(Text, Int, Int)> = [
  ("plain", 0, 0),
  ("naïve", 0, 1),
  ("€5…", 0, 2),
  ("é”", 0, 2),
  ("JOSÉ’S", 1, 0),
  ("„Gruß“", 1, 1),
  ("café…”", 1, 0),
]

const new_words: List<Text> = ["é", "“x”", "字", "😀"]

test "a file is read wholly as Windows-1252 unless it's mostly UTF-8, or says it is" (seed: u64) {
  var dice = random.new(seed)
  has_mark = dice.below(4) == 0
  var file = concat([if has_mark { "\u{feff}" } else { "" }, in_windows_1252("à")])
  var as_mixture = "à", characters = 0, strays = 1
  for _ in 0..dice.below(8) {
    if dice.below(3) == 0 {
      word = new_words[dice.below(new_words.size)]
      file.extend(" {word}")
      as_mixture.add(" {word}")
      characters += word.char_list().count(char => Int(char) > 127)
    } else {
      (word, seeming, stray) = old_words[dice.below(old_words.size)]
      file.append(in_windows_1252(" {word}"))
      as_mixture.add(" {word.replace("É’", "ɒ").replace("ß“", "\u{7d3}").replace("é…”", "酔")}")
      characters += seeming
      strays += stray
    }
  }

  source = reader.read_bytes(file)
  listed = source.repairs.map(repair => repair.fix.message())
  if has_mark or characters > strays {
    expect spelled(source.items) == as_mixture
    expect listed == ["Read bytes that aren't UTF-8 as Windows-1252"]
  } else {
    expect spelled(source.items) == file.map(byte => html.unescape("&#{byte};")).join("")
    expect listed == ["Read the whole file as Windows-1252"]
  }
}

test "a link keeps its text despite a slash, if it has an end tag" {
  site = rules.built_in()
  (whole, repairs) = document.open(site, reader.read(`<p><a href="x"/>text</a> more</p>`))
  expect one_line(whole.items) == `<p><a href="x">text</a> more</p>`
  expect repairs[..] is [repair] and repair.fix is :ignored_slash(:a)
  expect opened(`<p><a name="x"/>text</p>`, site).file.trim() == `<p><a name="x"></a>text</p>`
}

test "an unclosed link in an earlier block leaves a link with a slash its end tag" {
  expect opened(`<p><a href="1">one</p><p><a href="2"/>two</a></p>`).file.lines()
    == [`<p><a href="1">one</a></p>`, `<p><a href="2">two</a></p>`]
}

test "after an unclosed link, a slash changes nothing, however the blocks are written" {
  site = rules.built_in()
  before = each("<p>%</p>", "<p>%", "%", "<h2>%%</h3>", "<ul><li>%", "<table><td>%", "<div>%</div>")
    .replace("%", "<a href=1>one")
  after = each("<p>%</p>", "<p>% %", "<li>%<li>%", "<td>%", "<p>x</p><h2><b>%</b></h2>")
  expect opened(before + after.replace("%", "<a href='2'/>two</a>"), site).file
    == opened(before + after.replace("%", "<a href='2'>two</a>"), site).file
}

test "a figure's picture keeps its link" {
  file = `<figure><a href="big.jpg"><img src="s.jpg" alt="Quad"></a><figcaption>Quad</figcaption></figure>`
  (whole, repairs) = document.open(rules.built_in(), reader.read(file))
  expect one_line(whole.items) == file and repairs.is_empty()
}

test "whatever a paragraph may hold opens in a figure with nothing to repair" (written: Jumble) {
  site = rules.built_in()
  line =
    document.open(site, reader.read(jumble(written))).0.items.filter(item => not item.is_block())
  contents = one_line(line)
  with_other_ids = contents.replace(` id="`, ` id="other-`)
  file = "<figure>{contents}<figcaption>c</figcaption>{with_other_ids}</figure>"
  (whole, repairs) = document.open(site, reader.read(file))
  expect one_line(whole.items) == file and repairs.is_empty()
}

test "a chart's labels don't become one word" {
  chart = "<svg><text>20<tspan>19</tspan></text><text>2020</text></svg>"
  expect opened(chart).file == "<p>2019 2020</p>\n"
}

test "a chart's labels stay apart after a link with a slash" {
  chart = "<svg><text>2019</text><text>2020</text></svg>"
  expect opened("<a href='x'/>In</a>{chart}").saved == `<p><a href="x">In</a> 2019 2020</p>`
}
