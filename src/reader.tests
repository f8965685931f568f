import ./helpers { spelled }

fn reading(written: Str) -> (Text, List<Fix>) {
  source = read(written)
  (spelled(source.items), source.repairs.map(repair => repair.fix))
}

test "tags, attributes, references and comments are read" {
  expect reading("\u{feff}<P Class=a id='b c'>x &amp; y<BR/>1 < 2</p><!-- n -->")
    == ("[p class=a id=b c]x & y[br]1 < 2[/p][! n ]", [])
  expect reading(`<a title="a > b" href=/x?a=1&copy=2>`)
    == ("[a title=a > b href=/x?a=1&copy=2]", [])
  expect reading("<pre>\r\n\r\na</pre>") == ("[pre]\na[/pre]", [])
}

test "the words after an unclosed quote are kept" {
  expect reading(`<a href="/x>one</a> two`) == ("[a href=/x]one[/a] two", [:closed_quote("a")])
  expect reading(`<a href="/x>one</a> <a href="/y">two</a>`)
    == ("[a href=/x]one[/a] [a href=/y]two[/a]", [:closed_quote("a")])
}

test "a quote in a later tag or in the text doesn't close one that was left open" {
  closed = [Fix.closed_quote("a")]
  expect reading(`<a href="/x>one<img alt=" two">`) == ("[a href=/x]one[img alt= two]", closed)
  expect reading(`<a href="/x>one<!-- 12" -->`) == (`[a href=/x]one[! 12" ]`, closed)
  expect reading(`<a href="/x>one</a> 12" > 10`) == (`[a href=/x]one[/a] 12" > 10`, closed)
}

test "a tag that has lost both its quote and its end is kept as text" {
  expect reading(`<a href="/x one</a> two`) == (`<a href="/x one[/a] two`, [:escaped_bracket])
  expect reading(`<a href="/x one <a href="/y">`)
    == (`<a href="/x one [a href=/y]`, [:escaped_bracket])
}

test "a value may hold markup or a script" {
  for value in ["a > <b>c</b>", "<a href='/'>b</a>", "the <img tag", "if (a>b && c<d) e=1"] {
    expect reading("<a title=\"{value}\">") == ("[a title={value}]", [])
  }
}

test "a quote in a later tag doesn't close an open one, even if that tag is unknown" {
  expect reading(`<a href="/x one <o:p class="a">two`).0 == `<a href="/x one two`
}

test "a comparison in a value isn't taken for a later tag" {
  code = "for(i=0;i<a.length;i+=1)f()"
  expect reading("<a onclick=\"{code}\">x</a>") == ("[a onclick={code}]x[/a]", [])
}

test "a quote is a later tag's just when that would be a tag by itself" {
  for name in Element.all.map(element => element.name) + ["script", "svg", "o:p"] {
    for char in " \n/.,;()[]+-*&|@:_1é".chars {
      later = "<{name}{char}x y="
      is_tag = not reading("{later}1>").0.starts_with("<")
      expect (reading("<a title=\"one {later}\">") == ("[a title=one {later}]", [])) != is_tag
    }
  }
}

test "what only looks like a tag is kept as text" {
  for text in ["<ann@example.edu>", "<https://example.edu>", "x<y and z", `<a b="c`, "<! no"] {
    expect reading(text) == (text, [:escaped_bracket])
  }

  expect reading("<p some words</p>") == ("<p some words[/p]", [:escaped_bracket])
  expect reading(`<a ="x>one two">`) == (`<a ="x>one two">`, [:escaped_bracket])
  expect reading(`<a <a =="x>one=">`) == (`<a <a =="x>one=">`, [:escaped_bracket, :escaped_bracket])
  expect reading("<!-- a <p>b") == ("<!-- a [p]b", [:escaped_bracket])
}

test "a broken end tag that's kept as text is listed" {
  for text in ["a</ b>", "a</>", "a</3>"] { expect reading(text) == (text, [:escaped_bracket]) }
}

test "what readers don't see is removed, and listed" {
  expect reading("a<script>if (a<b) x</SCRIPT>b") == ("ab", [:removed_whole("script")])
  expect reading("<style>no end") == ("no end", [:removed_unknown("style")])
  expect reading("<style>a</style one<p>")
    == ("</style one[p]", [:removed_whole("style"), :escaped_bracket])
  expect reading("<!DOCTYPE html>a") == ("a", [:removed_declaration])
  expect reading("<o:p>a</o:p>") == ("a", [:removed_unknown("o:p"), :removed_unknown("/o:p")])
}

test "a script or the like that has no end tag doesn't take a later one's" {
  for (name, first) in [
    ("style", "<style>"),
    ("title", "<TITLE>"),
    ("script", `<script src="a"/>`),
  ] {
    expect reading("{first}one<{name}>no</{name}>")
      == ("one", [:removed_unknown(name), :removed_whole(name)])
  }
}

test "a script that writes another is removed whole" {
  expect reading(`<script><!-- write("<script></script>") //--></script>a`)
    == ("a", [:removed_whole("script")])
}

test "the text in xml is kept, since a browser shows it" {
  expect reading("a <xml>b</xml>") == ("a b", [:removed_unknown("xml"), :removed_unknown("/xml")])
}

test "a sample of markup is text, where a browser shows it as it's written" {
  expect reading("<textarea><script src=x></script>&amp;</TEXTAREA><b>")
    == ("[textarea]<script src=x></script>&[/textarea][b]", [])
  expect reading("a<xmp><b>&amp;</xmp>&amp;").0 == "a[pre]<b>&amp;[/pre]&"
  expect reading("a<listing><b></listing>") == ("a[pre][b][/pre]", [:rewrote_as_pre("listing")])
  expect reading("a<plaintext><b></plaintext>").0 == "a[pre]<b></plaintext>"
  expect reading("<textarea>no end<p>") == ("[textarea]no end[p]", [])
}

test "a box gets a space inside it, and only where two words would meet" {
  expect reading("a<button>b</button><video>c</video> <button>d</button>")
    == ("a[button] b [/button][video]c[/video] [button]d[/button]", [])
}

test "other slips in one tag are mended" {
  expect reading(`<p id=a ID=b ">`)
    == ("[p id=a]", [:removed_attribute("id"), :removed_attribute(`"`)])
  expect reading("</p one></p >") == ("[/p][/p]", [:trimmed_end("p")])
  expect reading("a</br>b") == ("a[br]b", [:rewrote_end_br])
  expect reading(`<a id="x"/>`) == ("[a id=x][/a]", [:expanded(:a)])
}

test "each item and repair has its line" {
  source = read("a\n<p\n>b<x>")
  expect source.lines == [1, 1, 2, 3] and source.repairs[0].line == 3
}

test "bytes that aren't UTF-8 are read as Windows-1252" {
  source = read_bytes(concat(["éééé\n", [0x93, 0xe9, 0x94]]))
  expect spelled(source.items) == "éééé\n“é”"
  expect source.repairs == [Repair { line: 2, fix: :reencoded_strays }]
}

test "attributes that are typed have to be whole" {
  expect read_attributes("href=/a/") == [Attribute { name: "href", value: "/a/" }]
  expect read_attributes("") is some([])
  for bad in [`href="a`, "a>b", "a=1 a=2", "a><b"] { expect read_attributes(bad) is none }
}

test "any bytes can be read" (bytes: List<u8>) {
  source = read_bytes(bytes)
  expect source.lines.size == source.items.size
}

test "any jumble of markup can be read" (choices: List<u8>) {
  pieces = [
    "<",
    ">",
    "</",
    "<a ",
    "<!--",
    "-",
    "!",
    "=",
    `"`,
    "'",
    "é",
    " ",
    "/",
    "&",
    "<style>",
    "</style",
  ]
  source = read(choices.map(choice => pieces[choice % pieces.size]).join(""))
  expect source.lines.size == source.items.size
}

// Each is written as on the left, and means what's on the right.
const links: List<(Text, Text)> = [
  ("<a href='1'/>x</a>", "[a href=1]x[/a]"),
  ("<A href=2 /></A>", "[a href=2][/a]"),
  ("<a href='3'/><h2>x</h2><img></a>", "[a href=3][h2]x[/h2][img][/a]"),
  ("<a href='4'/>x<a id=n></a>x</a>", "[a href=4]x[a id=n][/a]x[/a]"),
  ("<a href='5'>x</a>", "[a href=5]x[/a]"),
  ("<a href='6'>x<a id='n'/>x</a>", "[a href=6]x[a id=n][/a]x[/a]"),
  ("<a href='7'><p><a id='n'/>x</p></a>", "[a href=7][p][a id=n][/a]x[/p][/a]"),
  ("<p><a href='8'><a id='n'/>x<p>x</a></p>", "[p][a href=8][a id=n][/a]x[p]x[/a][/p]"),
  ("<a id='n'/>x", "[a id=n][/a]x"),
  ("<a id='n'/><!--</a>-->", "[a id=n][/a][!</a>]"),
  ("<b/>x</b>", "[b][/b]x[/b]"),
]

test "each link holds just its own text, whichever others are near, and each slash is listed" {
  chosen = List.filled_by(3, _ => copy links[each(0..links.size)])
  written = chosen.map(link => copy link.0).join("")
  (found, fixes) = reading(written)
  expect found == chosen.map(link => copy link.1).join("")
  expect fixes.size == written.count("/>")
}
