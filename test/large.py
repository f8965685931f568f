#!/usr/bin/env python3
"""Opens large and hostile fragments in the built program, types a letter and saves.

Python's own HTML parser then checks that the file is balanced and has the same words, and counts
the items of the numbered lists. It also looks for repeated ids, and attributes that aren't allowed.
"""
import fcntl, os, pty, random, select, struct, subprocess, termios, time
from html.parser import HTMLParser
from urllib.parse import urlsplit

PHRASES = {"a", "b", "em", "font", "i", "span"}
VOIDS = {"br", "hr", "img"}
# What the built-in rules allow, of the attributes that these fragments have.
ATTRIBUTES = {"alt", "class", "hidden", "href", "id", "lang", "name", "src", "start", "value"}
SECONDS_FOR_EACH_STEP = 60


class Reading(HTMLParser):
    def __init__(self, html):
        super().__init__()
        self.text, self.open, self.is_balanced = [], [], True
        self.next_numbers, self.numbers, self.attributes = [], [], {}
        self.feed(html)
        self.close()
        self.words = "".join(self.text).split()

    def handle_data(self, data):
        self.text.append(data)

    def handle_starttag(self, name, attributes):
        self.text.append("" if name in PHRASES else " ")
        for key, value in attributes:
            self.attributes.setdefault(key, []).append(value)
        if name == "ol":
            self.next_numbers.append(int(dict(attributes).get("start", 1)))
        if name == "li" and self.open[-1:] == ["ol"]:
            self.numbers.append(int(dict(attributes).get("value", self.next_numbers[-1])))
            self.next_numbers[-1] = self.numbers[-1] + 1
        if name not in VOIDS:
            self.open.append(name)

    def handle_endtag(self, name):
        self.text.append("" if name in PHRASES else " ")
        if name == "ol" and self.next_numbers:
            self.next_numbers.pop()
        if not self.open or self.open.pop() != name:
            self.is_balanced = False


def wait_for(terminal, text):
    """Reads the program's output until it has the text, and returns how long that took."""
    start, output = time.monotonic(), b""
    while text.encode() not in output:
        left = start + SECONDS_FOR_EACH_STEP - time.monotonic()
        assert left > 0 and select.select([terminal], [], [], left)[0], f"no {text} in {output}"
        output += os.read(terminal, 65536)
    return time.monotonic() - start


def check(name, html, expected_words=None, expected_numbers=None, encoding="utf-8", keys=b""):
    with open("page.html", "w", encoding=encoding) as file:
        file.write("<p id=top>start</p><font>" + html)
    terminal, its_end = pty.openpty()
    fcntl.ioctl(terminal, termios.TIOCSWINSZ, struct.pack("HHHH", 24, 80, 0, 0))
    program = subprocess.Popen(
        [os.environ["PROGRAM"], "page.html"],
        stdin=its_end, stdout=its_end, stderr=its_end, start_new_session=True,
        env={**os.environ, "TERM": "xterm"},
    )
    try:
        opening = wait_for(terminal, "repair")
        # Enter goes to the first warning, if there is one, so this comes back to the start.
        os.write(terminal, b"\r\x1b[1;5H\x1b[C")
        os.write(terminal, keys + b"@")
        typing = wait_for(terminal, "@")
        os.write(terminal, b"\x13")
        wait_for(terminal, "Saved")
    finally:
        program.kill()
        program.wait()
        os.close(terminal)
        os.close(its_end)

    with open("page.html", encoding="utf-8") as file:
        text = file.read()
    saved = Reading(text)
    assert ' id="top">@start' in text, name
    assert saved.is_balanced and not saved.open, name
    assert saved.words == ["@start"] + (expected_words or Reading(html).words), name
    assert expected_numbers is None or saved.numbers == list(expected_numbers), name
    assert set(saved.attributes) <= ATTRIBUTES, name
    assert len(set(saved.attributes["id"])) == len(saved.attributes["id"]), name
    assert all(urlsplit(href).scheme in ("", "https") for href in saved.attributes.get("href", [])), name
    print(f"{name}: {len(html):,} characters, opened in {opening:.2f} s, keys in {typing:.3f} s")
    return saved.attributes


def saved_text():
    with open("page.html", encoding="utf-8") as file:
        return file.read()


def check_clearing(name, html, expected_numbers=None):
    """Presses Ctrl-T first, and returns what's saved."""
    check(name, html, None, expected_numbers, keys=b"\x14")
    return saved_text()


def soup(size):
    pick = random.Random(1)
    names = "p p p h2 ul ol li li table tr td div blockquote a b em font i span".split()
    pieces = []
    while len(pieces) * 5 < size:
        name = pick.choice(names)
        pieces.append(pick.choice([f"<{name}>", f"</{name}>", "<br>", "word ", "café ", "in", "&amp;"]))
    return "".join(pieces)


ordinary = '<h2>Title</h2><p>Some <b>bold</b> words, and <a href="/x">a link</a>.<ul><li>one<li>two</ul>\n'
check("a long page", ordinary * 500)
check("a megabyte", ordinary * 11_000)
check("one paragraph", "字字字 word " * 60_000)
check("random tags", soup(200_000))
check("deep phrases", "<b>x" * 20_000)
check("deep blocks", "<blockquote>x" * 20_000 + "<h2>y</h2>")
check("unfinished tags", "<a <!-- " * 50_000, ["<a", "<!--"] * 50_000)
check("unclosed quotes", '<a href="/x>one</a> <img alt=" "> ' * 25_000, ["one"] * 25_000)
check("unclosed elements", "<blockquote>" * 10_000 + "<div><ul><li><b>a</div>b " * 30_000, ["a", "b"] * 30_000)
check("unclosed styles", "<style>a " * 50_000 + "<style>no</style>", ["a"] * 50_000)
check("unclosed samples", "<textarea>a<xmp>b" * 30_000, ["a", "b"] * 30_000)
check("buttons", "<button>a</button>" * 50_000)
check("a heading in each step", "<ol>" + "<li><h2>Step</h2>Do it" * 45_000, None, range(1, 45_001))
check("notes between steps", "<ol>" + "<li>a</li><p>b</p>" * 55_000 + "</ol>", None, range(1, 55_001))
check("deep lists", "<ol><li>x" * 10_000 + "<hr><li>y", None, [1] * 19_999 + [2])
check("many unclosed lists", "<ol><li>a<hr><li>b<h2>c</h2>" * 10_000, None, [1, 2] * 10_000)
check("a list deep in divs", "<div>" * 50_000 + "<ol>" + "<li>a<hr>" * 20_000, None, range(1, 20_001))
check("an old file", "<p>JOSÉ’S café, „Gruß“</p>" * 40_000, encoding="cp1252")
check("links with slashes", '<a href="x"/>a ' * 50_000 + '<a href="x"/>b</a> ' * 15_000)
check("labels", "<svg>" + "<text>2019</text>" * 60_000 + "</svg>")

# Selects the first paragraph's text, pastes a heading over it, and goes back to its start.
paste_heading = b"\x1b[1;2F\x1b[200~<h2>start</h2>\x1b[201~\x1b[1;5H\x1b[C"
check("a paste among many ids", "".join(f"<p id={n}>word</p>" for n in range(50_000)), keys=paste_heading)

from_word = (
    '<p class="MsoNormal lead" style="margin:0" lang=fr id=s><!--[if !supportLists]-->1. <!--[endif]-->'
    '<a href=" Java&#9;Script:go()" onclick="x()">Un</a> <a href="https://example.edu/">deux</a></p>\n'
)
kept = check("text from Word", from_word * 5_000)
assert kept["class"] == ["lead"] * 5_000 and len(kept["href"]) == 5_000 and kept["id"] == ["top", "s"]
check("many warnings", "<img id=s>a" * 90_000)
check("many attributes", "<p " + " ".join(f"a{n}" for n in range(140_000)) + ">a")
kept = check("many classes", '<p class="' + "x lead " * 140_000 + '">a')
assert kept["class"][0].split() == ["lead"] * 140_000
picture = "data:image/png;base64," + "A" * 500_000
kept = check("long addresses", f'<a href="{picture}">a<img src="{picture}"></a>')
assert kept["src"] == [picture]

text = check_clearing("blank paragraphs", "<p>a<b> </b>b</p><p>&nbsp;</p><h3><br></h3>" * 24_000)
assert text.count("<p>a b</p>") == 24_000 and text.count("\n") == 24_001
text = check_clearing("blank steps", "<ol>" + "<li>a</li><li> </li>" * 50_000, range(1, 100_000, 2))
assert text.count("<li") == 50_000
text = check_clearing("deep blanks", "<p>a" + "<b>" * 140_000 + "<br>" + "</b>" * 140_000 + "b")
assert text.endswith("<p>a<br>\n  b</p>\n")
text = check_clearing("blanks in a row", "<p>a" + "<b>&nbsp;</b><!---->" * 50_000 + "b")
assert text.count("&nbsp;") == 1 and "<b>" not in text
check_clearing("blanks in deep lists", "<ol><li></li><li>x" * 10_000, [2] * 10_000)

check("a long broken table", "<table>" + "<a name=n></a><td>a<td/>b</td></td><p></p></tr>" * 20_000, ["a", "b"] * 20_000)
assert saved_text().count("<tr>") == 20_000 and saved_text().count("<td>") == 40_000
check("tables in cells", "<table><tr><td>a" * 60_000)
assert saved_text().count("<td>") == 1
check("stray tags in a cell", "<div>" * 50_000 + "<table><td>" + "a</div></th>" * 50_000 + "<td>b")
assert saved_text().count("<td>") == 2
check("unclosed tables", "<table><tr><td>a</td></tr><p>b" * 30_000)
kept = check("empty targets", "".join(f"<a id=a{n}> </a><p id=p{n}><h2>x</h2>" for n in range(25_000)))
assert len(kept["id"]) == 50_001
text = check_clearing("hidden phrases", "<p>" + "a<b><br></b>c<em hidden> b </em> " * 30_000 + "c")
assert text.count("</em> ") == text.count("<br>") == 30_000
