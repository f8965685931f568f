fn complaint(text: Str) -> Text {
  _ = parse(text) catch e { return "{e.line else 0}: {e.message}" }
  "accepted"
}

test "the built-in rules say what may go where" {
  rules = built_in()
  expect rules.paragraph == :p
  expect rules.allowed([:ul]) == [Element.li]
  expect rules.allowed([:figure])[..2] == [Element.img, Element.figcaption]
  expect rules.allows([:ul, :li], :p) and not rules.allows([:p], :p) and not rules.allows([], :em)
  expect rules.holds_text(:li) and not rules.holds_text(:ul) and not rules.holds_text(none)
  expect rules.mentions(:td) and not rules.mentions(:font)
}

test "a ban reaches any depth" {
  rules = built_in()
  expect rules.allows([:p, :em], :a)
  expect not rules.allows([:p, :a, :em], :a) and not rules.allowed([:p, :a, :em]).has(:a)
}

test "groups, comments, capitals and CR LF are understood" {
  rules = parse("$a = text EM # note\r\n$b = $a br\r\n\r\ntop: div\r\ndiv em: $b\r\n")
  expect rules.allowed([:div]) == [Element.em, Element.br]
  expect rules.paragraph == :div
  expect parse("top: text").paragraph is none
}

test "loose text isn't made a heading because that's listed first" {
  expect parse("top: h2 div\nh2 div: text").paragraph == :div
}

test "a mistake is reported with its line" {
  expect complaint("top: text\nwhat") == "2: expected a line such as ul: li"
  expect complaint(": text") == "1: expected an element before the colon"
  expect complaint("top: emm") == "1: emm isn't an element that a fragment can have"
  expect complaint("top: script") == "1: script isn't an element that a fragment can have"
  expect complaint("top: $x") == "1: no earlier line defines $x"
  expect complaint("x = p") == "1: a group's name starts with $"
  expect complaint("$x = p\n$x = ul") == "2: $x is defined twice"
  expect complaint("p: text\np: text") == "2: p has two lines"
  expect complaint("top: text\ntop: text") == "2: top has two lines"
  expect complaint("top: text !a") == "1: to ban a everywhere, leave it out of every line"
  expect complaint("") == "0: there's no line for top"
  expect complaint("top: p") == "0: no line says what p may hold"
}

test "a mistake in a line for attributes or schemes is reported with its line" {
  (line, message) = each(
    ("@blink: class", "blink isn't an element that a fragment can have"),
    ("@top: class", "top isn't an element that a fragment can have"),
    ("@p: .lead*", ".lead* is a class, so it can't be required"),
    ("@p class", "expected a line such as @a: href"),
    ("@th td: scope", "expected @ and an element, in place of td"),
    ("@: lang", "expected @ and an element, in place of @"),
    ("schemes: https:", "https: isn't the name of a scheme"),
  )
  expect complaint("top: p h2 ol\np h2 li: text\nol: li\n{line}") == "4: {message}"
  expect complaint("schemes:\ntop: text\nschemes: tel") == "3: schemes has two lines"
}

test "a malformed name is refused" {
  for word in ["*", "alt**", "*alt", "data-*", "href,", "dir=rtl", "!style", "1st", `"a"`] {
    expect complaint("@p: {word}") == "1: {word} isn't the name of an attribute"
  }

  for word in [".", "..a", ".a.b", ".a,", ".a*b"] {
    expect complaint("@p: {word}") == "1: {word} isn't the name of a class"
  }
}

test "rules that would strand a word, or that HTML doesn't permit, are refused" {
  expect complaint("top: hr") == "0: top has to hold text, or an element such as p that does"
  expect complaint("top: em") == "1: whatever holds em has to hold text too"
  expect complaint("em: br") == "1: em has to hold text"
  expect complaint("br: text") == "1: br can't hold anything"
  expect complaint("textarea: text b") == "1: textarea can only hold text"
  expect complaint("a: text p") == "1: a can't hold p, which is a block"
  expect complaint("p: text ul") == "1: p can't hold ul, which is a block"
}

test "any text is read or refused" (text: Text) { _ = complaint(text) }
