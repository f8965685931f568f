// White space inside a hidden element never takes the place of white space outside it.
import html
import random
import ./blanks
import ./document
import ./helpers { opened, pasted, scene }
import ./reader
import ./rules
import ./writer

fn cleared(written: Str) -> Text {
  whole = document.open(rules.built_in(), reader.read(written)).0
  writer.write(blanks.clear(whole, 0).edited.document.items)
}

test "the space after a hidden phrase is kept on opening and on saving" {
  written = `<p>Fees<em hidden=""> (old) </em> apply</p>`
  expect opened(written).file == "{written}\n"
  expect writer.write(scene(written).document.items) == "{written}\n"
}

test "Ctrl-T leaves a space beside a hidden phrase" {
  expect cleared("<p>Fees<b>&nbsp;</b><em hidden> (old)</em>apply</p>").trim()
    == `<p>Fees&nbsp;<em hidden=""> (old)</em>apply</p>`
}

test "a paste keeps the space after its hidden phrase" {
  expect pasted("Fees<em hidden> (old) </em> ", "<p>|apply</p>").file.trim()
    == `<p>Fees<em hidden=""> (old) </em> apply</p>`
}

type Gap = joined | space | line

// Returns what a reader sees before each x, in markup whose tags are balanced.
fn gaps(written: Str) -> List<Gap> {
  var found = List<Gap>(), gap = Gap.line, hidden = List<Bool>()
  for token in html.tokens(written) {
    if token is :start(tag) { hidden.push(tag.get("hidden") is not none) }
    if not hidden.has(true) {
      match token {
        :start(html.Tag { name, .. }) | :end(name) => {
          if name is "br" | "p" | "li" | "div" { gap = :line }
          if name is "img" | "button" and gap is :joined { gap = :space }
        }
        :text(text) => for char in text.chars {
          if char == 'x' { found.push(replace(edit gap, :joined)) }
          if char != 'x' and gap is :joined { gap = :space }
        }
        :comment(_) => {}
      }
    }

    if token is :end(_) or (token is :start(tag) and html.is_void(tag.name)) { _ = hidden.pop() }
  }

  found
}

// Wherever a reader saw at least such a gap, there still is one.
fn expect_gaps_kept(before: Str, after: Str, least: Gap) {
  (old_gaps, new_gaps) = (gaps(before), gaps(after))
  expect new_gaps.size == old_gaps.size
  for at, gap in old_gaps {
    is_lost = Int(gap) >= Int(least) and Int(new_gaps[at]) < Int(least)
    expect (if is_lost { "{before} becomes {after}" } else { "" }) == ""
  }
}

const leaves: List<Text> = [
  "x", "x", "x", " ", " ", "\n", "&nbsp;", "<br>", "<br hidden>", "<img hidden>",
]

const phrases: List<Text> = ["em hidden", "em hidden", "b hidden", "b", "b", "button"]
const blocks: List<Text> = ["p", "p hidden", "div"]

fn drawn_line(edit dice: random.Rng, depth: Int) -> Text {
  var written = ""
  for _ in 0..dice.below(if depth == 0 { 8 } else { 3 }) {
    if depth == 3 or dice.below(2) == 0 {
      written.add(leaves[dice.below(leaves.size)])
    } else {
      tags = if depth == 0 and dice.below(4) == 0 { blocks } else { phrases }
      tag = tags[dice.below(tags.size)]
      written.add("<{tag}>{drawn_line(edit dice, depth + 1)}</{tag.cut(' ').0}>")
    }
  }

  written
}

test "words that a reader saw apart stay apart, whatever is hidden around them" (seed: u64) {
  var dice = random.new(seed)
  for _ in 0..50 {
    line = drawn_line(edit dice, 0)
    written = "<ul><li>x{line}x</li></ul>"
    file = opened(written).file
    expect_gaps_kept(written, file, :space)
    expect_gaps_kept(file, cleared(written), :space)
    expect_gaps_kept(file, cleared(written), :line)

    // A button only keeps words apart within the HTML that's read, and not at a paste's ends.
    text = line.replace("button", "b")
    expect_gaps_kept(
      "<p>x{text}x</p>",
      pasted("<!---->{text}", "<ul><li>x|x</li></ul>").file,
      :space,
    )
  }
}
