import random
import ./browser
import ./document
import ./helpers { Jumble, Outcome, jumble, opened, rule_sets }
import ./oracle
import ./reader
import ./repair
import ./tables
import ./word_comments
import ./writer

fn with_repairs(outcome: Outcome) -> (Text, List<Text>) { (outcome.saved, outcome.repairs) }

test "what isn't allowed is removed, and listed once for each name" {
  expect with_repairs(
    opened("<p lang=fr>\n<b style=a dir=rtl onclick=b lang=en>x</b></p>\n<hr style=c>")
  )
    == (
      `<p lang="fr"><b dir="rtl" lang="en">x</b></p><hr>`,
      [
        "Line 2: Removed 2 style attributes that the rules don't allow",
        "Line 2: Removed 1 onclick attribute that the rules don't allow",
      ],
    )
}

test "text from Word is cleaned, and then opens with nothing to repair" {
  (saved, listed) = with_repairs(
    opened(
      `<p class="MsoNormal lead" style="margin:0" lang="fr"><!--[if !supportLists]-->1. <!--[endif]-->`
        + `Un<!-- check --></p><p class="Lead" style="color:red">Two</p>`
    )
  )
  expect saved == `<p class="lead" lang="fr">1. Un<!-- check --></p><p>Two</p>`
  expect listed == [
    "Line 1: Removed 2 of Word's comments",
    "Line 1: Removed 2 class names that the rules don't allow",
    "Line 1: Removed 2 style attributes that the rules don't allow",
  ]
  expect with_repairs(opened(saved)) == (saved, [])
  expect opened("a<!--[endif]-->b", rules.parse("top: text")).saved == "ab"
}

test "an element that held only Word's comments is repaired as an empty one is" {
  expect opened("<a name=n><!--[endif]--></a>").saved == `<p><a name="n"></a></p>`
  expect opened("<em onclick=x><!--[endif]--></em>").saved == opened("<em onclick=x></em>").saved
}

test "classes go singly, and those that are allowed stay as they're written" {
  expect with_repairs(
    opened("<p class='note x\tLead lead'></p><p class=''></p><p class=' lead  note'></p>")
  )
    == (
      `<p class="note lead"></p><p></p><p class=" lead  note"></p>`,
      ["Line 1: Removed 3 class names that the rules don't allow"],
    )
}

test "each address that's removed is listed with its value" {
  others = `<a href="fees?at=9:30">b</a> <a href="TEL:123">c</a><a name="top"></a></p>`
  expect with_repairs(opened(`<p><a href=" Java&#9;Script:go()" onclick="x()">a</a> ` + others))
    == (
      "<p><a>a</a> {others}",
      [
        "Line 1: Removed href=\" Java\tScript:go()\", which isn't allowed",
        "Line 1: Removed 1 onclick attribute that the rules don't allow",
      ],
    )
  expect opened("<p cite=/x></p>").repairs == [`Line 1: Removed cite="/x", which isn't allowed`]
}

test "of the elements that keep their tags, the first keeps an id, under any rules" {
  site = each(rules.built_in(), rules.parse("top: p h2\np h2: text"))
  expect with_repairs(opened("<div id=s><h2 id=s>A</h2></div>\n<p id=s>B</p>", site))
    == (
      `<h2 id="s">A</h2><p>B</p>`,
      [
        "Line 1: Removed <div>, which isn't allowed there, and kept any text",
        `Line 1: Removed id="s", which a link may lead to`,
        `Line 2: Removed id="s", which another element has`,
      ],
    )
  expect opened("<br id=s><p id=s>a</p><p id=S>b</p>", site).saved
    == `<p id="s">a</p><p id="S">b</p>`
}

test "an element that's split is counted once, and one that loses its tags isn't counted" {
  listed = opened("<font style=a face=b>\n<b style=c id=s>\n<p>x</p><p>y</p></b></font>").repairs
  expect listed.filter(entry => not entry.contains("<"))
    == ["Line 2: Removed 1 style attribute that the rules don't allow"]
}

test "both parts of a list keep their numbers, and their class unless the rules have an @ line" {
  nesting = "top: p h2 ol\np h2 li: text\nol: li\n"
  file = `<ol type="a" class="x" start="5"><li>a</li><h2>H</h2><li>b</li></ol><p class="x y">c</p>`
  saved = `<ol type="a"% start="5"><li>a</li></ol><h2>H</h2>`
    + `<ol type="a"% start="6"><li>b</li></ol><p class="x y">c</p>`
  expect opened(file, rules.parse("{nesting}@p: class")).saved == saved.replace("%", "")
  expect opened(file, rules.parse(nesting)).saved == saved.replace("%", ` class="x"`)
}

const any_attributes: List<Text> = [
  "id=a",
  "id=b",
  "id",
  "class=lead",
  "class='note x lead'",
  "class",
  "style=x",
  "lang=fr",
  "hidden",
  "href=/x",
  "href=javascript:x",
  "src=data:image/png",
  "cite=https:x",
  "start=4",
  "value=7",
  "reversed",
]

// Gives the start tags that have no attributes some at random.
fn with_attributes(html: Str, seed: u64) -> Text {
  var dice = random.new(seed), done = ""
  for char in html.chars {
    if char == '>'
        and done.cut_last('<').1 is some(name)
        and name.find_in(ascii_set("/! ")) is none {
      for _ in 0..dice.below(4) {
        done.add(" {any_attributes[dice.below(any_attributes.size)]}")
      }
    }

    done.push_char(char)
  }

  done
}

test "opening removes just what isn't allowed, says so, and leaves nothing to repair" (
  written: Jumble,
  seed: u64,
) {
  source = reader.read(with_attributes("<ol><li>a<li>b{jumble(written)}<li>c", seed))
  for site in rule_sets() {
    uncleaned =
      repair.repair(site, tables.written_out(site, word_comments.removed(source)).items).items
    (whole, listed) = document.open(site, source)
    (before, after) = (oracle.attributes(uncleaned), oracle.attributes(whole.items))
    expect after == oracle.allowed_attributes(site, uncleaned)
    expect oracle.words(whole.items) == oracle.words(source.items)
    expect browser.show(whole.items).items.map(item => item.number)
      == browser.show(uncleaned).items.map(item => item.number)

    var changed = List<Text>()
    for index, attributes in before {
      changed.append(
        attributes.filter(each => not after[index].has(each)).map(each => copy each.name)
      )
    }

    named = listed.filter_map(each => name_in(each.fix))
    expect Set.of(named) == Set.of(changed)
    expect named.count(name => name == "id") == changed.count(name => name == "id")
    expect document.open(site, reader.read(writer.write(whole.items))).1.is_empty()
  }
}

fn name_in(fix: Fix) -> Text? {
  match fix {
    :removed_unlisted(name, _) => name
    :removed_address(address) => address.name
    :removed_id(_) => "id"
    else => none
  }
}
