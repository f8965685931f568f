import ./helpers { spelled }
import ./reader

test "Word's comments go, with one entry, and the text between them stays" {
  source = removed(
    reader.read("<!--a-->\n<!--[if mso]><xml>b</xml><![endif]-->c\n<!--[if x]-->d<!--[endif]-->e")
  )
  expect spelled(source.items) == "[!a]\nc\nde"
  expect source.repairs == [Repair { line: 2, fix: :removed_word_comments(3) }]
  expect source.lines == [1, 1, 2, 2, 3, 3]
}

test "other comments stay, as does a sample of one of Word's" {
  source = reader.read(
    each(
      "<!--[iffy]-->",
      "<!-- [if so]-->",
      "<!--see [endif]-->",
      "<!---->",
      "<xmp><!--[if x]--></xmp>",
    )
  )
  expect removed(source) == source
}
