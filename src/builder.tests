import ./items { start }

fn opening(element: Element) -> Item { start(Tag { element }) }

test "a letter that has nowhere to go gets a paragraph" {
  var builder = Builder.new(rules.built_in())
  expect builder.offer(opening(:ul), true)
  builder.add_letter('a')
  builder.end_word()
  expect builder.finish()
    == [opening(:ul), :close(:ul), opening(:p), :char('a'), :char(' '), :close(:p)]
}

test "an offer is refused if it breaks the rules, adds a letter or cuts a word" {
  var builder = Builder.new(rules.built_in())
  builder.add_letter('a')
  for item in [opening(:li), :close(:em), :char('x')] { expect not builder.offer(item, true) }
  for item in [opening(:br), :close(:p), :char(' ')] { expect not builder.offer(item, false) }
  expect builder.offer(opening(:em), false) and builder.offer(opening(:br), true)
}
