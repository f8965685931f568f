test "text gets the fewest wrappers that will hold it" {
  site = rules.built_in()
  expect find(site, [:p], none) is some([])
  expect find(site, [], none) is some([:p])
  expect find(site, [:ol], none) is some([:li])
  expect find(site, [:table], none) is some([:tr, :td])
  expect find(rules.parse("top: div\ndiv: text"), [], none) is some([:div])
}

test "a list or a table is only made up for its own parts" {
  site = rules.parse("top: p ul blockquote\nblockquote: ul\nul: li\nli: h2\np h2: text")
  expect find(site, [:blockquote], :li) is some([:ul])
  expect find(site, [:blockquote], :h2) is none
}

test "a wrapper has to obey the bans" {
  expect find(rules.parse("top: text div\ndiv: ul !li\nul: li\nli: text"), [:div], :li) is none
}
