import ./helpers { scene }

// Returns the levels that get warnings, in a fragment whose headings have these levels.
fn warned(levels: [Int], site: Rules = rules.built_in()) -> List<Int> {
  html = levels.map(level => "<h{level}>x</h{level}>").join("")
  skips(scene(html, site).document).map(skip => skip.level)
}

test "going down by more than one level is a skip, but going up never is" {
  expect warned([2, 3, 3, 4, 2, 1, 2]).is_empty() and warned([]).is_empty()
  expect warned([2, 4, 5, 2, 6]) == [4, 6]
  expect warned([1, 3]) == [3]
}

test "the first heading follows the page's own" {
  expect warned([3]) == [3]
  deep = rules.parse("top: p h3 h4\np h3 h4: text")
  expect warned([3, 4], deep).is_empty() and warned([4], deep) == [4]
}

test "a warning says where it is, and what was expected" {
  [skip] = skips(scene("<h2>a</h2><h5>b</h5>").document)[..] else panic("expected one warning")
  expect skip.at == 3 and skip.message() == "<h5> skips a level: expected <h3> or higher"
}

test "each of three headings is compared with the one before, and its warning names both" {
  levels = [each(1..=6), each(1..=6), each(1..=6)]
  var expected = List<Text>(), previous = 1
  for level in levels {
    if level >= previous + 2 {
      expected.push("<h{level}> skips a level: expected <h{previous + 1}> or higher")
    }

    previous = level
  }

  html = levels.map(level => "<h{level}>x</h{level}><p>y</p>").join("")
  expect skips(scene(html).document).map(skip => skip.message()) == expected
}
