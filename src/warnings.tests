import ./helpers { built_in_with, scene }

fn warnings_for(html: Str, more_rules: Str = "") -> List<Text> {
  all_in(scene(html, built_in_with(more_rules)).document).map(warning => match warning {
    :skip(skip) => "{skip.at} level"
    :missing(lack) => "{lack.at} {lack.name}"
  })
}

test "each missing attribute has one warning, in order with the headings'" {
  expect warnings_for("<p><img></p><h4><a>x</a></h4><h6></h6>", "@img: alt* alt")
    == ["1 src", "1 alt", "3 level", "4 href", "8 level"]
}

test "an empty value counts as given" {
  expect warnings_for(`<p><a href><img src="" alt=""></a></p>`) == []
}

test "a name or an id excuses an a from its href, and nothing else" {
  expect warnings_for("<p><a name=n></a><a id=i></a></p>") == []
  expect warnings_for("<p><a id=i></a><q id=j></q></p>", "@a: title*\n@q: href*")
    == ["1 title", "3 href"]
}
