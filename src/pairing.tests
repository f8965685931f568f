import ./reader

// Returns the position of each item's partner, with a dash for none.
fn pairs(html: Str) -> Text {
  partners(reader.read(html).items)
    .map(found => if found is some(at) { "{at}" } else { "-" })
    .join("")
}

test "tags pair with the nearest of their name" {
  expect pairs("<b><b>x</b></b>") == "43-10"
  expect pairs("<b><b>x</b></i>") == "-3-1-"
  expect pairs("<h2>x</h3>") == "2-0"
}

test "phrases pair across other elements, but blocks don't" {
  expect pairs("<p><b></p></b>") == "2301"
  expect pairs("<ul><li></ul></li>") == "2-0-"
}
