import html
import ./oracle

test "the void elements are HTML's" {
  for element in Element.all { expect element.is_void() == html.is_void(element.name) }
}

// The proofs take these two facts as given.
test "the elements that keep words apart are those that a browser's own style does" {
  for element in Element.all {
    is_apart = oracle.keeps_words_apart(element.name)

    // These two may stand in a line of text, and so count as phrases. The reader adds any space
    // that they need.
    expect element.separates_words() == (is_apart and element is not :button | :canvas)
  }
}

test "a heading's level is the number in its name" {
  for element in Element.all {
    expect element.heading_level() == element.name.strip_prefix("h")?.to_int()
  }
}
