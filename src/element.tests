import html

test "the void elements are HTML's" {
  for element in Element.all { expect element.is_void() == html.is_void(element.name) }
}
