import ./reader

test "a step passes one tag, or all of one character" {
  list = reader.read("<p>e\u{301}👩‍👩‍👧🇫🇷🇩🇪字a</p>").items
  stops = [0, 1, 3, 8, 10, 12, 13, 14, 15]
  for index in 1..stops.size {
    expect next(list, stops[index - 1]) == stops[index]
    expect previous(list, stops[index]) == stops[index - 1]
  }
}
