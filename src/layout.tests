import ./helpers { Jumble, generated_scenes, scene }

fn rows_of(html: Str, columns: Int) -> List<Text> {
  list = scene(html).document.items
  layout = Layout.new(list, columns)
  List.filled_by(layout.rows.size, row => {
    " ".repeat(layout.rows[row].indent)
      + layout.cells(list, row).map(cell => copy cell.text).join("")
  })
}

test "blocks get their own rows, and there's a last one for the caret" {
  expect rows_of("<ul><li>a<br>b</li></ul><pre>c\nd</pre>", 40)
    == ["<ul>", "  <li>a<br>", "    b</li>", "</ul>", "<pre>c ", "  d</pre>", ""]
  expect rows_of("", 40) == [""]
}

test "rows wrap at spaces, or inside a word that's too long" {
  expect rows_of("<p>one two three</p>", 13) == ["<p>one two ", "  three</p>", ""]
  expect rows_of("<p>字字字字字字</p>", 11) == ["<p>字字字", "  字字字", "  </p>", ""]
}

test "long tags are cut short, and what can't be seen gets a mark" {
  expect rows_of("<p><a href={"x".repeat(50)}>&nbsp;\x1b</a></p>", 80)[0]
    == "<p><a href=\"{"x".repeat(25)}…>··</a></p>"
}

test "every position has its own place on the screen" (written: Jumble, columns: u8) {
  list = generated_scenes(written, 0, 0)[1].document.items
  layout = Layout.new(list, columns)
  for position in 0..=list.size {
    column = layout.column_of(list, position)
    expect layout.position_at(list, layout.row_of(position), column) == position
    if columns >= 40 { expect column < columns }
  }
}
