import ./items { Item }

// Shows items with no escaping or layout, and with tags in square brackets.
pub fn spelled(list: [Item]) -> Text {
  var text = ""
  for item in list {
    match item {
      :char(char) => text.push_char(char)
      :open(tag) | :void(tag) => {
        attributes = tag.attributes.map(each => " {each.name}={each.value}").join("")
        text.add("[{tag.element.name}{attributes}]")
      }
      :close(element) => text.add("[/{element.name}]")
      :comment(comment) => text.add("[!{comment.value}]")
    }
  }

  text
}
