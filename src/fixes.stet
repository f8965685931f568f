// The repairs that can be made to a fragment, and how each is described.
import ./element { Element }
import ./items { Attribute }

pub type Fix =
  | reencoded_file
  | reencoded_strays
  | escaped_bracket
  | closed_quote(Text)
  | removed_declaration
  | removed_unknown(Text)
  | removed_whole(Text)
  | removed_attribute(Text)
  | trimmed_end(Text)
  | rewrote_end_br
  | rewrote_as_pre(Text)
  | expanded(Element)
  | ignored_slash(Element)
  | renamed(from: Element, to: Element)
  | added_end(Element)
  | removed_end(Element)
  | removed(Element)
  | added(Element)
  | interrupted(Element)
  | moved(Element)
  | moved_into_cell(Element)
  | moved_out_of_table(Element)
  | removed_empty(Element)
  | joined
  | renumbered(Element)
  | removed_unlisted(name: Text, count: Size)
  | removed_address(Attribute)
  | removed_id(Text)
  | removed_target(Attribute)
  | removed_word_comments(count: Size)
  | removed_blanks(count: Size, has_set_numbers: Bool)

// `line` is a line of the text as it was received.
pub data Repair { line: Int, fix: Fix }

pub fn Fix.message(self) -> Text {
  match self {
    :reencoded_file => "Read the whole file as Windows-1252"
    :reencoded_strays => "Read bytes that aren't UTF-8 as Windows-1252"
    :escaped_bracket => "Kept an unfinished tag or comment as text"
    :closed_quote(name) => "Closed a quote in <{name}>"
    :removed_declaration => "Removed a declaration"
    :removed_unknown(name) => "Removed the unknown tag <{name}>, and kept any text"
    :removed_whole(name) => "Removed <{name}> with its contents, which readers don't see"
    :removed_attribute(name) => "Removed the broken or repeated attribute {name}"
    :trimmed_end(name) => "Removed what followed the name in </{name}>"
    :rewrote_end_br => "Changed </br> to <br>"
    :rewrote_as_pre(name) => "Changed <{name}> to <pre>"
    :expanded(element) => "Gave <{element.name}/> an end tag"
    :ignored_slash(:a) => "Ignored the slash in <a/>, since the link has an end tag"
    :ignored_slash(element) => "Ignored the slash in <{element.name}/>, as a browser does"
    :renamed(from, to) => "Changed <{from.name}>, which isn't allowed there, to <{to.name}>"
    :added_end(element) => "Added the missing </{element.name}>"
    :removed_end(element) => "Removed a stray </{element.name}>"
    :removed(element) if element.is_void() => "Removed <{element.name}>, which isn't allowed there"
    :removed(element) => "Removed <{element.name}>, which isn't allowed there, and kept any text"
    :added(element) => "Added <{element.name}> around content that needs it"
    :interrupted(element) => "Closed <{element.name}> early, and reopened it for any text left"
    :moved(element) => "Moved <{element.name}> to where its text is"
    :moved_into_cell(element) =>
      "Moved <{element.name}>, which stood outside the table's cells, into one"
    :moved_out_of_table(element) =>
      "Moved <{element.name}>, which stood in no cell, out of the table"
    :removed_empty(element) => "Removed <{element.name}>, which had nothing that it may hold"
    :joined => "Moved content that stood directly in a list into the item before it"
    :renumbered(:ol) => "Set where an <ol> starts counting, so that its items keep their numbers"
    :renumbered(element) => "Set the value of an <{element.name}>, so that it keeps its number"
    :removed_unlisted("class", count) =>
      "Removed {count.with_noun("class name", "class names")} that the rules don't allow"
    :removed_unlisted(name, count) => "Removed {count.with_noun("{name} attribute", "{name} attributes")} that the rules don't allow"
    :removed_address(address) => "Removed {address.name}=\"{address.value}\", which isn't allowed"
    :removed_id(id) => "Removed id=\"{id}\", which another element has"
    :removed_target(target) => "Removed {target.name}=\"{target.value}\", which a link may lead to"
    :removed_word_comments(count) => "Removed {count} of Word's comments"
    :removed_blanks(count, has_set_numbers) => {
      removed = "Removed {count.with_noun("blank element", "blank elements")}"
      if has_set_numbers { "{removed}, and kept the other items' numbers" } else { removed }
    }
  }
}
