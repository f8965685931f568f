// The elements of HTML, and the facts about them that no site can change.

// A block stands on lines of its own, and a void element has no contents and no end tag.
pub table Kind | is_block: Bool | is_void: Bool | separates_words: Bool {
  block        | true           | false         | true
  phrase       | false          | false         | false
  divider      | true           | true          | true
  object       | false          | true          | true
  hint         | false          | true          | false
}

// Obsolete elements are here too, since a repair has to know which of them keep words apart.
pub type Element =
  | a
  | abbr
  | acronym
  | address
  | area
  | article
  | aside
  | audio
  | b
  | base
  | bdi
  | bdo
  | big
  | blockquote
  | body
  | br
  | button
  | canvas
  | caption
  | center
  | cite
  | code
  | col
  | colgroup
  | data
  | dd
  | del
  | details
  | dfn
  | dialog
  | dir
  | div
  | dl
  | dt
  | em
  | embed
  | fieldset
  | figcaption
  | figure
  | font
  | footer
  | form
  | h1
  | h2
  | h3
  | h4
  | h5
  | h6
  | head
  | header
  | hgroup
  | hr
  | html
  | i
  | iframe
  | img
  | input
  | ins
  | kbd
  | label
  | legend
  | li
  | link
  | main
  | map
  | mark
  | marquee
  | menu
  | meta
  | nav
  | noscript
  | object
  | ol
  | optgroup
  | option
  | p
  | param
  | picture
  | pre
  | q
  | rp
  | rt
  | ruby
  | s
  | samp
  | search
  | section
  | select
  | small
  | source
  | span
  | strike
  | strong
  | sub
  | summary
  | sup
  | table
  | tbody
  | td
  | textarea
  | tfoot
  | th
  | thead
  | time
  | tr
  | track
  | tt
  | u
  | ul
  | var
  | video
  | wbr

// These say nothing about the text that's in them, and the first is the most usual.
pub const plain_blocks: List<Element> = [:p, :div, :section]

pub fn Element.kind(self) -> Kind {
  match self {
    :address | :article | :aside | :blockquote | :body | :center | :dialog | :div => :block
    :details | :summary | :figure | :figcaption | :p | :pre | :marquee => :block
    :footer | :head | :header | :hgroup | :html | :main | :nav | :search | :section => :block
    :h1 | :h2 | :h3 | :h4 | :h5 | :h6 => :block
    :dd | :dir | :dl | :dt | :li | :menu | :ol | :ul => :block
    :caption | :colgroup | :table | :tbody | :td | :tfoot | :th | :thead | :tr => :block
    :fieldset | :form | :legend | :optgroup | :option | :select | :textarea => :block
    :col | :hr => :divider
    :area | :br | :embed | :img | :input => :object
    :base | :link | :meta | :param | :source | :track | :wbr => :hint
    else => :phrase
  }
}

pub fn Element.is_block(self) -> Bool { @kind().is_block }
pub fn Element.is_void(self) -> Bool { @kind().is_void }
pub fn Element.separates_words(self) -> Bool { @kind().separates_words }
pub fn Element.is_cell(self) -> Bool { self is :td | :th }

// A box nests as a phrase does, but a browser sets it apart from the text on either side.
pub fn Element.is_box(self) -> Bool {
  self is :audio | :button | :canvas | :iframe | :object | :video
}

pub fn Element.is_table_part(self) -> Bool {
  @is_cell() or self is :tr | :thead | :tbody | :tfoot | :caption | :colgroup | :col
}

pub fn Element.is_tabular(self) -> Bool { self is :table or @is_table_part() }

pub fn Element.heading_level(self) -> Int? {
  match self {
    :h1 => 1
    :h2 => 2
    :h3 => 3
    :h4 => 4
    :h5 => 5
    :h6 => 6
    else => none
  }
}
