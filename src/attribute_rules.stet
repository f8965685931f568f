// The attributes, classes and addresses that a site allows, and the lines of its rules that say so.
import ./addresses { is_address }
import ./element { Element }
import ./items { Attribute }
import ./rules { element_named, mistake }

// What the `@` lines list for one element. The `required` names are among the `names`.
pub data Listed { names: List<Text> = [], required: List<Text> = [], classes: List<Text> = [] }

// `listed` is empty if there's no `@` line, and `schemes` is none if there's no line for them.
pub type AttributeRules {
  pub readonly listed: Map<Element, Listed> = Map(),
  pub readonly schemes: List<Text>? = none,
}

pub fn AttributeRules.new() -> AttributeRules { AttributeRules {} }

// Without these, links would break, hidden text would show, and items and cells would move.
pub table always_allowed(element: Element) -> [Str] {
  :ol        => ["id", "hidden", "start", "reversed", "type"]
  :li        => ["id", "hidden", "value"]
  :td or :th => ["id", "hidden", "colspan", "rowspan"]
  else       => ["id", "hidden"]
}

// Returns whether the element may have this attribute just as it is.
pub fn AttributeRules.allows(self, element: Element, attribute: Attribute) -> Bool {
  // No rules can take away what links lead to, or anything that an item's number depends on.
  claim if attribute.name is "id" | "hidden" { result }
  claim if element is :ol and attribute.name is "start" | "reversed" | "type" { result }
  claim if element is :li and attribute.name == "value" { result }

  if @allows_name(element, attribute.name) {
    return not is_address(attribute.name) or @allows_address(element, attribute)
  }

  classes = attribute.classes()
  not classes.is_empty() and classes.all(class => @lists_class(element, class))
}

pub fn AttributeRules.allows_name(self, element: Element, name: Str) -> Bool {
  @listed.is_empty()
    or always_allowed(element).has(name)
    or (@listed.get(element) is some(listed) and listed.names.has(name))
}

pub fn AttributeRules.lists_class(self, element: Element, class: Str) -> Bool {
  @listed.get(element) is some(listed) and listed.classes.has(class)
}

fn AttributeRules.allows_address(self, element: Element, address: Attribute) -> Bool {
  schemes = @schemes else return true
  scheme = addresses.scheme_of(address.value) else return true
  schemes.has(scheme)
    or (element is :img and address.name == "src" and addresses.is_embedded_picture(address.value))
}

// Says what the element must and may have, in lines for the attribute form.
pub fn AttributeRules.summary(self, element: Element) -> List<Text> {
  listed = @listed.get(element) else Listed {}
  var names = listed.names.filter(name => not listed.required.has(name))
  for name in always_allowed(element) {
    if not listed.names.has(name) { names.push(name) }
  }

  var lines = List<Text>()
  if not listed.required.is_empty() { lines.push("Required: {in_words(listed.required)}") }
  lines.push("Allowed:  {if @listed.is_empty() { "(any)" } else { in_words(names) }}")
  lines.push(
    "Classes:  {if @allows_name(element, "class") { "(any)" } else { in_words(listed.classes) }}"
  )
  if @schemes is some(schemes)
      and (@listed.is_empty() or listed.names.any(name => is_address(name))) {
    lines.push("Schemes:  {in_words(schemes)}")
  }

  lines
}

fn in_words(names: [Text]) -> Text {
  if names.is_empty() { "(none)" } else { names.join(" ") }
}

// `target` is an element's name, or `all`.
pub fn AttributeRules.add_line(edit self, target: Str, words: [Text]) {
  elements: List<Element> = if target == "all" { Element.all } else { [element_named(target)] }
  for element in elements {
    edit listed = @listed.get_or_insert(element, Listed {})
    for word in words { listed.add(word) }
  }
}

pub fn AttributeRules.set_schemes(edit self, take names: List<Text>) {
  if @schemes is not none { fail mistake("schemes has two lines") }
  if names.first_where(name => not addresses.is_scheme(name)) is some(name) {
    fail mistake("{name} isn't the name of a scheme")
  }

  @schemes = names
}

fn Listed.add(edit self, word: Str) {
  if word.strip_prefix(".") is some(class) {
    if class.ends_with("*") { fail mistake("{word} is a class, so it can't be required") }
    if not is_class_name(class) { fail mistake("{word} isn't the name of a class") }
    @classes.push_unique(class)
    return
  }

  name = word.trim_suffix("*")
  if not is_attribute_name(name) { fail mistake("{word} isn't the name of an attribute") }
  @names.push_unique(name)
  if word.ends_with("*") { @required.push_unique(name) }
}

// A name can't end in a hyphen, or `data-*` would be read as a required attribute.
fn is_attribute_name(name: Str) -> Bool {
  last = name.bytes.last() else return false
  name[0].is_letter()
    and is_letter_or_digit(last)
    and name.bytes.all(byte => is_letter_or_digit(byte) or byte is '-' | '_' | ':' | '.')
}

fn is_class_name(name: Str) -> Bool {
  not name.is_empty()
    and name.bytes.all(
      byte => is_letter_or_digit(byte) or byte > 127 or byte is '-' | '_' | ':' | '/'
    )
}

fn is_letter_or_digit(byte: u8) -> Bool { byte.is_letter() or byte.is_digit() }
