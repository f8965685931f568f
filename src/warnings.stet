// What staff have to put right themselves: skipped heading levels, and missing attributes.
import ./document { Document }
import ./headings { Skip }
import ./items { Tag }

// The element that starts at position `at` lacks this required attribute.
pub data Missing { at: Size, name: Text }

pub type Warning = skip(Skip) | missing(Missing)

// Returns them in the fragment's order.
pub fn all_in(document: Document) -> List<Warning> {
  skips = headings.skips(document).map(skip => Warning.skip(skip))
  (skips + missing(document).map(each => Warning.missing(each))).sorted_by(each => each.at())
}

fn Warning.at(self) -> Size {
  match self {
    :skip(skip) => skip.at
    :missing(lack) => lack.at
  }
}

pub fn missing(document: Document) -> List<Missing> {
  var found = List<Missing>()
  for at, item in document.items {
    :open(tag) | :void(tag) = item else continue
    listed = document.rules.attributes.listed.get(tag.element) else continue
    for name in listed.required {
      if lacks(tag.value, name) { found.push(Missing { at, name }) }
    }
  }

  found
}

// An `a` that links lead to doesn't have to be a link itself.
fn lacks(tag: Tag, name: Str) -> Bool {
  is_excused = tag.element is :a and name == "href" and (tag.has("name") or tag.has("id"))
  not tag.has(name) and not is_excused
}
