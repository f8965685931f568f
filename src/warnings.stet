// What staff have to put right themselves: skipped heading levels, and missing attributes.
import ./document { Document }
import ./headings { Skip }
import ./items { Tag }

// The element that starts at position `at` lacks this required attribute.
pub data Missing { at: Size, name: Text }

pub type Warning = skip(Skip) | missing(Missing)

// Returns them in the fragment's order.
pub fn all_in(document: Document) -> List<Warning> {
  skips = headings.skips(document).map(skip => Warning.skip(skip))
  (skips + missing(document).map(each => Warning.missing(each))).sorted_by(each => each.at())
}

fn Warning.at(self) -> Size {
  match self {
    :skip(skip) => skip.at
    :missing(lack) => lack.at
  }
}

pub fn missing(document: Document) -> List<Missing> {
  // Every required attribute that's missing gets a warning, and nothing else does.
  claim every lack: Missing { result.has(lack) == is_missing(document, lack) }

  var found = List<Missing>()
  for at, item in document.items {
    invariant every lack: Missing {
      found.has(lack) == (lack.at < at and is_missing(document, lack))
    }

    :open(tag) | :void(tag) = item else continue
    listed = document.rules.attributes.listed.get(tag.element) else continue
    for index, name in listed.required {
      invariant every lack: Missing {
        is_done = lack.at < at or (lack.at == at and listed.required[..index].has(lack.name))
        found.has(lack) == (is_done and is_missing(document, lack))
      }

      if lacks(tag.value, name) { found.push(Missing { at, name }) }
    }
  }

  found
}

// An `a` that links lead to doesn't have to be a link itself.
fn lacks(tag: Tag, name: Str) -> Bool {
  is_excused = tag.element is :a and name == "href" and (tag.has("name") or tag.has("id"))
  not tag.has(name) and not is_excused
}

spec fn is_missing(document: Document, lack: Missing) -> Bool {
  some(:open(tag) | :void(tag)) = document.items.get(lack.at) else return false
  if tag.element is :a and lack.name == "href" and (tag.has("name") or tag.has("id")) {
    return false
  }

  document.rules.attributes.listed.get(tag.element) is some(listed)
    and listed.required.has(lack.name)
    and every attribute in tag.attributes { attribute.name != lack.name }
}
