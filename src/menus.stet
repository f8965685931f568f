// The commands that ask for an element or its attributes before they edit.
import ./app { App }
import ./cleaning
import ./document { Edited }
import ./element { Element }
import ./items { Item, Tag, ids_in }
import ./reader
import ./reshaping
import ./wrapping
import ./writer

// Wrapping with no selection inserts. The others have the position of an element's start tag.
pub type MenuPurpose = wrap | rename(Size)
pub type FormPurpose = wrap(Element) | change(Size)

pub data Menu {
  title: Text,
  purpose: MenuPurpose,
  choices: List<Element>,
  typed: Text = "",
  selected: Size = 0,
}

// `typed` holds attributes as they're written in a start tag. `problem` is why they were refused.
pub data Form { element: Element, purpose: FormPurpose, typed: Text, problem: Text? = none }

// Returns the choices that start with what's been typed, with an exact match first.
pub fn Menu.matches(self) -> List<Element> {
  typed = @typed.trim().lower_ascii()
  @choices
    .filter(choice => choice.name.starts_with(typed))
    .sorted_by(choice => choice.name != typed)
}

pub fn start_wrapping(edit app: App) {
  (from, to) = app.editor.selection()
  document = app.editor.document
  choices = if from == to {
    wrapping.insertable(document.value, from)
  } else {
    wrapping.offered(document.value, from, to)
  }

  if choices.is_empty() { return app.complain("The rules allow no element here") }
  app.dialog =
    :menu(Menu { title: if from == to { "Insert" } else { "Wrap in" }, purpose: :wrap, choices })
}

pub fn start_renaming(edit app: App) {
  start = app.editor.current_element() else return app.complain("The caret isn't in an element")
  name = app.editor.document.tag(start).element.name
  choices = reshaping.new_names(app.editor.document.value, start)
  if choices.is_empty() {
    return app.complain("The rules allow nothing else in place of this <{name}>")
  }

  app.dialog = :menu(Menu { title: "Rename <{name}> to", purpose: :rename(start), choices })
}

// The caret can't go inside a picture, so one that's just after it counts as the current element.
pub fn start_attributes(edit app: App) {
  caret = app.editor.caret
  is_at_picture =
    not app.editor.has_selection() and app.editor.document.items.get(caret)?.element() == :img
  start = (if is_at_picture { some(caret) } else { app.editor.current_element() })
    else return app.complain("The caret isn't in an element")

  tag = app.editor.document.tag(start)
  typed = writer.attribute_text(tag.attributes)
  app.dialog = :form(Form { element: tag.element, purpose: :change(start), typed })
}

// Moves the caret so that `start_attributes` takes the element that starts here.
pub fn go_to_element(edit app: App, start: Size) {
  document = app.editor.document
  end = document.end_of(start)
  if document.items[start] is :open(_) {
    app.editor.move_to(
      if document.items[start + 1].element() == :img { end - 1 } else { start + 1 }
    )
  } else {
    app.editor.move_to(start)
    if document.items[start].element() != :img { app.editor.move_to(end, selects: true) }
  }
}

pub fn choose(edit app: App, menu: Menu) {
  element = menu.matches().get(menu.selected) else return
  app.dialog = none
  match menu.purpose {
    :rename(start) => {
      edited = reshaping.rename(app.editor.document.value, start, element, app.editor.caret)
      apply_naming_losses(edit app, edited)
    }
    :wrap if needed_attribute(element) is some(name) => {
      app.dialog = :form(Form { element, purpose: :wrap(element), typed: "{name}=" })
    }
    :wrap => wrap(edit app, Tag { element })
  }
}

// A link or a picture is no use without an address.
table needed_attribute(element: Element) -> Str? {
  :a   => "href"
  :img => "src"
  else => none
}

pub fn submit(edit app: App, form: Form) {
  attributes = reader.read_attributes(form.typed) else {
    app.dialog = :form(Form { ..form, problem: `Write each one once, as name="value"` })
    return
  }

  document = app.editor.document
  var used = ids_in(document.items)
  if form.purpose is :change(start) and document.items[start].id() is some(own) {
    _ = used.swap_remove(own)
  }

  tag = Tag { element: form.element, attributes }
  if cleaning.faults(document.rules, tag, used).first() is some(fault) {
    app.dialog = :form(Form { ..form, problem: fault.message(form.element) })
    return
  }

  app.dialog = none
  match form.purpose {
    :wrap(element) => wrap(edit app, Tag { element, attributes })
    :change(start) => {
      app.editor.apply(
        reshaping.set_attributes(app.editor.document.value, start, attributes, app.editor.caret)
      )
    }
  }
}

fn wrap(edit app: App, tag: Tag) {
  (from, to) = app.editor.selection()
  document = app.editor.document
  apply_naming_losses(
    edit app,
    if from == to {
      wrapping.insert(document.value, from, tag)
    } else {
      wrapping.wrap(document.value, from, to, tag)
    },
  )
}

// An element can lose attributes when it's renamed, as a paragraph is when it's wrapped in a list.
fn apply_naming_losses(edit app: App, take edited: Edited) {
  left = attribute_counts(edited.document.items)
  lost = attribute_counts(app.editor.document.items)
    .filter((name, count) => (left.get(name) else 0) < count)
  if not lost.is_empty() { app.tell("Dropped {lost.keys().join(", ")}") }
  app.editor.apply(edited)
}

// Each class is counted by itself.
fn attribute_counts(list: [Item]) -> Map<Text, Int> {
  var counts = Map<Text, Int>()
  for item in list {
    :open(tag) = item else continue
    for attribute in tag.attributes {
      classes = attribute.classes()
      if classes.is_empty() { counts.increment(attribute.name) }
      for class in classes { counts.increment("class {class}") }
    }
  }

  counts
}
