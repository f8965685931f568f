// Draws the dialog that's open, and handles its keys.
import extra/term_ui as ui
import extra/tui { Style }
import ./app { App }
import ./element { Element }
import ./help
import ./menus { Form, Menu }
import ./report
import ./saving

const hint_style = Style { dim: true }
const max_menu_rows = 12

pub fn show(edit app: App, path: Path) {
  match copy app.dialog {
    none => {}
    some(:menu(menu)) => show_menu(edit app, menu)
    some(:form(form)) => show_form(edit app, form)
    some(:report(selected)) => report.show(edit app, selected)
    some(:help) => help.show()
    some(:quit) => ask_to_quit(edit app, path)
    some(:overwrite) => ask_to_overwrite(edit app, path)
  }
}

fn show_menu(edit app: App, take menu: Menu) {
  var is_chosen = false
  ui.dialog("menu", copy menu.title, width: :fixed(40), () => {
    is_chosen = ui.text_input("name", edit menu.typed, placeholder: "Type a name, or use ↑ and ↓")
    if ui.has_changed("typed", menu.typed) { menu.selected = 0 }
    matches = menu.matches()
    height: ui.Length = :fixed(min(menu.choices.size, max_menu_rows))
    menu.selected = ui.list(
      "choices",
      matches.size,
      menu.selected,
      takes_focus: false,
      height: height,
      index => {
        ui.label("{matches[index].name.pad_end(12)}{description(matches[index])}")
      },
    )
    ui.label(
      if matches.is_empty() {
        "No such element is allowed here"
      } else {
        "Enter chooses, Esc cancels"
      },
      style: hint_style,
    )
  })

  app.dialog = :menu(menu)
  if is_chosen {
    menus.choose(edit app, menu) catch refusal { app.complain(refusal.message) }
  }
}

fn show_form(edit app: App, take form: Form) {
  var is_submitted = false
  ui.dialog("form", "Attributes of <{form.element.name}>", width: :percent(85), () => {
    is_submitted = ui.text_input("attributes", edit form.typed, max_rows: 5)
    if form.problem is some(problem) {
      ui.text(problem, style: Style { color: :red })
    } else {
      ui.label("Enter applies them, Esc cancels", style: hint_style)
    }

    for line in app.editor.document.rules.attributes.summary(form.element) { ui.text(line) }
  })

  app.dialog = :form(form)
  if is_submitted {
    menus.submit(edit app, form) catch refusal { app.complain(refusal.message) }
  }
}

fn ask_to_quit(edit app: App, path: Path) {
  ui.dialog("quit", "Save before quitting?", () => {
    ui.label("Y saves, N discards the changes, Esc goes back")
    if is_letter_pressed('n', 'N') { ui.quit() }
    if is_letter_pressed('y', 'Y') {
      app.dialog = none
      if saving.save(edit app, path) { ui.quit() }
    }
  })
}

// This takes a key other than Y, so that pressing Y twice to quit doesn't answer it.
fn ask_to_overwrite(edit app: App, path: Path) {
  ui.dialog("overwrite", "The file was changed by something else", () => {
    ui.label("O overwrites those changes, Esc goes back")
    if is_letter_pressed('o', 'O') {
      app.dialog = none
      _ = saving.save(edit app, path, overwrites: true)
    }
  })
}

fn is_letter_pressed(small: Char, capital: Char) -> Bool {
  ui.is_pressed(:char(small)) or ui.is_pressed(:char(capital))
}

fn description(element: Element) -> Str {
  match element {
    :a => "link"
    :abbr => "abbreviation"
    :b => "bold"
    :blockquote => "long quotation"
    :br => "line break"
    :caption | :figcaption => "caption"
    :cite => "title of a work"
    :code => "computer code"
    :dd => "definition"
    :dl => "list of definitions"
    :dt => "term"
    :em => "emphasized"
    :figure => "picture with a caption"
    :h1 | :h2 | :h3 | :h4 | :h5 | :h6 => "heading"
    :hr => "dividing line"
    :i => "italic"
    :img => "picture"
    :li => "list item"
    :ol => "numbered list"
    :p => "paragraph"
    :pre => "preformatted text"
    :q => "short quotation"
    :strong => "important"
    :sub => "subscript"
    :sup => "superscript"
    :table => "rows and columns"
    :tbody | :tfoot | :thead => "group of rows"
    :td => "cell"
    :th => "heading cell"
    :tr => "row"
    :ul => "bulleted list"
    else => ""
  }
}
