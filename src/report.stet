// The list of warnings and repairs.
import extra/term_ui as ui
import extra/tui { Style }
import ./app { App }
import ./characters
import ./document { Document }
import ./menus
import ./warnings { Warning }
import ./writer

const max_rows = 15

// The warnings come first, since they're what still needs attention.
pub fn show(edit app: App, selected: Size) {
  warned = warnings.all_in(app.editor.document.value)
  repairs = app.repairs
  count = warned.size + repairs.size
  title =
    "{repairs.size.with_noun("repair", "repairs")}, {warned.size.with_noun("warning", "warnings")}"
  ui.dialog("report", title, width: :percent(95), () => {
    height: ui.Length = :fixed(min(count, max_rows))
    chosen = ui.list("entries", count, selected, height: height, index => {
      if warned.get(index) is some(warning) {
        ui.label(entry(app.editor.document.value, warning), style: Style { color: :red })
      } else {
        ui.label(repairs[index - warned.size])
      }
    })

    app.dialog = :report(chosen)
    hint = match warned.get(chosen) {
      some(:skip(_)) => "Enter goes to the heading, Esc closes"
      some(:missing(_)) => "Enter and then Ctrl-A edits it, Esc closes"
      none => "Enter or Esc closes"
    }

    ui.label("{hint}, Ctrl-O shows this again", style: Style { dim: true })

    if ui.is_pressed(:enter) {
      match warned.get(chosen) {
        some(:skip(skip)) => app.editor.move_to(skip.at + 1)
        some(:missing(lack)) => menus.go_to_element(edit app, lack.at)
        none => {}
      }

      app.dialog = none
    }
  })
}

// An entry ends with the element's text, or else its tag, to tell it from others of its kind.
fn entry(document: Document, warning: Warning) -> Text {
  match warning {
    :skip(skip) => "{skip.message()}: {text_in(document, skip.at)}"
    :missing(lack) => {
      (tag, text) = (document.tag(lack.at), text_in(document, lack.at))
      sample = if text.is_blank() { writer.start_tag(tag) } else { text }
      "<{tag.element.name}> has no {lack.name}: {sample}"
    }
  }
}

fn text_in(document: Document, start: Size) -> Text {
  characters.text_of(document.items[start..document.end_of(start)].filter(item => item is :char(_)))
}
