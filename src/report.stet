// The list of heading warnings and repairs.
import extra/term_ui as ui
import extra/tui { Style }
import ./app { App }
import ./characters
import ./headings { Skip }

const max_rows = 15

// The warnings come first, since they're what still needs attention.
pub fn show(edit app: App, selected: Size) {
  skips = headings.skips(app.editor.document.value)
  repairs = app.repairs
  count = skips.size + repairs.size
  title =
    "{repairs.size.with_noun("repair", "repairs")}, {skips.size.with_noun("warning", "warnings")}"
  ui.dialog("report", title, width: :percent(95), () => {
    height: ui.Length = :fixed(min(count, max_rows))
    chosen = ui.list("entries", count, selected, height: height, index => {
      if skips.get(index) is some(skip) {
        ui.label("{skip.message()}: {heading_text(app, skip)}", style: Style { color: :red })
      } else {
        ui.label(repairs[index - skips.size])
      }
    })

    app.dialog = :report(chosen)
    hint = if chosen < skips.size {
      "Enter goes to the heading, Esc closes"
    } else {
      "Enter or Esc closes"
    }

    ui.label("{hint}, Ctrl-O shows this again", style: Style { dim: true })

    if ui.is_pressed(:enter) {
      if skips.get(chosen) is some(skip) { app.editor.move_to(skip.at + 1) }
      app.dialog = none
    }
  })
}

fn heading_text(app: App, skip: Skip) -> Text {
  document = app.editor.document
  characters.text_of(
    document.items[skip.at..document.end_of(skip.at)].filter(item => item is :char(_))
  )
}
