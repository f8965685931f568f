// The screen: a title, the text, the trail of elements around the caret, and a line for messages.
import unicode
import extra/term_ui as ui
import extra/tui { Event, Style }
import ./app { App, Notice }
import ./dialogs
import ./editor { Editor }
import ./headings { Skip }
import ./keys
import ./page
import ./saving
import ./warnings

const bar_style = Style { reverse: true }
const key_hints = "^W Wrap  ^U Unwrap  ^K Split  ^R Rename  ^S Save  ^Q Quit  ^G All keys"

// This runs again after every key, so it only changes the document inside a handler.
pub fn show(edit app: App, path: Path) {
  ui.intercept_keys(event => {
    app.notice = none
    if event is :key(:char('l'), :ctrl) { return false }  // This redraws the screen.
    if app.dialog is not none { return closes_dialog(edit app, event) }
    match event {
      :key(:char('s'), :ctrl) => _ = saving.save(edit app, path)
      :key(:char('q'), :ctrl) => if app.is_modified() { app.dialog = :quit } else { ui.quit() }
      else => keys.handle(edit app, event)
    }

    true
  })

  skips = headings.skips(app.editor.document.value)
  title_bar(app, path.display(), skips.size)
  ui.canvas((edit frame) => {
    app.viewport.follow(app.editor, frame.columns, frame.rows)
    page.draw(edit frame, app.editor, app.viewport, skips)
  })

  trail_bar(app.editor)
  message_line(app, skips)
  dialogs.show(edit app, path)
}

// Ctrl-C and Ctrl-Z are taken too, since they'd otherwise end or suspend the program.
fn closes_dialog(edit app: App, event: Event) -> Bool {
  if event is not (:key(:escape, _) | :key(:char('c' | 'z'), :ctrl)) { return false }
  app.dialog = none
  true
}

fn title_bar(app: App, name: Str, skip_count: Size) {
  count = skip_count + warnings.missing(app.editor.document.value).size
  noun = if count == skip_count { "heading warning" } else { "warning" }
  ui.row(padding: (1, 0), style: bar_style, () => {
    ui.label(if app.is_modified() { "{name} (not saved)" } else { "{name}" }, width: :fill)
    if count > 0 { ui.label("{count.with_noun(noun, "{noun}s")} (^O)") }
  })
}

fn trail_bar(editor: Editor) {
  var trail = editor.document.open_at(editor.caret).map(element => copy element.name)
  trail.insert(0, "top")
  ui.row(height: :fixed(1), padding: (1, 0), style: bar_style, () => ui.with_size((columns, _) => {
    ui.label(unicode.truncate_start(trail.join(" › "), columns))
  }))
}

fn message_line(app: App, skips: [Skip]) {
  path = app.editor.document.path(app.editor.caret)
  warning = skips
    .first_where(skip => path.has(skip.at))
    .map(skip => Notice { text: skip.message(), is_problem: true })
  notice = (app.notice else warning) else return ui.label(key_hints, style: Style { dim: true })
  ui.label(notice.text, style: Style {
    color: if notice.is_problem { :red } else { :green },
    bold: true,
  })
}
