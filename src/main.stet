// tagwright FILE
//
// Edits an HTML fragment on the terminal, and keeps it valid under a site's nesting rules.
import cli
import io
import screen_io { ScreenIo }
import terminal
import extra/term_ui as ui
import ./app { App }
import ./document
import ./reader
import ./rules
import ./view

// Edits an HTML fragment, and keeps it valid.
data Options { file: cli.File }

Options is cli.Cli { file as "FILE" }

// How long the program has to finish after a signal such as SIGTERM.
const time_to_stop = 5s

// Takes over the terminal, runs the view until it ends, and then puts the terminal back.
fn run_on_screen(edit app: App, name: Str) -> ui.Ending {
  // Leaving the mouse alone lets the terminal select and paste text as usual.
  options = ui.Options { uses_mouse: false }
  (ending, received) = terminal.full_screen(time_to_stop, screen => with ScreenIo = screen.io() {
    ui.run(edit app, options, (edit draft, edit provider) => with ui.View = edit provider {
      view.show(edit draft, name)
    })
  })

  // If a signal stopped the program, it exits by that signal once main has returned.
  if received is some(signal) { Signals.exit_with_signal(signal) }
  ending
}

fn main() -> u8 {
  options = cli.read<Options>("tagwright") catch e { return cli.report(e) }
  bytes = io.read(options.file.path()) catch e { return io.report(1, "tagwright: {e}") }
  (opened, repairs) = document.open(rules.built_in(), reader.read_bytes(bytes))
  var app = App.new(opened, not repairs.is_empty())
  ending = run_on_screen(edit app, options.file.text()) catch e {
    return io.report(1, "tagwright: can't use the terminal: {e}")
  }

  if ending is :quit { 0 } else { 1 }
}
