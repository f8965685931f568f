// tagwright [--rules RULES] FILE
//
// Edits an HTML fragment on the terminal, and keeps it valid under a site's rules.
import cli
import io
import screen_io { ScreenIo }
import terminal
import extra/term_ui as ui
import ./app { App }
import ./rules { Rules }
import ./saving
import ./view
import ./writer

// Saving is the only way in which any file is changed.
claim never uses files except [files.read, saving.save]

// Edits an HTML fragment, and keeps it valid. FILE is created when it's first saved.
data Options {
  file: cli.File,
  rules: cli.File?,  // the site's rules, in place of the built-in ones
}

Options is cli.Cli { file as "FILE", rules as "--rules RULES" }

// How long the program has to finish after a signal such as SIGTERM.
const time_to_stop = 5s

type Failure { message: Text }

fn load_rules(file: cli.File?) -> Rules {
  named = file else return rules.built_in()
  text = io.read_text(named.path()) catch e {
    fail Failure { message: "can't read the rules: {e}" }
  }

  rules.parse(text.trim_prefix("\u{feff}")) catch mistake {
    place = if mistake.line is some(line) { ":{line}" } else { "" }
    fail Failure { message: "{named.text()}{place}: {mistake.message}" }
  }
}

// Returns none if there's no such file yet.
fn load_fragment(path: Path) -> List<u8>? {
  bytes = io.read(path) catch e {
    if e.reason is :missing { return none }
    fail Failure { message: "can't read the fragment: {e}" }
  }

  // Repairing a Word file, or text in UTF-16, would only make nonsense of it.
  if bytes.has(0) {
    fail Failure { message: "that file isn't text in UTF-8 or Windows-1252" }
  }

  bytes
}

// Takes over the terminal, runs the view until it ends, and then puts the terminal back.
fn run_on_screen(edit app: App, path: Path) -> ui.Ending {
  // Leaving the mouse alone lets the terminal select and paste text as usual.
  options = ui.Options { uses_mouse: false }
  (ending, received) = terminal.full_screen(time_to_stop, screen => with ScreenIo = screen.io() {
    ui.run(edit app, options, (edit draft, edit provider) => with ui.View = edit provider {
      view.show(edit draft, path)
    })
  })

  // If a signal stopped the program, it exits by that signal once main has returned.
  if received is some(signal) { Signals.exit_with_signal(signal) }
  ending
}

// Writes each character that a terminal would act on as a reference.
fn safe_to_print(html: Str) -> Text {
  var text = ""
  for char in html.chars {
    if char.is_unsafe_to_print() and char is not '\n' | '\t' {
      text.add("&#{Int(char)};")
    } else {
      text.push_char(char)
    }
  }

  text
}

fn run(options: Options) {
  site = load_rules(options.rules)
  path = options.file.path()
  var app = App.new(site, load_fragment(path))
  ending = run_on_screen(edit app, path) catch e {
    fail Failure { message: "can't use the terminal: {e}" }
  }

  // Nobody asked for these edits to be saved, or to be thrown away.
  if ending is :interrupted and app.editor.version > 0 and app.is_modified() {
    Console.print(safe_to_print(writer.write(app.editor.document.items).trim_end()))
    fail Failure { message: "stopped before the text was saved, so it's printed above" }
  }
}

fn main() -> u8 {
  options = cli.read<Options>("tagwright") catch e { return cli.report(e) }
  run(options) catch failure {
    io.print_error("tagwright: {failure.message}")
    return 1
  }

  0
}
