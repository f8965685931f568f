// These tests run the real main on a simulated machine.
import sockets { FakeSignals }
import system { FakeDisk, FakeEnv, FakeStdin, FakeStdout }
import unix { FakeTerminal }
import extra/tui
import server/scenarios {
  HostProcess, becomes_true, main_host, read_file, run_command, start_command, write_file,
}

const save = "\x13"
const quit = "\x11"

fn screen(editor: HostProcess) -> Text {
  var pane = tui.Pane.new(80, 24, 0)
  _ = pane.push(editor.terminal_output().bytes)
  pane.frame(0).text()
}

// Types the keys, and waits for the screen to show the text.
fn press(editor: HostProcess, keys: Str, expected: Str) {
  editor.type_text(keys)
  expect becomes_true(5s, () => screen(editor).contains(expected))
}

fn start(arguments: Str = "page.html") -> HostProcess {
  editor = start_command(arguments, has_terminal: true)
  press(editor, "", "page.html")
  editor
}

test "a new file is created when it's saved" with scenarios {
  scenarios.run(main, autostart: false, () => {
    editor = start()
    press(editor, "one\rtwo", "two")
    expect read_file("page.html") is none
    editor.type_text("{save}{quit}")
    expect editor.wait_for_exit(5s) == 0
    expect read_file("page.html") == "<p>one</p>\n<p>two</p>\n"
  })
}

test "quitting asks about changes, and only Y saves them" with scenarios {
  (answer, expected) = each(("y", "<p>xa</p>\n"), ("N", "<P>a</P>"))
  scenarios.run(main, autostart: false, () => {
    write_file("page.html", "<P>a</P>")
    editor = start()
    press(editor, "x{quit}", "Save before quitting?")
    editor.type_text(answer)
    expect editor.wait_for_exit(5s) == 0 and read_file("page.html") == expected
  })
}

test "of two people who save at once, one is asked before overwriting the other" with scenarios {
  scenarios.run(main, autostart: false, () => {
    write_file("page.html", "<p>a</p>")
    (first, second) = (start(), start())
    first.type_text("1{save}")
    second.type_text("2{save}")
    expect becomes_true(
      5s,
      () => [screen(first), screen(second)].any(text => text.contains("O overwrites")),
    )

    is_first_asked = screen(first).contains("O overwrites")
    expect read_file("page.html") == if is_first_asked { "<p>2a</p>\n" } else { "<p>1a</p>\n" }
    press(if is_first_asked { first } else { second }, "o", "Saved")
    expect read_file("page.html") == if is_first_asked { "<p>1a</p>\n" } else { "<p>2a</p>\n" }
  })
}

test "a save that fails leaves the file and the editor as they were" with scenarios {
  scenarios.run(main, autostart: false, () => {
    write_file("page.html", "<p>a</p>")
    editor = start()
    main_host().edit_disk(disk => disk.free_bytes = 0)
    press(editor, "x{quit}y", "Not saved")
    expect read_file("page.html") == "<p>a</p>"
    main_host().edit_disk(disk => disk.free_bytes = 1 << 20)
    press(editor, save, "Saved")
    expect read_file("page.html") == "<p>xa</p>\n"
  })
}

test "after SIGTERM, unsaved text is printed and the file is left alone" with scenarios {
  scenarios.run(main, autostart: false, () => {
    editor = start()
    press(editor, "one", "one")
    editor.signal(:term)
    expect editor.wait_for_exit(5s) != 0
    expect editor.terminal_output().contains("<p>one</p>") and read_file("page.html") is none
  })
}

test "a fragment that's printed after a signal can't send commands to the terminal" with scenarios {
  scenarios.run(main, autostart: false, () => {
    write_file("page.html", "<p>&#27;]0;x&#7;</p>")
    editor = start()
    press(editor, "one", "one")
    editor.signal(:term)
    expect editor.wait_for_exit(5s) != 0
    expect editor.terminal_output().contains("<p>one&#27;]0;x&#7;</p>")
  })
}

test "a site's own rules replace the built-in ones" with scenarios {
  scenarios.run(main, autostart: false, () => {
    write_file("site.rules", "top: div\ndiv: text")
    press(start("--rules site.rules page.html"), "a{save}", "Saved")
    expect read_file("page.html") == "<div>a</div>\n"
  })
}

test "it says why it can't start" with scenarios {
  scenarios.run(main, autostart: false, () => {
    write_file("bad.rules", "top: text\np: emm")
    write_file("wide.html", "a\x00b\x00")
    for (arguments, message) in [
      ("--rules bad.rules page.html", "bad.rules:2: emm isn't an element"),
      ("--rules missing.rules page.html", "can't read the rules"),
      ("wide.html", "isn't text in UTF-8 or Windows-1252"),
      ("page.html", "can't use the terminal"),
    ] {
      result = run_command(arguments)
      expect result.exit_code == 1 and result.stderr.contains(message)
    }
  })
}

test "the terminal is put back after SIGTERM"
    with Env = FakeEnv { vars: Map(), arguments: ["page.html"] },
      Fs, Disk, FileInfo, FileControl = FakeDisk.new(),
      Signals = FakeSignals.new(),
      Stdin = FakeStdin { input: [], stays_open: true },
      Stdout, Console = FakeStdout.new(),
      Terminal = FakeTerminal.new() {
  run_as_written()  // If the signal were lost, the program would rightly keep running.
  Signals.after(1s, :term)
  _ = main()
  expect Terminal.mode is :normal and Signals.exit_signal == :term
}

const demo: [u8] = embed "../demo/department.html"

test "the example in README.md runs as it's shown" with scenarios {
  scenarios.run(main, autostart: false, () => {
    write_file("page.html", demo)
    editor = start()
    for shown in [
      "21 repairs, 1 warning",
      "<h4> skips a level: expected <h3> or higher: What to bring",
      "Line 2: Removed <div>, which isn't allowed there, and kept any text",
      "Line 2: Added the missing </h2>",
      "Line 2: Removed a stray </h3>",
    ] {
      expect screen(editor).contains(shown)
    }

    press(editor, "\r", "top › h4")
    press(editor, "\x12h3\r", "top › h3")
    press(editor, save, "Saved")
    editor.type_text(quit)
    expect editor.wait_for_exit(5s) == 0
    excerpt = """
      <h3>What to bring</h3>
      <ul>
        <li>Boots &amp; waterproofs</li>
        <li>A hand lens, from <a href="/shop">the campus shop</a>
      """
    expect read_file("page.html") is some(file) and file.contains(excerpt)
  })
}
