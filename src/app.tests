// Edits as they're asked for, with whatever is selected.
import ./helpers { Scene, one_line, scene }

fn performed(at: Scene, action: Edit) -> App {
  var app = App {
    editor: Editor.new(at.document),
    on_disk: none,
    saved: none,
    repairs: Frozen.of([]),
  }

  app.editor.move_to(at.from)
  app.editor.move_to(at.to, selects: true)
  app.perform(action)
  app
}

fn App.html(self) -> Text { one_line(@editor.document.items) }

fn saved_after(html: Str, action: Edit) -> Text { performed(scene(html), action).html() }

test "pasted prose keeps the words that look like a tag" {
  (text, saved) = each(
    ("where 0<p and q>1 holds", "<p>where 0&lt;p and q&gt;1 holds</p>"),
    ("Use the <title> tag", "<p>Use the &lt;title&gt; tag</p>"),
  )
  app = performed(scene("<p>|</p>"), :paste_text(text))
  expect app.html() == saved and app.repairs.is_empty()
}

test "a paste is HTML if it starts with a tag, or has an end tag or a line break" {
  expect saved_after("<p>|</p>", :paste_text("a <b>bold</b> word")) == "<p>a <b>bold</b> word</p>"
  expect saved_after("<p>|</p>", :paste_text("one<br>two")) == "<p>one<br>two</p>"
  expect saved_after("<p>|</p>", :paste_text("<h2>Fees")) == "<h2>Fees</h2>"
}
