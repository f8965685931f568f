// White space inside a hidden element never takes the place of white space outside it.
import ./blanks
import ./document
import ./helpers { app_at, scene }
import ./reader
import ./rules
import ./writer

fn saved(written: Str) -> Text {
  writer.write(document.open(rules.built_in(), reader.read(written)).0.items)
}

fn cleared(written: Str) -> Text {
  whole = document.open(rules.built_in(), reader.read(written)).0
  writer.write(blanks.clear(whole, 0).edited.document.items)
}

fn pasted(text: Str, target: Str) -> Text {
  var app = app_at(scene(target))
  app.perform(:paste_text(text))
  writer.write(app.editor.document.items)
}

test "the space after a hidden phrase is kept on opening and on saving" {
  written = `<p>Fees<em hidden=""> (old) </em> apply</p>`
  expect saved(written) == "{written}\n"
  expect writer.write(scene(written).document.items) == "{written}\n"
}

test "Ctrl-T leaves a space beside a hidden phrase" {
  expect cleared("<p>Fees<b>&nbsp;</b><em hidden> (old)</em>apply</p>").trim()
    == `<p>Fees&nbsp;<em hidden=""> (old)</em>apply</p>`
}

test "a paste keeps the space after its hidden phrase" {
  expect pasted("Fees<em hidden> (old) </em> ", "<p>|apply</p>").trim()
    == `<p>Fees<em hidden=""> (old) </em> apply</p>`
}
