// Writes the document to its file.
import io
import ./app { App }
import ./headings
import ./writer

type ChangedOnDisk {}

// Returns whether it saved. Unless `overwrites` is set, it asks first if the file isn't as it was
// when it was last read or saved.
pub fn save(edit app: App, path: Path, overwrites: Bool = false) -> Bool {
  contents = writer.write(app.editor.document.items).into_bytes()
  io.update(path, wait: 2s, found => {
    if not overwrites and found is some(bytes) and app.on_disk?.value != bytes {
      fail ChangedOnDisk {}
    }

    copy contents
  }) catch e {
    match e {
      ChangedOnDisk(_) => app.dialog = :overwrite
      io.Error(problem) => app.complain("Not saved: {problem}")
    }

    return false
  }

  app.on_disk = Frozen.of(contents)
  app.saved = app.editor.document
  skips = headings.skips(app.editor.document.value).size
  if skips == 0 {
    app.tell("Saved")
  } else {
    app.complain("Saved, but {skips.with_noun("heading skips", "headings skip")} a level (Ctrl-O)")
  }

  true
}
