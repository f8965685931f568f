import sim
import system { FakeDisk }
import ./rules

const original = "<P>one"
const repaired = "<p>one</p>\n"

fn disk_with_page() -> FakeDisk {
  var disk = FakeDisk.new()
  disk.files["page.html"] = copy original.bytes
  disk
}

with Fs, Disk, FileInfo, FileControl = disk_with_page()

test "whatever fails, the file is whole, and a save that's reported survives a power cut" {
  var app = App.new(rules.built_in(), original.bytes)
  is_saved = simulate(() => save(edit app, "page.html"))
  Disk.restart(Sim.below(9))
  expect Fs.files["page.html"] == repaired or (not is_saved and Fs.files["page.html"] == original)
  expect app.is_modified() == not is_saved
}
