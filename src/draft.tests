import sim
import system { FakeDisk }

with Fs, Disk, FileInfo, FileControl = FakeDisk.new()

// It takes long enough for some syncs to come between its writes.
fn save_slowly() {
  save("out", file => {
    file.add("new ")
    _ = tasks.sleep(3 * pause_between_syncs)
    file.add("text")
  })
}

test "a failure leaves the old file, and nothing else" {
  io.save("out", "old")
  expect save("out", file => {
    file.add("new")
    if true { fail file.error(:full) }
  }) fails io.Error { reason: :full, .. }

  expect io.read_text("out") == "old" and io.list_names(".") == ["out"]
}

test "whatever fails, the file is old or new, and it's new if the save succeeded" {
  io.save("out", "old")
  var is_saved = false
  simulate(() => {
    save_slowly() catch _ { return }
    is_saved = true
  })

  Disk.restart(Sim.below(9))
  text = io.read_text("out")
  expect text == "new text" or (text == "old" and not is_saved)
}
