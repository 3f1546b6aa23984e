import io
import sim
import system { FakeDisk }
import unix { FakeProcess }

with Fs, Disk, FileInfo, FileControl = FakeDisk.new(), Process = FakeProcess.new()

test "plain names are allowed" {
  check_names(["S1", "s2", "9", "a.b-c_D", "a..", "S1_R1", "S1.fastq", "unmatched2"])
}

test "a name that isn't safe for a file is blamed" {
  name = each("../liver", "a/b", "a\\b", ".a", "-a", "_a", "é", "aé", "a+", "a\0")
  expect check_names(["S1", name, "S3"]) fails BadName { name, .. }
}

test "so is one that differs only in case from another row's" {
  name = each("lung", "AMBIGUOUS", "Unmatched")
  expect check_names(["Lung", name, "S3"]) fails BadName { name, .. }
}

fn one_sample() -> Files {
  var spool = Spool.beside("out", 3, 2)
  spool.add(Verdict.sample(0).bin(), "in")
  spool.add(Verdict.unmatched.bin(), "?")
  Files { ending: ".fastq", spool }
}

fn save_one_sample() { save("out", ["S1"], [one_sample()]) }

fn is_complete() -> Bool {
  io.list_names("out").map(name => "{name}={io.read_text("out/{name}")}").join(" ")
    == "S1.fastq=in ambiguous.fastq= unmatched.fastq=?"
}

test "each row gets a file, and nothing else is left" {
  save_one_sample()
  expect is_complete() and io.list_names(".") == ["out"]
}

test "not even an empty folder is replaced" {
  files = one_sample()
  io.make_folders("out")
  expect save("out", ["S1"], [files]) fails Taken { .. }
  expect io.list_names("out").is_empty() and io.list_names(".") == ["out"]
}

test "whatever fails, the folder is complete or absent, and it's there if the save succeeded" {
  var is_saved = false
  simulate(() => {
    save_one_sample() catch _ { return }
    is_saved = true
  })

  Disk.restart(Sim.below(9))
  expect if io.exists("out") { is_complete() } else { not is_saved }
}
