// Stops a command's outputs from spoiling its inputs, or each other.
import cli
import io
import ./problem { Problem }

// The file that printing goes to, if the system has one for it.
fn standard_output() -> io.Stat? { io.stat("/dev/stdout") }

fn leads_to(path: Path, file: io.Stat?) -> Bool {
  file is some(wanted) and io.stat(path) is some(found) and found.is_same_file(wanted)
}

// Whether what's saved to this path ends up with what's printed.
fn is_standard_output(path: Path) -> Bool {
  match path.display() {
    "/dev/stdout" | "/dev/fd/1" => true  // These are printed to even where there's no such file.
    "/dev/tty" if Terminal.is_terminal(:output) => true  // It's a device that stands for another.
    else => leads_to(path, standard_output())
  }
}

// Neither `out` nor standard output may be this input.
pub fn refuse_to_overwrite(input: io.Stat?, out: cli.File?) {
  source = input else return

  // Writing to a terminal, /dev/null or a socket doesn't change what's read from it.
  if source.kind is :char_device | :socket { return }

  if out is some(file) and leads_to(file.path(), source) {
    fail Problem { message: "{file.text()} is an input, so it won't be overwritten" }
  }

  if standard_output() is some(printed) and printed.is_same_file(source) {
    fail Problem { message: "standard output is one of the inputs" }
  }
}

// A save replaces its file, so what's printed to that file is lost. A stream is only added to.
pub fn refuse_to_lose_counts(unassigned: cli.File) {
  if unassigned.text() is "/dev/stdout" | "/dev/stderr" | "/dev/fd/1" | "/dev/fd/2" { return }
  if standard_output()?.kind is some(:file) and is_standard_output(unassigned.path()) {
    fail Problem { message: "{unassigned.text()} can't hold both the counts and unassigned reads" }
  }
}

// Saves the unassigned reads that `sort` passes on, or drops them if there's no `out`. If the
// counts will follow them, it ends their last line. It's inline so that the proofs in `sort` can
// use what its caller knows.
pub inline fn with_unassigned<E>(out: Path?, sort: fn(fn([u8]) fails io.Error) fails E | io.Error) {
  path = out else return sort(_ => {})
  io.save_or_print(path, add => {
    var is_line_open = false
    sort(text => {
      add(text)
      if text.last() is some(last) { is_line_open = last != '\n' }
    })

    if is_line_open and is_standard_output(path) { add("\n") }
  })
}
