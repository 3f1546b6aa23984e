// Opens the files that the commands read.
import cli
import io
import /src/tag_file { Samples }
import ./problem { Problem }

pub fn load_samples(file: cli.File) -> Samples {
  text = io.read_text(file.path())
  tag_file.parse(text) catch line {
    fail Problem { message: "{file.text()}: line {line.number}: {line.message}" }
  }
}

// Returns none for standard input that has to be read in order, which may still be a file.
pub fn open_reads(reads: cli.File?) -> io.File? {
  if reads is some(named) { io.open(named.path()) } else { io.open_stdin() }
}

pub fn stat_of(input: io.File?) -> io.Stat? { input?.stat() else io.stat("/dev/stdin") }
