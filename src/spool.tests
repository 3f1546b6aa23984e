import sim
import system { FakeDisk }

with Fs, Disk, FileInfo, FileControl = FakeDisk.new()

type Row = Int where 0 <= it < 4

fn Spool.text_of(edit self, row: Size) -> List<u8> {
  var text = List<u8>()
  @read_row(row, part => text.extend(part))
  text
}

test "each row reads back what it was given, however often it's written out" (
  parts: List<(Row, List<u8>)>,
  run_bytes: u8,
) {
  var spool = Spool.beside("out", 4, run_bytes), rows = List.filled(4, List<u8>())
  for (row, text) in parts {
    spool.add(row, text)
    rows[row].extend(text)
    expect spool.held.size <= run_bytes
  }

  for row, text in rows { expect spool.text_of(row) == text }
  expect io.list_names(".").is_empty()
}

test "a failing disk never gives a row the wrong text" {
  simulate(() => {
    text = {
      var spool = Spool.beside("out", 2, 2)
      for at, part in ["a", "b", "cd", "e", "f", "g"] { spool.add(at % 2, part) }
      spool.text_of(1)
    } catch io.Error(_) {
      return
    }

    expect text == "beg".bytes
  })
}
