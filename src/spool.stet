// Gathers text for any number of rows, in bounded memory and one open file.
//
// Whenever it holds enough, it adds a *run* to the file: an entry for each row, and then the rows'
// text. An entry says where its row's text is, and where the next run begins. Neighboring rows are
// neighbors on the disk, so reading the rows back in order goes through each run in order.
import io
import ./draft { Scratch }

pub type Spool {
  scratch: Scratch,
  end: Size = 0,        // Where the next run goes.
  held: List<u8> = [],  // The text since the last run, in the order that it came.
  parts: List<Part> = [],
  sizes: List<Size>,   // How much of it each row has.
  run: List<u8> = [],  // Room to lay out a run in.
  run_bytes: Size,
  pub readonly rows: ProofOnly<List<List<u8>>>,  // All that each row has been given.
}
  claim @rows.size == @sizes.size

type Part { row: Size, size: Size }

// With many rows a run has to be larger, or each row would be read back in tiny parts.
pub fn run_bytes_for(row_count: Size) -> Size { (4 << 20) + 1024 * row_count }

pub fn Spool.beside(path: Path, row_count: Size, run_bytes: Size) -> Spool {
  claim if succeeds {
    result.rows.size == row_count and every row in result.rows { row == [] }
  }

  Spool {
    scratch: Scratch.beside(path),
    sizes: List.filled(row_count, 0),
    run_bytes,
    rows: proof_only(range_list(0, row_count).map(_ => List<u8>())),
  }
}

pub fn Spool.add(edit self, row: Size, text: [u8]) {
  claim @rows.size == (old @rows).size
  claim every at, before in old @rows {
    @rows[at] == if at == row { before + text } else { before }
  }

  @held.extend(text)
  @parts.push(Part { row, size: text.size })
  @sizes[row] += text.size
  @rows = proof_only(@rows[..row] + [@rows[row] + text] + @rows[row + 1..])
  if @held.size >= @run_bytes { @write_run() }
}

const entry_bytes = 24

fn Spool.write_run(edit self) {
  claim @rows == old @rows

  var start = @sizes.size * entry_bytes, places = List<Size>()
  run_size = start + @held.size
  @run.clear()
  for size in @sizes {
    for number in [@end + start, size, @end + run_size] { @run.put_le64(u64(number)) }
    places.push(start)
    start += size
  }

  @run.grow_to(run_size, 0)
  var done: Size = 0
  for Part { row, size } in @parts {
    @run[places[row]..places[row] + size].copy_from(@held[done..done + size])
    places[row] += size
    done += size
  }

  @scratch.file.write_at(@end, @run)
  @end += run_size
  @held.clear()
  @parts.clear()
  @sizes.fill(0)
}

// Passes on all that the row was given, in order.
pub fn Spool.read_row<E>(edit self, row: Size, add: fn([u8]) fails E) {
  if not @held.is_empty() { @write_run() }

  var run: Size = 0
  while run < @end {
    entry = @read_exact(run + row * entry_bytes, entry_bytes)
    add(@read_exact(number_in(entry, 0), number_in(entry, 1)))
    run = number_in(entry, 2)
  }
}

fn Spool.read_exact(self, at: Size, size: Size) -> List<u8> {
  @scratch.file.read_exact(at, size) else fail @scratch.file.error(:changed)
}

fn number_in(entry: [u8], index: Size) -> Size {
  Size(entry.le64(8 * index) else panic("an entry has three numbers"))
}
