// Reads FASTQ in order, as many records at a time as the caller takes.
import io
import system
import tasks
import ./fastq { Fault, Record, Records, are_heads_of, covers, is_part, reads_at }
import ./parsed { Parsed }
import ./reads { Read, reads_from }

// About how much of the input is made ready at a time.
pub const buffer_bytes = 1 << 20

pub type Pace =
  | in_bulk  // It waits for a full buffer, and the caller takes all of its records.
  | in_step  // The caller may take just a few, to stay level with another input.

// What comes after the records that are ready.
pub type Next = unread | end | bad(Fault)

pub unique type Feed {
  pub readonly input: io.Reader,
  ready: Records = Records {},  // These are in the input's buffer.
  used: Size = 0,               // Where they end, with any blank lines that follow them.
  pub readonly next: Next = :unread,
  pub readonly taken: ProofOnly<List<Read>> = proof_only([]),
  pace: Pace,
  capacity: Size,  // How many bytes to buffer.
  last_turn: Turn = :first,
}
  claim are_heads_of(@ready.heads, @input.buffered(), @ready.places)
  claim @input.end == system.no_limit

// One program may be writing both inputs, and can't add to one pipe while the other is full. So a
// feed that's in step only waits briefly for a pipe, and lets it get this far ahead.
const pipe_lead_bytes = 8 << 20
const least_patience = 1ms
const most_patience = 250ms

fn Pace.waits_briefly(self, input: io.Reader) -> Bool { self is :in_step and input.size() is none }

// What the caller did with the records that the last refill made ready.
type Turn = first | took_some | took_all | took_none(waited: Duration)

// A refill waits until this many bytes are buffered, or its patience runs out.
type Wait { bytes: Size, patience: Duration }

// While records are being taken, a refill asks for the least that could keep them coming, since
// more would often use up the whole wait. Otherwise the writer may be stuck on this pipe, so it
// asks for a full buffer, and waits longer each time.
fn Turn.next_wait(self, buffered: Size, capacity: Size) -> Wait {
  match self {
    :first => Wait { bytes: capacity, patience: least_patience }
    :took_some => Wait { bytes: 0, patience: least_patience }
    :took_all => Wait { bytes: buffered + 1, patience: least_patience }
    :took_none(waited) => Wait { bytes: capacity, patience: min(waited * 2, most_patience) }
  }
}

pub fn Feed.new(take input: io.Reader, pace: Pace) -> Feed {
  // Otherwise some of the reads would be left out.
  proved require input.position() == 0 and input.end == system.no_limit
  claim result.is_new()

  capacity = if pace.waits_briefly(input) { pipe_lead_bytes } else { buffer_bytes }
  Feed { input, pace, capacity }
}

pub spec fn Feed.is_new(self) -> Bool {
  @input.position() == 0
    and @taken == []
    and @ready.places.size == 0
    and @used == 0
    and @next is :unread
}

pub fn Feed.count(self) -> Size { @ready.places.size }

// Why no record is ready, if none is.
pub fn Feed.obstacle(self) -> Next? {
  if @count() == 0 { @next } else { none }
}

pub spec fn Feed.reads(self) -> [Read] { reads_at(@input.buffered(), @ready.places) }

// The first of the records that are ready.
pub fn Feed.first(self, count: Size) -> Parsed {
  proved require count <= @count()
  claim result.reads() == @reads()[..count]

  Parsed.of(@input.buffered(), @ready).slice(0, count)
}

// The reads of this FASTQ are those that were taken, those that are ready, and those still unread.
pub spec fn Feed.is_reading(self, contents: [u8]) -> Bool {
  reads_from(contents, 0) == @taken + reads_from(contents, @input.position())
    and come_next(contents, @input.position(), @input.buffered(), @ready.places)
    and (@next is not :unread or @rest_follows(contents))
    and (@next is not :end or reads_from(contents, @input.position()) == @reads())
}

// The reads that aren't ready begin after the bytes that were used.
spec fn Feed.rest_follows(self, contents: [u8]) -> Bool {
  end = @input.position() + @used
  end <= contents.size
    and reads_from(contents, @input.position()) == @reads() + reads_from(contents, end)
}

// However many of the records are taken, the rest of the reads begin where those end.
spec fn come_next(contents: [u8], start: Int, bytes: [u8], records: [Record]) -> Bool {
  start <= contents.size and every count in 1..=records.size {
    end = start + records[count - 1].end
    end <= contents.size
      and reads_from(contents, start)
        == reads_at(bytes, records[..count]) + reads_from(contents, end)
  }
}

proof fn split_records_come_next(
  contents: [u8],
  start: Int,
  bytes: [u8],
  records: [Record],
  is_last: Bool,
) {
  require is_part(contents, start, bytes, is_last)
  require any used in 0..=bytes.size { covers(records, bytes, used, is_last) }
  claim come_next(contents, start, bytes, records)

  used = records.last()?.end else 0
  prove every count in 1..=records.size {
    end = start + records[count - 1].end
    reads_from(contents, start) == reads_at(bytes, records[..count]) + reads_from(contents, end)
  } by {
    fastq.first_records_are_the_next_reads(contents, start, bytes, records, used, is_last, count)
  }
}

// Makes ready the records that have come, up to about a buffer of them. There may be none yet.
pub fn Feed.refill(edit self) {
  claim @taken == old @taken and @input.name == old @input.name
  claim every contents: List<u8> {
    if succeeds and io.holds(@input.name, contents) and (old self).is_reading(contents) {
      @is_reading(contents)
    }
  }

  @capacity = @next_capacity()
  @ready.clear()
  wait = @last_turn.next_wait(@input.buffered().size, @capacity)
  is_last = if @pace.waits_briefly(@input) {
    fill_briefly(edit @input, wait)
  } else {
    @input.fill(@capacity) < @capacity
  }

  // Records that aren't taken have to be found again, so in step a large buffer isn't split whole.
  stop = if @pace is :in_step { buffer_bytes } else { @input.buffered().size }
  (used, next) = find_records(@input.buffered(), stop, is_last, edit @ready)
  (@used, @next, @last_turn) = (used, next, :took_none(wait.patience))
  if @obstacle() is some(:unread) { @skip(used) }
}

// A long record doubles the buffer, until it fits. In bulk, all that's left in the buffer is the
// start of one record. In step, that's only so if none was ready, and the buffer never shrinks
// again, since the input may need as long a lead later.
fn Feed.next_capacity(self) -> Size {
  buffered = @input.buffered().size
  if @pace is :in_bulk { return max(buffer_bytes, 2 * buffered) }
  was_none_ready = @last_turn is :took_none(_) and @obstacle() is some(:unread)
  if was_none_ready and buffered >= @capacity { 2 * @capacity } else { @capacity }
}

// Returns how many bytes were used, and what comes after the records.
fn find_records(bytes: [u8], stop: Size, is_last: Bool, edit ready: Records) -> (Size, Next) {
  proved require ready.places.is_empty() and ready.heads.is_empty()
  claim are_heads_of(ready.heads, bytes, ready.places) and result.0 <= bytes.size
  claim every contents: List<u8>, start: Int {
    if is_part(contents, start, bytes, is_last) {
      (found, rest) = (reads_at(bytes, ready.places), reads_from(contents, start + result.0))
      come_next(contents, start, bytes, ready.places)
        and (result.1 is :bad(_) or reads_from(contents, start) == found + rest)
        and (result.1 is not :end or rest == [])
    }
  }

  used = fastq.split(bytes, stop, is_last, edit ready) catch fault {
    prove every contents: List<u8>, start: Int {
      if is_part(contents, start, bytes, is_last) {
        come_next(contents, start, bytes, ready.places)
      }
    } by {
      split_records_come_next(contents, start, bytes, ready.places, is_last)
    }

    return (0, :bad(fault))
  }

  prove every contents: List<u8>, start: Int {
    if is_part(contents, start, bytes, is_last) {
      come_next(contents, start, bytes, ready.places)
        and reads_from(contents, start)
          == reads_at(bytes, ready.places) + reads_from(contents, start + used)
    }
  } by {
    fastq.records_are_the_next_reads(contents, start, bytes, ready.places, used, is_last)
  }

  (used, if is_last and used == bytes.size { :end } else { :unread })
}

// Returns whether the input is known to have ended.
inline fn fill_briefly(edit input: io.Reader, wait: Wait) -> Bool {
  tasks.limit_waits(wait.patience, () => input.fill(wait.bytes) < wait.bytes) catch e {
    if e.reason is not :busy | :canceled { fail e }
    _ = input.fill(0)  // This reads nothing, but `io.holds` only covers a fill that returns.
    false
  }
}

// Moves past the first of the records that are ready. The next `refill` finds the others again.
pub fn Feed.advance(edit self, count: Size) {
  require 0 < count <= @count()
  claim @taken == old @taken + (old self).reads()[..count] and @input.name == old @input.name
  claim every contents: List<u8> {
    if (old self).is_reading(contents) { @is_reading(contents) }
  }

  @taken = proof_only(@taken + @reads()[..count])
  end = @ready.places[count - 1].end
  @last_turn = if count < @count() { :took_some } else { :took_all }
  @skip(end)
}

// Moves past all of the records that are ready, and the blank lines after them.
pub fn Feed.advance_all(edit self) {
  proved require @next is :unread
  claim @taken == old @taken + (old self).reads() and @input.name == old @input.name
  claim every contents: List<u8> {
    if (old self).is_reading(contents) { @is_reading(contents) }
  }

  @taken = proof_only(@taken + @reads())
  @last_turn = :took_all
  @skip(@used)
}

inline fn Feed.skip(edit self, bytes: Size) {
  @ready.clear()
  @input.skip(bytes)
  (@used, @next) = (0, :unread)
}
