import random
import system { FakeDisk }
import ./model { random_fastq }

with Fs, Disk, FileInfo, FileControl = FakeDisk.new()

// Takes the records at each pace, and returns them and what came after.
fn drain(contents: [u8], edit rng: random.Rng) -> (List<List<u8>>, Next) {
  io.save("reads", contents)
  pace = each(Pace.all)
  var feed = Feed { input: io.reader("reads"), pace, capacity: 1 }, texts = List<List<u8>>()
  loop {
    feed.refill()
    if feed.count() > 0 {
      count = if pace is :in_step { 1 + rng.below(feed.count()) } else { feed.count() }
      for at in 0..count { texts.push(feed.first(count).text(at)) }
      feed.advance(count)
    } else if feed.next is not :unread {
      return (texts, feed.next)
    }
  }
}

test "a feed gives the records, and the fault, that splitting the whole input does" (seed: u32) {
  var rng = random.new(seed), whole = Records {}, next = Next.end
  contents = random_fastq(edit rng, ["ACGT"], 60, 100, Int(seed % 3))
  _ = fastq.split(contents, contents.size, true, edit whole) catch fault { next = :bad(fault) }
  texts = whole.places.map(record => copy contents[record.start..record.end])
  expect drain(contents, edit rng) == (texts, next)
}

test "more than a buffer of blank lines isn't taken for the end" {
  var rng = random.new(1)
  record = "@a\nA\n+\nI\n"
  (texts, next) = drain(record + "\n".repeat(buffer_bytes + 1) + record, edit rng)
  expect texts.size == 2 and next is :end
}

test "taking all of the records leaves just the start of the next one" {
  blanks = "\n".repeat(buffer_bytes / 2)
  io.save("reads", "@a\nA\n+\nI\n{blanks}@b\n{"A".repeat(buffer_bytes)}")
  var feed = Feed.new(io.reader("reads"), :in_bulk)
  feed.refill()
  expect feed.count() == 1
  feed.advance_all()
  expect feed.input.buffered().starts_with("@b\n")
}

test "a refill asks for little while records are taken, and waits ever longer while none are" {
  expect Turn.took_some.next_wait(70, 900) == Wait { bytes: 0, patience: 1ms }
  expect Turn.took_all.next_wait(70, 900) == Wait { bytes: 71, patience: 1ms }
  expect Turn.first.next_wait(0, 900) == Wait { bytes: 900, patience: 1ms }
  expect Turn.took_none(4ms).next_wait(70, 900) == Wait { bytes: 900, patience: 8ms }
  expect Turn.took_none(each(128ms, 250ms)).next_wait(70, 900).patience == 250ms
}
