// Puts a file's sections in order, though cores finish them in any.
//
// Only the records before a section can show where its first one begins, since a line of qualities
// may look like a header. So a core guesses, and its work is accepted only if the section begins
// just where the one before it ended.
import ./fastq { Fault }
import ./tally { BadRead }

// What a core found in a section: the good records in start..end, and the fault of any that follows
// them. There's no start if there was nothing to guess by.
pub data Finding {
  start: Size?,
  end: Size,
  reads: Size = 0,
  unassigned_bytes: Size = 0,
  fault: Fault? = none,
}

pub type Ruling = accepted(unassigned_offset: Size) | redo(true_start: Size) | bad(BadRead)

pub type Ledger {
  // Every section before `next` has been accepted, and these three are their totals.
  next: Size = 0,
  bytes: Size = 0,
  reads: Size = 0,
  unassigned_bytes: Size = 0,
  waiting: Map<Size, Finding> = Map(),
  rulings: Map<Size, Ruling> = Map(),
}

pub fn Ledger.new() -> Ledger { Ledger {} }

// Enters a section's finding, and rules on all of the sections whose turn has come.
pub fn Ledger.enter(edit self, section: Size, finding: Finding) {
  @waiting[section] = finding
  while @waiting.swap_remove(@next) is some(due) {
    ruling = @rule_on(due)
    @rulings[@next] = ruling
    if ruling is not :accepted(_) { return }

    @next += 1
    @bytes = due.end
    @reads += due.reads
    @unassigned_bytes += due.unassigned_bytes
  }
}

fn Ledger.rule_on(self, due: Finding) -> Ruling {
  if due.start != @bytes { return :redo(@bytes) }
  if due.fault is some(fault) {
    return :bad(BadRead { number: @reads + due.reads + 1, fault })
  }

  :accepted(@unassigned_bytes)
}

pub fn Ledger.has_ruling(self, section: Size) -> Bool { @rulings.has(section) }

// Each ruling is given out once.
pub fn Ledger.take_ruling(edit self, section: Size) -> Ruling? { @rulings.swap_remove(section) }
