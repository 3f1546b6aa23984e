// Puts a file's sections in order, though cores finish them in any.
//
// Only the records before a section can show where its first one begins, since a line of qualities
// may look like a header. So a core guesses, and its work is accepted only if the section begins
// just where the one before it ended.
import ./fastq { Fault }
import ./tally { BadRead }

// What a core found in a section: the good records in start..end, and the fault of any that follows
// them. There's no start if there was nothing to guess by.
pub data Finding {
  start: Size?,
  end: Size,
  reads: Size = 0,
  unassigned_bytes: Size = 0,
  fault: Fault? = none,
}

pub type Ruling = accepted(unassigned_offset: Size) | redo(true_start: Size) | bad(BadRead)

// The totals of the sections that have been accepted, which are the file's first few.
pub type Accepted {
  pub readonly sections: Size = 0,
  pub readonly bytes: Size = 0,
  pub readonly reads: Size = 0,
  pub readonly unassigned_bytes: Size = 0,
  findings: ProofOnly<List<Finding>> = proof_only([]),
}
  // They run from the file's beginning with no gap, overlap or fault.
  claim @sections == @findings.size and are_in_a_row(@findings)
  claim @bytes == end_of(@findings, @sections)
  claim @reads == @findings.sum(finding => finding.reads)
  claim @unassigned_bytes == offset_of(@findings, @sections)

pub spec fn are_in_a_row(findings: [Finding]) -> Bool {
  every section, finding in findings {
    finding.fault is none and finding.start is some(start) and start == end_of(findings, section)
  }
}

// Where the first `count` sections end in the input, and in the file of unassigned reads.
pub spec fn end_of(findings: [Finding], count: Int) -> Int {
  if 0 < count <= findings.size { findings[count - 1].end } else { 0 }
}

pub spec fn offset_of(findings: [Finding], count: Int) -> Int {
  findings[..min(max(count, 0), findings.size)].sum(finding => finding.unassigned_bytes)
}

// Rules on the next section, and adds it if it's accepted.
fn Accepted.rule_on(edit self, due: Finding) -> Ruling {
  spec is_good = due.start == old @bytes and due.fault is none
  claim (result is :accepted(_)) == is_good
  claim @findings == if is_good { old @findings + [due] } else { old @findings }
  claim if result is :accepted(offset) { offset == old @unassigned_bytes }
  claim if result is :redo(start) { start == @bytes }

  if due.start != @bytes { return :redo(@bytes) }
  if due.fault is some(fault) {
    return :bad(BadRead { number: @reads + due.reads + 1, fault })
  }

  offset = @unassigned_bytes
  @sections += 1
  @bytes = due.end
  @reads += due.reads
  @unassigned_bytes += due.unassigned_bytes
  @findings = proof_only(@findings + [due])
  :accepted(offset)
}

pub type Ledger {
  pub readonly accepted: Accepted = Accepted {},
  waiting: Map<Size, Finding> = Map(),
  rulings: Map<Size, Ruling> = Map(),
}
  claim has_right_offsets(@rulings, @accepted.findings)

  // No section is left waiting once its turn has come.
  claim not @waiting.has(@accepted.sections)

// Each section's unassigned reads go just after those of the one before.
spec fn has_right_offsets(rulings: Map<Size, Ruling>, findings: [Finding]) -> Bool {
  every section, ruling in rulings {
    if ruling is :accepted(offset) {
      section < findings.size and offset == offset_of(findings, section)
    }
  }
}

pub fn Ledger.new() -> Ledger { Ledger {} }

// Enters a section's finding, and rules on all of the sections whose turn has come.
pub fn Ledger.enter(edit self, section: Size, finding: Finding) {
  spec turn = old @accepted.sections

  // A section is accepted only once, on the last finding that was entered for it.
  claim (old @accepted.findings).is_prefix_of(@accepted.findings)
  claim every earlier in 0..turn { @rulings.get(earlier) == (old @rulings).get(earlier) }
  claim every later in turn..@accepted.sections {
    last = if later == section { some(finding) } else { (old @waiting).get(later) }
    @rulings.get(later) is some(:accepted(_)) and @accepted.findings[later] == last
  }

  // In its turn a finding gets a ruling, and a good one is accepted.
  claim if section == turn {
    is_good = finding.start == old @accepted.bytes and finding.fault is none
    @rulings.has(section) and (@accepted.sections > section) == is_good
  }

  @waiting[section] = finding
  spec entered = @waiting
  while @waiting.swap_remove(@accepted.sections) is some(due) {
    invariant has_right_offsets(@rulings, @accepted.findings)
    invariant (old @accepted.findings).is_prefix_of(@accepted.findings)
    invariant @accepted.sections > turn or @accepted == old @accepted
    invariant every earlier in 0..turn { @rulings.get(earlier) == (old @rulings).get(earlier) }
    invariant every later in turn..@accepted.sections {
      @rulings.get(later) is some(:accepted(_)) and @accepted.findings[later] == entered.get(later)
    }

    invariant every later: Size {
      later < @accepted.sections or @waiting.get(later) == entered.get(later)
    }

    next = @accepted.sections
    ruling = @accepted.rule_on(due)
    @rulings[next] = ruling
    if ruling is not :accepted(_) { return }
  }
}

pub fn Ledger.has_ruling(self, section: Size) -> Bool { @rulings.has(section) }

// Each ruling is given out once.
pub fn Ledger.take_ruling(edit self, section: Size) -> Ruling? {
  claim result == (old @rulings).get(section) and not @rulings.has(section)
  claim every other: Size {
    other == section or @rulings.get(other) == (old @rulings).get(other)
  }

  claim @accepted == old @accepted

  @rulings.swap_remove(section)
}
