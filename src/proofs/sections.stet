// Why sorting a file's sections gives what sorting all of it would.
part of sections

// If the ledger accepts true findings up to the file's end, their work is just that of the whole
// file, and each one's offset is the size of the unassigned reads before it.
pub proof fn sections_make_the_whole(
  contents: [u8],
  sorter: Sorter,
  findings: [Finding],
  parts: [Sorted],
) {
  require are_in_a_row(findings), end_of(findings, findings.size) >= contents.size
  require are_true_to(contents, sorter, findings, parts)
  claim bins_in(parts) == sorter.bins_for(reads_from(contents, 0))
  claim unassigned_in(parts) == unassigned_among(sorter, reads_from(contents, 0))
  claim every section in 0..=parts.size {
    offset_of(findings, section) == unassigned_in(parts[..section]).size
  }

  first_sections_make_the_beginning(contents, sorter, findings, parts, parts.size)
}

spec fn are_true_to(contents: [u8], sorter: Sorter, findings: [Finding], parts: [Sorted]) -> Bool {
  parts.size == findings.size
    and every section, finding in findings { is_true_to(contents, sorter, finding, parts[section]) }
}

spec fn bins_in(parts: [Sorted]) -> [u32] { parts.flat_map(sorted => sorted.bins) }

spec fn unassigned_in(parts: [Sorted]) -> [u8] { parts.flat_map(sorted => sorted.unassigned) }

proof fn first_sections_make_the_beginning(
  contents: [u8],
  sorter: Sorter,
  findings: [Finding],
  parts: [Sorted],
  count: Int,
) {
  require are_in_a_row(findings),
    are_true_to(contents, sorter, findings, parts),
    0 <= count <= parts.size

  spec all = reads_from(contents, 0)
  spec rest = reads_from(contents, end_of(findings, count))
  claim sorter.bins_for(all) == bins_in(parts[..count]) + sorter.bins_for(rest)
  claim unassigned_among(sorter, all)
    == unassigned_in(parts[..count]) + unassigned_among(sorter, rest)
  claim offset_of(findings, count) == unassigned_in(parts[..count]).size

  if count > 0 {
    first_sections_make_the_beginning(contents, sorter, findings, parts, count - 1)
  }
}
