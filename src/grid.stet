// The textbook grid of edit distances, which both fast methods fill in, and how `distance` is read
// off it. A row stands for a letter of the tag, and a column for a letter of the sequence.
import ./distance { distance }

// Past either end nothing matches, so the grid goes on forever.
pub spec fn matches(tag: [u8], sequence: [u8], row: Int, column: Int) -> Bool {
  0 <= row < tag.size and 0 <= column < sequence.size and tag[row] == sequence[column]
}

// The fewest edits that turn the tag's first `row` letters into the sequence's first `column`.
pub spec fn cell(tag: [u8], sequence: [u8], row: Int, column: Int) -> Int {
  opaque

  decreases max(row, 0) + max(column, 0)
  claim result >= row - column and result >= column - row
  claim if row >= 0 and column >= 0 { result <= max(row, column) }

  if row <= 0 or column <= 0 { return max(row - column, column - row) }
  paired = cell(tag, sequence, row - 1, column - 1)
    + if matches(tag, sequence, row - 1, column - 1) { 0 } else { 1 }
  dropped = cell(tag, sequence, row - 1, column) + 1
  inserted = cell(tag, sequence, row, column - 1) + 1
  min(paired, min(dropped, inserted))
}

// A cell is within one of those above it and to its left, and never less than the one before it on
// its diagonal.
pub proof fn neighbors_are_close(tag: [u8], sequence: [u8], row: Int, column: Int) {
  require row >= 0, column >= 0
  decreases row + column

  spec here = cell(tag, sequence, row, column)
  claim -1 <= cell(tag, sequence, row + 1, column) - here <= 1
  claim -1 <= cell(tag, sequence, row, column + 1) - here <= 1
  claim 0 <= cell(tag, sequence, row + 1, column + 1) - here <= 1

  if row > 0 { neighbors_are_close(tag, sequence, row - 1, column) }
  if column > 0 { neighbors_are_close(tag, sequence, row, column - 1) }
}

pub proof fn is_symmetric(a: [u8], b: [u8], row: Int, column: Int) {
  decreases max(row, 0) + max(column, 0)
  claim cell(a, b, row, column) == cell(b, a, column, row)

  if row > 0 and column > 0 {
    is_symmetric(a, b, row - 1, column - 1)
    is_symmetric(a, b, row - 1, column)
    is_symmetric(a, b, row, column - 1)
  }
}

// The distance is the least cell in the tag's last row, and this is where that is.
pub spec fn nearest_column(tag: [u8], sequence: [u8]) -> Int {
  opaque

  claim 0 <= result <= sequence.size
  claim cell(tag, sequence, tag.size, result) == distance(tag, sequence)

  last = best_column(tag, sequence, 0, 0)
  proof {
    unfold cell(tag, sequence, 0, 0)
    best_column_is_reached(tag, sequence, 0, 0)
    no_cell_is_less(tag, sequence, last)
  }

  last
}

pub proof fn no_cell_is_less(tag: [u8], sequence: [u8], column: Int) {
  require column >= 0
  claim distance(tag, sequence) <= cell(tag, sequence, tag.size, column)

  any_path_is_a_bound(tag, sequence, tag.size, column)
}

// The distance that's left to go from a cell.
spec fn remaining(tag: [u8], sequence: [u8], row: Int, column: Int) -> Int {
  require 0 <= row <= tag.size, 0 <= column

  distance(tag[row..], sequence[min(column, sequence.size)..])
}

proof fn any_path_is_a_bound(tag: [u8], sequence: [u8], row: Int, column: Int) {
  require 0 <= row <= tag.size, 0 <= column
  decreases row + column
  claim distance(tag, sequence)
    <= cell(tag, sequence, row, column) + remaining(tag, sequence, row, column)

  if row > 0 { any_path_is_a_bound(tag, sequence, row - 1, column) }
  if column > 0 { any_path_is_a_bound(tag, sequence, row, column - 1) }
  if row > 0 and column > 0 { any_path_is_a_bound(tag, sequence, row - 1, column - 1) }
}

// Where the best path from a cell reaches the last row.
spec fn best_column(tag: [u8], sequence: [u8], row: Int, column: Int) -> Int {
  opaque

  require 0 <= row <= tag.size, 0 <= column <= sequence.size
  decreases tag.size - row + sequence.size - column
  claim 0 <= result <= sequence.size

  if row == tag.size { return column }
  here = remaining(tag, sequence, row, column)
  if column == sequence.size or here == remaining(tag, sequence, row + 1, column) + 1 {
    best_column(tag, sequence, row + 1, column)
  } else if here == remaining(tag, sequence, row, column + 1) + 1 {
    best_column(tag, sequence, row, column + 1)
  } else {
    best_column(tag, sequence, row + 1, column + 1)
  }
}

proof fn best_column_is_reached(tag: [u8], sequence: [u8], row: Int, column: Int) {
  require 0 <= row <= tag.size, 0 <= column <= sequence.size
  decreases tag.size - row + sequence.size - column
  claim cell(tag, sequence, tag.size, best_column(tag, sequence, row, column))
    <= cell(tag, sequence, row, column) + remaining(tag, sequence, row, column)

  if row < tag.size {
    best_column_is_reached(tag, sequence, row + 1, column)
    if column < sequence.size {
      best_column_is_reached(tag, sequence, row, column + 1)
      best_column_is_reached(tag, sequence, row + 1, column + 1)
    }
  }
}

// In its first `columns` letters, `b` matches the tag wherever `a` does.
pub spec fn matches_as_well(tag: [u8], a: [u8], b: [u8], columns: Int) -> Bool {
  every column in 0..min(columns, a.size) {
    if tag.has(a[column]) { column < b.size and b[column] == a[column] }
  }
}

pub proof fn more_matches_cost_less(tag: [u8], a: [u8], b: [u8], row: Int, column: Int) {
  require matches_as_well(tag, a, b, column)
  decreases max(row, 0) + max(column, 0)
  claim cell(tag, b, row, column) <= cell(tag, a, row, column)

  if row > 0 and column > 0 {
    more_matches_cost_less(tag, a, b, row - 1, column - 1)
    more_matches_cost_less(tag, a, b, row - 1, column)
    more_matches_cost_less(tag, a, b, row, column - 1)
  }
}

// A distance depends only on the letters that match, among those that so many edits can reach. So a
// read can be shortened, padded or packed.
pub proof fn only_near_matches_count(tag: [u8], a: [u8], b: [u8]) {
  claim if matches_as_well(tag, a, b, tag.size + distance(tag, a)) {
    distance(tag, b) <= distance(tag, a)
  }

  // The best path through `a` ends within those letters, and costs no more through `b`.
  if matches_as_well(tag, a, b, tag.size + distance(tag, a)) {
    last = nearest_column(tag, a)
    more_matches_cost_less(tag, a, b, tag.size, last)
    no_cell_is_less(tag, b, last)
  }
}
