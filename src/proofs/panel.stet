// Why a panel's words say what the grid of edit distances does.
part of panel

// One lane of a block: where its tag has each letter.
spec data Places { a: u32, c: u32, g: u32, t: u32, unknown: u32 }

spec fn Block.lane(self, k: Int) -> Places {
  require 0 <= k < lanes

  Places {
    a: @places[0][k],
    c: @places[1][k],
    g: @places[2][k],
    t: @places[3][k],
    unknown: @places[4][k],
  }
}

spec fn Places.is_unused(self) -> Bool {
  @a == 0 and @c == 0 and @g == 0 and @t == 0 and @unknown == 0
}

spec fn Places.letter(self, at: Int) -> u8 {
  if has_bit32(@a, at) {
    'A'
  } else if has_bit32(@c, at) {
    'C'
  } else if has_bit32(@g, at) {
    'G'
  } else {
    'T'
  }
}

spec fn Places.tag(self, length: Length) -> [u8] {
  opaque

  claim result.size == if @is_unused() { 0 } else { length }
  claim every at in 0..result.size { result[at] == @letter(at) }

  if @is_unused() { [] } else { range_list(0, length).map(at => @letter(at)) }
}

spec fn Places.spells(self, tag: [u8]) -> Bool {
  opaque

  claim if @is_unused() and tag.size == 0 { result }

  @unknown == 0 and is_dna(tag) and every at in 0..32 {
    letter = tag.get(at) else 'N'
    has_bit32(@a, at) == (letter == 'A')
      and has_bit32(@c, at) == (letter == 'C')
      and has_bit32(@g, at) == (letter == 'G')
      and has_bit32(@t, at) == (letter == 'T')
  }
}

spec fn Places.is_sound(self, length: Length, is_used: Bool) -> Bool {
  @is_unused() != is_used and @spells(@tag(length))
}

proof fn spelling_is_read_back(places: Places, tag: [u8], length: Length) {
  require places.spells(tag), tag.size == length
  claim not places.is_unused() and places.tag(length) == tag

  prove has_bit32(places.a, 0)
    or has_bit32(places.c, 0)
    or has_bit32(places.g, 0)
    or has_bit32(places.t, 0)
}

// One lane's table. It has `rows` below the top one, even if the lane has no tag.
spec data Table { tag: List<u8>, letters: List<u8>, rows: Length }

spec fn Block.tables(self, length: Length, sequence: [u8]) -> [Table] {
  opaque

  claim result.size == lanes
  claim every k in 0..lanes {
    result[k] == Table { tag: @lane(k).tag(length), letters: capitals(sequence), rows: length }
  }

  range_list(0, lanes)
    .map(k => Table { tag: @lane(k).tag(length), letters: capitals(sequence), rows: length })
}

spec fn Table.at(self, row: Int, column: Int) -> Int { grid.cell(@tag, @letters, row, column) }

// The least of a row's cells, as far as the column `last`.
spec fn least_in_row(a: [u8], b: [u8], row: Int, last: Int) -> Int {
  opaque

  decreases max(last, 0)
  claim every column in 0..=last { result <= grid.cell(a, b, row, column) }
  claim any column in 0..=max(last, 0) { result == grid.cell(a, b, row, column) }

  if last <= 0 { return grid.cell(a, b, row, 0) }
  min(least_in_row(a, b, row, last - 1), grid.cell(a, b, row, last))
}

spec fn Table.least_in_last_row(self, last: Int) -> Int {
  least_in_row(@tag, @letters, @rows, last)
}

spec fn Table.has_column(self, column: Int, rises: u32, falls: u32) -> Bool {
  opaque
  rises & falls == 0 and every row in 0..@rows {
    @at(row + 1, column) - @at(row, column)
      == Int(has_bit32(rises, row)) - Int(has_bit32(falls, row))
  }
}

spec fn Table.has_gone_across(
  self,
  column: Int,
  rises: u32,
  falls: u32,
  bottom: u32,
  least: u32,
) -> Bool {
  @has_column(column, rises, falls)
    and bottom == @at(@rows, column)
    and least == @least_in_last_row(column)
}

spec fn Table.shows_matches(self, column: Int, word: u32) -> Bool {
  opaque
  every row in 0..@rows {
    has_bit32(word, row) == grid.matches(@tag, @letters, row, column)
  }
}

proof fn word_shows_matches(places: Places, table: Table, column: Int, word: u32) {
  require places.spells(table.tag), 0 <= column < table.letters.size
  require word == match table.letters[column] {
    'A' => places.a
    'C' => places.c
    'G' => places.g
    'T' => places.t
    else => places.unknown
  }

  claim table.shows_matches(column, word)
}

// The words of Myers' step, as `align` works them out.
spec data Words { level: u32, grows: u32, shrinks: u32, rises: u32, falls: u32 }

spec fn next_words(matches: u32, rises: u32, falls: u32) -> Words {
  level = (((matches & rises) +% rises) ^ rises) | matches | falls
  grows = falls | ~(level | rises)
  shrinks = rises & level
  grows_above = (grows <<% 1) | 1
  Words {
    level,
    grows,
    shrinks,
    rises: (shrinks <<% 1) | ~(level | grows_above),
    falls: grows_above & level,
  }
}

// What that step does in one row. Only here does the carry of the sum come in.
proof fn one_row(matches: u32, rises: u32, falls: u32, row: Int) {
  require rises & falls == 0, 0 <= row < 32

  spec next = next_words(matches, rises, falls)
  spec is_level = has_bit32(next.level, row)
  spec down = change(rises, falls, row)
  spec across_above = if row == 0 { 1 } else { change(next.grows, next.shrinks, row - 1) }
  claim is_level == (has_bit32(matches, row) or down == -1 or across_above == -1) by bits
  claim change(next.grows, next.shrinks, row) == Int(not is_level) - down by bits
  claim change(next.rises, next.falls, row) == Int(not is_level) - across_above by bits
}

spec fn change(up: u32, down: u32, row: Int) -> Int {
  Int(has_bit32(up, row)) - Int(has_bit32(down, row))
}

proof fn rows_are_right(table: Table, column: Int, matches: u32, rises: u32, falls: u32, row: Int) {
  require column >= 0, table.has_column(column, rises, falls), table.shows_matches(column, matches)
  require 0 <= row < table.rows
  decreases row

  spec next = next_words(matches, rises, falls)
  spec corner = table.at(row + 1, column + 1)
  claim corner - table.at(row + 1, column) == change(next.grows, next.shrinks, row)
  claim corner - table.at(row, column + 1) == change(next.rises, next.falls, row)

  unfold table.has_column(column, rises, falls)
  if row > 0 {
    rows_are_right(table, column, matches, rises, falls, row - 1)
  }

  one_row(matches, rises, falls, row)
}

proof fn next_column(
  table: Table,
  column: Int,
  matches: u32,
  rises: u32,
  falls: u32,
  bottom: u32,
  least: u32,
) {
  require 0 <= column < max_sequence, table.shows_matches(column, matches)
  require table.has_gone_across(column, rises, falls, bottom, least)

  spec next = next_words(matches, rises, falls)
  spec next_bottom = step(bottom, next.grows, next.shrinks, table.rows - 1)
  claim table.has_gone_across(
    column + 1,
    next.rises,
    next.falls,
    next_bottom,
    min(least, next_bottom),
  )

  prove every row in 0..table.rows {
    table.at(row + 1, column + 1) - table.at(row, column + 1) == change(next.rises, next.falls, row)
  } by {
    rows_are_right(table, column, matches, rises, falls, row)
  }

  prove next.rises & next.falls == 0 by bits
  rows_are_right(table, column, matches, rises, falls, table.rows - 1)
  prove next_bottom == table.at(table.rows, column + 1)
}

proof fn least_is_distance(tag: [u8], letters: [u8]) {
  claim least_in_row(tag, letters, tag.size, letters.size) == distance(tag, letters)

  prove least_in_row(tag, letters, tag.size, letters.size)
    <= grid.cell(tag, letters, tag.size, grid.nearest_column(tag, letters))
  prove every column in 0..=letters.size {
    distance(tag, letters) <= grid.cell(tag, letters, tag.size, column)
  } by {
    grid.no_cell_is_less(tag, letters, column)
  }
}

// `cell` is in the last column, and `least` has seen the last row and the cells above `cell`.
spec fn Table.has_gone_down(self, row: Int, cell: u32, least: u32) -> Bool {
  across = @least_in_last_row(@letters.size)
  cell == @at(row, @letters.size)
    and least <= across
    and min(least, cell) == min(across, least_in_row(@letters, @tag, @letters.size, row))
}

proof fn next_row(table: Table, row: Int, rises: u32, falls: u32, cell: u32, least: u32) {
  require 0 <= row < table.rows, table.letters.size <= max_sequence
  require table.has_column(table.letters.size, rises, falls), table.has_gone_down(row, cell, least)
  claim table.has_gone_down(row + 1, step(cell, rises, falls, row), min(least, cell))

  grid.is_symmetric(table.tag, table.letters, row + 1, table.letters.size)
}

// A lane with no tag is as far as a tag can be.
proof fn least_is_separation(table: Table, cell: u32, least: u32) {
  require table.has_gone_down(table.rows, cell, least)
  claim if table.tag.size == table.rows { least == separation(table.tag, table.letters) }
  claim if table.tag.size == 0 { least == min(table.rows, table.letters.size) }

  least_is_distance(table.tag, table.letters)
  if table.tag.size == 0 {
    prove every column in 0..=table.letters.size { table.at(table.rows, column) >= table.rows } by {
      nothing_matches(table.tag, table.letters, table.rows, column)
    }

    prove every row in 0..=table.rows {
      grid.cell(table.letters, table.tag, table.letters.size, row) >= table.letters.size
    }
  }
}

proof fn nothing_matches(a: [u8], b: [u8], row: Int, column: Int) {
  require a.size == 0 or b.size == 0, row >= 0, column >= 0
  decreases row + column
  claim grid.cell(a, b, row, column) == max(row, column)

  if row > 0 and column > 0 {
    nothing_matches(a, b, row - 1, column - 1)
    nothing_matches(a, b, row - 1, column)
    nothing_matches(a, b, row, column - 1)
  }
}
