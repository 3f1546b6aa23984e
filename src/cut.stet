// Where a sample's tag ends in a read. Slips move that, so it isn't always at the tag's length.
import ./dna { capitals }
import ./grid { cell }
import ./rules { max_length }

// The fewest edits that turn the tag into the read's first `size` letters.
spec fn edits_to(tag: [u8], letters: [u8], size: Int) -> Int {
  cell(tag, capitals(letters), tag.size, size)
}

// Of the beginnings with up to `limit` letters, the longest of those that are nearest to the tag.
spec fn nearest_up_to(tag: [u8], letters: [u8], limit: Int) -> Int {
  opaque

  require limit >= 0
  decreases limit
  claim 0 <= result <= limit
  claim every size in 0..=limit {
    edits_to(tag, letters, size) >= edits_to(tag, letters, result) + Int(size > result)
  }

  if limit == 0 { return 0 }
  shorter = nearest_up_to(tag, letters, limit - 1)
  if edits_to(tag, letters, limit) <= edits_to(tag, letters, shorter) { limit } else { shorter }
}

pub spec fn right_cut(tag: [u8], letters: [u8]) -> Int { nearest_up_to(tag, letters, letters.size) }

// How many letters a read of this tag's sample loses.
pub fn size(tag: [u8], letters: [u8]) -> Size {
  require tag.size <= max_length
  claim result == right_cut(tag, letters)

  var column: Column = [0; max_length + 1]
  for row in 0..tag.size + 1 { column[row] = row }

  var best: Size = 0, fewest = tag.size, done: Size = 0

  // Each letter beyond the tag's length takes an edit, so a longer beginning can't even tie.
  while done < letters.size and done < tag.size + fewest {
    // The column's last cell is the edits to the beginning that ends here.
    invariant is_column(column, tag, letters, done)
    invariant done <= letters.size and best == nearest_up_to(tag, letters, done)
    invariant fewest == edits_to(tag, letters, best)

    advance(edit column, tag, letters, done)
    done += 1
    if column[tag.size] <= fewest { (best, fewest) = (done, column[tag.size]) }
  }

  best
}

// One column of the grid of edit distances.
type Column = [Size; max_length + 1]

spec fn is_column(column: Column, tag: [u8], letters: [u8], at: Int) -> Bool {
  tag.size <= max_length
    and every row in 0..=tag.size { column[row] == cell(tag, capitals(letters), row, at) }
}

inline fn advance(edit column: Column, tag: [u8], letters: [u8], at: Size) {
  proved require at < letters.size and is_column(column, tag, letters, at)
  claim is_column(column, tag, letters, at + 1)

  letter = letters[at].upper_ascii()
  var corner = column[0], above = at + 1
  column[0] = above
  for row, wanted in tag {
    invariant corner == cell(tag, capitals(letters), row, at) and above == column[row]
    invariant every other in 0..=tag.size {
      column[other] == cell(tag, capitals(letters), other, at + Int(other <= row))
    }

    left = column[row + 1]
    above = min(min(corner + Int(wanted != letter), left + 1), above + 1)
    column[row + 1] = above
    corner = left
  }
}
