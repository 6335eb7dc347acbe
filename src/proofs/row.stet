part of row

proof fn space_joins_words(left: [u8], right: [u8]) {
  claim (left + [' '] + right).word_list() == left.word_list() + right.word_list()
  decreases left.size

  start = left.word_start(0)
  if start < left.size {
    end = left.word_end(start + 1)
    space_joins_words(left[end..], right)
  }
}

// The word with the comma is the cell's last, or else the next, and those before it are the cell's.
proof fn comma_is_in_a_word(cell: [u8], rest: [u8]) {
  spec whole = (cell + [','] + rest).word_list()
  spec at = cell.word_list().size - Int(cell.size > 0 and not cell[cell.size - 1].is_space())
  claim 0 <= at < whole.size and whole[at].has(',') and whole[..at] == cell.word_list()[..at]

  decreases cell.size

  joined = cell + [','] + rest
  start = cell.word_start(0)
  prove joined.word_start(0) == start
  end = joined.word_end(start + 1)
  if end <= cell.size {
    prove joined[end..] == cell[end..] + [','] + rest
    comma_is_in_a_word(cell[end..], rest)
  }
}
