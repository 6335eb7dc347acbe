part of row

proof fn space_joins_words(left: [u8], right: [u8]) {
  claim (left + [' '] + right).word_list() == left.word_list() + right.word_list()
  decreases left.size

  joined = left + [' '] + right
  start = left.word_start(0)
  if start == left.size {
    skips_space(joined, left.size + 1)
    prove joined[left.size + 1..] == right
  } else {
    end = left.word_end(start + 1)
    prove joined.word_start(0) == start
    prove joined.word_end(start + 1) == end
    prove joined[end..] == left[end..] + [' '] + right
    prove joined[start..end] == left[start..end]
    space_joins_words(left[end..], right)
  }
}

proof fn skips_space(text: [u8], count: Int) {
  require 0 <= count <= text.word_start(0)
  claim text.word_list() == text[count..].word_list()

  rest = text[count..]
  start = text.word_start(0)
  prove rest.word_start(0) == start - count
  if start < text.size {
    end = text.word_end(start + 1)
    prove rest.word_end(start - count + 1) == end - count
    prove rest[end - count..] == text[end..]
    prove rest[start - count..end - count] == text[start..end]
  }
}

// The word with the comma is the cell's last, or else the next, and those before it are the cell's.
proof fn comma_is_in_a_word(cell: [u8], rest: [u8]) {
  spec whole = (cell + [','] + rest).word_list()
  spec at = cell.word_list().size - Int(cell.size > 0 and not cell[cell.size - 1].is_space())
  claim 0 <= at < whole.size and whole[at].has(',') and whole[..at] == cell.word_list()[..at]

  decreases cell.size

  joined = cell + [','] + rest
  start = cell.word_start(0)
  prove joined.word_start(0) == start
  end = joined.word_end(start + 1)
  if end > cell.size {
    prove joined[start..end][cell.size - start] == ','
    prove if start < cell.size { cell.word_end(start + 1) == cell.size }
  } else {
    prove cell.word_end(start + 1) == end
    prove joined[end..] == cell[end..] + [','] + rest
    prove joined[start..end] == cell[start..end]
    comma_is_in_a_word(cell[end..], rest)
  }
}
