part of input

proof fn earlier_words_stay(lines: [Str], count: Int) {
  require 0 <= count <= lines.size
  claim words_of(lines[..count]).is_prefix_of(words_of(lines))
  decreases lines.size

  if count < lines.size { earlier_words_stay(lines[..lines.size - 1], count) }
}

proof fn word_count_grows(lines: [Str], first: Int, last: Int) {
  require 0 <= first <= last <= lines.size
  claim word_count(lines[..first]) <= word_count(lines[..last])
}

// A row goes on through the first line that has words, as far as commas separate them.
proof fn line_extends_row(lines: [Str], index: Int, line: row.Line) {
  require 0 <= index < lines.size, line.describes(lines[index])

  spec earlier = word_count(lines[..index])
  spec count = line.words.count(word => word.size > 0)
  spec in_place = if earlier == 0 { line.lone_words + 1 } else { 0 }

  require begins_with_row(lines, earlier)

  claim if count > in_place {
    ends_row(earlier + in_place, lines)
  } else {
    begins_with_row(lines, earlier + count)
  }

  prove word_count(lines[..index + 1]) == earlier + count
  if count > in_place {
    word_count_grows(lines, index + 1, lines.size)
    prove if earlier == 0 {
      row.are_separated(lines[index], in_place)
        and not row.are_separated(lines[index], in_place + 1)
    }

    prove begins_with_row(lines, earlier + in_place)
    if begins_with_row(lines, earlier + in_place + 1) {
      row_ends_with_first_line(lines, index, earlier + in_place + 1)
    }
  }
}

proof fn row_ends_with_first_line(lines: [Str], index: Int, count: Int) {
  require 0 <= index < lines.size, word_count(lines[..index + 1]) > 0, count > 0
  require begins_with_row(lines, count)
  claim if word_count(lines[..index]) == 0 {
    row.are_separated(lines[index], count)
  } else {
    count <= word_count(lines[..index])
  }

  prove every other in 0..index {
    word_count(lines[..other + 1]) <= word_count(lines[..index])
  } by {
    word_count_grows(lines, other + 1, index)
  }

  prove every other in index + 1..lines.size { word_count(lines[..other]) > 0 }
}

proof fn moments_are_counted(words: [List<u8>]) {
  require are_moments(unpadded(words))
  claim words.count(word => word.size > 0) == unpadded(words).size
}
