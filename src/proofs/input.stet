part of input

proof fn earlier_words_stay(lines: [Str], count: Int) {
  require 0 <= count <= lines.size
  claim words_of(lines[..count]).is_prefix_of(words_of(lines))
  decreases lines.size

  if count < lines.size { earlier_words_stay(lines[..lines.size - 1], count) }
}

proof fn word_count_grows(lines: [Str], first: Int, last: Int) {
  require 0 <= first <= last <= lines.size
  claim word_count(lines[..first]) <= word_count(lines[..last])
}

proof fn row_ends_with_first_line(lines: [Str], index: Int, count: Int) {
  require 0 <= index < lines.size, word_count(lines[..index + 1]) > 0, count > 0
  require begins_with_row(lines, count)
  claim if word_count(lines[..index]) == 0 {
    row.are_separated(lines[index], count)
  } else {
    count <= word_count(lines[..index])
  }

  prove every other in 0..index {
    word_count(lines[..other + 1]) <= word_count(lines[..index])
  } by {
    word_count_grows(lines, other + 1, index)
  }

  prove every other in index + 1..lines.size { word_count(lines[..other]) > 0 }
}

proof fn moments_are_counted(words: [List<u8>]) {
  require are_moments(unpadded(words))
  claim words.count(word => word.size > 0) == unpadded(words).size
}
