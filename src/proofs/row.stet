part of row

// How many of the first cells each have one word, and end at a comma outside the comment.
spec fn lone_count(text: [u8], is_after_comma: Bool) -> Int {
  claim result >= 0
  decreases text.size

  (cell, some(rest)) = text.cut(',') else return 0
  if has_comment(cell, is_after_comma) or cell.word_list().size != 1 { return 0 }
  1 + lone_count(rest, true)
}

// The lone words and the next are separated. If a word comes after those, it isn't.
proof fn lone_words_are_separated(text: [u8], is_after_comma: Bool) {
  spec count = lone_count(text, is_after_comma) + 1
  claim are_separated(text, count)
  claim if count < words_from(text, is_after_comma).count(word => word.size > 0) {
    not are_separated(text, count + 1)
  }

  decreases text.size

  (cell, after) = text.cut(',')
  prove text.parts(',')[0] == cell
  if after is some(rest) { lone_words_are_separated(rest, true) }
}

proof fn space_joins_words(left: [u8], right: [u8]) {
  claim (left + [' '] + right).word_list() == left.word_list() + right.word_list()
  decreases left.size

  start = left.word_start(0)
  if start < left.size {
    end = left.word_end(start + 1)
    space_joins_words(left[end..], right)
  }
}

// The word with the comma is the cell's last, or else the next, and those before it are the cell's.
proof fn comma_is_in_a_word(cell: [u8], rest: [u8]) {
  spec whole = (cell + [','] + rest).word_list()
  spec at = cell.word_list().size - Int(cell.size > 0 and not cell[cell.size - 1].is_space())
  claim 0 <= at < whole.size and whole[at].has(',') and whole[..at] == cell.word_list()[..at]

  decreases cell.size

  joined = cell + [','] + rest
  start = cell.word_start(0)
  prove joined.word_start(0) == start
  end = joined.word_end(start + 1)
  if end <= cell.size {
    prove joined[end..] == cell[end..] + [','] + rest
    comma_is_in_a_word(cell[end..], rest)
  }
}

// Another word follows those that are taken, so they all end within `text`.
proof fn later_text_moves_no_tab(text: [u8], later: [u8], count: Int, is_after_word: Bool) {
  require count < text.word_list().size
  claim tabbed_words(text + later, count, is_after_word) == tabbed_words(text, count, is_after_word)
  decreases text.size

  if count > 0 {
    start = text.word_start(0)
    end = text.word_end(start + 1)
    later_text_moves_no_tab(text[end..], later, count - 1, true)
  }
}

proof fn words_have_no_other_bytes(text: [u8], byte: u8) {
  require not text.has(byte)
  claim every word in text.word_list() { not word.has(byte) }
  decreases text.size

  start = text.word_start(0)
  if start < text.size {
    words_have_no_other_bytes(text[text.word_end(start + 1)..], byte)
  }
}

proof fn last_word_ends_text(text: [u8]) {
  claim if text.size > 0 and not text[text.size - 1].is_space() {
    text.word_list().last() is some(word) and text.ends_with(word)
  }

  decreases text.size

  start = text.word_start(0)
  if start < text.size { last_word_ends_text(text[text.word_end(start + 1)..]) }
}
