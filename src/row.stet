// Cuts one line of the input into words, and leaves out its comment, which begins at a # that's a
// word by itself. Commas divide the line into cells, and white space separates a cell's words. Two
// or more tabs between words are an empty cell, as two commas are.
part proofs/row

const white_space = ascii_set_where(c => c.is_space())

// What a line has outside its comment.
pub data Line {
  // An empty cell gives an empty word, so that the words after it keep their places.
  words: List<Str>,
  has_comma: Bool,
  // How many of the first words each fill a cell that a comma ends: 1 in `1,2`, and 2 in `1,2,`.
  lone_words: Size,
  // The line has only white space, and not even a comment.
  is_blank: Bool,
}

// Empty cells aren't counted.
pub fn Line.word_count(self) -> Size { @words.count(word => not word.is_empty()) }

pub fn cut(text: Str) -> Line {
  from text
  claim result.describes(text)

  proof lone_words_are_separated(text, false)
  prove every count in 0..=words_from(text, false).count(word => word.size > 0) {
    are_separated(text, count) == (count <= lone_count(text, false) + 1)
  }

  prove text.trim().is_empty() == is_white_space(text)
  if text.trim().is_empty() {
    prove not text.has(',')
    prove words_from(text, false) == []
    return Line { words: [], has_comma: false, lone_words: 0, is_blank: true }
  }

  var words = List<Str>(), lone_words: Size = 0, rest = text, has_comma = false
  loop {
    invariant words_from(text, false) == words.map(word => word.bytes) + words_from(rest, has_comma)
    invariant if has_comma { is_divided(text) } else { rest == text }
    invariant lone_words <= words.size
    invariant lone_count(text, false)
      == lone_words + if lone_words == words.size { lone_count(rest, has_comma) } else { 0 }

    (cell, after) = rest.cut(',')
    in_cell = cell.words().list()
    if after is some(next) and not hides_comma(cell, in_cell, has_comma) {
      if in_cell.size == 1 and lone_words == words.size { lone_words += 1 }
      if in_cell.is_empty() {
        words.push("")
      } else {
        words.append(with_empty_cells(cell, in_cell))
      }

      rest = next
      has_comma = true
    } else {
      uncommented = in_cell[..in_cell.find("#") else in_cell.size]
      prove uncommented.size == before_comment(cell.bytes.word_list()).size
      prove words_from(rest, has_comma) == tabbed_words(cell, uncommented.size, false)
      words.append(with_empty_cells(cell, uncommented))
      prove words.map(word => word.bytes) == words_from(text, false)
      prove has_comma == is_divided(text)
      prove lone_words == lone_count(text, false)
      return Line { words, has_comma, lone_words, is_blank: false }
    }
  }
}

// Whether the comma after a cell is in a comment. `in_cell` is the cell's words.
fn hides_comma(cell: Str, in_cell: [Str], is_after_comma: Bool) -> Bool {
  proved require in_cell.map(word => word.bytes) == cell.bytes.word_list()
  claim result == has_comment(cell, is_after_comma)

  mark = in_cell.find("#") else return false

  // A # that touches its comma, or fills a cell, stands where a moment should. As a comment, it
  // would hide the rest of the row.
  is_stray = mark == in_cell.size - 1 and (cell.ends_with("#") or is_after_comma and mark == 0)
  not is_stray
}

// Takes the first words of a text, and puts an empty one wherever two or more tabs separate them.
fn with_empty_cells(text: Str, first_words: [Str]) -> List<Str> {
  from first_words
  proved require first_words.map(word => word.bytes).is_prefix_of(text.bytes.word_list())
  claim result.map(word => word.bytes) == tabbed_words(text, first_words.size, false)

  var found = List<Str>(), rest = text.bytes
  for at, word in first_words {
    invariant first_words[at..].map(word => word.bytes).is_prefix_of(rest.word_list())
    invariant tabbed_words(text, first_words.size, false)
      == found.map(word => word.bytes) + tabbed_words(rest, first_words.size - at, at > 0)

    start = rest.skip(0, white_space)
    prove start == rest.word_start(0)
    prove word.bytes == rest.word_list()[0]
    prove start + word.size == rest.word_end(start + 1)
    if at > 0 and rest[..start].count(c => c == '\t') >= 2 { found.push("") }
    found.push(word)
    rest = rest[start + word.size..]
  }

  found
}

pub spec fn Line.describes(self, text: [u8]) -> Bool {
  @words.map(word => word.bytes) == words_from(text, false)
    and @has_comma == is_divided(text)
    and @is_blank == is_white_space(text)
    and every count in 0..=words_from(text, false).count(word => word.size > 0) {
      are_separated(text, count) == (count <= @lone_words + 1)
    }
}

pub spec fn is_white_space(text: [u8]) -> Bool {
  every c in text { c.is_space() }
}

// The line has a comma outside its comment.
pub spec fn is_divided(line: [u8]) -> Bool {
  line.cut(',') is (cell, some(_)) and not has_comment(cell, false)
}

// Each of the line's first words has a cell to itself, up to the last, which begins the next cell.
// This ignores comments, so claims only ask it about words that come before the comment. Just the
// cells before the last of those are looked into, and the comment can't have begun in any of them.
pub spec fn are_separated(line: [u8], count: Int) -> Bool {
  cells = line.parts(',')
  count <= cells.size and every at in 0..count - 1 { cells[at].word_list().size == 1 }
}

// A cell is cut into words before its comment is looked for, so no word can be cut short.
pub spec fn words_from(text: [u8], is_after_comma: Bool) -> [List<u8>] {
  decreases text.size

  (cell, after) = text.cut(',')
  in_cell = cell.word_list()
  if after is some(rest) and not has_comment(cell, is_after_comma) {
    (if in_cell.size == 0 { [[]] } else { tabbed_words(cell, in_cell.size, false) })
      + words_from(rest, true)
  } else {
    tabbed_words(cell, before_comment(in_cell).size, false)
  }
}

// The text's first `count` words. Two or more tabs between neighbors are an empty word.
spec fn tabbed_words(text: [u8], count: Int, is_after_word: Bool) -> [List<u8>] {
  claim if 0 <= count <= text.word_list().size {
    result.filter(word => word.size > 0) == text.word_list()[..count]
  }

  decreases text.size

  start = text.word_start(0)
  if count <= 0 or start == text.size { return [] }
  end = text.word_end(start + 1)
  found = [text[start..end]] + tabbed_words(text[end..], count - 1, true)
  if is_after_word and text[..start].count(c => c == '\t') >= 2 { [[]] + found } else { found }
}

// A comment begins in this cell, and so takes in the comma that would end it.
spec fn has_comment(cell: [u8], is_after_comma: Bool) -> Bool {
  in_cell = cell.word_list()
  mark = in_cell.find(['#']) else return false
  mark + 1 < in_cell.size or not (cell.ends_with(['#']) or is_after_comma and in_cell == [['#']])
}

spec fn before_comment(words: [List<u8>]) -> [List<u8>] {
  words[..words.find(['#']) else words.size]
}

// A comma gives the words that a space would, apart from empty cells. A row is only read otherwise
// if it has a stray #, which is no moment.
pub proof fn commas_are_spaces(text: [u8], is_after_comma: Bool) {
  require not words_from(text, is_after_comma).has(['#'])
  claim words_from(text, is_after_comma).filter(word => word.size > 0)
    == before_comment(spaced(text).word_list())
  decreases text.size

  (cell, after) = text.cut(',')
  prove spaced(cell) == cell
  if after is some(rest) {
    prove spaced(text) == cell + [' '] + spaced(rest)
    space_joins_words(cell, spaced(rest))
    if not has_comment(cell, is_after_comma) { commas_are_spaces(rest, true) }
  }
}

spec fn spaced(text: [u8]) -> [u8] {
  text.map(c => if c == ',' { ' ' } else { c })
}

// If white space and a lone # leave no comma in a line's words, they alone decide what those are.
pub proof fn commas_in_comments_change_nothing(line: [u8]) {
  require every word in before_comment(line.word_list()) { not word.has(',') }
  claim words_from(line, false) == tabbed_words(line, before_comment(line.word_list()).size, false)

  if line.cut(',') is (cell, some(rest)) {
    prove line == cell + [','] + rest
    comma_is_in_a_word(cell, rest)
    prove has_comment(cell, false)
    prove before_comment(cell.word_list()) == before_comment(line.word_list())
    later_text_moves_no_tab(cell, [','] + rest, before_comment(cell.word_list()).size, false)
  }
}

// No comma outside a comment goes unnoticed, and none inside one makes a row.
pub proof fn only_comments_hide_commas(line: [u8]) {
  claim is_divided(line) == any word in before_comment(line.word_list()) { word.has(',') }

  if line.cut(',') is (cell, some(rest)) {
    prove line == cell + [','] + rest
    comma_is_in_a_word(cell, rest)
    if has_comment(cell, false) {
      mark = before_comment(cell.word_list()).size
      if mark + 1 == cell.word_list().size { last_word_ends_text(cell) }
    }
  } else {
    words_have_no_other_bytes(line, ',')
  }
}
