// Reads a list of moments. White space separates them, or else they're one row with commas. A #
// that's a word by itself begins a comment, which ends with its line.
import big
import ./literal { Flaw, Literal }
import ./notation { denotes, has_exponent_beyond, has_form, is_number }
import ./row

part proofs/input

const max_exponent = 100_000

// How much of a bad word a message repeats.
const excerpt_bytes = 40

// Unicode's line ends, other than LF. If one were missed, a comment would hide the next line's
// moments. CR LF comes first, so that it counts as one.
const other_line_ends: List<Text> = [
  "\r\n",
  "\r",
  "\u{b}",
  "\u{c}",
  "\u{85}",
  "\u{2028}",
  "\u{2029}",
]

// Why the input is refused. `order` is which moment has the fault.
pub data BadInput { line_number: Int, order: Size, fault: Fault }

pub type Fault =
  | bad_word(word: Text, flaw: Flaw)
  | empty_cell    // A word comes after it.
  | out_of_place  // The input has commas, and this isn't on m0's line or has no comma before it.

pub fn BadInput.message(self) -> Text {
  complaint = match @fault {
    :bad_word(word, flaw) => word_complaint(word, flaw)
    :empty_cell => "is an empty cell"
    :out_of_place => "is out of place: "
      + "input with commas must be one row, with a comma between each two moments"
  }

  "line {@line_number}: m{@order} {complaint}"
}

fn word_complaint(word: Str, flaw: Flaw) -> Text {
  complaint = match flaw {
    :not_a_number => "isn't a decimal or a fraction"
    :large_exponent => "has an exponent outside -{max_exponent} to {max_exponent}"
  }

  hint = if word.has('#') { " (only a # on its own begins a comment)" } else { "" }
  "{complaint}: {excerpt(word)}{hint}"
}

fn excerpt(word: Str) -> Text {
  if word.size <= excerpt_bytes { word } else { "{word.first_bytes(excerpt_bytes)}..." }
}

// The input's text, with LF for every line end. The moments that are read from it borrow it.
pub type Source { text: Text }

pub fn Source.new(input: [u8]) -> Source {
  var text = input.utf8_lossy()
  for line_end in other_line_ends { text = text.replace(line_end, "\n") }

  Source { text }
}

// Checks the whole input, and leaves it to the caller to work out the moments' values.
pub fn Source.moments(self) -> List<Literal> {
  // A refusal never waits for a long number or a power of ten to be worked out.
  claim big.Nat.parse_decimal never called and big.Integer.pow never called

  parse_lines(@text.trim_prefix("\u{feff}").lines())
}

fn parse_lines(lines: [Str]) -> List<Literal> {
  // No moment is lost, added or moved. Empty cells are only left out if no word comes after them.
  claim if succeeds { are_scanned(unpadded(words_of(lines)), result) }

  // Input with a comma has to be one row.
  claim if succeeds and has_commas(lines) { begins_with_row(lines, result.size) }

  // The first bad word or empty cell is named, or if there's none, the first moment out of place.
  claim if fails bad {
    if bad.fault is :out_of_place {
      are_moments(unpadded(words_of(lines))) and has_commas(lines) and ends_row(bad.order, lines)
    } else {
      bad.is_first_in(unpadded(words_of(lines)))
    }
  }

  var scanner = Scanner {}, row_check = RowCheck {}
  for index, text in lines {
    invariant scanner.words == words_of(lines[..index]) and row_check.has_followed(lines, index)

    line = row.cut(text)
    prove words_of(lines[..index + 1]) == scanner.words + words_added(scanner.words, line)
    proof earlier_words_stay(lines, index + 1)
    proof if row_check.first_out_of_place is none { line_extends_row(lines, index, line) }
    scanner.add_line(line, index + 1)
    row_check.add_line(line, index + 1)
  }

  proof moments_are_counted(words_of(lines))
  row_check.finish()
  take scanner.numbers
}

// Checks each word, without working out its value. An empty cell is only a fault if a word comes
// after it, so the scanner remembers the line of the first.
type Scanner {
  numbers: List<Literal> = [],
  first_empty_line: Int? = none,
  words: ProofOnly<List<List<u8>>> = proof_only([]),  // Each empty cell is an empty word.
}
  claim are_read(@words, @numbers, @first_empty_line)

fn Scanner.add_line(edit self, line: row.Line, line_number: Int) {
  from line
  spec expected = old @words + words_added(old @words, line)
  claim if succeeds { @words == expected }
  claim if fails bad { bad.is_first_in(unpadded(expected)) }

  if line.is_blank {
    if not @numbers.is_empty() { @add_empty_cell(line_number) }
    return
  }

  for at, word in line.words {
    invariant @words == old @words + line.words.map(word => word.bytes)[..at]

    if word.is_empty() { @add_empty_cell(line_number) } else { @add_word(word, line_number) }
  }
}

fn Scanner.add_empty_cell(edit self, line_number: Int) {
  if @first_empty_line is none { @first_empty_line = line_number }
  @words = proof_only(@words + [[]])
}

fn Scanner.add_word(edit self, word: Str, line_number: Int) {
  from word
  proved require not word.is_empty()
  claim if succeeds { @words == old @words + [word.bytes] }
  claim if fails bad { bad.is_first_in(old @words + [word.bytes]) }

  order = @numbers.size
  if @first_empty_line is some(empty_line) {
    fail BadInput { line_number: empty_line, order, fault: :empty_cell }
  }

  number = literal.scan(word, max_exponent) catch flaw {
    fail BadInput { line_number, order, fault: :bad_word(word, flaw) }
  }

  @numbers.push(number)
  @words = proof_only(@words + [word.bytes])
}

// Follows whether the lines so far are one row. That's only judged at the end, since any line may
// have the first comma, and since a bad word or an empty cell is named ahead of it.
type RowCheck { word_count: Int = 0, has_comma: Bool = false, first_out_of_place: BadInput? = none }

fn RowCheck.add_line(edit self, line: row.Line, line_number: Int) {
  count = line.word_count()
  in_place = if @word_count == 0 { line.lone_words + 1 } else { 0 }
  if count > in_place and @first_out_of_place is none {
    @first_out_of_place = BadInput {
      line_number,
      order: @word_count + in_place,
      fault: :out_of_place,
    }
  }

  @word_count += count
  if line.has_comma { @has_comma = true }
}

fn RowCheck.finish(self) {
  if @has_comma and @first_out_of_place is some(bad) { fail bad }
}

// The check has taken in the first `count` of these lines.
spec fn RowCheck.has_followed(self, lines: [Str], count: Int) -> Bool {
  0 <= count <= lines.size
    and @word_count == word_count(lines[..count])
    and @has_comma == has_commas(lines[..count])
    and match @first_out_of_place {
      none => begins_with_row(lines, @word_count)
      some(bad) => bad.fault is :out_of_place and ends_row(bad.order, lines)
    }
}

spec fn has_commas(lines: [Str]) -> Bool { lines.any(line => row.is_divided(line)) }

// Empty cells aren't counted.
spec fn word_count(lines: [Str]) -> Int { words_of(lines).count(word => word.size > 0) }

// The first `count` words are on one line, with a comma between each two.
spec fn begins_with_row(lines: [Str], count: Int) -> Bool {
  count == 0 or any index in 0..lines.size {
    word_count(lines[..index]) == 0
      and count <= word_count(lines[..index + 1])
      and row.are_separated(lines[index], count)
  }
}

// The word of this order is the first that isn't part of the row.
spec fn ends_row(order: Int, lines: [Str]) -> Bool {
  order < word_count(lines)
    and begins_with_row(lines, order)
    and not begins_with_row(lines, order + 1)
}

spec fn words_of(lines: [Str]) -> [List<u8>] {
  last = lines.last() else return []
  earlier = words_of(lines[..lines.size - 1])
  earlier + words_after(earlier, last)
}

// A blank line is an empty cell, if a word has come before it.
spec fn words_after(earlier: [List<u8>], line: [u8]) -> [List<u8>] {
  if row.is_white_space(line) and unpadded(earlier).size > 0 {
    [[]]
  } else {
    row.words_from(line, false)
  }
}

// The same, for a line that's been cut.
spec fn words_added(earlier: [List<u8>], line: row.Line) -> [List<u8>] {
  if not line.is_blank { return line.words.map(word => word.bytes) }
  if unpadded(earlier).size > 0 { [[]] } else { [] }
}

// Leaves off the empty cells at the end, with which a spreadsheet fills out a short row.
spec fn unpadded(words: [List<u8>]) -> [List<u8>] {
  claim result.size <= words.size and result == words[..result.size]
  claim every i in result.size..words.size { words[i].size == 0 }
  claim result.size == 0 or words[result.size - 1].size > 0

  last = words.last() else return []
  if last.size == 0 { unpadded(words[..words.size - 1]) } else { words }
}

spec fn are_read(words: [List<u8>], numbers: [Literal], first_empty_line: Int?) -> Bool {
  are_scanned(unpadded(words), numbers)
    and (first_empty_line is none) == (numbers.size == words.size)
}

spec fn are_scanned(words: [List<u8>], numbers: [Literal]) -> Bool {
  words.size == numbers.size and are_moments(words) and every i in 0..words.size {
    denotes(words[i], numbers[i].ratio()) and has_form(words[i], numbers[i].form())
  }
}

spec fn is_moment(word: [u8]) -> Bool { is_number(word) and not has_exponent_beyond(word, 100_000) }

spec fn are_moments(words: [List<u8>]) -> Bool {
  every word in words { is_moment(word) }
}

spec fn BadInput.is_first_in(self, words: [List<u8>]) -> Bool {
  @order < words.size and are_moments(words[..@order]) and match @fault {
    :bad_word(word, flaw) => words[@order] == word.bytes and word.size > 0 and match flaw {
      :not_a_number => not is_number(word)
      :large_exponent => has_exponent_beyond(word, 100_000)
    }
    :empty_cell => words[@order].size == 0
    :out_of_place => false
  }
}
