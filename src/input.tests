import ./fraction { Fraction }
import ./helpers { fraction_of, number }
import ./literal { Form }

fn values_in(input: Str) -> List<Fraction> { literal.values(Source(input).moments()) }

fn forms_in(input: Str) -> List<Form> { Source(input).moments().map(moment => moment.form()) }

// Each way that Unicode has to end a line.
table LineEnd         | characters: Str {
  line_feed           | "\n"
  carriage_return     | "\r"
  both                | "\r\n"
  vertical_tab        | "\u{b}"
  form_feed           | "\u{c}"
  next_line           | "\u{85}"
  line_separator      | "\u{2028}"
  paragraph_separator | "\u{2029}"
}

// What a comment may have. Some of these share bytes with a line end.
table Remark | characters: Str {
  space      | " "
  tab        | "\t"
  number     | "7"
  mark       | "#"
  comma      | ","
  word       | "µm"
  angstrom   | "Å"
  ellipsis   | "…"
}

data Line { moments: List<i16>, comment: List<Remark>?, end: LineEnd }

// A line that would be blank gets a comment, so that it isn't an empty cell.
fn written(lines: [Line]) -> Text {
  var text = ""
  for line in lines {
    text.add(" " + line.moments.map(moment => "{moment}").join(" "))
    if line.comment is some(remarks) {
      text.add(" # " + remarks.map(remark => remark.characters).join(""))
    } else if line.moments.is_empty() {
      text.add("#")
    }

    text.add(line.end.characters)
  }

  text
}

test "just the moments outside comments are read, however the lines end" (lines: List<Line>) {
  expect values_in(written(lines))
    == lines.flat_map(line => line.moments.map(moment => fraction_of(moment, 1)))
}

test "a bad word is named by its line and its order, however the lines end" (lines: List<Line>) {
  order = lines.sum(line => line.moments.size)
  refusal = BadInput { line_number: lines.size + 1, order, fault: :bad_word("x", :not_a_number) }
  expect values_in(written(lines) + "x") fails BadInput(refusal)
}

test "a blank line is an empty cell, however the lines end" {
  (first, second) = (each(LineEnd.all).characters, each(LineEnd.all).characters)
  refusal = BadInput { line_number: 2, order: 1, fault: :empty_cell }
  expect values_in("1{first} {second}2") fails BadInput(refusal)
}

test "a row ends with its line, however that ends" {
  end = each(LineEnd.all).characters
  expect values_in("# m0,m1{end}1, 2 # a,b{end},,{end}") == [number("1"), number("2")]
  refusal = BadInput { line_number: 2, order: 2, fault: :out_of_place }
  expect values_in("1,2,{end}3") fails BadInput(refusal)
}

// What words are made of. Any of them can stand on either side of a #.
table Piece | characters: Str {
  digit     | "7"
  mark      | "#"
  error     | "N/A"
  space     | " "
  tab       | "\t"
}

test "each word outside a comment is read whole, or else the first bad one is named" (
  lines: List<List<Piece>>,
) {
  texts = lines.map(line => line.map(piece => piece.characters).join(""))
  input = texts.join("\n")
  var moments = List<Fraction>(), first_empty_line: Int? = none
  for index, text in texts {
    if text.is_blank() and not moments.is_empty() {
      first_empty_line = first_empty_line else index + 1
    }

    var tabs = 0, is_after_word = false
    for word in text.replace("\t", " \t ").split(' ') {
      if word == "\t" { tabs += 1 }
      if word.is_blank() { continue }
      if word == "#" { break }
      if is_after_word and tabs >= 2 { first_empty_line = first_empty_line else index + 1 }
      tabs = 0
      is_after_word = true
      order = moments.size
      if first_empty_line is some(line_number) {
        refusal = BadInput { line_number, order, fault: :empty_cell }
        expect values_in(input) fails BadInput(refusal)
        return
      }

      if word != "7".repeat(word.size) {
        refusal = BadInput { line_number: index + 1, order, fault: :bad_word(word, :not_a_number) }
        expect values_in(input) fails BadInput(refusal)
        return
      }

      moments.push(number(word))
    }
  }

  expect values_in(input) == moments
}

test "an exponent is judged by its size, however it's written" {
  (size, is_allowed) = each(
    ("100001", false),
    ("100000", true),
    ("0", true),
    ("4294967297", false),            // This is 1 if it wraps at 32 bits.
    ("18446744073709551617", false),  // And this is 1 if it wraps at 64.
  )

  start = each("0e", "-1.5E", "100.e", ".001e")
  word = "{start}{each("", "+", "-")}{"0".repeat(each(0, 30))}{size}"
  if is_allowed {
    expect values_in("1 {word}") == [number("1"), number(word)]
  } else {
    refusal = BadInput { line_number: 1, order: 1, fault: :bad_word(word, :large_exponent) }
    expect values_in("1 {word} x") fails BadInput(refusal)
  }
}

test "a moment is a fraction just if it's written with a slash" {
  expect forms_in("1 1/1 # 2\n2.5 -6/3 1e3")
    == [:decimal(1), :fraction, :decimal(2), :fraction, :decimal(1)]
}

test "a decimal's digits run from the first that isn't 0 to the last before any exponent" {
  expect forms_in("0.0150 1.50e9 1 1200 -001.0 .05E+10 10. 0.00")
    == [3, 3, 1, 4, 2, 1, 2, 0].map(count => Form.decimal(count))
}

table Comma | characters: Str {
  bare      | ","
  spaced    | ", "
  apart     | " , "
  tabbed    | "\t,\t"
}

// What a spreadsheet may save in a cell.
type Cell = whole(i16) | fraction(i16) | empty | mark | error

fn Cell.text(self) -> Text {
  match self {
    :whole(n) => "{n}"
    :fraction(n) => "{n}/7"
    :empty => ""
    :mark => "#"
    :error => "#N/A"
  }
}

test "a row's moments each keep their cell's place, or the first bad cell is named" (
  cells: List<(Cell, Comma)>,
) {
  input = "1," + cells.map(((cell, comma)) => cell.text() + comma.characters).join("")
  var texts: List<Text> = ["1"] + cells.map(((cell, _)) => cell.text())
  while texts[texts.size - 1].is_empty() { _ = texts.pop() }
  if texts.find_where(text => text.is_empty() or text.has('#')) is some(order) {
    word = texts[order]
    fault: Fault = if word.is_empty() { :empty_cell } else { :bad_word(word, :not_a_number) }
    refusal = BadInput { line_number: 1, order, fault }
    expect values_in(input) fails BadInput(refusal)
  } else {
    expect values_in(input) == texts.map(text => number(text))
    expect forms_in(input).map(form => form is :fraction) == texts.map(text => text.has('/'))
  }
}

// What may stand between two words.
table Spacer | characters: Str {
  space      | " "
  tab        | "\t"
  comma      | ","
  line_end   | "\n"
  comment    | " # a,,b\t\tc\n"
}

type Gap = List<Spacer> where 1 <= it.size <= 4

table Sample | characters: Str | complaint: Str? {
  whole      | "7"             | none
  fraction   | "1/2"           | none
  letter     | "x"             | "isn't a decimal or a fraction"
  huge       | "1e100001"      | "has an exponent outside -100000 to 100000"
}

// An input, as each word with the gap before it, and then what ends it.
data Layout { entries: List<(List<Spacer>, Sample)>, ending: List<Spacer> }

fn spelled(gap: [Spacer]) -> Text { gap.map(spacer => spacer.characters).join("") }

fn empty_cell(line: Int, order: Int) -> Text { "line {line}: m{order} is an empty cell" }

// A model of the rules in README.md. It works from the gaps, and never cuts up any text.
fn Layout.refusal(self) -> Text? {
  var line = 1, first_out_of_place: Text? = none
  for order, (gap, word) in @entries {
    first_line = line
    var is_cell_empty = order == 0, is_line_blank = false
    for spacer in gap {
      if spacer is :comma and is_cell_empty or spacer is :line_end and is_line_blank and order > 0 {
        return empty_cell(line, order)
      }

      if spacer is :space | :tab { continue }
      is_cell_empty = true
      is_line_blank = spacer is :line_end | :comment
      if is_line_blank { line += 1 }
    }

    if order > 0
        and gap.all(spacer => spacer is :space | :tab)
        and gap.count(spacer => spacer is :tab) >= 2 {
      return empty_cell(line, order)
    }

    if word.complaint is some(complaint) {
      return "line {line}: m{order} {complaint}: {word.characters}"
    }

    if order > 0 and (line > first_line or not gap.has(:comma)) and first_out_of_place is none {
      first_out_of_place = "line {line}: m{order} is out of place: "
        + "input with commas must be one row, with a comma between each two moments"
    }
  }

  has_comma = @ending.has(:comma) or @entries.any(((gap, _)) => gap.has(:comma))
  if has_comma { first_out_of_place } else { none }
}

fn refusal_of(input: Str) -> Text? {
  _ = values_in(input) catch e { return e.message() }
  none
}

fn Layout.check(self) {
  input = @entries.map(((gap, word)) => spelled(gap) + word.characters).join("") + spelled(@ending)
  expect (input, refusal_of(input)) == (input, @refusal())
  if @refusal() is none {
    spaced = @entries.map(((_, word)) => word.characters).join(" ")
    expect values_in(input) == values_in(spaced) and forms_in(input) == forms_in(spaced)
  }
}

test "any layout is refused as the rules say, or else read as it is with spaces" (
  start: List<Spacer>,
  entries: List<(Gap, Sample)>,
  ending: List<Spacer>,
) {
  var layout = Layout { entries: [(start, :whole)], ending }
  for (gap, word) in entries { layout.entries.push((gap, word)) }
  layout.check()
}

// Returns every gap of up to this many spacers, beginning with the empty one.
fn gaps_up_to(size: Size) -> List<List<Spacer>> {
  var gaps: List<List<Spacer>> = [[]]
  if size == 0 { return gaps }
  for rest in gaps_up_to(size - 1) {
    for spacer in Spacer.all { gaps.push([spacer] + rest) }
  }

  gaps
}

// A generated layout nearly always has a fault near its start, which hides the later gaps.
test "so is every short gap, at each place in a row, a line or a column" {
  usual: List<Spacer> = [each(Spacer.comma, Spacer.space, Spacer.line_end)]
  last = each(Sample.all)
  for gap in gaps_up_to(4) {
    plain = Layout { entries: [([], :whole), (usual, :fraction), (usual, last)], ending: [] }
    Layout { ..plain, ending: gap }.check()
    for order in 0..3 {
      if order > 0 and gap.is_empty() { continue }
      var layout = copy plain
      layout.entries[order].0 = gap
      layout.check()
    }
  }
}
