import ./helpers { number, ratio }

// Each way that Unicode has to end a line.
table LineEnd         | characters: Str {
  line_feed           | "\n"
  carriage_return     | "\r"
  both                | "\r\n"
  vertical_tab        | "\u{b}"
  form_feed           | "\u{c}"
  next_line           | "\u{85}"
  line_separator      | "\u{2028}"
  paragraph_separator | "\u{2029}"
}

// What a comment may have. Some of these share bytes with a line end.
table Remark | characters: Str {
  space      | " "
  tab        | "\t"
  number     | "7"
  mark       | "#"
  comma      | ","
  word       | "µm"
  angstrom   | "Å"
  ellipsis   | "…"
}

data Line { moments: List<i16>, comma: Comma?, comment: List<Remark>?, end: LineEnd }

// Each line begins with a space, so that an empty one can't join a CR and an LF into one line end.
fn written(lines: [Line]) -> Text {
  var text = ""
  for line in lines {
    text.add(" " + line.moments.map(moment => "{moment}").join(line.comma?.characters else " "))
    if line.comment is some(remarks) {
      text.add(" # " + remarks.map(remark => remark.characters).join(""))
    }

    text.add(line.end.characters)
  }

  text
}

test "just the moments outside comments are read, however the lines end" (lines: List<Line>) {
  expect parse_moments(written(lines)).values
    == lines.flat_map(line => line.moments.map(moment => ratio(moment, 1)))
}

test "a bad word is named by its line and its order, however the lines end" (lines: List<Line>) {
  order = lines.sum(line => line.moments.size)
  refusal = BadWord { line_number: lines.size + 1, order, word: "x", flaw: :not_a_number }
  expect parse_moments(written(lines) + "x") fails refusal
}

// What words are made of. Any of them can stand on either side of a #.
table Piece | characters: Str {
  digit     | "7"
  mark      | "#"
  error     | "N/A"
  space     | " "
  tab       | "\t"
}

test "each word outside a comment is read whole, or else the first bad one is named" (
  lines: List<List<Piece>>,
) {
  texts = lines.map(line => line.map(piece => piece.characters).join(""))
  input = texts.join("\n")
  var moments = List<Fraction>()
  for index, text in texts {
    for word in text.replace("\t", " ").split(' ') {
      if word == "" { continue }
      if word == "#" { break }
      if word != "7".repeat(word.size) {
        order = moments.size
        refusal = BadWord { line_number: index + 1, order, word, flaw: :not_a_number }
        expect parse_moments(input) fails refusal
        return
      }

      moments.push(number(word))
    }
  }

  expect parse_moments(input).values == moments
}

test "an exponent is judged by its size, however it's written" {
  (size, is_allowed) = each(
    ("100001", false),
    ("100000", true),
    ("0", true),
    ("4294967297", false),            // This is 1 if it wraps at 32 bits.
    ("18446744073709551617", false),  // And this is 1 if it wraps at 64.
  )

  start = each("0e", "-1.5E", "100.e", ".001e")
  word = "{start}{each("", "+", "-")}{"0".repeat(each(0, 30))}{size}"
  if is_allowed {
    expect parse_moments("1 {word}").values == [number("1"), number(word)]
  } else {
    refusal = BadWord { line_number: 1, order: 1, word, flaw: :large_exponent }
    expect parse_moments("1 {word} x") fails refusal
  }
}

test "a moment is a fraction just if it's written with a slash" {
  expect parse_moments("1 1/1 # 2\n2.5 -6/3 1e3").is_decimal == [true, false, true, false, true]
}

table Comma | characters: Str {
  bare      | ","
  spaced    | ", "
  apart     | " , "
  tabbed    | "\t,\t"
}

// What a spreadsheet may save in a cell.
type Cell = whole(i16) | fraction(i16) | empty | mark | error

fn Cell.text(self) -> Text {
  match self {
    :whole(n) => "{n}"
    :fraction(n) => "{n}/7"
    :empty => ""
    :mark => "#"
    :error => "#N/A"
  }
}

test "a row's moments each keep their cell's place, or the first bad cell is named" (
  cells: List<(Cell, Comma)>,
) {
  input = "1," + cells.map(((cell, comma)) => cell.text() + comma.characters).join("")
  var texts: List<Text> = ["1"] + cells.map(((cell, _)) => cell.text())
  while texts[texts.size - 1].is_empty() { _ = texts.pop() }
  if texts.find_where(text => text.is_empty() or text.has('#')) is some(order) {
    refusal = BadWord { line_number: 1, order, word: texts[order], flaw: :not_a_number }
    expect parse_moments(input) fails refusal
  } else {
    expect parse_moments(input).values == texts.map(text => number(text))
    expect parse_moments(input).is_decimal == texts.map(text => not text.has('/'))
  }
}
