// Reads a list of moments. White space separates them, and # begins a comment.
import ./fraction { Fraction }

// How much of a bad word a message repeats.
const excerpt_bytes = 40

pub data NotANumber { line_number: Int, order: Size, excerpt: Text }

pub fn parse_moments(input: [u8]) -> List<Fraction> {
  var moments = List<Fraction>()
  for index, line in input.utf8_lossy().trim_prefix("\u{feff}").lines() {
    (numbers, _) = line.cut('#')
    for word in numbers.words() {
      moment = fraction.parse(word)
        else fail NotANumber { line_number: index + 1, order: moments.size, excerpt: excerpt(word) }

      moments.push(moment)
    }
  }

  moments
}

fn excerpt(word: Str) -> Text {
  if word.size <= excerpt_bytes { word } else { "{word.first_bytes(excerpt_bytes)}..." }
}
