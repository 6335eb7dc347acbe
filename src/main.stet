// The command line: reads the moments, and prints the rule and its errors.
import cli
import io
import system
import ./fraction { Fraction }
import ./input { Source }
import ./literal { Literal }
import ./orthogonal
import ./percent { Percent }
import ./possible
import ./range { Range }
import ./ranged { Choice }
import ./report
import ./solution { Solution }

// Turns a distribution's moments m0, m1, m2, ... into Gaussian sample points and weights. Reads
// them from FILE or standard input, as exact decimals or fractions: 1, 2.5e-6 or 3/4.
// White space separates them, or else they're one row with commas between them.
// --rounded implies --positive, and without --points it gives the most that wouldn't be refused.
data Options {
  file: cli.FileOrDash?,
  points: orthogonal.PointCount?,  // how many points, if not one for each two moments
  digits: DigitsOption = 15,       // significant digits in each point and weight
  positive: Bool,                  // require every point to be above 0, as sizes are
  exact_errors: Bool,              // print the errors as exact fractions
  rounded: RoundedOption?,         // decimals are rounded to N digits: give each point a range
  within: Percent?,                // with --rounded, require ranges within P% of their points
} where within is none or rounded is not none, "--within needs --rounded"

Options is cli.Cli {
  file as "FILE",
  points as "-n --points",
  digits as "-d --digits",
  rounded as "--rounded N",
  within as "--within P"
}

// The limit keeps a slip of the finger from looking like a hang.
type DigitsOption = Int where 1 <= it <= 1_000_000

type RoundedOption = Int where 1 <= it <= 1000

table Outcome | exit_code: u8 {
  unsupported | 1
  bad_input   | 2
  output_lost | 3
}

type Failure { outcome: Outcome, message: Text }

// All that a run prints. The notes are for standard error, and the rest is for the tables.
type Answer { notes: List<Text>, solution: Solution, moments: List<Fraction>, ranges: List<Range>? }

fn read_source(file: cli.FileOrDash?) -> Source {
  bytes = io.reader_or_stdin(file?.path()).read_all() catch e {
    fail Failure { outcome: :bad_input, message: "{e}" }
  }

  Source(bytes)
}

fn run(options: Options) {
  source = read_source(options.file)
  written = source.moments() catch e { fail Failure { outcome: :bad_input, message: e.message() } }
  answer = match options.rounded {
    none => solve_exact(written, options)
    some(rounded) => solve_rounded(written, rounded, options)
  }

  // The notes come first, so that a reader that leaves early, as `head` does, can't lose them.
  for note in answer.notes { tell(note) }
  print_tables(answer, if options.exact_errors { :exact } else { :short })
}

fn solve_exact(take written: List<Literal>, options: Options) -> Answer {
  moments = literal.values(written)
  points = options.points else max(moments.size / 2, 1)
  support: orthogonal.Support = if options.positive { :positive } else { :anywhere }
  found = solution.solve(moments, points, support, options.digits) catch e {
    fail Failure { outcome: :unsupported, message: report.refusal(e, points) }
  }

  Answer { notes: report.notes(found.rule, options.digits), solution: found, moments, ranges: none }
}

fn solve_rounded(written: [Literal], rounded: RoundedOption, options: Options) -> Answer {
  moments = possible.before_rounding(written, rounded)
  choice = choose_points(moments, options) catch e {
    fail Failure { outcome: :unsupported, message: report.ranged_refusal(e, options.points else 1) }
  }

  Answer {
    notes: report.ranged_notes(choice, options.digits, rounded),
    moments: possible.picked(moments[..choice.found.solution.errors.size], :written),
    solution: take choice.found.solution,
    ranges: take choice.found.ranges,
  }
}

// Without --points, a refusal is the one for 1 point.
fn choose_points(moments: [possible.Moment], options: Options) -> Choice {
  points = options.points else return ranged.most_points(moments, options.digits, options.within)
  Choice { found: ranged.solve(moments, points, options.digits, options.within), one_more: none }
}

fn print_tables(answer: Answer, style: report.ErrorStyle) {
  rule_table = report.rule_table(answer.solution.rule, answer.ranges)
  error_table = report.error_table(answer.solution.errors, answer.moments, style)
  io.with_stdout(add => add("{rule_table}\n{error_table}")) catch e {
    fail Failure { outcome: :output_lost, message: "the output is incomplete: {e}" }
  }
}

fn tell(message: Str) { Log.line("quadrature: {system.unquoted_line(message)}") }

fn main() -> u8 {
  options = cli.read<Options>("quadrature") catch e { return cli.report(e) }
  run(options) catch failure {
    tell(failure.message)
    return failure.outcome.exit_code
  }

  0
}
