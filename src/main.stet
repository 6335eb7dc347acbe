// The command line: reads the moments, and prints the rule and its errors.
import cli
import io
import system
import ./fraction { Fraction }
import ./input { Source }
import ./literal { Literal }
import ./orthogonal
import ./percent { Percent }
import ./possible
import ./range { Range }
import ./ranged { Ranged }
import ./report
import ./solution { Solution }

// Turns a distribution's moments m0, m1, m2, ... into Gaussian sample points and weights. Reads
// them from FILE or standard input, as exact decimals or fractions: 1, 2.5e-6 or 3/4.
// White space separates them, or else they're one row with commas between them.
// --rounded implies --positive, and without --points it gives the most that wouldn't be refused.
data Options {
  file: cli.FileOrDash?,
  points: orthogonal.PointCount?,  // how many points, if not one for each two moments
  digits: DigitsOption = 15,       // significant digits in each point and weight
  positive: Bool,                  // require every point to be above 0, as sizes are
  exact_errors: Bool,              // print the errors as exact fractions
  rounded: RoundedOption?,         // decimals are rounded to N digits: give each point a range
  within: Percent?,                // with --rounded, require ranges within P% of their points
} where within is none or rounded is not none, "--within needs --rounded"

Options is cli.Cli {
  file as "FILE",
  points as "-n --points",
  digits as "-d --digits",
  rounded as "--rounded N",
  within as "--within P"
}

// The limit keeps a slip of the finger from looking like a hang.
type DigitsOption = Int where 1 <= it <= 1_000_000

type RoundedOption = Int where 1 <= it <= 1000

table Outcome | exit_code: u8 {
  unsupported | 1
  bad_input   | 2
  output_lost | 3
}

type Failure { outcome: Outcome, message: Text }

fn read_source(file: cli.FileOrDash?) -> Source {
  bytes = io.reader_or_stdin(file?.path()).read_all() catch e {
    fail Failure { outcome: :bad_input, message: "{e}" }
  }

  Source(bytes)
}

fn run(options: Options) {
  source = read_source(options.file)
  written = source.moments() catch e { fail Failure { outcome: :bad_input, message: e.message() } }
  if options.rounded is some(digits) {
    found = solve_rounded(written, digits, options)
    moments = literal.values(written[..found.solution.errors.size])
    print_tables(found.solution, found.ranges, found.short_decimals, moments, options)
  } else {
    moments = literal.values(written)
    print_tables(solve_exact(moments, options), none, [], moments, options)
  }
}

fn solve_exact(moments: [Fraction], options: Options) -> Solution {
  points = options.points else max(moments.size / 2, 1)
  support: orthogonal.Support = if options.positive { :positive } else { :anywhere }
  solution.solve(moments, points, support, options.digits) catch e {
    fail Failure { outcome: :unsupported, message: report.refusal(e, points) }
  }
}

fn solve_rounded(written: [Literal], rounded: RoundedOption, options: Options) -> Ranged {
  moments = possible.before_rounding(written, rounded)
  if options.points is some(points) {
    return ranged.solve(moments, points, options.digits, options.within) catch e {
      fail Failure { outcome: :unsupported, message: report.ranged_refusal(e, points) }
    }
  }

  choice = ranged.most_points(moments, options.digits, options.within) catch e {
    fail Failure { outcome: :unsupported, message: report.ranged_refusal(e, 1) }
  }

  if choice.one_more is some(refusal) {
    points = choice.found.ranges.size
    tell(report.fewer_points(points, report.ranged_refusal(refusal, points + 1)))
  }

  take choice.found
}

fn print_tables(
  found: Solution,
  ranges: List<Range>?,
  short: [Int],
  moments: [Fraction],
  options: Options,
) {
  if found.rule.point_digits > options.digits {
    tell("two points would print alike, so the points have {found.rule.point_digits} digits")
  }

  // This comes before the tables, so that a reader that leaves early, as `head` does, can't lose
  // it.
  if options.rounded is some(digits) {
    if not short.is_empty() { tell(report.short_decimals(short, digits)) }
  }

  style: report.ErrorStyle = if options.exact_errors { :exact } else { :short }
  error_table = report.error_table(found.errors, moments, style)
  io.with_stdout(add => add("{report.rule_table(found.rule, ranges)}\n{error_table}")) catch e {
    fail Failure { outcome: :output_lost, message: "the output is incomplete: {e}" }
  }
}

fn tell(message: Str) { Log.line("quadrature: {system.unquoted_line(message)}") }

fn main() -> u8 {
  options = cli.read<Options>("quadrature") catch e { return cli.report(e) }
  run(options) catch failure {
    tell(failure.message)
    return failure.outcome.exit_code
  }

  0
}
