// These tests run the real main on a simulated machine. They're grouped by the rule they check.
import server/scenarios { CommandResult, run_command, start_command, write_file }

const uniform = "# uniform on 0 to 1\n1 1/2\n1/3 0.25  # m2 and m3\n"

const uniform_rule = """
  point  weight  bracket-low  bracket-high
  0.21   0.50    0.21         0.22
  0.79   0.50    0.78         0.79

  moment  error     relative-error
  m0      0         0
  m1      0         0
  m2      0.000767  0.00230
  m3      0.00115   0.00460

  """

fn with_tool(scene: fn()) {
  scenarios.run(main, autostart: false, files: [("uniform", uniform)], scene)
}

fn failure(exit_code: u8, message: Str) -> CommandResult {
  CommandResult { exit_code, stderr: "quadrature: {message}\n" }
}

const comment_hint = "(only a # on its own begins a comment)"

fn short_note(digits: Int, names: Str) -> Text {
  "quadrature: written with fewer than {digits} digits: {names} "
    + "(the ranges take the missing digits to be zeros)\n"
}

// ---- The rule and its errors ----

test "prints the rule and its errors, from a file or standard input" with scenarios {
  printed = CommandResult { stdout: uniform_rule }
  with_tool(() => {
    expect run_command("uniform -d 2") == printed
    expect run_command("uniform -d 2 --positive") == printed
    expect run_command("--digits 2", input: uniform) == printed
    expect run_command("- -d 2", input: "\u{feff}1\r\n.5\t1/3\r\n25e-2") == printed
  })
}

test "without --digits, points and weights have 15 digits" with scenarios {
  stdout = """
    point              weight             bracket-low        bracket-high
    0.585786437626905  0.853553390593274  0.585786437626904  0.585786437626905
    3.41421356237310   0.146446609406726  3.41421356237309   3.41421356237310

    moment  error     relative-error
    m0      0         0
    m1      9.42e-17  9.42e-17
    m2      2.31e-15  1.16e-15
    m3      1.60e-14  2.67e-15

    """

  with_tool(() => {
    expect run_command("", input: "1 1 2 6\n") == CommandResult { stdout }
  })
}

test "moments beyond those that the points need are ignored" with scenarios {
  printed = CommandResult { stdout: uniform_rule }
  with_tool(() => {
    expect run_command("-d 2", input: "{uniform} -1") == printed
    expect run_command("-d 2 --points 2", input: "{uniform} -1 -1") == printed
  })
}

test "a weight that's exactly halfway rounds to the even digit" with scenarios {
  stdout = """
    point  weight  bracket-low  bracket-high
    -1.4   0.12    -1.5         -1.4
    0      0.75    0            0
    1.4    0.12    1.4          1.5

    moment  error    relative-error
    m0      -0.0100  -0.0100
    m1      0        -
    m2      -0.0296  -0.0592
    m3      0        -
    m4      -0.0781  -0.0781
    m5      0        -

    """

  with_tool(() => {
    expect run_command("-d 2", input: "1 0 0.5 0 1 0\n") == CommandResult { stdout }
  })
}

test "says when the points need more digits" with scenarios {
  stdout = """
    point  weight  bracket-low  bracket-high
    11     1       11           11
    12     1       12           12

    moment  error  relative-error
    m0      0      0
    m1      0      0
    m2      0      0
    m3      0      0

    """

  stderr = "quadrature: two points would print alike, so the points have 2 digits\n"
  with_tool(() => {
    expect run_command("-d 1", input: "2 23 265 3059") == CommandResult { stdout, stderr }
  })
}

test "brackets that would touch get more digits, with no note" with scenarios {
  stdout = """
    point  weight  bracket-low  bracket-high
    1      1       1.0          1.5
    2      1       2.0          2.5

    moment  error   relative-error
    m0      0       0
    m1      -0.858  -0.223
    m2      -2.94   -0.371
    m3      -8.24   -0.478

    """

  with_tool(() => {
    expect run_command("-d 1", input: "2 27/7 389/49 5913/343\n") == CommandResult { stdout }
  })
}

test "prints exact errors when asked" with scenarios {
  with_tool(() => {
    expect run_command("uniform -d 2 --exact-errors").stdout
      .ends_with("m1      0         0\nm2      23/30000  23/10000\nm3      23/20000  23/5000\n")
  })
}

test "a moment of 0 has no relative error" with scenarios {
  with_tool(() => {
    expect run_command("-d 1", input: "1 0").stdout.ends_with("m1      0      -\n")
  })
}

test "a reader that goes away ends the tool with 141" with scenarios {
  with_tool(() => {
    process = start_command("uniform")
    process.close_output()
    expect process.wait_for_exit(1m) == 141
  })
}

// ---- Moments that can't support their points ----

test "names the first condition that fails" with scenarios {
  (arguments, moments, message) = each(
    ("", "", "0 of 1 point: m0 is missing"),
    ("-n 3", uniform, "2 of 3 points: m4 is missing"),
    ("--positive", "1 0 -1 0", "0 of 2 points: the mean must be positive, but is 0"),
    (
      "--positive",
      "2 2 4 7.5",
      "1 of 2 points: the Hankel determinant of m1 to m3 must be positive, but m3 is about 0.500 too small",
    ),
    (
      "--positive",
      "1 1 2 3\n",
      "1 of 2 points: the Hankel determinant of m1 to m3 must be positive, but m3 is about 1.00 too small",
    ),
    ("", "0 0", "0 of 1 point: the total weight must be positive, but is 0"),
    (
      "-n 9",
      "1 1/3 0.1",
      "1 of 9 points: the variance must be positive, but m2 is about 0.0112 too small",
    ),
    (
      "",
      "1 0 1 0 1 0",
      "2 of 3 points: the Hankel determinant of m0 to m4 must be positive, but is 0",
    ),
  )

  with_tool(() => {
    expect run_command(arguments, input: moments)
      == failure(1, "the moments support only {message}")
  })
}

test "a row that can't support its points is refused as any list is" with scenarios {
  reason = "the variance must be positive, but m2 is about 2.50e-11 too small"
  with_tool(() => {
    expect run_command("", input: "1,2.5e-5,6e-10,2e-14\n")
      == failure(1, "the moments support only 1 of 2 points: {reason}")
  })
}

// ---- Bad options ----

test "--points is at least 1" with scenarios {
  with_tool(() => {
    expect run_command("uniform -n 0") == failure(2, "--points must be at least 1 (see --help)")
  })
}

test "--digits is from 1 to 1000000" with scenarios {
  with_tool(() => {
    for digits in [0, 1_000_001, 1_000_000_001] {
      expect run_command("--digits {digits}", input: "1 2\n")
        == failure(2, "--digits must be 1 to 1000000 (see --help)")
    }

    expect run_command("uniform -d x") == failure(2, "--digits has to be an integer (see --help)")

    // The limit itself is allowed, so the moments are looked at.
    expect run_command("--digits 1000000", input: "")
      == failure(1, "the moments support only 0 of 1 point: m0 is missing")
  })
}

test "--rounded is from 1 to 1000" with scenarios {
  with_tool(() => {
    for digits in [0, -1, 1001] {
      expect run_command("uniform --rounded {digits}")
        == failure(2, "--rounded must be 1 to 1000 (see --help)")
    }

    expect run_command("uniform --rounded 2.5")
      == failure(2, "--rounded has to be an integer (see --help)")
    for digits in [1, 1000] {
      expect run_command("uniform -n 1 --rounded {digits}").exit_code == 0
    }
  })
}

test "a bad --within, or one without --rounded, is a bad option" with scenarios {
  with_tool(() => {
    expect run_command("--within 5", input: "1 1 2 6\n")
      == failure(2, "--within needs --rounded (see --help)")
    for typed in ["0", "-5", "5%", "1e2"] {
      expect run_command("uniform --rounded 7 --within {typed}")
        == failure(2, "--within must be a percentage above 0, such as 5 or 0.25 (see --help)")
    }
  })
}

// ---- Bad files, words and exponents ----

test "a file that can't be read is bad input" with scenarios {
  with_tool(() => {
    expect run_command("x") == failure(2, "\"x\": no such file or folder")
  })
}

test "a bad word is named by its line and its order, and a long one is cut short" with scenarios {
  with_tool(() => {
    expect run_command("", input: "1\n#\n2 1;5")
      == failure(2, "line 3: m2 isn't a decimal or a fraction: 1;5")
    expect run_command("", input: "x".repeat(41))
      == failure(2, "line 1: m0 isn't a decimal or a fraction: {"x".repeat(40)}...")
  })
}

test "a bad word in a row is named alone" with scenarios {
  (moments, place, ending) = each(
    ("1,1,NaN,6", "line 1: m2", "NaN"),
    ("# inlet, cell 12\n1,1,2,#N/A,24,120\n", "line 2: m3", "#N/A {comment_hint}"),
    ("1,x,#N/A", "line 1: m1", "x"),
    ("1,1,#,6", "line 1: m2", "# {comment_hint}"),
    ("1;1;2;6\n", "line 1: m0", "1;1;2;6"),
    ("\"1\",\"1\"", "line 1: m0", "\"1\""),
    ("m0,m1\n1,1\n", "line 1: m0", "m0"),
  )

  with_tool(() => {
    expect run_command("", input: moments)
      == failure(2, "{place} isn't a decimal or a fraction: {ending}")
  })
}

test "an exponent over its limit is refused, even if the moment is 0 or isn't used" with scenarios {
  (moments, place, word) = each(
    ("1 2 1e100001", "line 1: m2", "1e100001"),
    ("1\n-.5E-0100001", "line 2: m1", "-.5E-0100001"),
    ("1 2 1e999999999", "line 1: m2", "1e999999999"),
    ("1 0e2147483647", "line 1: m1", "0e2147483647"),
    ("10e2147483647 0", "line 1: m0", "10e2147483647"),
    ("1 2 0e999999999 #N/A\n", "line 1: m2", "0e999999999"),
    ("1 1e-9223372036854775808", "line 1: m1", "1e-9223372036854775808"),
    ("1 1e+{"9".repeat(50)}", "line 1: m1", "1e+{"9".repeat(37)}..."),
  )

  with_tool(() => {
    expect run_command("", input: moments)
      == failure(2, "{place} has an exponent outside -100000 to 100000: {word}")
  })
}

test "an exponent may be at its limit, and a printed one may be beyond it" with scenarios {
  stdout = """
    point        weight        bracket-low  bracket-high
    1.00e200000  1.00e-100000  1.00e200000  1.00e200000

    moment  error  relative-error
    m0      0      0
    m1      0      0

    """

  with_tool(() => {
    expect run_command("-d 3", input: "1e-100000 1e+0100000\n") == CommandResult { stdout }
  })
}

// ---- Comments ----

test "a # on its own begins a comment, which may hold anything" with scenarios {
  moments = "# m3 was #N/A, then 1e999999999\n#\n1 1\t#\tm0 and m1\r\n2 6 #"
  stdout = """
    point     weight    bracket-low  bracket-high
    0.585786  0.853553  0.585786     0.585787
    3.41421   0.146447  3.41421      3.41422

    moment  error     relative-error
    m0      0         0
    m1      2.10e-7   2.10e-7
    m2      4.20e-7   2.10e-7
    m3      -3.17e-6  -5.27e-7

    """

  with_tool(() => {
    expect run_command("-d 6", input: moments) == CommandResult { stdout }
  })
}

test "a comment ends with its line, even if lines end in CR alone" with scenarios {
  with_tool(() => {
    expect run_command("-d 2", input: "1 1/2  # m0 and m1\r1/3 1/4\r")
      == CommandResult { stdout: uniform_rule }
  })
}

test "a word with a # in it is refused, even among the moments that aren't used" with scenarios {
  (arguments, moments, place, word) = each(
    ("-d 6", "1\n1\n2\n#N/A\n24\n120\n", "line 4: m3", "#N/A"),
    ("", "1 1 2 1.#INF\n", "line 1: m3", "1.#INF"),
    ("-n 1", "1 1 2 6 #note\n", "line 1: m4", "#note"),
    ("", "1 1 2 6# m3\n", "line 1: m3", "6#"),
    ("", "########\n1 1\n", "line 1: m0", "########"),
    ("", "1 1 #\u{a0}note\n", "line 1: m2", "#\u{a0}note"),
    ("", "1 {"1".repeat(40)}#", "line 1: m1", "{"1".repeat(40)}..."),
  )

  with_tool(() => {
    expect run_command(arguments, input: moments)
      == failure(2, "{place} isn't a decimal or a fraction: {word} {comment_hint}")
  })
}

// ---- Rows ----

test "commas separate moments, as white space does" with scenarios {
  stdout = """
    point     weight     bracket-low  bracket-high
    0.415775  0.711093   0.415774     0.415775
    2.29428   0.278518   2.29428      2.29429
    6.28995   0.0103893  6.28994      6.28995

    moment  error     relative-error
    m0      3.00e-7   3.00e-7
    m1      1.15e-6   1.15e-6
    m2      3.57e-6   1.79e-6
    m3      1.87e-5   3.12e-6
    m4      0.000122  5.07e-6
    m5      0.000832  6.93e-6

    """

  with_tool(() => {
    for separator in [",", ", ", " , ", "\t,\t", " "] {
      moments = ["1", "1", "2", "6", "24", "120"].join(separator)
      expect run_command("-d 6", input: "{moments}\n") == CommandResult { stdout }
    }
  })
}

test "a row may have signs, fractions and a comment with a comma" with scenarios {
  stdout = """
    point     weight  bracket-low  bracket-high
    -0.78868  1.0000  -0.78868     -0.78867
    -0.21132  1.0000  -0.21133     -0.21132

    moment  error     relative-error
    m0      0         0
    m1      0         0
    m2      5.62e-6   8.43e-6
    m3      -8.43e-6  -1.69e-5

    """

  with_tool(() => {
    expect run_command("-d 5", input: "2, -1 , 2/3,\t-1/2 # m0 to m3, from run 7\n")
      == CommandResult { stdout }
  })
}

test "input with a comma is refused unless it's one row, with a moment in each cell"
    with scenarios {
  (arguments, moments, place) = each(
    ("--rounded 3 -d 4", "1,25E+09\n2,51E+04\n5,09E-01\n1,04E-05\n", "line 2: m2"),
    ("--positive", "1,1,2,6\n30,300,6000,180000\n", "line 2: m4"),
    ("--positive -n 2", "# two cells\r\n1,1,2,6\r\n30,300,6000,180000\r\n", "line 3: m4"),
    ("-d 4", "1,1,\n6,24,120\n", "line 2: m2"),
    ("-d 4", "1,1,#\n6,24,120\n", "line 2: m2"),
    ("-d 4", "1,20,800,48 000\n", "line 1: m4"),
    ("", "1 1 2 6,\n", "line 1: m1"),
    ("", "1\n1\n2\n6\n,,,\n", "line 2: m1"),
  )

  rule = "input with commas must be one row, with a comma between each two moments"
  with_tool(() => {
    expect run_command(arguments, input: moments) == failure(2, "{place} is out of place: {rule}")
  })
}

// ---- Empty cells ----

test "an empty cell is refused, since skipping it would move the later moments" with scenarios {
  (moments, place) = each(
    ("1,,2,6,24\n", "line 1: m1"),
    (",1,2,6,24\n", "line 1: m0"),
    ("1,1,2,6, ,,720\n", "line 1: m4"),
    ("1,1\n,6\n", "line 2: m2"),
    ("1,1,, # no m2\n\n6\n", "line 1: m2"),
    ("1,,x\n", "line 1: m1"),
    ("1,1 2,6,,120\n", "line 1: m4"),  // It's named ahead of m2, which is out of place.
  )

  with_tool(() => {
    expect run_command("-n 1", input: moments) == failure(2, "{place} is an empty cell")
  })
}

test "a blank line or two tabs between words is an empty cell" with scenarios {
  (moments, place) = each(
    ("1\n1\n\n6\n24\n120\n", "line 3: m2"),
    ("1\t1\t\t6\t24\t120\n", "line 1: m2"),
    ("1\r\n \t\r\n\r\n# m2\r\n2\r\n", "line 2: m1"),
    ("1 \t \t 2", "line 1: m1"),
    ("1,1\t\t6", "line 1: m2"),
    ("1,1\n\n6", "line 2: m2"),
    ("1\n\n2 1;5", "line 2: m1"),
    ("1\t\t#N/A", "line 1: m1"),
    ("1\t\t#,2", "line 1: m1"),
  )

  with_tool(() => {
    expect run_command("-d 4", input: moments) == failure(2, "{place} is an empty cell")
  })
}

test "empty cells after the last moment move nothing, and are ignored" with scenarios {
  ending = each(",", ",,,\r\n,,,,,,\r\n", ", ,# run 7,,x\n")
  with_tool(() => {
    expect run_command("-d 2", input: "# uniform,,,\n1,1/2,1/3,1/4{ending}")
      == CommandResult { stdout: uniform_rule }
    expect run_command("", input: ending)
      == failure(1, "the moments support only 0 of 1 point: m0 is missing")
  })
}

test "a padded row may have a byte order mark, and lines that end in CR alone" with scenarios {
  with_tool(() => {
    expect run_command("-d 2", input: "\u{feff}# uniform\r1,1/2,1/3,1/4,,\r,,,,,\r")
      == CommandResult { stdout: uniform_rule }
  })
}

test "other blank lines and tabs move nothing, and are ignored" with scenarios {
  moments = each(
    "\n \n# uniform\n\n1\n1/2\n#\n1/3\n1/4\n\n# the end\n\t\n",
    "\t\t1\t1/2\t\t\n\t\t1/3 \t 1/4\t\t# m2\t\tm3",
    "\n1\t\t,\t\t1/2,1/3,1/4\n\n,,,\n",
  )

  with_tool(() => {
    expect run_command("-d 2", input: moments) == CommandResult { stdout: uniform_rule }
  })
}

// ---- Ranges, with --rounded ----

// A narrow spray's moments, rounded to 7 digits.
const spray = """
  1.000000e9 2.009105e4 4.073336e-1 8.333801e-6
  1.720605e-10 3.584795e-15 7.536897e-20 1.599065e-24
  """

const spray_rule = """
  point     weight   bracket-low  bracket-high  least     most
  1.738e-5  2.530e8  1.738e-5     1.739e-5      1.718e-5  1.755e-5
  2.051e-5  6.454e8  2.050e-5     2.051e-5      2.029e-5  2.073e-5
  2.420e-5  1.017e8  2.419e-5     2.420e-5      2.395e-5  2.449e-5

  moment  error     relative-error
  m0      1.00e5    0.000100
  m1      4.39      0.000219
  m2      0.000143  0.000350
  m3      4.11e-9   0.000493
  m4      1.12e-13  0.000646
  m5      2.90e-18  0.000809

  """

const spray_doubt = "the moments support only 3 of 4 points: "
  + "the Hankel determinant of m0 to m6 must be positive, but rounding leaves that in doubt"

test "--rounded gives each point a range, or refuses points that are in doubt" with scenarios {
  with_tool(() => {
    expect run_command("--rounded 7 -n 3 -d 4", input: spray)
      == CommandResult { stdout: spray_rule }
    expect run_command("--rounded 7 -n 4", input: spray) == failure(1, spray_doubt)
  })
}

test "with --rounded, a fraction is exact and unused moments aren't judged" with scenarios {
  stdout = """
    point  weight  bracket-low  bracket-high  least  most
    0.537  0.878   0.536        0.537         0.519  0.554
    4.32   0.122   4.31         4.32          4.26   4.38

    moment  error                      relative-error
    m0      0                          0
    m1      -737/500000                -737/500000
    m2      -3549609/500000000         -394401/140950000
    m3      -14103378833/500000000000  -14103378833/5000000000000

    """

  with_tool(() => {
    expect run_command("--rounded 3 -n 2 -d 3 --exact-errors", input: "1/1 1 2.5371 10 -5 0\n")
      == CommandResult { stdout, stderr: short_note(3, "m1 m3") }
  })
}

test "a range has as many digits as the printed points" with scenarios {
  with_tool(() => {
    ran = run_command("--rounded 9 -n 2 -d 1", input: "2 23 265 3059")
    expect ran.stdout.lines()[1..3].map(line => line.words().list()[4..].join(" "))
      == ["10 12", "11 13"]
    expect ran.stderr
      == "quadrature: two points would print alike, so the points have 2 digits\n"
        + short_note(9, "m0 m1 m2 m3")
  })
}

test "with --rounded, names the first condition that any possible set fails" with scenarios {
  doubt = "must be positive, but rounding leaves that in doubt"
  (moments, message) = each(
    ("", "0 of 2 points: m0 is missing"),
    ("1 0 1 0", "0 of 2 points: the mean must be positive, but is 0"),
    ("1 1 2", "1 of 2 points: m3 is missing"),
    ("1 2 4 8", "1 of 2 points: the variance must be positive, but is 0"),
    ("1 2 3 8", "1 of 2 points: the variance must be positive, but m2 is about 1.00 too small"),
    ("1 2 4.1", "1 of 2 points: the variance {doubt}"),
    ("1 2 4.1 -1", "1 of 2 points: the variance {doubt}"),
    ("1/1 2/1 4.05 100", "1 of 2 points: the variance {doubt}"),  // It's 0 at the very end.
    ("1 1 2 4.1", "1 of 2 points: the Hankel determinant of m1 to m3 {doubt}"),
  )

  with_tool(() => {
    expect run_command("--rounded 2 -n 2", input: moments)
      == failure(1, "the moments support only {message}")
  })
}

test "a condition in doubt is named before a later one that's in doubt too" with scenarios {
  with_tool(() => {
    expect run_command("--rounded 2 -n 3", input: "1 1 2 4.1 1 1").stderr.contains("m1 to m3")
  })
}

// ---- A limit on the ranges, with --within ----

const spray_too_wide = "point 1 of 3 isn't within 1%: it may be from 1.718e-5 to 1.755e-5"

test "--within names the lowest point whose range is too wide" with scenarios {
  with_tool(() => {
    expect run_command("--rounded 7 -n 3 -d 4 --within 1", input: spray)
      == failure(1, spray_too_wide)

    // The first two points are within this, and so is the third's `least`.
    expect run_command("--rounded 7 -n 3 -d 4 --within 1.19", input: spray)
      == failure(1, "point 3 of 3 isn't within 1.19%: it may be from 2.395e-5 to 2.449e-5")

    // The first point's `most` is within this, but not its `least`.
    expect run_command("--rounded 7 -n 3 -d 4 --within 1.1", input: spray)
      == failure(1, "point 1 of 3 isn't within 1.1%: it may be from 1.718e-5 to 1.755e-5")
    expect run_command("--rounded 7 -n 3 -d 4 --within 1.2", input: spray)
      == CommandResult { stdout: spray_rule }
    expect run_command("--rounded 7 -n 4 --within 1", input: spray) == failure(1, spray_doubt)
  })
}

test "exactly the percentage is fine, and a refusal repeats it as it was typed" with scenarios {
  stdout = """
    point  weight  bracket-low  bracket-high  least  most
    2.00   1.00    2.00         2.00          1.95   2.05

    moment  error  relative-error
    m0      0      0
    m1      0      0

    """

  printed = CommandResult { stdout, stderr: short_note(2, "m1") }
  with_tool(() => {
    expect run_command("--rounded 2 --within 2.5 -d 3", input: "1/1 2\n") == printed

    // In a row too, only the 2 is rounded.
    expect run_command("--rounded 2 -d 3", input: "1/1,2") == printed
    for typed in ["2.40", "02.4{"9".repeat(2000)}"] {
      refusal = "point 1 of 1 isn't within {typed}%: it may be from 1.95 to 2.05"
      expect run_command("--rounded 2 --within {typed} -d 3", input: "1/1 2.0\n")
        == failure(1, refusal)
      expect run_command("--rounded 2 --within {typed} -d 3", input: "1/1 2\n")
        == failure(1, "{refusal} (taking the missing digits of m1 to be zeros)")
    }
  })
}

// ---- How many points --rounded chooses ----

test "without --points, --rounded uses as many as aren't in doubt, and says why" with scenarios {
  with_tool(() => {
    expect run_command("--rounded 7 -d 4", input: spray) == CommandResult {
      stdout: spray_rule,
      stderr: "quadrature: using 3 points, since {spray_doubt}\n",
    }

    // An odd moment at the end couldn't have made another point.
    expect run_command("--rounded 7 -d 4", input: spray.words().list()[..7].join(" "))
      == CommandResult { stdout: spray_rule }
  })
}

test "without --points, --within uses as many as are within it" with scenarios {
  stdout = """
    point     weight   bracket-low  bracket-high  least     most
    1.843e-5  5.713e8  1.842e-5     1.843e-5      1.842e-5  1.844e-5
    2.231e-5  4.287e8  2.230e-5     2.231e-5      2.230e-5  2.231e-5

    moment  error    relative-error
    m0      0        0
    m1      2.31     0.000115
    m2      9.65e-5  0.000237
    m3      3.05e-9  0.000366

    """

  with_tool(() => {
    printed = CommandResult {
      stdout,
      stderr: "quadrature: using 2 points, since {spray_too_wide}\n",
    }

    expect run_command("--rounded 7 --within 1 -d 4", input: spray) == printed

    write_file("spray.csv", "# m0,m1,m2,m3,m4,m5,m6,m7\r\n{spray.words().list().join(",")}\r\n")
    expect run_command("spray.csv --rounded 7 --within 1 -d 4") == printed
  })
}

test "the reason for fewer points is the refusal of just one more" with scenarios {
  stdout = """
    point             weight            bracket-low       bracket-high      least             most
    2.00000000000000  1.00000000000000  2.00000000000000  2.00000000000000  1.99999850000074  2.00000150000076

    moment  error  relative-error
    m0      0      0
    m1      0      0

    """

  reason = "the moments support only 1 of 2 points: the variance must be positive, but is 0"
  with_tool(() => {
    for moments in ["1 2 4 8\n", "1 2 4 8 16 32 64 128"] {
      expect run_command("--rounded 7", input: moments) == CommandResult {
        stdout,
        stderr: "quadrature: using 1 point, since {reason}\n{short_note(7, "m0 m1")}",
      }
    }
  })
}

test "if every count is refused, the refusal is the one for 1 point" with scenarios {
  (arguments, moments, message) = each(
    ("", "", "the moments support only 0 of 1 point: m0 is missing"),
    ("", "1", "the moments support only 0 of 1 point: m1 is missing"),
    (
      "",
      "1 0 1 0 3 0",
      "the moments support only 0 of 1 point: the mean must be positive, but is 0",
    ),
    (
      "--within 0.01",
      spray,
      "point 1 of 1 isn't within 0.01%: it may be from 2.009e-5 to 2.010e-5",
    ),
  )

  with_tool(() => {
    expect run_command("--rounded 7 -d 4 {arguments}", input: moments) == failure(1, message)
  })
}

// The sizes are 1 and 2, and their mean has too many digits to print.
test "a count is used even if a smaller one would be refused" with scenarios {
  moments = "3/1 4/1 6/1 10/1 18/1 34/1"
  with_tool(() => {
    expect run_command("--rounded 7 --within 1 -d 2 -n 1", input: moments)
      == failure(1, "point 1 of 1 isn't within 1%: it may be from 1.3 to 1.4")
    ran = run_command("--rounded 7 --within 1 -d 2", input: moments)
    expect ran.exit_code == 0 and ran.stderr.starts_with("quadrature: using 2 points, since ")
  })
}

test "the note on extra digits comes second, and only for the printed rule" with scenarios {
  moments = "2 23 265 3059 35377 409883"
  with_tool(() => {
    expect run_command("--rounded 9 -d 1", input: moments).stderr.lines() == [
      "quadrature: using 2 points, since the moments support only 2 of 3 points: "
        + "the Hankel determinant of m0 to m4 must be positive, but is 0",
      "quadrature: two points would print alike, so the points have 2 digits",
      short_note(9, "m0 m1 m2 m3").trim(),
    ]

    // Two points would need extra digits, but one doesn't.
    expect run_command("--rounded 9 -d 1 --within 1", input: "2/1 18/1 162.08 1460.16").stderr
      == "quadrature: using 1 point, since point 1 of 2 isn't within 1%: it may be from 8.7 to 8.9 "
        + "(taking the missing digits of m2 m3 to be zeros)\n"
  })
}

// ---- Short decimals ----

test "--rounded names the decimals that are written with too few digits" with scenarios {
  stdout = """
    point      weight    bracket-low  bracket-high  least      most
    0.0842466  0.713149  0.0842465    0.0842466     0.0842449  0.0842483
    0.155212   0.286851  0.155211     0.155212      0.155208   0.155215

    moment  error    relative-error
    m0      0        0
    m1      9.60e-8  9.18e-7
    m2      2.77e-8  2.31e-6
    m3      6.19e-9  4.13e-6

    """

  with_tool(() => {
    expect run_command("--rounded 7 -d 6", input: "1.000000 0.104603 0.011972 0.001499\n")
      == CommandResult { stdout, stderr: short_note(7, "m1 m2 m3") }
  })
}

test "a fraction isn't named, and nor is a decimal that the rule doesn't use" with scenarios {
  moments = "\n\t\t1/1\t1.00\t\t# m0, m1\n#\n2.0e0 6.000\t\t\n24 120\n\n"
  stdout = """
    point  weight  bracket-low  bracket-high  least  most
    0.586  0.854   0.585        0.586         0.568  0.604
    3.41   0.146   3.41         3.42          3.37   3.46

    moment  error     relative-error
    m0      0         0
    m1      -0.00170  -0.00170
    m2      -0.00904  -0.00452
    m3      -0.0390   -0.00650

    """

  with_tool(() => {
    expect run_command("--rounded 3 -n 2 -d 3", input: moments)
      == CommandResult { stdout, stderr: short_note(3, "m2") }
  })
}

test "the reason for fewer points names the short decimals of the refused ones" with scenarios {
  stdout = """
    point  weight  bracket-low  bracket-high  least   most
    1.000  1.000   1.000        1.000         0.9950  1.005

    moment  error  relative-error
    m0      0      0
    m1      0      0

    """

  stderr = "quadrature: using 1 point, since point 1 of 2 isn't within 1%: "
    + "it may be from 0.5681 to 0.6035 (taking the missing digits of m2 m3 to be zeros)\n"
  with_tool(() => {
    expect run_command("--rounded 3 --within 1 -d 4", input: "1/1 1.00 2 6\n")
      == CommandResult { stdout, stderr }
  })
}

test "short decimals are named even if the reader goes away" with scenarios {
  with_tool(() => {
    process = start_command("uniform --rounded 3")
    process.close_output()
    expect process.wait_for_exit(1m) == 141
    expect process.stderr() == short_note(3, "m0 m3")
  })
}

// How a decimal is spelled. Its significant digits are a 7 and then `later`.
data Spelling { has_sign: Bool, zeros: Few, later: Figures, point: u8?, exponent: Exponent }
type Few = Int where 0 <= it <= 4
type Figures = List<Few> where it.size <= 8

table Exponent | characters: Str {
  absent       | ""
  short        | "e9"
  long         | "E-0010"
}

fn Spelling.text(self) -> Text {
  var text = "0".repeat(@zeros) + "7" + @later.map(figure => "{figure}").join("")
  if @point is some(at) { text.insert(Int(at) % (text.size + 1), ".") }
  "{if @has_sign { "+" } else { "" }}{text}{@exponent.characters}"
}

test "a decimal is named just if it has too few digits, however it's spelled" (spelling: Spelling)
    with scenarios {
  count = spelling.later.size + 1
  with_tool(() => {
    for (moments, name) in [("{spelling.text()} 1/3 5", "m0"), ("1/3,{spelling.text()},5", "m1")] {
      enough = run_command("--rounded {count}", input: moments)
      expect enough.exit_code == 0 and enough.stderr == ""
      too_few = run_command("--rounded {count + 1}", input: moments)
      expect too_few.exit_code == 0 and too_few.stderr == short_note(count + 1, name)
    }
  })
}
