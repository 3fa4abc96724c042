import ./input { BadLine, parse_layout, parse_sequence }
import ./plain

// A tool may have 2^32 components, each with a moment of up to 2^63.
type Large = i128 where -(1 << 96) <= it <= 1 << 96

type Move { share: plain.Share, grams: u8, x: i8, y: i8 }

fn report_of(layout_text: Str, sequence: Str) -> Report {
  layout = parse_layout(layout_text)
  run(layout, parse_sequence(sequence, layout))
}

fn expect_plain_report(cell: plain.Cell) {
  if cell.steps.is_empty() {
    expect report_of(cell.layout_file(), cell.sequence_file()) fails BadLine {
      problem: :no_step,
      ..,
    }

    return
  }

  report = report_of(cell.layout_file(), cell.sequence_file())
  expected = cell.expected_lines()
  expect plain.without_padding(report.text) == expected
  expect report.has_refusal == plain.has_refusal(expected)
}

fn whole_number(word: Str) -> Int { word.trim_suffix("%").to_int() else panic("it's a number") }

// --- A moment's length ---

test "a length is rounded up" {
  expect "{length(MassMoment { x: 0, y: 0, z: 0 })}" == "0"
  expect "{length(MassMoment { x: 300, y: -400, z: 0 })}" == "500"
  expect "{length(MassMoment { x: 300, y: -400, z: 1 })}" == "501"
}

test "the length that's shown is the least limit that allows the moment" (x: i32, y: i32, z: i32) {
  moment = MassMoment { x, y, z }
  shown = "{length(moment)}".to_int() else panic("it fits")
  expect moment.is_within(shown)
  expect shown == 0 or not moment.is_within(shown - 1)
}

test "a large moment's length is exact" (x: Large, y: Large, z: Large) {
  expect "{length(MassMoment { x, y, z })}" == "{plain.length(x, y, z)}"
}

// --- Refusals ---

test "each refusal is explained, and shows the load unchanged" {
  report = report_of(
    "limit 500\ntool t\ncomponent plate 10 at 30 0 0\npocket a\npocket b\ntool bare",
    """
      pick a 10 at 0 -40 0
      pick b 1 at 0 0 1
      pick a 1 at 0 0 0
      pick c 1 at 0 0 0
      release b
      change bare
      release-all
      change bare
      """,
  )

  expect report.has_refusal
  expect report.text == """
    Masses are in g and moments in g*mm. The wrist's limit is 500.
    #  step         mass    x     y  z  moment  result
    0  change t       10  300     0  0     300  ok
    1  pick a         20  300  -400  0     500  ok
    2  pick b         20  300  -400  0     500  refused: the moment would be 501, which is over 500
    3  pick a         20  300  -400  0     500  refused: that pocket already holds a part
    4  pick c         20  300  -400  0     500  refused: this tool has no such pocket
    5  release b      20  300  -400  0     500  refused: that pocket is empty
    6  change bare    20  300  -400  0     500  refused: the tool still holds parts
    7  release-all    10  300     0  0     300  ok
    8  change bare     0    0     0  0       0  ok

    """
}

test "a refusal shows a moment that doesn't fit in 64 bits" {
  components = ["a", "b", "c"].map(name => "component {name} 4294967295 at -2147483648 0 0\n")
  report = report_of("limit 9223372036854775807\ntool t\n" + components.join(""), "release-all")
  expect report.text.lines()[2].ends_with(
    "refused: the moment would be 27670116104121876480, which is over 9223372036854775807"
  )
}

test "a first tool that's past the limit leaves the flange bare" {
  report = report_of("limit 5\ntool t\ncomponent c 2 at 3 0 0\npocket a", "pick a 1 at -6 0 0")
  expect report.has_refusal
  expect report.text.lines()[2..] == [
    "0  change t     0  0  0  0       0  refused: the moment would be 6, which is over 5",
    "1  pick a       0  0  0  0       0  refused: this tool has no such pocket",
  ]
}

test "the title and a refusal give the ratings in a fixed order" {
  report = report_of("limit 5\ninertia 7\npayload 1\ntool t\ncomponent c 2 at 3 0 0", "release-all")
  lines = report.text.lines()
  expect report.has_refusal
  expect lines[0]
    == "Masses are in g and moments in g*mm. The wrist's limit is 5. Its payload is 1. Its inertia limit is 7 g*mm^2."
  expect lines[2].ends_with(
    "  refused: the mass would be 2, which is over 1; the moment would be 6, which is over 5; the inertia would be 18, which is over 7"
  )
}

test "a limit that `release-all` would pass is refused, and the reason says why" {
  report = report_of(
    "limit 1000\ntool t\ncomponent camera 10 at 60 0 0\npocket a",
    """
      pick a 10 at -50 0 0
      limit 9%
      limit 59%
      limit +060%
      release-all
      """,
  )

  expect report.has_refusal
  expect report.text == """
    Masses are in g and moments in g*mm. The wrist's limit is 1000.
    #  step         mass    x  y  z  moment  result
    0  change t       10  600  0  0     600  ok
    1  pick a         20  100  0  0     100  ok
    2  limit 9%       20  100  0  0     100  refused: the moment would be 100, which is over 90
    3  limit 59%      20  100  0  0     100  refused: the moment would be 600, which is over 590, with the tool empty
    4  limit 60%      20  100  0  0     100  ok
    5  release-all    10  600  0  0     600  ok

    """
}

// --- Columns ---

test "there's an inertia column only if inertia is rated" {
  tool = "tool t\ncomponent c 2 at 3 0 0 own 4\npocket a"
  sequence = "pick a 1 at -6 0 0 own 100"
  expect report_of("limit 9\ninertia 200\n{tool}", sequence).text.lines()[1..4] == [
    "#  step      mass  x  y  z  moment  inertia  result",
    "0  change t     2  6  0  0       6       22  ok",
    "1  pick a       3  0  0  0       0      158  ok",
  ]

  expect report_of("limit 9\n" + each("", "payload 3\n") + tool, sequence).text.lines()[1..4] == [
    "#  step      mass  x  y  z  moment  result",
    "0  change t     2  6  0  0       6  ok",
    "1  pick a       3  0  0  0       0  ok",
  ]
}

// --- The peaks and the tightest line ---

test "each rating's peak follows the table, and a refused step doesn't count" {
  tool = "tool t\ncomponent c 2 at 3 0 0\npocket a"
  sequence = "pick a 1 at -6 0 0\nrelease a\npick a 5 at 0 0 0\nrelease a\npick a 9 at 9 0 0"
  mass = "Peak mass: 7 at step 3, 88% of 8.\n"
  moment = "Peak moment: 6 at step 0, 67% of 9.\n"
  inertia = "Peak inertia: 54 at step 1, 27% of 200.\n"
  warning =
    "No own was given for 1 of 1 components and 3 of 3 picks, so the inertia may be understated."
  (ratings, peaks) = each(
    ("", ""),
    ("payload 8", mass + moment),
    ("inertia 200", moment + inertia + warning),
    ("inertia 200\npayload 8", mass + moment + inertia + warning),
  )

  expect report_of("limit 9\n{ratings}\n{tool}", sequence).text.lines()[8..] == peaks.lines()
}

test "moments that round up to the same number tie, so the first is the peak" {
  sequence = "pick a 1 at 4 1 0\nrelease a\npick a 1 at 4 3 0"
  report = report_of("limit 5\npayload 1\ntool t\npocket a", sequence)
  expect report.text.ends_with("Peak moment: 5 at step 1, 100% of 5.\n")
}

test "the tightest row is the first of those that tie, under whichever limit" {
  (sequence, tightest) = each(
    ("limit 0%", "0 at step 0, 0% of 10"),
    ("pick a 1 at 6 0 0\nrelease a\nlimit 50%\npick a 1 at 3 0 0", "6 at step 1, 60% of 10"),
    (
      "limit 50%\npick a 1 at 3 0 0\nrelease a\nlimit 100%\npick a 1 at 6 0 0",
      "3 at step 2, 60% of 5",
    ),
    ("limit 50%\npick a 1 at 4 1 0\nrelease a\npick a 1 at 4 3 0", "5 at step 2, 100% of 5"),
    ("pick a 1 at 2 0 0\nlimit 30%\nlimit 100%", "2 at step 2, 67% of 3"),
  )

  report = report_of("limit 10\npayload 1\ntool t\npocket a", sequence)
  expect report.text.ends_with("Tightest moment: {tightest}.\n")
}

test "there's no tightest line without peak lines, or unless a limit is below the layout's" {
  (ratings, sequence) = each(
    ("limit 10", "limit 50%"),
    ("limit 10\npayload 1", "limit 100%"),
    ("limit 0\npayload 1", "limit 50%"),
  )

  expect not report_of("{ratings}\ntool t", sequence).text.contains("Tightest")
}

// This reads the report as a user would, and doesn't ask which line or row gives the percentage.
test "no row uses more of its limit than the report owns up to" (limit: u16, moves: List<Move>) {
  sequence = moves.map(move => {
    "limit {move.share}%\npick p {move.grams} at {move.x} {move.y} 0\nrelease p\n"
  })

  report =
    report_of("limit {limit}\npayload 255\ntool t\npocket p", sequence.join("") + "release-all")
  lines = report.text.lines().map(line => line.words().list())
  var shown = 0
  for words in lines {
    if words is [_, "moment:", _, "at", "step", _, percent, "of", _] {
      shown = max(shown, whole_number(percent))
    }
  }

  var in_force = Int(limit)
  for words in lines {
    [_, step, argument, _, _, _, _, moment, "ok"] = words else continue
    if step == "limit" { in_force = Int(limit) * whole_number(argument) / 100 }
    expect 100 * whole_number(moment) <= shown * in_force
  }
}

// --- The whole report, against the plain version ---

test "a drawn cell's report agrees with the plain version" (cell: plain.Cell) {
  expect_plain_report(cell)
  expect_plain_report(plain.Cell { ..cell, payload: none, inertia: none })
}

// A drawn sequence usually has several refusals, which hide one that isn't counted. Among these,
// each kind is the only one, and it comes first, last and between steps that are allowed.
test "every short sequence agrees with the plain version" {
  menu: List<plain.Step> = [
    :pick(:lower, plain.Load { grams: 1, x: 2 }),
    :pick(:upper, plain.Load { grams: 1, x: -3 }),  // Too much, unless the first balances it.
    :release(:lower),
    :release(:other),
    :release_all,
    :change(:upper),
    :change(:other),
  ]

  tools = [
    plain.Tool { components: [plain.Load { grams: 2, x: 0 }], missing_pocket: :other },
    plain.Tool { components: [plain.Load { grams: 1, x: 0, y: 1 }], missing_pocket: :lower },
    plain.Tool { components: [plain.Load { grams: 3, x: 0, z: 1 }] },
    plain.Tool { components: [] },
  ]

  steps = [each(menu), each(menu), each(menu)]
  expect_plain_report(plain.Cell { limit: 2, tools, steps })
  expect_plain_report(plain.Cell {
    limit: 2,
    tools,
    steps,
    payload: each(2, 4),
    inertia: each(12, 13),
  })
}

// The first tool's moment is 4 of the 8 allowed, and one part balances it exactly.
test "every short sequence of limits and loads agrees with the plain version" {
  menu: List<plain.Step> = [
    :limit(49),
    :limit(50),
    :limit(100),
    :pick(:lower, plain.Load { grams: 2, x: -2 }),
    :pick(:upper, plain.Load { grams: 1, x: 1 }),
    :release(:lower),
    :release_all,
    :change(:upper),
  ]

  bare = plain.Tool { components: [] }
  tools = [
    plain.Tool { components: [plain.Load { grams: 2, x: 2 }] },
    plain.Tool { components: [plain.Load { grams: 2, x: 3 }] },
    bare,
    bare,
  ]

  steps = [each(menu), each(menu), each(menu)]
  expect_plain_report(plain.Cell { limit: 8, tools, steps })
  expect_plain_report(plain.Cell { limit: 8, tools, steps, payload: 2 })
}

// Nearly every drawn cell lacks some `own`. Here each kind of line is the only one that does,
// including one on a tool that's never fitted and a pick that's refused.
test "every mix of given and missing `own` agrees with the plain version" {
  owns: List<plain.Few?> = [none, 0, 1]
  load = plain.Load { grams: 1, x: 1 }
  bare = plain.Tool { components: [] }
  fitted = plain.Tool { components: [plain.Load { ..load, own: each(owns) }] }
  spare = plain.Tool { components: [plain.Load { ..load, own: each(owns) }] }
  steps: List<plain.Step> = [
    :pick(:lower, plain.Load { ..load, own: each(owns) }),
    :pick(:lower, plain.Load { ..load, own: each(owns) }),
  ]

  cell = plain.Cell { limit: 9, tools: [fitted, bare, bare, spare], steps, payload: 9 }
  expect_plain_report(cell)
  expect_plain_report(plain.Cell { ..cell, inertia: each(0, 9) })
}
