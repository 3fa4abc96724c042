const bad_numbers: List<Text> = ["-1", "1.5", "1e3", "5kg", "5#note", "9223372036854775808"]

// Each of these ends a line in Unicode, so an editor may show it as a new line.
const line_ends: List<Text> = [
  "\n",
  "\r\n",
  "\r",
  "\u{b}",
  "\u{c}",
  "\u{85}",
  "\u{2028}",
  "\u{2029}",
]

const line_tails: List<Text> = ["", " ", " #", " #2", "\t# as p#1", "\r#note", "\u{c}#note"]

// Names are drawn from few pieces, so that one often begins with another.
table Piece | text: Str {
  letter    | "p"
  mark      | "#"
  digit     | "1"
  accent    | "Ö"
  no_break  | "\u{a0}"
}

fn name_of(pieces: [Piece]) -> Text { "p" + pieces.map(piece => piece.text).join("") }

fn comment(note: Str, line_end: Str) -> Text { "#" + note.replace("\n", "") + line_end }

fn sequence(text: Str) -> Sequence { parse_sequence(text, parse_layout("limit 5\ntool t")) }

// --- Layouts ---

test "a layout reads back, with comments, blank lines and CR LF" (limit: Limit, cup: Entry) {
  offset = cup.offset
  layout = parse_layout(
    [
      "# cell 4",
      "limit {limit}  # from the data sheet",
      "",
      "tool single",
      "\tcomponent cup {cup.grams} at {offset.x} {offset.y} {offset.z} own {cup.own}",
      "\tpocket middle",
      "tool bare",
    ].join("\r\n")
  )

  single = Tool.new([("cup", cup)], ["middle"])
  expect layout == Layout {
    limit,
    tools: Map.of_pairs([("single", single), ("bare", Tool {})]),
    owns_given: [true],
  }
}

test "a layout needs a limit, and then a tool" {
  expect parse_layout(each("", "tool t")) fails BadLine { number: 1, problem: :no_limit }
  expect parse_layout("limit " + each("-1", "1.5", "9223372036854775808")) fails BadLine {
    number: 1,
    problem: :bad_limit,
  }

  expect parse_layout("limit 5\n" + each("", "pocket p")) fails BadLine {
    number: 2,
    problem: :no_tool,
  }
}

test "a bad line of a layout is reported with its number" {
  (line, problem) = each(
    ("tool t", Problem.repeated_tool),
    ("component c 1 at 0 0 0", Problem.repeated_component),
    ("pocket p", Problem.repeated_pocket),
    ("Pocket q", Problem.bad_layout_line),
    ("tool u v", Problem.bad_layout_line),
    ("limit 6", Problem.bad_layout_line),
    ("component d 1 at 0 0", Problem.bad_layout_line),
    ("component d -1 at 0 0 0", Problem.bad_mass),
    ("component d 1.5 at 0 0 0", Problem.bad_mass),
    ("component d 4294967296 at 0 0 0", Problem.bad_mass),
    ("component d 1 at 2147483648 0 0", Problem.bad_offset),
    ("component d 1 at 0 -2147483649 0", Problem.bad_offset),
    ("component d 1 at 0 0 9mm", Problem.bad_offset),
  )

  expect parse_layout("limit 5\ntool t\ncomponent c 1 at 0 0 0\npocket p\n\n{line}") fails BadLine {
    number: 6,
    problem,
  }
}

test "a name can't be repeated later either" {
  layout =
    "limit 5\ntool t\ntool u\ncomponent c 0 at 0 0 0\ncomponent d 1 at 0 0 0\npocket p\npocket q\n"
  (line, problem) = each(
    ("tool t", Problem.repeated_tool),
    ("component c 0 at 0 0 0", Problem.repeated_component),
    ("pocket p", Problem.repeated_pocket),
  )

  expect parse_layout(layout + line) fails BadLine { number: 8, problem }
}

test "a layout may have the ends of each range, and a byte-order mark" {
  limit = each(0, 9_223_372_036_854_775_807)
  grams = each(0, 4_294_967_295)
  end = each(-2_147_483_648, 2_147_483_647)
  layout = parse_layout("\u{feff}limit {limit}\ntool t\ncomponent c {grams} at {end} {end} {end}")
  expect layout.limit == limit
  expect layout.tools["t"].components["c"]
    == Entry { grams, offset: Offset { x: end, y: end, z: end } }
}

// --- The payload and the inertia limit ---

test "the ratings read back, in either order, or left out" (ratings: Ratings) {
  payload = ratings.payload.map(grams => "payload {grams} # g\n") else ""
  inertia = ratings.inertia.map(most => "inertia {most}\n") else ""
  lines = each(payload + inertia, inertia + payload)
  expect parse_layout("limit 5\n{lines}tool t").ratings == ratings
}

test "a rating is a whole number, up to the ends of its range" {
  end = each(0, Int.max_value())
  expect parse_layout("limit 5\npayload {end}\ninertia {end}\ntool t").ratings
    == Ratings { payload: end, inertia: end }

  (keyword, problem) = each(("payload", Problem.bad_payload), ("inertia", Problem.bad_inertia))
  number = each(bad_numbers + ["", "5 5"])
  expect parse_layout("limit 5\n{keyword} {number}\ntool t") fails BadLine { number: 2, problem }
}

test "a rating comes once, between the limit and the first tool" {
  rating = each("payload 0", "inertia 0")
  (layout, number, problem) = each(
    ("@\nlimit 5\ntool t", 1, Problem.no_limit),
    ("limit 5\n@\n@\ntool t", 3, Problem.repeated_rating),
    ("limit 5\npayload 7\ninertia 7\n@\ntool t", 4, Problem.repeated_rating),
    ("limit 5\ntool t\n@", 3, Problem.late_rating),
    ("limit 5\ntool t\npocket p\n@\ntool u", 4, Problem.late_rating),
    ("limit 5\n@", 3, Problem.no_tool),
    ("limit 5\n@\nlimit 5\ntool t", 3, Problem.no_tool),
    ("limit 5 # g*mm\r@\ntool t", 1, Problem.break_in_comment),
  )

  expect parse_layout(layout.replace("@", rating)) fails BadLine { number, problem }
  expect sequence(rating) fails BadLine { number: 1, problem: :bad_step }
}

// --- Sequences ---

test "each kind of step reads back" (part: Entry) {
  pick = "pick p {part.grams} at {part.offset.x} {part.offset.y} {part.offset.z} own {part.own}"
  expect sequence("{pick}\nrelease p  # done\n\nrelease-all\nchange t\n") == Sequence {
    steps: [:pick("p", part), :release("p"), :release_all, :change("t")],
    owns_given: [true],
  }
}

test "a bad step is reported with its line's number" {
  (line, problem) = each(
    ("drop p", Problem.bad_step),
    ("release p q", Problem.bad_step),
    ("pick p 1 at 0 0 0 0", Problem.bad_step),
    ("pick p -1 at 0 0 0", Problem.bad_mass),
    ("change u", Problem.unknown_tool),
    ("change T", Problem.unknown_tool),
    ("Release p", Problem.bad_step),
  )

  expect sequence("release-all\n{line}") fails BadLine { number: 2, problem }
}

test "a sequence needs a step, and blanks and comments aren't one" {
  (text, number) =
    each(("", 1), ("\n", 2), (" \t\r\n\r\n", 3), ("#", 2), ("\u{feff}# release-all\n", 2))
  expect sequence(text) fails BadLine { number, problem: :no_step }
}

// --- Percentages ---

test "each percentage reads back, with or without a sign or leading zeros" {
  share = Percentage(each(0..=100))
  expect sequence("limit {each("", "+", "00")}{share}% # fast").steps == [:limit(share)]
}

test "a sequence's limit is a whole number from 0 to 100, with % joined to it" {
  word = each(bad_numbers.map(number => number + "%") + ["101%", "60", "%", "%60", "60%%", "60%#2"])
  expect sequence("limit {word}") fails BadLine { number: 1, problem: :bad_percentage }
  expect sequence(
    each("limit", "limit 60 %", "limit 60% 5", "limit60%", "Limit 60%")
  ) fails BadLine { number: 1, problem: :bad_step }
}

test "a percentage in a layout makes a bad line" {
  (layout, number, problem) = each(
    ("limit 60%\ntool t", 1, Problem.bad_limit),
    ("limit 5\npayload 60%\ntool t", 2, Problem.bad_payload),
    ("limit 5\nlimit 60%\ntool t", 2, Problem.no_tool),
    ("limit 5\ntool t\nlimit 60%", 3, Problem.bad_layout_line),
  )

  expect parse_layout(layout) fails BadLine { number, problem }
}

// --- An entry's `own` ---

test "`own` is 0 if it's left out, and may be a name" {
  (ending, own, is_given) = each(
    ("", 0, false),
    (" # own 7", 0, false),
    (" own 0", 0, true),
    (" own 9223372036854775807", Int.max_value(), true),
  )

  entry = Entry { grams: 1, offset: Offset { x: 2, y: 3, z: 4 }, own }
  layout = parse_layout("limit 5\ntool t\ncomponent own 1 at 2 3 4{ending}")
  expect layout.tools["t"].components["own"] == entry
  expect layout.owns_given == [is_given]
  expect sequence("pick own 1 at 2 3 4{ending}")
    == Sequence { steps: [:pick("own", entry)], owns_given: [is_given] }
}

test "`own` takes a whole number that's in range" {
  entry = "1 at 0 0 0 own " + each(bad_numbers)
  expect sequence("pick p {entry}") fails BadLine { number: 1, problem: :bad_own }
  expect parse_layout("limit 5\ntool t\ncomponent c {entry}") fails BadLine {
    number: 3,
    problem: :bad_own,
  }
}

test "`own N` comes once, and only at the end of an entry" {
  entry = "1 at 0 0 " + each("0 own", "0 5", "0 Own 5", "0 own 5 5", "0 own 5 own 5", "own 5 0")
  expect sequence(each("pick p {entry}", "release p own 5")) fails BadLine {
    number: 1,
    problem: :bad_step,
  }

  expect parse_layout("limit 5\ntool t\ncomponent c {entry}") fails BadLine {
    number: 3,
    problem: :bad_layout_line,
  }
}

// --- Names, and `#` inside a word ---

test "each name is read in full, with or without a comment" (pieces: List<Piece>, part: Entry) {
  name = name_of(pieces)
  tail = each(line_tails)
  load = "{part.grams} at {part.offset.x} {part.offset.y} {part.offset.z} own {part.own}"
  layout_lines = ["limit 5", "tool {name}", "component {name} {load}", "pocket {name}", ""]
  layout = parse_layout(layout_lines.join(tail + "\n"))
  tool = Tool.new([(name, part)], [name])
  expect layout.tools == Map.of_pairs([(name, tool)])

  step_lines = ["change {name}", "pick {name} {load}", "release {name}", ""]
  expect parse_sequence(step_lines.join(tail + "\n"), layout)
    == Sequence { steps: [:change(name), :pick(name, part), :release(name)], owns_given: [true] }
}

test "no part of a tool's name stands for it" (start: List<Piece>, next: Piece, rest: List<Piece>) {
  short = name_of(start)
  long = name_of(start + [next] + rest)
  (listed, written) = each((short, long), (long, short))
  expect parse_sequence("change {written}", parse_layout("limit 5\ntool {listed}")) fails BadLine {
    number: 1,
    problem: :unknown_tool,
  }
}

test "a name can't begin with #" {
  expect sequence(each("change #t", "release #1", "pick #1 1 at 0 0 0")) fails BadLine {
    number: 1,
    problem: :bad_step,
  }

  line = each("tool #1", "pocket #1", "component #1 1 at 0 0 0")
  expect parse_layout("limit 5\ntool t\n{line}") fails BadLine {
    number: 3,
    problem: :bad_layout_line,
  }
}

test "no number or keyword may have # joined to it" {
  joined = each("#", "#2", "#note", "# note")
  step = each("pick@ p 1 at 0 0 0", "pick p 1 at@ 0 0 0", "pick p 1 at 0 0 19@", "release-all@")
  expect sequence(step.replace("@", joined)) fails BadLine { number: 1, .. }
  expect parse_layout("limit 5{joined}\ntool t") fails BadLine { number: 1, .. }
  expect parse_layout("limit 5\ntool t\ncomponent c 1 at 0 0 19{joined}") fails BadLine {
    number: 3,
    ..,
  }
}

// --- Line breaks inside a comment ---

test "a comment can't hide a step or a component behind a lone CR" {
  expect sequence("# cell 4\rpick p 9000 at 500 0 0\r") fails BadLine {
    number: 1,
    problem: :break_in_comment,
  }

  expect parse_layout("limit 5\ntool t # new\rcomponent c 9 at 9 0 0\n") fails BadLine {
    number: 2,
    problem: :break_in_comment,
  }

  expect sequence("release-all # done" + each("\r", "\r\r\n")).steps == [:release_all]
}

test "a comment can't hide a step behind Unicode's line separator" {
  expect sequence("# cell 4\u{2028}pick p 9000 at 500 0 0\n") fails BadLine { number: 1, .. }
}

test "a step after a comment is read or rejected, and never skipped" (note: Text) {
  parsed = sequence(comment(note, each(line_ends)) + "release-all") catch bad {
    expect bad.number == 1
    return
  }

  expect parsed.steps == [:release_all]
}

test "a component after a comment is read or rejected, and never skipped" (note: Text) {
  text = "limit 5\ntool t " + comment(note, each(line_ends)) + "component c 9 at 9 0 0"
  layout = parse_layout(text) catch bad {
    expect bad.number == 2
    return
  }

  expect layout.tools["t"].components.has("c")
}

test "a comment that hides nothing is accepted, however it ends" {
  ending = comment(" 90° … Öl\u{a0}\t左", each(line_ends)) + each("", " ", "\r")
  expect sequence("release-all {ending}\nchange t").steps == [:release_all, :change("t")]
}

test "the rule about line breaks is for the comment, and not for a name's #" {
  expect sequence("pick p#1\r0 at 0 0 0\r# note").steps.size == 1
  expect sequence("release p#1 # note" + each(line_ends[2..]) + "release-all") fails BadLine {
    number: 1,
    problem: :break_in_comment,
  }
}
