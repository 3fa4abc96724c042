// Reads the command's files. Each line is a few words. A word that begins with # starts a comment.

import ledger { Tool }
import ledger/loads { Entry, Grams, Limit, Millimetres, Offset, OwnInertia, Percentage, Ratings }
import ./input_rules as rules

// Whether each of a file's `component` or `pick` lines has `own`, in order. An Entry doesn't tell a
// missing `own` from `own 0`, so `parse_entry` notes it here.
pub type OwnsGiven = List<Bool>

// The tools are in the file's order, and the first is on the wrist at the start.
pub data Layout {
  limit: Limit,
  ratings: Ratings = Ratings {},
  tools: Map<Text, Tool>,
  owns_given: OwnsGiven,
} where tools.size > 0

pub data Sequence { steps: List<Step>, owns_given: OwnsGiven }

pub type Step =
  | pick(pocket: Text, part: Entry)
  | release(pocket: Text)
  | release_all
  | change(tool: Text)
  | limit(share: Percentage)

// Whether the layout has any tool that the step names.
pub spec fn Step.names_known_tools(self, layout: Layout) -> Bool {
  if self is :change(tool) { layout.tools.has(tool) } else { true }
}

pub table Problem    | message: Str {
  no_limit           | "a layout begins with `limit GRAM_MILLIMETRES`"
  no_tool            | "expected `tool NAME` after the limit and any `payload N` or `inertia N`"
  bad_layout_line    | "expected `tool NAME`, `component NAME GRAMS at X Y Z [own N]` or `pocket NAME`"
  late_rating        | "`payload` and `inertia` go between the limit and the first tool"
  repeated_rating    | "the layout already has that rating"
  repeated_tool      | "there's already a tool with that name"
  repeated_component | "this tool already has a component with that name"
  repeated_pocket    | "this tool already has a pocket with that name"
  bad_step           | "expected `pick POCKET GRAMS at X Y Z [own N]`, `release POCKET`, `release-all`, `change TOOL` or `limit N%`"
  no_step            | "expected a step (a lone `release-all` checks just the first tool)"
  unknown_tool       | "the layout has no tool with that name"
  bad_limit          | "the limit must be a whole number of gram-millimetres, from 0 to 9223372036854775807"
  bad_payload        | "the payload must be a whole number of grams, from 0 to 9223372036854775807"
  bad_inertia        | "the inertia limit must be a whole number of g*mm^2, from 0 to 9223372036854775807"
  bad_mass           | "a mass must be a whole number of grams, from 0 to 4294967295"
  bad_offset         | "an offset must be a whole number of millimetres, from -2147483648 to 2147483647"
  bad_own            | "`own` must be a whole number of g*mm^2, from 0 to 9223372036854775807"
  bad_percentage     | "a sequence's limit must be a whole number from 0 to 100, with `%` joined to it"
  break_in_comment   | "a comment goes on after a line break, but a line has to end with LF or CR LF"
}

pub data BadLine { number: Int, problem: Problem }

pub fn parse_layout(text: Str) -> Layout fails BadLine {
  // Nothing that the file lists is dropped, changed or put on another tool, and nothing is added.
  claim if succeeds {
    rules.has_every_line(
      text.lines(),
      text.lines().size,
      result.limit,
      result.ratings,
      result.tools,
    )
  }

  claim if succeeds { rules.has_one_for_each(text.lines(), result.tools) }
  claim if succeeds { rules.count_lines(text.lines(), "limit") == 1 }
  claim if succeeds { rules.has_one_for_each_rating(text.lines(), result.ratings) }
  claim if succeeds {
    result.owns_given == rules.owns_in(text.lines(), "component")
  }

  claim if succeeds {
    every line in text.lines() { not rules.hides_a_line(line) }
  }

  var limit: Limit? = none, ratings = Ratings {}, tools = Map<Text, Tool>()
  var owns_given: OwnsGiven = []
  lines = text.lines()
  for index, line in lines {
    invariant rules.has_every_line(lines, index, limit, ratings, tools)
    invariant rules.has_one_for_each(lines[..index], tools)
    invariant rules.count_lines(lines[..index], "limit") == if limit is none { 0 } else { 1 }
    invariant rules.has_one_for_each_rating(lines[..index], ratings)
    invariant owns_given == rules.owns_in(lines[..index], "component")

    {
      words = split_line(line)
      if words.is_empty() { continue }
      if limit is none {
        limit = parse_limit(words)
      } else if words is ["payload" | "inertia", ..] {
        if not tools.is_empty() { fail Problem.late_rating }
        add_rating(edit ratings, words)
      } else {
        add_to_layout(edit tools, edit owns_given, words)
      }
    } catch problem {
      fail BadLine { number: index + 1, problem }
    }
  }

  // What's missing is reported at the line after the last.
  end = lines.size + 1
  wrist_limit = limit else fail BadLine { number: end, problem: :no_limit }
  if tools.is_empty() { fail BadLine { number: end, problem: :no_tool } }
  Layout { limit: wrist_limit, ratings, tools, owns_given }
}

// Each tool that the steps name is in the layout. Pockets are left for the ledger to judge.
pub fn parse_sequence(text: Str, layout: Layout) -> Sequence fails BadLine {
  claim if succeeds {
    result.steps.size > 0 and rules.spells_steps(text.lines(), result.steps, layout)
  }

  claim if succeeds { result.owns_given == rules.owns_in(text.lines(), "pick") }

  claim if succeeds {
    every step in result.steps { step.names_known_tools(layout) }
  }

  // It fails at the first bad line, or after the last line if none has words, and only there.
  claim if succeeds {
    every line in text.lines() { rules.suits_a_sequence(line, layout) }
  }

  claim if fails bad {
    1 <= bad.number <= text.lines().size + 1
      and (every line in text.lines()[..bad.number - 1] { rules.suits_a_sequence(line, layout) })
      and if bad.number <= text.lines().size {
        not rules.suits_a_sequence(text.lines()[bad.number - 1], layout)
      } else {
        rules.filled(text.lines()).size == 0
      }
  }

  var steps = List<Step>(), owns_given: OwnsGiven = []
  lines = text.lines()
  for index, line in lines {
    invariant owns_given == rules.owns_in(lines[..index], "pick")

    {
      words = split_line(line)
      if not words.is_empty() { steps.push(parse_step(words, layout, edit owns_given)) }
    } catch problem {
      fail BadLine { number: index + 1, problem }
    }
  }

  if steps.is_empty() { fail BadLine { number: lines.size + 1, problem: :no_step } }
  Sequence { steps, owns_given }
}

// Returns the words before any comment.
fn split_line(line: Str) -> List<Str> fails Problem {
  claim if rules.hides_a_line(line) { fails } else { succeeds and result == rules.words_in(line) }

  start = comment_start(line)
  proof rules.cut_keeps_words_whole(line, start)

  // An editor may show what follows the break as a new line, which the comment would hide.
  if goes_on_after_a_break(line[start..]) { fail :break_in_comment }
  line[..start].words().list()
}

// Returns where the first word that begins with # is, or the line's size if there's none.
fn comment_start(line: Str) -> Int {
  claim rules.is_comment_start(line, result)

  for at, byte in line.bytes {
    if byte == '#' and (at == 0 or line[at - 1].is_space()) { return at }
  }

  line.size
}

// Besides LF, the breaks are vertical tab, form feed, CR, next line, and the two separators.
fn goes_on_after_a_break(comment: Str) -> Bool {
  chars = comment.char_list()
  at = chars.find_where(c => c is '\u{b}' | '\u{c}' | '\r' | '\u{85}' | '\u{2028}' | '\u{2029}')
    else return false
  not chars[at..].all(c => c.is_space())
}

fn parse_limit(words: [Str]) -> Limit fails Problem {
  claim if succeeds { rules.spells_limit(words, result) }

  ["limit", word] = words else fail :no_limit
  parse_number(word, Limit.of, :bad_limit)
}

fn add_rating(edit ratings: Ratings, words: [Str]) fails Problem {
  proved require words is ["payload" | "inertia", ..]

  claim if succeeds { rules.spells_rating(words, ratings) }
  claim if succeeds {
    if words[0] == "payload" {
      (old ratings).payload is none and ratings.inertia == (old ratings).inertia
    } else {
      (old ratings).inertia is none and ratings.payload == (old ratings).payload
    }
  }

  is_payload = words[0] == "payload"
  edit rating = if is_payload { ratings.payload } else { ratings.inertia }
  if rating is not none { fail :repeated_rating }

  bad_number: Problem = if is_payload { :bad_payload } else { :bad_inertia }
  [_, word] = words else fail bad_number
  rating = parse_number(word, Limit.of, bad_number)
}

// A repeated name is refused, since one cup that replaced another would leave its mass uncounted.
// `Tool.new` can't do that here. It needs the whole tool, but a repeat has to be reported at its
// own line, and before any bad line that follows it.
fn add_to_layout(edit tools: Map<Text, Tool>, edit owns_given: OwnsGiven, words: [Str])
    fails Problem {
  claim if succeeds { rules.is_in_tool(words, tools, tools.size - 1) }
  claim if succeeds {
    tools.size == (old tools).size + Int(rules.begins_with(words, "tool"))
      and rules.component_count(tools)
        == rules.component_count(old tools) + Int(rules.begins_with(words, "component"))
      and rules.pocket_count(tools)
        == rules.pocket_count(old tools) + Int(rules.begins_with(words, "pocket"))
  }

  claim if succeeds { rules.keeps(old tools, tools) }
  claim if succeeds {
    owns_given == old owns_given + rules.own_in(words, "component")
  }

  if words is ["tool", name] {
    if tools.has(name) { fail :repeated_tool }
    tools[name] = Tool {}
    return
  }

  if tools.is_empty() { fail :no_tool }
  edit tool = tools.value_at(tools.size - 1)
  match words {
    ["component", name, ..] if is_entry(words[2..]) => {
      if tool.components.has(name) { fail :repeated_component }
      tool.components[name] = parse_entry(words[2..], edit owns_given)
    }
    ["pocket", name] => if not tool.pockets.add(name) { fail :repeated_pocket }
    else => fail :bad_layout_line
  }
}

fn parse_step(words: [Str], layout: Layout, edit owns_given: OwnsGiven) -> Step fails Problem {
  claim if succeeds { rules.spells_step(words, result, layout) }
  claim if succeeds { owns_given == old owns_given + rules.own_in(words, "pick") }
  claim if fails {
    every step: Step { not rules.spells_step(words, step, layout) }
  }

  match words {
    ["pick", pocket, ..] if is_entry(words[2..]) =>
      :pick(pocket, parse_entry(words[2..], edit owns_given))
    ["release", pocket] => :release(pocket)
    ["release-all"] => :release_all
    ["change", tool] => if layout.tools.has(tool) { :change(tool) } else { fail :unknown_tool }
    ["limit", word] => :limit(parse_percentage(word))
    else => fail :bad_step
  }
}

// Whether the words have the form `GRAMS at X Y Z`, with or without `own N`.
fn is_entry(words: [Str]) -> Bool { words is [_, "at", _, _, _] or has_own(words) }

fn has_own(words: [Str]) -> Bool { words is [_, "at", _, _, _, "own", _] }

fn parse_entry(words: [Str], edit owns_given: OwnsGiven) -> Entry fails Problem {
  proved require is_entry(words)

  owns_given.push(has_own(words))
  Entry {
    grams: parse_number(words[0], Grams.of, :bad_mass),
    offset: Offset {
      x: parse_number(words[2], Millimetres.of, :bad_offset),
      y: parse_number(words[3], Millimetres.of, :bad_offset),
      z: parse_number(words[4], Millimetres.of, :bad_offset),
    },
    own: if has_own(words) { parse_number(words[6], OwnInertia.of, :bad_own) } else { 0 },
  }
}

fn parse_percentage(word: Str) -> Percentage fails Problem {
  digits = word.strip_suffix("%") else fail :bad_percentage
  parse_number(digits, Percentage.of, :bad_percentage)
}

// Reads a whole number that `in_range` accepts, and fails with `problem` for any other word.
fn parse_number<T: Plain>(word: Str, in_range: fn(Int) -> T?, problem: Problem) -> T fails Problem {
  number = word.to_int() else fail problem
  in_range(number) else fail problem
}
