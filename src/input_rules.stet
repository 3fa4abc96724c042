// What the files' lines mean, as README.md gives it. Only the claims in input.stet use this.

import ledger { Tool }
import maps
import ledger/loads { Entry, Ratings }
import ./input { Layout, Step }

pub type Words = List<List<u8>>

// The line's whole words, as its blanks divide them, up to the first that begins with #.
pub spec fn words_in(line: [u8]) -> Words {
  words = line.word_list()
  words[..words.find_where(word => word.starts_with("#")) else words.size]
}

// Whether a word begins with # at this byte.
spec fn opens_comment(line: [u8], at: Int) -> Bool {
  0 <= at < line.size and line[at] == '#' and (at == 0 or line[at - 1].is_space())
}

// Whether the line's comment starts at this byte. The line's size stands for no comment.
pub spec fn is_comment_start(line: [u8], start: Int) -> Bool {
  (start == line.size or opens_comment(line, start))
    and every at in 0..start { not opens_comment(line, at) }
}

// Cutting a line where its comment starts cuts no word short, and drops none from before it.
pub proof fn cut_keeps_words_whole(line: [u8], start: Int) {
  require is_comment_start(line, start)
  decreases line.size

  claim line[..start].word_list() == words_in(line)

  // The first word ends before the comment, and the same goes for the rest of the line.
  first = line.word_start(0)
  if first < start {
    end = line.word_end(first + 1)
    cut_keeps_words_whole(line[end..], start - end)
  }
}

// Whether a comment has one of Unicode's line breaks, with more than blanks after it.
pub spec fn hides_a_line(line: Str) -> Bool {
  any start in 0..line.size {
    is_comment_start(line, start) and has_second_line(line[start..])
  }
}

spec fn has_second_line(comment: Str) -> Bool {
  any at, c in comment.char_list() {
    is_line_break(c) and not comment.char_list()[at..].all(later => later.is_space())
  }
}

// The characters other than LF that always end a line, by Unicode's line breaking rules (UAX 14).
spec fn is_line_break(c: Char) -> Bool { c is '\u{b}'..='\r' | '\u{85}' | '\u{2028}' | '\u{2029}' }

// The lines that have more than blanks and a comment.
pub spec fn filled(lines: [Str]) -> List<Str> { lines.filter(line => words_in(line).size > 0) }

// Whether these words are `GRAMS at X Y Z`, and then `own N` unless that's 0 and is left out.
pub spec fn spells_entry(words: Words, entry: Entry) -> Bool {
  has_own = words.size == 7 and words[5] == "own" and parsed_int(words[6]) == entry.own
  (has_own or (words.size == 5 and entry.own == 0))
    and parsed_int(words[0]) == entry.grams
    and words[1] == "at"
    and parsed_int(words[2]) == entry.offset.x
    and parsed_int(words[3]) == entry.offset.y
    and parsed_int(words[4]) == entry.offset.z
}

// For each line that begins with the keyword, whether it ends with `own N`.
pub spec fn owns_in(lines: [Str], keyword: Str) -> List<Bool> {
  lines.flat_map(line => own_in(words_in(line), keyword))
}

pub spec fn own_in(words: Words, keyword: Str) -> List<Bool> {
  if not begins_with(words, keyword) { return [] }
  [words.size >= 2 and words[words.size - 2] == "own"]
}

// Whether this word is the number with one % joined to its end.
spec fn spells_percentage(word: [u8], number: Int) -> Bool {
  word.ends_with("%") and parsed_int(word[..word.size - 1]) == number
}

pub spec fn spells_step(words: Words, step: Step, layout: Layout) -> Bool {
  opaque

  match step {
    :pick(pocket, part) => words.size >= 2
      and words[0] == "pick"
      and words[1] == pocket
      and spells_entry(words[2..], part)
    :release(pocket) => words.size == 2 and words[0] == "release" and words[1] == pocket
    :release_all => words.size == 1 and words[0] == "release-all"
    :change(tool) =>
      words.size == 2 and words[0] == "change" and words[1] == tool and layout.tools.has(tool)
    :limit(share) => words.size == 2 and words[0] == "limit" and spells_percentage(words[1], share)
  }
}

// Whether each line that has words gives one step, in order, and there's no other step.
pub spec fn spells_steps(lines: [Str], steps: [Step], layout: Layout) -> Bool {
  steps.size == filled(lines).size
    and every at, line in filled(lines) { spells_step(words_in(line), steps[at], layout) }
}

pub spec fn suits_a_sequence(line: Str, layout: Layout) -> Bool {
  opaque

  words = words_in(line)
  not hides_a_line(line)
    and (words.size == 0 or any step: Step { spells_step(words, step, layout) })
}

pub spec fn begins_with(words: Words, keyword: Str) -> Bool {
  words.size > 0 and words[0] == keyword
}

pub spec fn count_lines(lines: [Str], keyword: Str) -> Int {
  lines.count(line => begins_with(words_in(line), keyword))
}

pub spec fn spells_limit(words: Words, limit: Int) -> Bool {
  words.size == 2 and words[0] == "limit" and parsed_int(words[1]) == limit
}

// Whether these words are `payload N` or `inertia N`, and the ratings have that N.
pub spec fn spells_rating(words: Words, ratings: Ratings) -> Bool {
  if words.size != 2 { return false }
  number = parsed_int(words[1]) else return false
  (words[0] == "payload" and ratings.payload == number)
    or (words[0] == "inertia" and ratings.inertia == number)
}

// Whether a rating has one line if it's given, and none if it isn't.
pub spec fn has_one_for_each_rating(lines: [Str], ratings: Ratings) -> Bool {
  count_lines(lines, "payload") == Int(ratings.payload is not none)
    and count_lines(lines, "inertia") == Int(ratings.inertia is not none)
}

// Whether the tool at this position has the name, the component or the pocket that a line gives.
pub spec fn is_in_tool(words: Words, tools: Map<Text, Tool>, position: Int) -> Bool {
  if not 0 <= position < tools.size or words.size < 2 { return false }
  tool = tools.value_at(position)
  if words[0] == "tool" { return tools.key_at(position) == words[1] }
  if words[0] == "pocket" { return tool.pockets.has(words[1]) }
  words[0] == "component"
    and tool.components.get(words[1]) is some(entry)
    and spells_entry(words[2..], entry)
}

pub spec fn component_count(tools: Map<Text, Tool>) -> Int {
  maps.sum(tools, tool => tool.components.size)
}

pub spec fn pocket_count(tools: Map<Text, Tool>) -> Int {
  maps.sum(tools, tool => tool.pockets.size)
}

// Whether each of the first `count` lines is blank, is the limit, is a rating between the limit and
// the first tool, or is in the tool last begun.
pub spec fn has_every_line(
  lines: [Str],
  count: Int,
  limit: Int?,
  ratings: Ratings,
  tools: Map<Text, Tool>,
) -> Bool {
  count <= lines.size and every at in 0..count {
    words = words_in(lines[at])
    words.size == 0
      or (limit is some(number) and spells_limit(words, number))
      or (spells_rating(words, ratings)
        and count_lines(lines[..at], "limit") == 1
        and count_lines(lines[..at], "tool") == 0)
      or is_in_tool(words, tools, count_lines(lines[..at + 1], "tool") - 1)
  }
}

// Whether there's one tool, component or pocket for each such line, so none is merged or made up.
pub spec fn has_one_for_each(lines: [Str], tools: Map<Text, Tool>) -> Bool {
  tools.size == count_lines(lines, "tool")
    and component_count(tools) == count_lines(lines, "component")
    and pocket_count(tools) == count_lines(lines, "pocket")
}

// Whether each tool is where it was, and still has its components and pockets.
pub spec fn keeps(before: Map<Text, Tool>, after: Map<Text, Tool>) -> Bool {
  before.size <= after.size and every at in 0..before.size {
    after.key_at(at) == before.key_at(at)
      and (every name in before.value_at(at).pockets { after.value_at(at).pockets.has(name) })
      and every name, entry in before.value_at(at).components {
        after.value_at(at).components.get(name) == entry
      }
  }
}
