// What the files' lines mean, as README.md gives it. Only the claims in input.stet use this.

import ./input { Layout, Step }
import ./loads { Entry }

pub type Words = List<List<u8>>

pub spec fn words_in(line: Str) -> Words { line.cut('#').0.word_list() }

// Whether a comment has a CR, with more than blanks after it.
pub spec fn hides_a_line(line: Str) -> Bool {
  line.cut('#').1 is some(comment) and comment.trim_end().has('\r')
}

// The lines that have more than blanks and a comment.
pub spec fn filled(lines: [Str]) -> List<Str> { lines.filter(line => words_in(line).size > 0) }

// Whether these words are `GRAMS at X Y Z`.
pub spec fn spells_entry(words: Words, entry: Entry) -> Bool {
  words.size == 5
    and parsed_int(words[0]) == entry.grams
    and words[1] == "at"
    and parsed_int(words[2]) == entry.offset.x
    and parsed_int(words[3]) == entry.offset.y
    and parsed_int(words[4]) == entry.offset.z
}

pub spec fn spells_step(words: Words, step: Step, layout: Layout) -> Bool {
  opaque

  match step {
    :pick(pocket, part) => words.size == 7
      and words[0] == "pick"
      and words[1] == pocket
      and spells_entry(words[2..], part)
    :release(pocket) => words.size == 2 and words[0] == "release" and words[1] == pocket
    :release_all => words.size == 1 and words[0] == "release-all"
    :change(tool) =>
      words.size == 2 and words[0] == "change" and words[1] == tool and layout.tools.has(tool)
  }
}

// Whether each line that has words gives one step, in order, and there's no other step.
pub spec fn spells_steps(lines: [Str], steps: [Step], layout: Layout) -> Bool {
  steps.size == filled(lines).size
    and every at, line in filled(lines) { spells_step(words_in(line), steps[at], layout) }
}

pub spec fn suits_a_sequence(line: Str, layout: Layout) -> Bool {
  opaque

  words = words_in(line)
  not hides_a_line(line)
    and (words.size == 0 or any step: Step { spells_step(words, step, layout) })
}
