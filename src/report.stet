// Takes a sequence's steps on a ledger, and describes the load after each.

import big
import unicode
import ./input { Layout, Step }
import ./ledger { Ledger, Refusal }
import ./loads { Limit, MassMoment, within }

pub data Report { text: Text, has_refusal: Bool }

const headings: List<Text> = ["#", "step", "mass", "x", "y", "z", "moment", "result"]
const alignments: List<unicode.Align> = [:right, :left, :right, :right, :right, :right, :right]

// Step 0 fits the layout's first tool. After a refusal, it carries on with the load unchanged.
pub fn run(layout: Layout, steps: [Step]) -> Report {
  var ledger = Ledger.new(layout.limit), rows: List<List<Text>> = [headings], has_refusal = false
  for number, step in [Step.change(layout.tools.key_at(0))] + steps {
    var outcome = "ok"
    take_step(edit ledger, step, layout) catch refusal {
      outcome = "refused: {explain(refusal, layout.limit)}"
      has_refusal = true
    }

    moment = ledger.totals.moment
    rows.push([
      "{number}",
      describe(step),
      "{ledger.totals.grams}",
      "{moment.x}",
      "{moment.y}",
      "{moment.z}",
      "{length(moment)}",
      outcome,
    ])
  }

  title = "Masses are in g and moments in g*mm. The wrist's limit is {layout.limit}.\n"
  Report { text: title + unicode.format_table(rows, alignments), has_refusal }
}

fn take_step(edit ledger: Ledger, step: Step, layout: Layout) fails Refusal {
  match step {
    :pick(pocket, part) => ledger.pick(pocket, part)
    :release(pocket) => ledger.release(pocket)
    :release_all => ledger.release_all()
    :change(name) => {
      tool = layout.tools.get(name) else panic("a sequence only names its layout's tools")
      ledger.change_tool(tool)
    }
  }
}

fn describe(step: Step) -> Text {
  match step {
    :pick(pocket, _) => "pick {pocket}"
    :release(pocket) => "release {pocket}"
    :release_all => "release-all"
    :change(tool) => "change {tool}"
  }
}

fn explain(refusal: Refusal, limit: Limit) -> Text {
  match refusal {
    :over_limit(moment) => "the moment would be {length(moment)}, which is over {limit}"
    :no_such_pocket => "this tool has no such pocket"
    :pocket_full => "that pocket already holds a part"
    :pocket_empty => "that pocket is empty"
    :holding_parts => "the tool still holds parts"
  }
}

// This rounds up, so that a moment that's past the limit is never shown as equal to it.
fn length(moment: MassMoment) -> big.Nat {
  claim within(moment.x, moment.y, moment.z, result.value())

  squared = square(moment.x).add(square(moment.y)).add(square(moment.z))

  // `sqrt` rounds down, so this adds at most one. It's a loop because `sqrt` isn't proved.
  var root = squared.sqrt()
  while root.mul(root).compare(squared) < 0 { root = root.add(big.Nat.from_u64(1)) }
  root
}

fn square(number: i128) -> big.Nat {
  claim result.value() == number * number

  big.Integer.from_i128(number).magnitude.pow(2)
}

// A moment that's past the limit never looks as if it were within it.
pub proof fn an_overload_is_shown_as_one(moment: MassMoment, limit: Limit) {
  require not moment.is_within(limit)

  claim length(moment).value() > limit
}
