// Takes a sequence's steps on a ledger, and describes the load after each.

import big
import ledger { Ledger, Overload, Refusal }
import unicode
import ledger/loads { Limit, MassMoment, Ratings, within }
import ./input { Layout, Sequence, Step }
import ./peaks { Peaks, has_peaks }
import ./report_rules {
  allows, are_followed, are_peaks, is_bare, is_tightest, leads_to, number_in, peaks_keep_up, shows,
  suits,
}
import ./summary

pub data Report { text: Text, has_refusal: Bool }

// The report's cells, with the headings first.
data Table {
  rows: List<List<Text>>,
  has_refusal: Bool,
  peaks: Peaks,                      // These are only kept up if the report shows them.
  ledgers: ProofOnly<List<Ledger>>,  // The ledger before each step, and then after the last.
}

// The table's columns, from left to right.
pub table Column | heading: Str = name | alignment: unicode.Align = :right {
  number         | "#"
  step           | _                   | :left
  mass
  x
  y
  z
  moment
  inertia
  result         | _                   | :left
}

const all_but_inertia: List<Column> = Column.all.filter(column => column != :inertia)

fn columns(ratings: Ratings) -> [Column] {
  if ratings.inertia is none { all_but_inertia } else { Column.all }
}

// Step 0 fits the layout's first tool. After a refusal, it carries on with the load unchanged.
pub fn run(layout: Layout, sequence: Sequence) -> Report {
  proved require sequence.steps.size > 0  // A report on no steps would read as a pass.
  proved require every step in sequence.steps { step.names_known_tools(layout) }

  claim any tabulate(used_layout, taken) returned table {
    identical(used_layout, layout)
      and taken == [Step.change(layout.tools.key_at(0))] + sequence.steps
      and result.has_refusal == table.has_refusal
      and any unicode.format_table(rows, _) returned text {
        rows == table.rows and any summary.peak_lines(peaks, limit, ratings) returned lines {
          peaks == table.peaks
            and limit == layout.limit
            and ratings == layout.ratings
            and result.text.ends_with(text + lines + summary.own_warning(layout, sequence))
        }
      }
  }

  table = tabulate(layout, [Step.change(layout.tools.key_at(0))] + sequence.steps)
  alignments = columns(layout.ratings).map(column => column.alignment)
  text = title(layout)
    + unicode.format_table(table.rows, alignments)
    + summary.peak_lines(table.peaks, layout.limit, layout.ratings)
    + summary.own_warning(layout, sequence)
  Report { text, has_refusal: table.has_refusal }
}

fn title(layout: Layout) -> Text {
  var text = "Masses are in g and moments in g*mm. The wrist's limit is {layout.limit}."
  if layout.ratings.payload is some(payload) { text += " Its payload is {payload}." }
  if layout.ratings.inertia is some(most) { text += " Its inertia limit is {most} g*mm^2." }
  text + "\n"
}

// Takes each step once and in order, from a bare flange, and gives each one row.
fn tabulate(layout: Layout, steps: [Step]) -> Table {
  proved require every step in steps { step.names_known_tools(layout) }

  spec ledgers = result.ledgers
  claim result.rows.size == steps.size + 1 and ledgers.size == steps.size + 1
  claim is_bare(ledgers[0], layout)
  claim are_followed(layout, steps, steps.size, ledgers, result.rows)
  claim every ledger in ledgers { ledger.limit <= layout.limit }
  claim result.has_refusal == any at, step in steps { not allows(ledgers[at], step, layout) }
  claim if has_peaks(layout.ratings) { are_peaks(result.peaks, result.rows, layout.ratings) }
  claim if has_peaks(layout.ratings) { is_tightest(result.peaks.tightest, result.rows, ledgers) }
  claim if has_peaks(layout.ratings) {
    result.peaks.was_limit_lowered == any ledger in ledgers { ledger.limit < layout.limit }
  }

  var ledger = Ledger.new(layout.limit, layout.ratings)
  var rows: List<List<Text>> = [columns(layout.ratings).map(column => column.heading)]
  var has_refusal = false, peaks = Peaks {}
  spec var history: List<Ledger> = [ledger]
  for number, step in steps {
    invariant rows.size == number + 1 and history.size == number + 1
    invariant is_bare(history[0], layout) and identical(history[number], ledger)

    var refusal: Refusal? = none
    take_step(edit ledger, step, layout) catch reason {
      refusal = reason
      has_refusal = true
    }

    shown_length = length(ledger.totals.moment)
    cells = row(number, step, ledger, shown_length, refusal)
    if has_peaks(layout.ratings) {
      spec before = peaks
      peaks.note(number, ledger, shown_length)
      proof peaks_keep_up(before, peaks, rows, history, cells, ledger)
    }

    rows.push(cells)
    spec history += [ledger]
  }

  Table { rows, has_refusal, peaks, ledgers: proof_only(history) }
}

fn take_step(edit ledger: Ledger, step: Step, layout: Layout) fails Refusal {
  proved require step.names_known_tools(layout)

  claim succeeds == allows(old ledger, step, layout)
  claim leads_to(old ledger, step, layout, ledger)

  match step {
    :pick(pocket, part) => ledger.pick(pocket, part)
    :release(pocket) => ledger.release(pocket)
    :release_all => ledger.release_all()
    :change(name) => ledger.change_tool(layout.tools[name])
    :limit(share) => ledger.change_limit(share)
  }
}

fn row(
  number: Int,
  step: Step,
  ledger: Ledger,
  shown_length: big.Nat,
  refusal: Refusal?,
) -> List<Text> {
  proved require within(
    ledger.totals.moment.x,
    ledger.totals.moment.y,
    ledger.totals.moment.z,
    shown_length.value(),
  )

  claim shows(result, number, step, ledger, refusal is none)
  claim number_in(result, :mass) == ledger.totals.grams
  claim number_in(result, :moment) == shown_length.value()
  claim if ledger.ratings.inertia is not none {
    number_in(result, :inertia) == ledger.totals.inertia.value()
  }

  columns(ledger.ratings).map(column => cell(column, number, step, ledger, shown_length, refusal))
}

fn cell(
  column: Column,
  number: Int,
  step: Step,
  ledger: Ledger,
  shown_length: big.Nat,
  refusal: Refusal?,
) -> Text {
  // The moment's cell reads back as the length that was given, which `row` knows is long enough.
  claim if column == :moment {
    parsed_int(result) == shown_length.value()
  } else {
    suits(result, column, number, step, ledger, refusal is none)
  }

  totals = ledger.totals
  match column {
    :number => "{number}"
    :step => describe(step)
    :mass => "{totals.grams}"
    :x => "{totals.moment.x}"
    :y => "{totals.moment.y}"
    :z => "{totals.moment.z}"
    :moment => shown_length.decimal()
    :inertia => totals.inertia.to_big().decimal()
    :result => if refusal is some(reason) { "refused: {explain(reason, ledger)}" } else { "ok" }
  }
}

fn describe(step: Step) -> Text {
  match step {
    :pick(pocket, _) => "pick {pocket}"
    :release(pocket) => "release {pocket}"
    :release_all => "release-all"
    :change(tool) => "change {tool}"
    :limit(share) => "limit {share}%"
  }
}

fn explain(refusal: Refusal, ledger: Ledger) -> Text {
  match refusal {
    :over_limit(moment) => moment_excess(moment, ledger.limit)
    :over_ratings(overload) => excesses(overload, ledger).join("; ")
    :no_such_pocket => "this tool has no such pocket"
    :pocket_full => "that pocket already holds a part"
    :pocket_empty => "that pocket is empty"
    :holding_parts => "the tool still holds parts"
    :load_over_new_limit(moment, limit) => moment_excess(moment, limit)
    :tool_over_new_limit(moment, limit) => moment_excess(moment, limit) + ", with the tool empty"
  }
}

fn excesses(overload: Overload, ledger: Ledger) -> List<Text> {
  var reasons = List<Text>()
  if overload.grams is some(grams) and ledger.ratings.payload is some(payload) {
    reasons.push(excess("mass", grams, payload))
  }

  if overload.moment is some(moment) { reasons.push(moment_excess(moment, ledger.limit)) }

  if overload.inertia is some(inertia) and ledger.ratings.inertia is some(most) {
    reasons.push(excess("inertia", inertia, most))
  }

  reasons
}

fn moment_excess(moment: MassMoment, limit: Limit) -> Text {
  excess("moment", length(moment), limit)
}

fn excess<T: Shown>(quantity: Str, figure: T, rating: Limit) -> Text {
  "the {quantity} would be {figure}, which is over {rating}"
}

// This rounds up, so that a moment that's past the limit is never shown as equal to it.
fn length(moment: MassMoment) -> big.Nat {
  claim within(moment.x, moment.y, moment.z, result.value())

  squared = square(moment.x).add(square(moment.y)).add(square(moment.z))

  // `sqrt` rounds down, so this adds at most one. It's a loop because `sqrt` isn't proved.
  var root = squared.sqrt()
  while root.mul(root).compare(squared) < 0 { root = root.add(big.Nat.from_u64(1)) }
  root
}

fn square(number: i128) -> big.Nat {
  claim result.value() == number * number

  big.Integer.from_i128(number).magnitude.pow(2)
}

// A moment that's past the limit never looks as if it were within it.
pub proof fn an_overload_is_shown_as_one(moment: MassMoment, limit: Limit) {
  require not moment.is_within(limit)

  claim length(moment).value() > limit
}
