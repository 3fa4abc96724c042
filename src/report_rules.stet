// What the report has to say. Only the claims in report.stet and summary.stet use this.

import ledger { Ledger, Tool }
import ledger/loads { MassMoment, Ratings, within }
import ./input { Layout, Sequence, Step }
import ./peaks { Peak, Peaks, Tightest, is_greater_share }
import ./report { Column }
import ./summary { percentage }

// Whether each of the first `count` steps leads from its ledger to the next, which its row shows.
pub spec fn are_followed(
  layout: Layout,
  steps: [Step],
  count: Int,
  ledgers: [Ledger],
  rows: [List<Text>],
) -> Bool {
  count <= steps.size and count < ledgers.size and count < rows.size and every at in 0..count {
    leads_to(ledgers[at], steps[at], layout, ledgers[at + 1])
      and shows(
        rows[at + 1],
        at,
        steps[at],
        ledgers[at + 1],
        allows(ledgers[at], steps[at], layout),
      )
  }
}

pub spec fn is_bare(ledger: Ledger, layout: Layout) -> Bool {
  ledger.limit == layout.limit
    and ledger.full_limit == layout.limit
    and ledger.ratings == layout.ratings
    and ledger.parts.is_empty()
    and ledger.tool.components.is_empty()
    and ledger.tool.pockets.is_empty()
}

pub spec fn allows(before: Ledger, step: Step, layout: Layout) -> Bool {
  match step {
    :pick(pocket, part) => before.can_pick(pocket, part)
    :release(pocket) => before.can_release(pocket)
    :release_all => true
    :change(name) => layout.tools.get(name) is some(tool) and before.can_change_tool(tool)
    :limit(share) => before.can_change_limit(share)
  }
}

// Whether the step, allowed or refused, turns `before` into `after`.
pub spec fn leads_to(before: Ledger, step: Step, layout: Layout, after: Ledger) -> Bool {
  opaque

  if not allows(before, step, layout) { return identical(after, before) }
  match step {
    :pick(pocket, part) => after.parts.get(pocket) == part and after.differs_only_at(pocket, before)
    :release(pocket) => not after.parts.has(pocket) and after.differs_only_at(pocket, before)
    :release_all => carries_only(after, before.tool, before)
    :change(name) => layout.tools.get(name) is some(tool) and carries_only(after, tool, before)
    :limit(share) => after.limit == before.limit_at(share) and after.differs_only_in_limit(before)
  }
}

spec fn carries_only(ledger: Ledger, tool: Tool, before: Ledger) -> Bool {
  ledger.parts.is_empty() and identical(ledger.tool, tool) and ledger.is_rated_like(before)
}

// Where a reader finds each column. This doesn't go by Column's own order, which it's here to
// judge.
spec fn cell_in(cells: [Text], column: Column) -> Text? {
  cells.get(match column {
    :number => 0
    :step => 1
    :mass => 2
    :x => 3
    :y => 4
    :z => 5
    :moment => 6
    :inertia => 7  // If inertia is rated.
    :result => cells.size - 1
  })
}

pub spec fn number_in(cells: [Text], column: Column) -> Int? {
  parsed_int(try cell_in(cells, column))
}

// Whether a row names its step, has the ledger's totals, and says whether the step was allowed. It
// leaves out the wording of a refusal's reason, and allows a length that's too long.
pub spec fn shows(
  cells: [Text],
  number: Int,
  step: Step,
  ledger: Ledger,
  is_allowed: Bool,
) -> Bool {
  opaque

  has_inertia = ledger.ratings.inertia is not none
  cells.size == 8 + Int(has_inertia) and every column in Column.all {
    (column == :inertia and not has_inertia)
      or (cell_in(cells, column) is some(cell)
        and suits(cell, column, number, step, ledger, is_allowed))
  }
}

// Whether this is what the column should hold, in the row for that step.
pub spec fn suits(
  cell: Str,
  column: Column,
  number: Int,
  step: Step,
  ledger: Ledger,
  is_allowed: Bool,
) -> Bool {
  totals = ledger.totals
  match column {
    :number => cell == signed_decimal(number)
    :step => names(cell, step)
    :mass => cell == signed_decimal(totals.grams)
    :x => cell == signed_decimal(totals.moment.x)
    :y => cell == signed_decimal(totals.moment.y)
    :z => cell == signed_decimal(totals.moment.z)
    :moment => is_long_enough(cell, totals.moment)
    :inertia => cell == signed_decimal(totals.inertia.value())
    :result => if is_allowed { cell == "ok" } else { cell.starts_with("refused: ") }
  }
}

// Whether the cell holds a number that's no less than the moment's length.
spec fn is_long_enough(cell: Str, moment: MassMoment) -> Bool {
  opaque

  parsed_int(cell) is some(shown) and shown >= 0 and within(moment.x, moment.y, moment.z, shown)
}

spec fn names(cell: Str, step: Step) -> Bool {
  match step {
    :pick(pocket, _) => cell == "pick " + pocket
    :release(pocket) => cell == "release " + pocket
    :release_all => cell == "release-all"
    :change(tool) => cell == "change " + tool
    :limit(share) => cell == "limit " + signed_decimal(share) + "%"
  }
}

// Whether inertia is rated, and any component or pick was left to count as a point.
pub spec fn may_understate_inertia(layout: Layout, sequence: Sequence) -> Bool {
  layout.ratings.inertia is not none
    and (layout.owns_given.has(false) or sequence.owns_given.has(false))
}

// Whether each peak is that of its column. The rows have the headings first.
pub spec fn are_peaks(peaks: Peaks, rows: [List<Text>], ratings: Ratings) -> Bool {
  is_peak(peaks.mass, rows, :mass)
    and is_peak(peaks.moment, rows, :moment)
    and (ratings.inertia is none or is_peak(peaks.inertia, rows, :inertia))
}

// Whether the peak's row shows it, no row shows more, and each earlier row shows less.
pub spec fn is_peak(peak: Peak, rows: [List<Text>], column: Column) -> Bool {
  opaque

  most = peak.figure.value()
  if rows.size <= 1 { return most == 0 and peak.step == 0 }
  0 <= peak.step < rows.size - 1
    and number_in(rows[peak.step + 1], column) == most
    and every step in 0..rows.size - 1 {
      number_in(rows[step + 1], column) is some(number)
        and number <= most
        and (number < most or step >= peak.step)
    }
}

// Peaks that take note of a new row, which shows that ledger, are still those of the whole table.
pub proof fn peaks_keep_up(
  before: Peaks,
  after: Peaks,
  rows: [List<Text>],
  ledgers: [Ledger],
  cells: List<Text>,
  ledger: Ledger,
) {
  require rows.size >= 1, rows.size == ledgers.size
  require are_peaks(before, rows, ledger.ratings), is_tightest(before.tightest, rows, ledgers)
  require number_in(cells, :mass) == ledger.totals.grams
  require ledger.ratings.inertia is none
    or number_in(cells, :inertia) == ledger.totals.inertia.value()
  require number_in(cells, :moment) is some(length)
    and length >= 0
    and after.follows(before, rows.size - 1, ledger, length)

  claim are_peaks(after, rows + [cells], ledger.ratings)
  claim is_tightest(after.tightest, rows + [cells], ledgers + [ledger])

  tightest_keeps_up(before.tightest, after.tightest, rows, ledgers, cells, ledger)
}

// Whether the tightest row shows that moment and leaves that limit in force, no row uses a greater
// share, and each earlier row uses less. Both lists have one item before step 0's.
pub spec fn is_tightest(tightest: Tightest, rows: [List<Text>], ledgers: [Ledger]) -> Bool {
  opaque

  most = tightest.figure.value()
  if rows.size <= 1 { return true }
  rows.size == ledgers.size
    and 0 <= tightest.step < rows.size - 1
    and number_in(rows[tightest.step + 1], :moment) == most
    and ledgers[tightest.step + 1].limit == tightest.limit
    and every step in 0..rows.size - 1 {
      limit = ledgers[step + 1].limit
      number_in(rows[step + 1], :moment) is some(moment)
        and moment >= 0
        and not is_greater_share(moment, limit, most, tightest.limit)
        and (step >= tightest.step or is_greater_share(most, tightest.limit, moment, limit))
    }
}

// The tightest row is still the tightest once it has taken note of a new row.
proof fn tightest_keeps_up(
  before: Tightest,
  after: Tightest,
  rows: [List<Text>],
  ledgers: [Ledger],
  cells: List<Text>,
  ledger: Ledger,
) {
  require rows.size >= 1, rows.size == ledgers.size, is_tightest(before, rows, ledgers)
  require number_in(cells, :moment) is some(figure)
    and figure >= 0
    and after.follows(before, rows.size - 1, figure, ledger.limit)

  claim is_tightest(after, rows + [cells], ledgers + [ledger])
}

// The harm that the tightest line is there to prevent: a row with less margin than it shows.
pub proof fn no_row_passes_the_tightest_percentage(
  tightest: Tightest,
  rows: [List<Text>],
  ledgers: [Ledger],
  step: Int,
) {
  require is_tightest(tightest, rows, ledgers), 0 <= step < rows.size - 1

  spec limit = ledgers[step + 1].limit
  claim number_in(rows[step + 1], :moment) is some(moment)
    and (limit == 0 or 100 * moment <= percentage(tightest.figure, tightest.limit).value() * limit)
}
