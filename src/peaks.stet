// Finds the worst row for each rating, and the tightest row. summary.stet puts them into words.

import big { Integer }
import ledger { Ledger }
import ledger/loads { Limit, Ratings }

// The greatest number in a column so far, and the first step that shows it.
pub data Peak { figure: Integer = Integer.from_int(0), step: Int = 0 }

// The first row so far whose moment is the greatest share of the limit in force after its step.
pub data Tightest { figure: Integer = Integer.from_int(0), step: Int = 0, limit: Limit = 0 }

pub data Peaks {
  mass: Peak = Peak {},
  moment: Peak = Peak {},
  inertia: Peak = Peak {},
  tightest: Tightest = Tightest {},
  was_limit_lowered: Bool = false,
}

// A wrist that's only rated for its moment gets no peaks.
pub fn has_peaks(ratings: Ratings) -> Bool {
  ratings.payload is not none or ratings.inertia is not none
}

// `length` is the moment as its column shows it, so two that round up to the same number tie.
pub fn Peaks.note(edit self, step: Int, ledger: Ledger, take length: big.Nat) {
  claim @follows(old self, step, ledger, (old length).value())
  claim @was_limit_lowered == (old @was_limit_lowered or ledger.limit < ledger.full_limit)

  moment = length.to_integer()
  @mass.note(step, Integer.from_i128(ledger.totals.grams))
  @moment.note(step, moment)
  @inertia.note(step, ledger.totals.inertia.to_big())
  @tightest.note(step, moment, ledger.limit)
  if ledger.limit < ledger.full_limit { @was_limit_lowered = true }
}

// Whether each of these is what it was `before`, once it has taken note of a step's row.
pub spec fn Peaks.follows(self, before: Peaks, step: Int, ledger: Ledger, length: Int) -> Bool {
  @mass.follows(before.mass, step, ledger.totals.grams)
    and @moment.follows(before.moment, step, length)
    and @inertia.follows(before.inertia, step, ledger.totals.inertia.value())
    and @tightest.follows(before.tightest, step, length, ledger.limit)
}

// Whether this is what `before` becomes, once a step has shown `figure`.
pub spec fn Peak.follows(self, before: Peak, step: Int, figure: Int) -> Bool {
  if figure > before.figure.value() {
    @figure.value() == figure and @step == step
  } else {
    identical(self, before)
  }
}

fn Peak.note(edit self, step: Int, figure: Integer) {
  if figure.compare(@figure) > 0 { self = Peak { figure, step } }
}

// Whether one figure is a greater share of its limit than another is of its own.
pub spec fn is_greater_share(figure: Int, limit: Int, other: Int, other_limit: Int) -> Bool {
  limit > 0 and if other_limit == 0 { figure > 0 } else { figure * other_limit > other * limit }
}

// Whether this is what `before` becomes, once a step has shown `figure` and left `limit` in force.
pub spec fn Tightest.follows(self, before: Tightest, step: Int, figure: Int, limit: Limit) -> Bool {
  if step == 0 or is_greater_share(figure, limit, before.figure.value(), before.limit) {
    @figure.value() == figure and @step == step and @limit == limit
  } else {
    identical(self, before)
  }
}

// Step 0 is always kept, so that the row has its own limit even if every share is 0.
fn Tightest.note(edit self, step: Int, figure: Integer, limit: Limit) {
  if step == 0 or @is_passed_by(figure, limit) { self = Tightest { figure, step, limit } }
}

// Compares the two shares exactly. A share of a limit of 0 is 0.
fn Tightest.is_passed_by(self, figure: Integer, limit: Limit) -> Bool {
  if limit == 0 { return false }
  if @limit == 0 { return figure.sign() > 0 }
  figure.mul_int(@limit).compare(@figure.mul_int(limit)) > 0
}
