// Finds the worst row for each rating, and words the lines that follow the report's table.

import big { Integer }
import ledger/loads { Limit, Ratings, Totals }

// The greatest number in a column so far, and the first step that shows it.
pub data Peak { figure: Integer = Integer.from_int(0), step: Int = 0 }

pub data Peaks { mass: Peak = Peak {}, moment: Peak = Peak {}, inertia: Peak = Peak {} }

// A wrist that's only rated for its moment gets no peaks.
pub fn has_peaks(ratings: Ratings) -> Bool {
  ratings.payload is not none or ratings.inertia is not none
}

// `length` is the moment as its column shows it, so two that round up to the same number tie.
pub fn Peaks.note(edit self, step: Int, totals: Totals, take length: big.Nat) {
  claim @mass.follows(old @mass, step, totals.grams)
  claim @moment.follows(old @moment, step, (old length).value())
  claim @inertia.follows(old @inertia, step, totals.inertia.value())

  @mass.note(step, Integer.from_i128(totals.grams))
  @moment.note(step, length.to_integer())
  @inertia.note(step, totals.inertia.to_big())
}

// Whether this is what `before` becomes, once a step has shown `figure`.
pub spec fn Peak.follows(self, before: Peak, step: Int, figure: Int) -> Bool {
  if figure > before.figure.value() {
    @figure.value() == figure and @step == step
  } else {
    identical(self, before)
  }
}

fn Peak.note(edit self, step: Int, figure: Integer) {
  if figure.compare(@figure) > 0 { self = Peak { figure, step } }
}

pub fn Peaks.lines(self, limit: Limit, ratings: Ratings) -> Text {
  claim result.is_empty() == (ratings.payload is none and ratings.inertia is none)

  if not has_peaks(ratings) { return "" }

  var text = ""
  if ratings.payload is some(payload) { text += @mass.line("mass", payload) }
  text += @moment.line("moment", limit)
  if ratings.inertia is some(most) { text += @inertia.line("inertia", most) }
  text
}

fn Peak.line(self, quantity: Str, rating: Limit) -> Text {
  "Peak {quantity}: {@figure} at step {@step}, {percentage(@figure, rating)}% of {rating}.\n"
}

// This rounds up, so that it never promises more margin than there is.
fn percentage(figure: Integer, rating: Limit) -> Integer {
  claim if rating == 0 {
    result.value() == 0
  } else {
    (result.value() - 1) * rating < 100 * figure.value() <= result.value() * rating
  }

  // The division gives none just where the rating is 0.
  figure.mul_int(100).div_rounded(Integer.from_int(rating), :ceiling) else Integer.from_int(0)
}
