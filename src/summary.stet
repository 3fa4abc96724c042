// Words the lines that follow the report's table: the peaks, and then the warning about `own`.

import big { Integer }
import ledger/loads { Limit, Ratings }
import ./input { Layout, OwnsGiven, Sequence }
import ./peaks { Peaks, has_peaks }
import ./report_rules { may_understate_inertia }

pub fn peak_lines(peaks: Peaks, limit: Limit, ratings: Ratings) -> Text {
  claim result.is_empty() == (ratings.payload is none and ratings.inertia is none)

  if not has_peaks(ratings) { return "" }

  Peaks { mass, moment, inertia, tightest, was_limit_lowered } = peaks
  var text = ""
  if ratings.payload is some(payload) { text += line("Peak mass", mass.figure, mass.step, payload) }
  text += line("Peak moment", moment.figure, moment.step, limit)
  if was_limit_lowered {
    text += line("Tightest moment", tightest.figure, tightest.step, tightest.limit)
  }

  if ratings.inertia is some(most) {
    text += line("Peak inertia", inertia.figure, inertia.step, most)
  }

  text
}

fn line(label: Str, figure: Integer, step: Int, rating: Limit) -> Text {
  "{label}: {figure} at step {step}, {percentage(figure, rating)}% of {rating}.\n"
}

// This rounds up, so that it never promises more margin than there is.
pub fn percentage(figure: Integer, rating: Limit) -> Integer {
  claim if rating == 0 {
    result.value() == 0
  } else {
    (result.value() - 1) * rating < 100 * figure.value() <= result.value() * rating
  }

  // The division gives none just where the rating is 0.
  figure.mul_int(100).div_rounded(Integer.from_int(rating), :ceiling) else Integer.from_int(0)
}

// This counts every line of the files, even for a tool that's never fitted or a refused pick.
pub fn own_warning(layout: Layout, sequence: Sequence) -> Text {
  claim result.is_empty() == not may_understate_inertia(layout, sequence)

  if layout.ratings.inertia is none { return "" }
  if not layout.owns_given.has(false) and not sequence.owns_given.has(false) { return "" }

  "No own was given for {without_own(layout.owns_given)} components"
    + " and {without_own(sequence.owns_given)} picks, so the inertia may be understated.\n"
}

fn without_own(owns_given: OwnsGiven) -> Text {
  "{owns_given.count(is_given => not is_given)} of {owns_given.size}"
}
