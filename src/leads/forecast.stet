// Predicts when a score will fall.
import time { DayNumber }
import ./interest { Signal }
import ./scoring { exact_score, score_on }

// This is 9999-12-31, the last day that has a date.
pub const last_day: DayNumber = 2_932_896

pub data NoSuchDay {}

// Returns the first day on which the score is below `threshold`. Scores only fall, so it can
// bisect.
pub fn first_day_below(signals: [Signal], fit: Int, threshold: Int, today: DayNumber) -> DayNumber {
  proved require exact_score(signals, fit, today) >= threshold

  claim fails == (exact_score(signals, fit, last_day) >= threshold)
  claim if succeeds { result > today }
  claim if succeeds {
    every day: DayNumber {
      (exact_score(signals, fit, day) < threshold) == (day >= result)
    }
  }

  claim terminates

  if score_on(signals, fit, last_day) >= threshold { fail NoSuchDay {} }
  var above: DayNumber = today, below: DayNumber = last_day
  while below - above > 1 {
    invariant exact_score(signals, fit, above) >= threshold
    invariant exact_score(signals, fit, below) < threshold
    decreases below - above

    middle = above + (below - above) / 2
    if score_on(signals, fit, middle) < threshold { below = middle } else { above = middle }
  }

  prove every day: DayNumber {
    (exact_score(signals, fit, day) < threshold) == (day >= below)
  } by {
    if day >= below {
      interest.interest_never_grows(signals, below, day)
    } else {
      interest.interest_never_grows(signals, day, above)
    }
  }

  below
}
