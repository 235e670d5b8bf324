// Korea's academic terms. Spring begins on March 1, and fall on September 1.
import ./korean_time

// Terms are numbered in order: twice the year for its spring, and one more for its fall.
pub type Term = Int where 2 * 2000 <= it < 2 * 2200, "Choose a term."

pub fn name(term: Term) -> Text {
  if term % 2 == 0 { "Spring {term / 2}" } else { "Fall {term / 2}" }
}

// Returns the term that `now` is in and the three after it, which are those that a form offers.
pub fn from(now: Moment) -> List<Term> {
  today = korean_time.date(now)
  current = (today.year * 12 + today.month - 3) / 6
  [0, 1, 2, 3].filter_map(later => Term.of(current + later))
}
