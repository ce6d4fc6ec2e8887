// When an errand that repeats is next due.
import time { Date }

pub type Repeat = once | weekly | every_two_weeks | monthly

// Returns the first date on the errand's schedule that's after both `due` and `done_on`. So doing
// it early doesn't move the schedule, and doing it late doesn't bring it back overdue.
pub fn next_due(repeat: Repeat, due: Date, done_on: Date) -> Date? {
  claim if result is some(next) { repeat != :once and next > due and next > done_on }

  match repeat {
    :once => none
    :weekly => next_by_days(7, due, done_on)
    :every_two_weeks => next_by_days(14, due, done_on)
    :monthly => next_by_months(due, done_on)
  }
}

fn next_by_days(interval: Int, due: Date, done_on: Date) -> Date? {
  days_late = max(0, Int(done_on.day_number()) - due.day_number())
  due.plus_days((days_late / interval + 1) * interval)
}

fn next_by_months(due: Date, done_on: Date) -> Date? {
  months = max(1, (Int(done_on.year) - due.year) * 12 + done_on.month - due.month)
  nearest = try due.plus_months(months)
  if nearest > done_on { nearest } else { due.plus_months(months + 1) }
}
