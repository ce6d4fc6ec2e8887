// When an errand that repeats is next due, and when it's ready.
import time { Date, Day }

pub type Repeat = once | weekly | every_two_weeks | monthly

// How long before it's due an errand comes back.
pub type DaysBefore = Int where 0 <= it <= 30, "Enter a number of days from 0 to 30."

// No Date is later than this one.
pub const last_day = Date { year: 9999, month: 12, day: 31 }

// Whether `day` is on the errand's schedule, and is after both `due` and `done_on`.
spec fn may_come_back_on(
  day: Date,
  repeat: Repeat,
  due: Date,
  chosen_day: Day,
  done_on: Date,
) -> Bool {
  days_apart = time.epoch_day(day) - time.epoch_day(due)
  day > due and day > done_on and match repeat {
    :once => false
    :weekly => days_apart % 7 == 0
    :every_two_weeks => days_apart % 14 == 0
    :monthly => day.day == min(chosen_day, time.month_length(day.year, day.month))
  }
}

// Doing an errand early doesn't move its schedule, and doing it late doesn't bring it back overdue.
pub fn next_due(repeat: Repeat, due: Date, chosen_day: Day, done_on: Date) -> Date? {
  // An errand that repeats always comes back.
  claim (result is none) == (repeat == :once)

  // It does so on the first day that it may, or on the calendar's last day if there's no such day.
  claim if result is some(next) {
    may_come_back_on(next, repeat, due, chosen_day, done_on) or next == last_day
  }

  claim if result is some(next) {
    every day: Date {
      if may_come_back_on(day, repeat, due, chosen_day, done_on) { next <= day }
    }
  }

  on_schedule = match repeat {
    :once => return none
    :weekly => next_by_days(7, due, done_on)
    :every_two_weeks => next_by_days(14, due, done_on)
    :monthly => next_by_months(chosen_day, max(due, done_on))
  }

  on_schedule else last_day
}

fn next_by_days(interval: Int, due: Date, done_on: Date) -> Date? {
  days_late = max(0, Int(done_on.day_number()) - due.day_number())
  due.plus_days((days_late / interval + 1) * interval)
}

fn next_by_months(chosen_day: Day, after: Date) -> Date? {
  in_same_month = after.with_day(chosen_day)
  if in_same_month > after { in_same_month } else { after.plus_months(1)?.with_day(chosen_day) }
}

// The ready date of an errand that has come back for `due`.
pub fn next_ready(due: Date, days_before: DaysBefore, done_on: Date) -> Date {
  spec wanted = max(time.epoch_day(due) - days_before, time.epoch_day(done_on) + 1)
  claim time.epoch_day(result) == min(wanted, time.epoch_day(due))

  // It can always be done on time, and nobody is sent back for it on the day that it was done.
  claim result <= due
  claim if due > done_on { result > done_on }

  days_left = time.days_between(done_on, due)
  if days_left <= 0 { return due }
  due.plus_days(-min(days_before, days_left - 1)) else panic("it's between two dates")
}
