// Due dates, as they stand on the reader's own calendar.
import locale
import time

// Markup can't read the clock, so it goes by this. It's private since it can be a moment behind,
// which won't do for a date that's saved.
var drawn_today = today()

// A device that sleeps stops its timers, so this can't just wait for midnight.
task follow_the_date {
  loop {
    await sleep(2s)
    @drawn_today = today()
  }
}

pub fn today() -> time.Date {
  now = Clock.now()
  locale.local_date(now) else time.date(now)
}

// This also brings what's drawn up to date, so that it agrees with the answer.
pub fn from_today(days: Int) -> time.Date? {
  @drawn_today = today()
  @drawn_today.plus_days(days)
}

pub table Urgency | heading: Str {
  overdue         | "Overdue"
  today           | "Today"
  soon            | "In the next 7 days"
  later           | "Later"
}

pub fn days_until(due: time.Date) -> Int { Int(due.day_number()) - @drawn_today.day_number() }

pub fn urgency(due: time.Date) -> Urgency {
  match days_until(due) {
    0 => :today
    1..=7 => :soon
    days => if days < 0 { :overdue } else { :later }
  }
}

// Finishes the phrase "due…".
pub fn day_name(due: time.Date) -> Text {
  match days_until(due) {
    -1 => "yesterday"
    0 => "today"
    1 => "tomorrow"
    2..=6 => locale.date(due, :weekday)
    else => calendar_name(due)
  }
}

pub fn calendar_name(day: time.Date) -> Text {
  locale.date(day, if day.year == @drawn_today.year { :month_and_day } else { :medium })
}

pub view DueDate(due: time.Date) {
  <span class="due due-{urgency(due).name}">"Due {day_name(due)}"</span>
}
