// Due dates, as they stand on the reader's own calendar.
import locale
import time

pub var today = local_today()

// A tab may be left open overnight.
task follow_the_date {
  loop {
    await sleep(1m)
    @today = local_today()
  }
}

fn local_today() -> time.Date {
  now = Clock.now()
  locale.local_date(now) else time.date(now)
}

pub table Urgency | heading: Str {
  overdue         | "Overdue"
  today           | "Today"
  soon            | "In the next 7 days"
  later           | "Later"
}

fn days_until(due: time.Date) -> Int { Int(due.day_number()) - @today.day_number() }

pub fn urgency(due: time.Date) -> Urgency {
  match days_until(due) {
    0 => :today
    1..=7 => :soon
    days => if days < 0 { :overdue } else { :later }
  }
}

// Finishes the phrase "due…".
pub fn day_name(due: time.Date) -> Text {
  match days_until(due) {
    -1 => "yesterday"
    0 => "today"
    1 => "tomorrow"
    2..=6 => locale.date(due, :weekday)
    else => calendar_name(due)
  }
}

pub fn calendar_name(day: time.Date) -> Text {
  locale.date(day, if day.year == @today.year { :month_and_day } else { :medium })
}

pub view DueDate(due: time.Date) {
  <span class="due due-{urgency(due).name}">"Due {day_name(due)}"</span>
}
