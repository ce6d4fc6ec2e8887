// When a place is open. The page reads and prints these times too.
import time

pub type MinuteOfDay = Int where 0 <= it <= 24 * 60

// Unlike a `time.TimeOfDay`, this can be 24:00.
pub data ClockTime { minute: MinuteOfDay }

pub ClockTime is Shown, FromText {
  misfit = "must be a time from 00:00 to 24:00"

  fn text(self) -> Text { "{(@minute / 60).zero_pad(2)}:{(@minute % 60).zero_pad(2)}" }

  fn read(text: Str) -> ClockTime? {
    if text == "24:00" { return ClockTime { minute: 24 * 60 } }
    if not 4 <= text.size <= 5 { return none }
    typed = try time.TimeOfDay.parse(text.pad_start(5, fill: '0'))
    ClockTime { minute: typed.hour * 60 + typed.minute }
  }
}

pub data Times { opens: ClockTime, closes: ClockTime }
  where opens.minute < closes.minute, "The closing time has to be later than the opening time."

// A day that's none is closed.
pub data Week {
  monday: Times? = none,
  tuesday: Times? = none,
  wednesday: Times? = none,
  thursday: Times? = none,
  friday: Times? = none,
  saturday: Times? = none,
  sunday: Times? = none,
}

pub fn Week.days(self) -> [Times?; 7] {
  [@monday, @tuesday, @wednesday, @thursday, @friday, @saturday, @sunday]
}

pub fn Week.every_day(times: Times) -> Week {
  Week {
    monday: times,
    tuesday: times,
    wednesday: times,
    thursday: times,
    friday: times,
    saturday: times,
    sunday: times,
  }
}

// How a place stands for the rest of today.
pub type Opening = always_open | opens(ClockTime) | open_until(ClockTime) | closed_for_today

pub fn opening_at(hours: Week?, date: time.Date, clock: time.TimeOfDay) -> Opening {
  claim (result == :closed_for_today) == is_closed_for_today(hours, date, clock)

  week = hours else return :always_open
  times = week.days()[date.weekday() - 1] else return :closed_for_today
  minute = clock.hour * 60 + clock.minute
  if minute < times.opens.minute { return :opens(times.opens) }
  if minute < times.closes.minute { :open_until(times.closes) } else { :closed_for_today }
}

// The rule's words, for the claims: on a closed day, or from its closing time on.
pub spec fn is_closed_for_today(hours: Week?, date: time.Date, clock: time.TimeOfDay) -> Bool {
  hours is some(week) and match week.days()[date.weekday() - 1] {
    none => true
    some(times) =>
      (clock.hour, clock.minute) >= (times.closes.minute / 60, times.closes.minute % 60)
  }
}

test "a time is read back as it's printed" (clock: ClockTime) {
  expect ClockTime.read("{clock}") == clock
}

expect ClockTime.read("9:05") == ClockTime { minute: 545 }

expect ClockTime.read(each("", "9", ":30", "9:5", "9:60", "24:01", "25:00", "-1:00", "9:00:30"))
  is none

test "a place opens at its opening time, and is closed from its closing time on" {
  (ten, midnight) = (ClockTime { minute: 600 }, ClockTime { minute: 1440 })
  week = Week {
    monday: Times { opens: ClockTime { minute: 0 }, closes: ten },
    sunday: Times { opens: ten, closes: midnight },
  }

  // March 1 is a Monday.
  (day, clock, opening) = each(
    (1, "00:00", Opening.open_until(ten)),
    (1, "09:59:59.999", Opening.open_until(ten)),
    (1, "10:00", Opening.closed_for_today),
    (2, "00:00", Opening.closed_for_today),
    (7, "09:59:59.999", Opening.opens(ten)),
    (7, "10:00", Opening.open_until(midnight)),
    (7, "23:59:59.999", Opening.open_until(midnight)),
  )

  (date, at) = (time.Date.of(2027, 3, day) else never, time.TimeOfDay.parse(clock) else never)
  expect opening_at(week, date, at) == opening and opening_at(none, date, at) == :always_open
}

// The claims read a week through `days` too, so they wouldn't notice a slip in it.
test "a week's days run from Monday to Sunday" {
  days = List.filled_by(7, day => {
    some(Times { opens: ClockTime { minute: day }, closes: ClockTime { minute: 600 } })
  })

  [monday, tuesday, wednesday, thursday, friday, saturday, sunday] = days else never
  expect Week { monday, tuesday, wednesday, thursday, friday, saturday, sunday }.days()[..] == days
}
