fn next(repeat: Repeat, due: Str, done_on: Str) -> Text? {
  next_due(repeat, Date.parse(due) else never, Date.parse(done_on) else never).map(day => "{day}")
}

test "an errand keeps to its schedule, whether it's done early, on time or late" {
  expect next(:once, "2027-03-01", "2027-03-01") is none
  expect next(:weekly, "2027-03-01", each("2027-01-01", "2027-03-01", "2027-03-07")) == "2027-03-08"
  expect next(:weekly, "2027-03-01", "2027-03-08") == "2027-03-15"
  expect next(:every_two_weeks, "2027-03-01", "2027-03-20") == "2027-03-29"
  expect next(:monthly, "2027-11-15", each("2027-09-20", "2027-11-15", "2027-12-14"))
    == "2027-12-15"
  expect next(:monthly, "2027-11-15", "2028-01-15") == "2028-02-15"
}

test "a month that's too short gives its last day" {
  expect next(:monthly, "2027-01-31", "2027-01-31") == "2027-02-28"
}

test "an errand whose schedule runs off the calendar comes back on the last day" {
  expect next(
    each(Repeat.weekly, :every_two_weeks, :monthly),
    each("9999-12-28", "9999-12-31"),
    "2027-03-01",
  ) == "9999-12-31"
}

test "an errand never comes back already due" (repeat: Repeat, due: Date, done_on: Date) {
  if next_due(repeat, due, done_on) is some(day) {
    if due == last_day or done_on == last_day {
      expect day == last_day
    } else {
      expect day > due and day > done_on
    }
  }
}
