import test_tabs { css }
import server/scenarios { TestClient, kill, start }
import ./account { joined, signed_in }
import ./errands { ErrandDetails }
import ./helpers {
  add_place, add_repeat, change_details, date, device_in, due_and_ready, ending, founder, head_out,
  housemate, id_of, leaving, moment, set_zone, tick_off, wait_until,
}
import ./households
import ./main { play }

fn next(repeat: Repeat, due: Str, done_on: Str) -> Text? {
  next_due(repeat, date(due), date(due).day, date(done_on)).map(day => "{day}")
}

test "an errand keeps to its schedule, whether it's done early, on time or late" {
  expect next(:once, "2027-03-01", "2027-03-01") is none
  expect next(:weekly, "2027-03-01", each("2027-01-01", "2027-03-01", "2027-03-07")) == "2027-03-08"
  expect next(:weekly, "2027-03-01", "2027-03-08") == "2027-03-15"
  expect next(:every_two_weeks, "2027-03-01", "2027-03-20") == "2027-03-29"
  expect next(:monthly, "2027-11-15", each("2027-09-20", "2027-11-15", "2027-12-14"))
    == "2027-12-15"
  expect next(:monthly, "2027-11-15", "2028-01-15") == "2028-02-15"
}

test "a month that's too short gives its last day" {
  expect next(:monthly, "2027-01-31", "2027-01-31") == "2027-02-28"
}

test "an errand whose schedule runs off the calendar comes back on the last day" {
  expect next(
    each(Repeat.weekly, :every_two_weeks, :monthly),
    each("9999-12-28", "9999-12-31"),
    "2027-03-01",
  ) == "9999-12-31"
}

test "an errand never comes back already due" (
  repeat: Repeat,
  due: Date,
  chosen_day: Day,
  done_on: Date,
) {
  if next_due(repeat, due, chosen_day, done_on) is some(day) {
    if due == last_day or done_on == last_day {
      expect day == last_day
    } else {
      expect day > due and day > done_on
    }
  }
}

test "an errand comes back ready early, but not until the day after it's done" {
  (days_before, done_on, ready_on): (DaysBefore, Str, Str) = each(
    (2, "2027-03-01", "2027-03-06"),
    (2, "2027-03-05", "2027-03-06"),
    (2, "2027-03-06", "2027-03-07"),
    (2, "2027-03-07", "2027-03-08"),
    (0, "2027-03-01", "2027-03-08"),
    (30, "2027-03-01", "2027-03-02"),
    (30, "2026-12-01", "2027-02-06"),
  )

  expect next_ready(date("2027-03-08"), days_before, date(done_on)) == date(ready_on)
  expect next_ready(last_day, days_before, last_day) == last_day
}

// ## On the server

// These scenes have just this one errand, though some give it another title.
fn add_rent(member: TestClient, repeat: Repeat, due: Date) {
  add_repeat(member, "Rent", [add_place(member, "Bank")], repeat, due)
}

fn only_errand(member: TestClient) -> errands.Errand {
  [only] = member.send(Server.errands.list()) else never
  only.errand
}

// The errand is left ticked off, on a run that hasn't ended.
fn pick_up(runner: TestClient) {
  details = only_errand(runner).details
  head_out(runner, details.place_ids[0], [details.title])
  tick_off(runner, details.title)
}

fn do_on(day: Date) -> Date { do_at(day.start_of_day() + 12h) }

// Ann does the errand then, and this returns the date that it comes back for.
fn do_at(then: Moment) -> Date {
  wait_until(then, jumps: 3)
  ann = signed_in("Ann")
  pick_up(ann)
  ann.send(ending(ann, "Ann"))
  only_errand(ann).details.due
}

test "a monthly errand returns to its day after a short month" with scenarios {
  play(() => {
    dates = each(
      "2029-01-31 2029-02-28 2029-03-31 2029-04-30 2029-05-31",
      "2028-01-30 2028-02-29 2028-03-30",
    )
      .words()
      .list()
      .map(word => date(word))

    add_rent(founder("Ann"), :monthly, dates[0])
    restarts = each(false, true)
    for i in 1..dates.size {
      expect do_on(dates[i - 1]) == dates[i]
      if restarts {
        kill()
        start([])
      }
    }
  })
}

test "an errand in a short month keeps its day, unless it's given a new date" with scenarios {
  play(() => {
    add_rent(founder("Ann"), :monthly, date("2029-01-31"))
    expect do_on(date("2029-01-31")) == date("2029-02-28")
    (title, due, done_on, back_on) = each(
      ("The rent", "2029-02-28", "2029-02-28", "2029-03-31"),
      ("Rent", "2029-02-27", "2029-02-27", "2029-03-27"),
      ("Rent", "2029-02-28", "2029-03-30", "2029-03-31"),
      ("Rent", "2029-02-28", "2029-03-31", "2029-04-30"),
    )

    change_details(signed_in("Ann"), "Rent", details => {
      (details.title, details.due) = (title, date(due))
    })

    expect do_on(date(done_on)) == date(back_on)
  })
}

test "an errand that's added for the last day of February keeps to the 28th" with scenarios {
  play(() => {
    add_rent(founder("Ann"), :monthly, date("2029-02-28"))
    expect do_on(date("2029-02-28")) == date("2029-03-28")
  })
}

test "an errand that's done the day before its next date is ready only then" with scenarios {
  play(() => {
    ann = founder("Ann")
    bo = housemate(ann, "Bo")
    add_rent(ann, :weekly, date("2027-03-08"))
    pick_up(bo)
    wait_until(moment("2027-03-14T12:00:00Z"), jumps: 3)
    ann.send(Server.households.remove_person(id_of(bo)))
    expect due_and_ready(ann, "Rent") == "due 2027-03-15, ready 2027-03-15"
    _ = do_on(date("2027-03-15"))
    expect due_and_ready(signed_in("Ann"), "Rent") == "due 2027-03-22, ready 2027-03-20"
  })
}

test "a monthly errand keeps its day when only its ready date is edited" with scenarios {
  play(() => {
    ann = founder("Ann")
    add_rent(ann, :monthly, date("2029-01-31"))
    change_details(ann, "Rent", details => { details.days_before = 5 })
    _ = do_on(date("2029-01-31"))
    expect due_and_ready(signed_in("Ann"), "Rent") == "due 2029-02-28, ready 2029-02-23"
    change_details(signed_in("Ann"), "Rent", details => { details.ready_from = date("2029-02-10") })
    _ = do_on(date("2029-02-28"))
    expect due_and_ready(signed_in("Ann"), "Rent") == "due 2029-03-31, ready 2029-03-26"
  })
}

test "a repeat comes back 2 days before, or as many as are typed, up to 30"
    with scenarios, test_tabs {
  play(() => {
    ann = founder("Ann")
    add_rent(ann, :weekly, date("2027-03-08"))
    (tab, field) = (ann.open_tab("/"), "Comes back how many days before it's due?")
    tab.click("Options for Rent")
    tab.click("Edit")
    expect tab.value(field) == "2"
    tab.type(field, each("31", "-1"))
    tab.click("Save")
    expect tab.is_visible("Enter a number of days from 0 to 30.")

    is_once = each(false, true)
    if is_once { tab.type("How often?", "just once") } else { tab.type(field, "30") }
    expect tab.is_visible(field) != is_once
    tab.click("Save")
    expect tab.count(css("dialog")) == 0
    expect only_errand(ann).details.days_before == if is_once { 2 } else { 30 }
  })
}

// These days are at the end of January, in a leap year.
type LateDay = Int where 27 <= it <= 31
type Step = do_it | retitle | move_by(Nudge) | set_repeat(Repeat)
type Nudge = Int where -2 <= it <= 2

// The first day after `due` that's the chosen one, or the last of a month that doesn't have it.
fn next_with_day(chosen: Int, due: Date) -> Date {
  var day = due
  loop {
    day = day.plus_days(1) else never
    if day.day == chosen or (day.day < chosen and day.plus_days(1)?.day == 1) { return day }
  }
}

// Ann does the errand early each time, so only its own date matters.
test "a monthly errand comes back on the day that was last chosen, whatever else is done to it" (
  first: LateDay,
  turns: [Step; 6],
) with scenarios {
  set_time_limit(5m)
  play(() => {
    ann = founder("Ann")
    add_rent(ann, :monthly, Date.of(2028, 1, first) else never)
    var chosen: Int = first
    for step in [Step.do_it] + turns[..] + [Step.set_repeat(:monthly), :do_it] {
      ErrandDetails { title, due, repeat, .. } = only_errand(ann).details
      match step {
        :retitle => change_details(ann, title, details => { details.title = "Rent for {due}" })
        :move_by(days) => {
          moved = due.plus_days(days) else never
          change_details(ann, title, details => {
            details.due = moved
            details.ready_from = details.ready_from.map(ready => min(ready, moved))
          })

          if moved != due { chosen = moved.day }
        }
        :set_repeat(new) => {
          change_details(ann, title, details => { details.repeat = new })
          if repeat != :monthly { chosen = due.day }
        }
        :do_it => {
          if repeat == :once { continue }
          pick_up(ann)
          ann.send(ending(ann, "Ann"))
          if repeat == :monthly {
            expect only_errand(ann).details.due == next_with_day(chosen, due)
          }
        }
      }
    }
  })
}

// ## The household's own day

fn founder_in(zone: Str) -> TestClient {
  ann = joined("Ann")
  tab = device_in(zone, "Ann", "/household")
  tab.type("Household name", "Elm Street")
  tab.click("Start the household")
  expect tab.texts(css(".time-zone strong")) == [zone]
  tab.close()
  ann
}

test "Monday's errand, done on Sunday night in California, is back on Monday"
    with scenarios, test_tabs {
  play(() => {
    (due, ends, back_on) = each(
      ("2027-03-01", "2027-03-08T04:00:00Z", "2027-03-08"),
      ("2027-07-05", "2027-07-12T06:59:00Z", "2027-07-12"),
      ("2027-07-05", "2027-07-12T07:00:00Z", "2027-07-19"),
    )

    add_rent(founder_in("America/Los_Angeles"), :weekly, date(due))
    expect do_at(moment(ends)) == date(back_on)
  })
}

test "a new time zone moves no date, and counts for a run that's under way" with scenarios {
  play(() => {
    ann = founder("Ann")
    bo = housemate(ann, "Bo")
    add_rent(ann, :weekly, date("2027-03-01"))
    pick_up(bo)
    set_zone(ann, "Pacific/Auckland")
    expect only_errand(ann).details.due == date("2027-03-01")
    wait_until(moment("2027-03-07T20:00:00Z"), jumps: 3)
    bo.send(leaving(bo))
    expect only_errand(ann).details.due == date("2027-03-15")
  })
}

// How far ahead of UTC each one's clocks are on March 8, 2027.
table Home    | zone: Str             | minutes_ahead: Int {
  honolulu    | "Pacific/Honolulu"    | -600
  los_angeles | "America/Los_Angeles" | -480
  london      | "Europe/London"       | 0
  kolkata     | "Asia/Calcutta"       | 330
  auckland    | "Pacific/Auckland"    | 780
}

type Ending = by_runner | by_organizer | by_housemate | leaves | is_removed
type MinutesPastMidnight = Int where -900 <= it <= 900

test "however a run ends, its errand is next due after the day that it is at home" (
  home: Home,
  way: Ending,
  minutes: MinutesPastMidnight,
) with scenarios {
  set_time_limit(5m)
  play(() => {
    (repeat, due, turn_after) = each(
      (Repeat.weekly, "2027-03-01", "2027-03-15"),
      (Repeat.every_two_weeks, "2027-02-22", "2027-03-22"),
      (Repeat.monthly, "2027-02-08", "2027-04-08"),
    )

    ann = joined("Ann")
    ann.send(Server.households.start("Elm Street", home.zone))
    bo = housemate(ann, "Bo")
    add_rent(ann, repeat, date(due))
    pick_up(bo)
    wait_until(date("2027-03-08").start_of_day() + 1m * (minutes - home.minutes_ahead), jumps: 3)
    match way {
      :by_runner => bo.send(ending(bo, "Bo"))
      :by_organizer => ann.send(ending(ann, "Bo"))
      :by_housemate => housemate(ann, "Cy").send(ending(ann, "Bo"))
      :leaves => bo.send(leaving(bo))
      :is_removed => ann.send(Server.households.remove_person(id_of(bo)))
    }

    ErrandDetails { due: next, ready_from, .. } = only_errand(ann).details
    expect next == date(if minutes < 0 { "2027-03-08" } else { turn_after })
    expect ready_from == next.plus_days(if minutes < 0 { 0 } else { -2 })
  })
}
