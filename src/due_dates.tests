// The page's due dates go by the device's date, which may change at any moment.
import test_tabs { BrowserTab, css, role }
import time { Date }
import server/scenarios { move_clock, wait }
import ./helpers {
  add_errand, add_place, day, device_in, founder, housemate, listed, moment, open_titles,
  wait_until,
}
import ./main { play }

with scenarios, test_tabs

// Unlike `wait`, this runs none of the page's timers, as if the device had slept.
fn jump_to(then: Moment) { move_clock(then - Clock.now()) }

fn date_after_pressing(tab: BrowserTab, label: Str) -> Text {
  tab.click(role(:button, label))
  tab.value("Due")
}

test "just after midnight, the list and a new errand's form go by the new day" {
  play(() => {
    ann = founder("Ann")
    bo = housemate(ann, "Bo")
    add_errand(ann, "Milk", [add_place(ann, "Shop")], due_in: 0)
    jump_to(moment("2027-03-01T23:59:50Z"))
    tab = bo.open_tab("/")
    expect tab.texts(css(".group-today .due")) == ["Due today"]
    wait_until(moment("2027-03-02T00:00:05Z"))
    expect tab.texts(css(".group-overdue .due")) == ["Due yesterday"]

    wait(5s)
    tab.click("Add an errand")
    expect tab.value("Due") == "2027-03-02"
    expect date_after_pressing(tab, "Tomorrow") == "2027-03-03"
    expect date_after_pressing(tab, "In a week") == "2027-03-09"
    expect date_after_pressing(tab, "Today") == "2027-03-02"
  })
}

test "an open form keeps its date at the device's midnight, but “Tomorrow” moves on" {
  play(() => {
    ann = founder("Ann")
    (_, _) = (housemate(ann, "Cy"), add_place(ann, "Shop"))
    jump_to(moment("2027-03-02T07:59:50Z"))
    tab = device_in("America/Los_Angeles", "Cy")
    tab.click("Add an errand")
    expect tab.value("Due") == "2027-03-01"
    wait_until(moment("2027-03-02T08:00:01Z"))
    expect tab.value("Due") == "2027-03-01"
    expect date_after_pressing(tab, "Tomorrow") == "2027-03-03"
  })
}

test "on a device that has just woken, “Tomorrow” counts from the morning's date" {
  play(() => {
    jump_to(moment("2027-01-08T15:50:00Z"))
    ann = founder("Ann")
    _ = add_place(ann, "Curb")
    tab = housemate(ann, "Bo").open_tab("/")
    jump_to(moment("2027-01-09T07:50:00Z"))
    tab.click("Add an errand")
    tab.click("Tomorrow")
    tab.type("What needs doing?", "Bins")
    tab.type("Where can it be done?", "Curb")
    tab.click(role(:option, "Curb"))
    tab.type("How often?", "every week")
    tab.click("Add")
    bins = listed(ann, "Bins").errand.details
    expect bins.due == Date { year: 2027, month: 1, day: 10 } and bins.repeat == :weekly
  })
}

// None of these has summer time.
table Zone   | zone_name: Str       | minutes_ahead: Int {
  utc        | "UTC"                | 0
  honolulu   | "Pacific/Honolulu"   | -600
  kathmandu  | "Asia/Kathmandu"     | 345
  kiritimati | "Pacific/Kiritimati" | 840
}

fn Zone.today(self) -> Date { time.date(Clock.now() + 1m * @minutes_ahead) }

table Button | label: Str  | days: Int {
  today      | "Today"     | 0
  tomorrow   | "Tomorrow"  | 1
  in_a_week  | "In a week" | 7
}

type Deed = open_form | press(Button) | read_list

// Before each deed the device sleeps for this long, or its clock is set back.
type Hours = Int where -24 <= it <= 48
type Steps = List<(Hours, Deed)> where it.size <= 8

test "however the device's clock moves, dates count from its date at that moment" (
  zone: Zone,
  steps: Steps,
) {
  set_time_limit(2m)
  play(() => {
    ann = founder("Ann")
    shop = add_place(ann, "Shop")
    for due_in in -2..6 { add_errand(ann, "{day(due_in)}", [shop], due_in) }
    tab = device_in(zone.zone_name, "Ann")
    tab.click("Add an errand")
    var in_form = zone.today()

    // Half past keeps each step well clear of midnight, where either date would be right.
    move_clock(30m)
    for (hours, deed) in steps {
      move_clock(1h * hours)
      today = zone.today()
      match deed {
        :open_form => {
          for target in ["Cancel", "Add an errand"] { tab.click(target) }
          in_form = today
        }
        :press(button) => {
          tab.click(role(:button, button.label))
          in_form = today.plus_days(button.days) else never
          expect tab.texts(css("dialog [aria-pressed=true]")) == [button.label]
        }
        :read_list => {
          wait(5s)
          titles = open_titles(ann)
          expect tab.texts(css(".group-overdue strong")) == titles.filter(due => due < "{today}")
          expect tab.texts(css(".group-today strong")) == titles.filter(due => due == "{today}")
        }
      }

      expect tab.value("Due") == "{in_form}"
    }
  })
}
