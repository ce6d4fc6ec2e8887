// A place's opening hours, as they're shown and as they're edited.
import editing { Draft }
import ../../share/opening_hours { ClockTime, Opening, Times, Week }

const day_names: [Str; 7] = [
  "Monday", "Tuesday", "Wednesday", "Thursday", "Friday", "Saturday", "Sunday",
]

fn day_name(day: Int) -> Str { day_names.get(day) else panic("a week has seven days") }

data Line { days: Text, hours: Text }

// Days in a row that have the same hours share a line.
fn lines_for(week: Week) -> List<Line> {
  var lines = List<Line>(), first = ""
  for day, times in week.days() {
    name = day_name(day).first_bytes(3)
    hours: Text = if times is some(open) { "{open.opens}–{open.closes}" } else { "Closed" }
    if lines.last()?.hours == hours {
      _ = lines.pop()
      lines.push(Line { days: "{first}–{name}", hours })
    } else {
      first = name
      lines.push(Line { days: name, hours })
    }
  }

  lines
}

pub view WeekHours(week: Week) {
  <dl class="hours">
    for line in lines_for(week) key line.days {
      <dt>{line.days}</dt>
      <dd>{line.hours}</dd>
    }
  </dl>
}

pub view OpeningNote(opening: Opening) {
  match opening {
    :always_open => {}
    :opens(at) => <span class="opening">"Opens {at}"</span>
    :open_until(at) => <span class="opening">"Open until {at}"</span>
    :closed_for_today => <span class="opening closed">"Closed for today"</span>
  }
}

const nine_to_five = Times {
  opens: ClockTime { minute: 9 * 60 },
  closes: ClockTime { minute: 17 * 60 },
}

// The times are typed as text, since a time field can't hold 24:00.
pub view HoursFields(edit hours: Draft<Week?>) {
  live days = [
    @hours.monday,
    @hours.tuesday,
    @hours.wednesday,
    @hours.thursday,
    @hours.friday,
    @hours.saturday,
    @hours.sunday,
  ]
  live first_open = @days.find_where(times => times.is_on())

  fn start_week() {
    if @hours.is_on() and @first_open is none { @hours.set(Week.every_day(nine_to_five)) }
  }

  // This copies what's typed, even if it doesn't fit yet.
  fn fill_week() {
    typed = copy @days.first_where(times => times.is_on()) else return
    @hours.monday = typed
    @hours.tuesday = typed
    @hours.wednesday = typed
    @hours.thursday = typed
    @hours.friday = typed
    @hours.saturday = typed
    @hours.sunday = typed
  }

  <label>
    <input type="checkbox" checked={edit @hours} on.change={start_week()}/>"It has opening hours"
  </label>
  if @hours.is_on() {
    <div class="week">
      <DayFields name="Monday" times={edit @hours.monday}/>
      <DayFields name="Tuesday" times={edit @hours.tuesday}/>
      <DayFields name="Wednesday" times={edit @hours.wednesday}/>
      <DayFields name="Thursday" times={edit @hours.thursday}/>
      <DayFields name="Friday" times={edit @hours.friday}/>
      <DayFields name="Saturday" times={edit @hours.saturday}/>
      <DayFields name="Sunday" times={edit @hours.sunday}/>
      if @first_open is some(day) {
        <button type="button" class="small" on.click={fill_week()}>
          "Use {day_name(day)}'s times all week"
        </button>
      }
    </div>
  }
}

view DayFields(name: Str, edit times: Draft<Times?>) {
  <div class="day" form-part={edit @times}>
    <label><input type="checkbox" checked={edit @times}/>{name}</label>
    if @times.is_on() {
      <input aria-label="Opens on {name}" placeholder="09:00" value={edit @times.opens}/>
      <input aria-label="Closes on {name}" placeholder="17:00" value={edit @times.closes}/>
    } else {
      <span class="muted">"Closed"</span>
    }
  </div>
}
