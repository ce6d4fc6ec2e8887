// A place's opening hours, as they're shown and as they're edited.
import editing { Draft }
import ../../share/opening_hours { ClockTime, Opening, Times, Week }

const day_names: [Str; 7] = [
  "Monday", "Tuesday", "Wednesday", "Thursday", "Friday", "Saturday", "Sunday",
]

fn day_name(day: Int) -> Str { day_names.get(day) else panic("a week has seven days") }

data Line { days: Text, hours: Text }

// Days in a row that have the same hours share a line.
fn lines_for(week: Week) -> List<Line> {
  var lines = List<Line>(), first = ""
  for day, times in week {
    name = day_name(day).first_bytes(3)
    hours: Text = if times is some(open) { "{open.opens}–{open.closes}" } else { "Closed" }
    if lines.last()?.hours == hours {
      _ = lines.pop()
      lines.push(Line { days: "{first}–{name}", hours })
    } else {
      first = name
      lines.push(Line { days: name, hours })
    }
  }

  lines
}

pub view WeekHours(week: Week) {
  <dl class="hours">
    for line in lines_for(week) key line.days {
      <dt>{line.days}</dt>
      <dd>{line.hours}</dd>
    }
  </dl>
}

pub view OpeningNote(opening: Opening) {
  match opening {
    :always_open => {}
    :opens(at) => <span class="opening">"Opens {at}"</span>
    :open_until(at) => <span class="opening">"Open until {at}"</span>
    :closed_for_today => <span class="opening closed">"Closed for today"</span>
  }
}

const nine_to_five = Times {
  opens: ClockTime { minute: 9 * 60 },
  closes: ClockTime { minute: 17 * 60 },
}

// The times are typed as text, since a time field can't hold 24:00.
pub view HoursFields(edit hours: Draft<Week?>) {
  live first_open = @hours.find_where(times => times.is_on())

  fn start_week() {
    if @hours.is_on() and @hours.is_empty() { @hours.set(List.filled(7, some(nine_to_five))) }
  }

  fn fill_week(model: Int) {
    for day in 0..@hours.size { @hours[day] = @hours[model] }
  }

  <label>
    <input type="checkbox" checked={edit @hours} on.change={start_week()}/>"It has opening hours"
  </label>
  if @hours.is_on() {
    <div class="week">
      for day, _ in @hours key day {
        <DayFields name={day_name(day)} times={edit @hours[day]}/>
      }
      if @first_open is some(model) {
        <button type="button" class="small" on.click={fill_week(model)}>
          "Use {day_name(model)}'s times all week"
        </button>
      }
    </div>
  }
}

view DayFields(name: Str, edit times: Draft<Times?>) {
  <div class="day" form-part={edit @times}>
    <label><input type="checkbox" checked={edit @times}/>{name}</label>
    if @times.is_on() {
      <input aria-label="Opens on {name}" placeholder="09:00" value={edit @times.opens}/>
      <input aria-label="Closes on {name}" placeholder="17:00" value={edit @times.closes}/>
    } else {
      <span class="muted">"Closed"</span>
    }
  </div>
}
