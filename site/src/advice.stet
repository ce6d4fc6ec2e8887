// The suggested stop, or why there's none, and the places that have been turned down.
import icons { Icon }
import locale
import ../../src/not_today
import ../../src/plan { Choice, Obstacles, Plan, Stop }
import ../../src/runs
import ./due_dates { DueDate }
import ./hours { OpeningNote }
import ./place_icon { PlaceIcon }

pub view Advice(my_plan: Plan) {
  <div id="advice" class="advice">
    if my_plan.extra_stop is some(stop) {
      <ExtraStop key={stop.place.id} stop={stop} is_first={my_plan.stops.is_empty()}/>
    } else {
      <NoSuggestion obstacles={my_plan.obstacles}/>
    }
    <TurnedDown choices={my_plan.choices}/>
  </div>
}

fn would_clear(stop: Stop, is_first: Bool) -> Text {
  more = if is_first { "" } else { "more " }
  "would clear {stop.errands.size.with_noun("{more}errand", "{more}errands")}"
}

// On a phone the suggestion is below the route, which pushes it out of sight.
pub view ExtraStopLink(stop: Stop) {
  <a class="slip extra-stop-link" href="#advice">
    <span>
      <strong>{stop.place.details.name}</strong>
      " {would_clear(stop, is_first: false)}"
    </span>
    <Icon name={icons.arrow_down}/>
  </a>
}

view ExtraStop(stop: Stop, is_first: Bool) {
  live details = stop.place.details

  <aside class="slip stack extra-stop" aria-label="Suggested stop">
    <h2 class="eyebrow">
      if is_first { "Best place to start" } else { "While you are out: one more stop" }
    </h2>
    <div class="titled">
      <PlaceIcon kind={@details.kind}/>
      <div>
        <h3>{@details.name}</h3>
        <OpeningNote opening={stop.opening}/>
        <small>{would_clear(stop, is_first)}</small>
      </div>
    </div>
    <ul class="ruled">
      for listed in stop.errands key listed.errand.id {
        <li>
          <span class="title">{listed.errand.details.title}</span>
          <DueDate due={listed.errand.details.due}/>
        </li>
      }
    </ul>
    <div class="row">
      <button
        aria-label="Add this stop: {@details.name}"
        on.click={await Server.runs.set_stop(stop.place.id, true)}
      >
        <Icon name={icons.plus}/>"Add this stop"
      </button>
      <button
        aria-label="Not today: {@details.name}"
        on.click={await Server.not_today.turn_down(stop.place.id)}
      >
        "Not today"
      </button>
    </div>
  </aside>
}

table reason_for_none(closed: Bool, turned_down: Bool) -> Str? {
  true  | true  => "every place that would help is closed for today or turned down"
  true  | false => "every place that would help is closed for today"
  false | true  => "you've turned down every place that would help"
  false | false => none
}

view NoSuggestion(obstacles: Obstacles) {
  if reason_for_none(obstacles.closed, obstacles.turned_down) is some(reason) {
    <p class="alert">"Nothing is suggested, since {reason}."</p>
  } else {
    <p class="alert success">"No other stop would clear any more errands."</p>
  }
}

view TurnedDown(choices: [Choice]) {
  live names = choices.filter(it => it.is_turned_down).map(it => "{it.place.details.name}")

  if not @names.is_empty() {
    <div class="row turned-down">
      <span class="muted">"Not today: {locale.list(@names)}"</span>
      <button class="link" on.click={await Server.not_today.start_over()}>"Start over"</button>
    </div>
  }
}
