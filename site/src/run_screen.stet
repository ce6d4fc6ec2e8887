// Where someone who is heading out ticks their stops, and is offered one more.
import icons { Icon }
import locale
import widgets/dialog
import ../../src/errands { ListedErrand }
import ../../src/not_today
import ../../src/outings
import ../../src/plan { Choice, Obstacles, Plan, Stop }
import ../../src/runs
import ./coming_back { ComingBack, is_ticked }
import ./due_dates { DueDate }
import ./hours { OpeningNote }
import ./layout { Shell }
import ./place_icon { PlaceIcon }
import ./route { Route }

view RunScreen() at "/run" in Shell {
  live my_plan = await Server.plan.mine()
  live under_way = await Server.outings.list()
  live claimed = claimed_by_me(@my_plan)

  <title>"Your run"</title>
  <header>
    <hgroup>
      <h1>"Your run"</h1>
      <p>"Tick the places you're already going, and claim what you'll do there."</p>
    </hgroup>
  </header>
  if @my_plan.choices.is_empty() {
    <div class="empty">
      <p>"There's nowhere to go until the organizer lists some places."</p>
      <a class="button" href="/places">"Go to the places"</a>
    </div>
  } else {
    <div class="run">
      <StopPicker my_plan={@my_plan} starts_folded={not @claimed.is_empty()}/>
      if not @my_plan.stops.is_empty() and @my_plan.extra_stop is some(stop) {
        <ExtraStopLink stop={stop}/>
      }
      <Route my_plan={@my_plan}/>
      <div id="advice" class="advice">
        if @my_plan.extra_stop is some(stop) {
          <ExtraStop key={stop.place.id} stop={stop} is_first={@my_plan.stops.is_empty()}/>
        } else {
          <NoSuggestion obstacles={@my_plan.obstacles}/>
        }
        <TurnedDown choices={@my_plan.choices}/>
      </div>
      if @under_way.first_where(outing => outing.is_mine) is some(mine) {
        <ComingBack tally={mine.tally} claimed={@claimed}/>
      }
    </div>
  }
}

fn claimed_by_me(my_plan: Plan) -> List<ListedErrand> {
  my_plan.stops.flat_map(stop => stop.errands).filter(listed => listed.runner?.is_me == true)
}

// Someone who opens this on a phone in a shop wants their errands first, so there it starts folded.
view StopPicker(my_plan: Plan, starts_folded: Bool) {
  var is_folded = starts_folded

  <div class="stop-picker" class.folded={@is_folded}>
    <button class="unfold" on.click={@is_folded = false}>
      <Icon name={icons.map_pin}/>"Change your stops"
    </button>
    <fieldset class="choices">
      <legend class="eyebrow">"Where are you going?"</legend>
      for choice in my_plan.choices key choice.place.id {
        <StopChoice choice={choice} my_plan={my_plan}/>
      }
    </fieldset>
  </div>
}

view StopChoice(choice: Choice, my_plan: Plan) {
  live place = choice.place

  action drop() {
    skip if running

    // If one of them is ticked off, the server refuses and says why, so there's nothing to ask.
    stranded = claimed_only_at(@place.id, my_plan)
    if not stranded.is_empty() and not stranded.any(listed => is_ticked(listed)) {
      titles = locale.list(stranded.map(listed => "“{listed.errand.details.title}”"))
      detail = "{titles} will go back on the list."
      if not await dialog.confirm(
        "Skip {@place.details.name}?",
        detail: detail,
        accept: "Skip it",
      ) {
        return
      }
    }

    Server.runs.set_stop(@place.id, false)
  }

  <label class="choice">
    <input
      type="checkbox"
      aria-label={@place.details.name}
      checked={is_planned(choice)}
      on.change={if checked { Server.runs.set_stop(@place.id, true) } else { drop() }}
    />
    <span>{@place.details.name}<OpeningNote opening={choice.opening}/></span>
    if choice.waiting > 0 {
      <span class="badge waiting">
        "{choice.waiting}" <span class="sr-only">" unclaimed"</span>
      </span>
    }
  </label>
}

fn is_planned(choice: Choice) -> Bool {
  Server.runs.set_stop.pending_for(choice.place.id)?.is_planned else choice.is_planned
}

// The errands that dropping this stop would release, once the calls before it have been saved.
fn claimed_only_at(place_id: Str, my_plan: Plan) -> List<ListedErrand> {
  others = my_plan.choices
    .filter(choice => choice.place.id != place_id and is_planned(choice))
    .map(choice => choice.place.id)

  being_claimed = Server.runs.claim_errands.pending.flat_map(call => call.args.seen.value)
  my_plan.stops.flat_map(stop => stop.errands).filter(listed => {
    place_ids = listed.errand.details.place_ids
    (listed.runner?.is_me == true or being_claimed.has(listed.errand))
      and place_ids.has(place_id)
      and not others.any(id => place_ids.has(id))
  })
}

// On a phone the suggestion is below the route, which pushes it out of sight.
view ExtraStopLink(stop: Stop) {
  <a class="slip extra-stop-link" href="#advice">
    <span>
      <strong>{stop.place.details.name}</strong>
      " would clear {stop.errands.size.with_noun("more errand", "more errands")}"
    </span>
    <Icon name={icons.arrow_down}/>
  </a>
}

view ExtraStop(stop: Stop, is_first: Bool) {
  live details = stop.place.details
  live count = stop.errands.size

  <aside class="slip stack extra-stop" aria-label="Suggested stop">
    <h2 class="eyebrow">
      if is_first { "Best place to start" } else { "While you are out: one more stop" }
    </h2>
    <div class="titled">
      <PlaceIcon kind={@details.kind}/>
      <div>
        <h3>{@details.name}</h3>
        <OpeningNote opening={stop.opening}/>
        <small>
          if is_first {
            "would clear {@count.with_noun("errand", "errands")}"
          } else {
            "would clear {@count.with_noun("more errand", "more errands")}"
          }
        </small>
      </div>
    </div>
    <ul class="ruled">
      for listed in stop.errands key listed.errand.id {
        <li>
          <span class="title">{listed.errand.details.title}</span>
          <DueDate due={listed.errand.details.due}/>
        </li>
      }
    </ul>
    <div class="row">
      <button
        aria-label="Add this stop: {@details.name}"
        on.click={await Server.runs.set_stop(stop.place.id, true)}
      >
        <Icon name={icons.plus}/>"Add this stop"
      </button>
      <button
        aria-label="Not today: {@details.name}"
        on.click={await Server.not_today.turn_down(stop.place.id)}
      >
        "Not today"
      </button>
    </div>
  </aside>
}

table reason_for_none(closed: Bool, turned_down: Bool) -> Str? {
  true  | true  => "every place that would help is closed for today or turned down"
  true  | false => "every place that would help is closed for today"
  false | true  => "you've turned down every place that would help"
  false | false => none
}

view NoSuggestion(obstacles: Obstacles) {
  if reason_for_none(obstacles.closed, obstacles.turned_down) is some(reason) {
    <p class="alert">"Nothing is suggested, since {reason}."</p>
  } else {
    <p class="alert success">"No other stop would clear any more errands."</p>
  }
}

view TurnedDown(choices: [Choice]) {
  live names = choices.filter(it => it.is_turned_down).map(it => "{it.place.details.name}")

  if not @names.is_empty() {
    <div class="row turned-down">
      <span class="muted">"Not today: {locale.list(@names)}"</span>
      <button class="link" on.click={await Server.not_today.start_over()}>"Start over"</button>
    </div>
  }
}
