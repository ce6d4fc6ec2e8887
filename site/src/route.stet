// A run's stops in order, with the errands that can be done at each.
import calls
import icons { Icon }
import extra/sortable { Sortable }
import ../../share/stop_order
import ../../src/errands { Errand, ListedErrand }
import ../../src/places { Place }
import ../../src/plan { Plan, Stop }
import ../../src/runs
import ./coming_back { TickBox }
import ./errand_text { ErrandText, is_waiting, RunnerBadge }
import ./hours { OpeningNote }
import ./place_icon { PlaceIcon }

pub view Route(my_plan: Plan) {
  live covered = my_plan.stops.flat_map(stop => stop.errands)
  live unclaimed = my_plan.stops
    .filter(stop => stop.opening != :closed_for_today)
    .flat_map(stop => stop.errands)
    .filter(listed => is_waiting(listed))
    .map(listed => listed.errand)

  <div class="stack route">
    if my_plan.stops.is_empty() {
      <div class="empty wide-only">
        <Icon name={icons.route}/><p>"Tick a stop to see what you could get done there."</p>
      </div>
    } else {
      <div class="row">
        <h2 class="eyebrow">"{@covered.size.with_noun("errand", "errands")} on your way"</h2>
        if @unclaimed.size > 1 { <ClaimAll unclaimed={@unclaimed}/> }
      </div>
      <Stops stops={my_plan.stops}/>
    }
  </div>
}

view Stops(stops: [Stop]) {
  // A dropped stop stays where it was put while the move is being saved.
  live in_order = {
    var ids = stops.map(stop => stop.place.id)
    for call in Server.runs.move_stop.pending {
      ids = stop_order.moved(ids, call.args.place_id, call.args.before_id)
    }

    stops.sorted_by(stop => ids.find(stop.place.id) else panic("a move keeps every stop"))
  }

  <Sortable
    items={@in_order}
    id={stop => stop.place.id}
    name={stop => stop.place.details.name}
    label="Your stops"
    by_handle_only={true}
    class="stops-in-order"
    on.move={Server.runs.move_stop(value.id, value.before)}
  >
    view row(stop) { <StopCard stop={stop} all_stops={stops}/> }
  </Sortable>
}

view ClaimAll(unclaimed: List<Errand>) {
  // allow(unchecked-edit): the person's own ticks and claims keep changing this list as they watch.
  <button class="small end" on.click={await Server.runs.claim_errands(calls.Seen.of(unclaimed))}>
    if unclaimed.size == 2 { "Claim both" } else { "Claim all {unclaimed.size}" }
  </button>
}

view StopCard(stop: Stop, all_stops: [Stop]) {
  live details = stop.place.details
  live other_stops = all_stops.map(other => other.place).filter(place => place.id != stop.place.id)

  <div class="stop">
    <div class="titled">
      <PlaceIcon kind={@details.kind}/>
      <div>
        <h3>{@details.name}</h3>
        <OpeningNote opening={stop.opening}/>
        if not @details.note.is_blank() { <small>{@details.note}</small> }
      </div>
    </div>
    <ul class="list">
      for listed in stop.errands key listed.errand.id {
        <RouteErrand listed={listed} other_stops={@other_stops}/>
      }
      if stop.errands.is_empty() { <li class="muted">"This stop adds no errands."</li> }
    </ul>
  </div>
}

view RouteErrand(listed: ListedErrand, other_stops: [Place]) {
  live errand = listed.errand
  live just_this: List<Errand> = [@errand]
  live decision = calls.deciding_on(@just_this)

  <li tabindex="-1">
    if listed.runner?.is_me == true {
      <label class="tick">
        <TickBox listed={listed}/>
        <ErrandText listed={listed} shown_places={other_stops} prefix="or "/>
      </label>
    } else {
      <ErrandText listed={listed} shown_places={other_stops} prefix="or "/>
    }
    match listed.runner {
      none => <button
        class="small"
        aria-label="Claim {@errand.details.title}"
        on.click={await Server.runs.claim_errands(@decision.seen)}
      >
        "Claim"
      </button>
      some(runner) if not runner.is_me => <RunnerBadge runner={runner}/>
      some(runner) if not runner.has_done_it => <button
        class="ghost small"
        aria-label="Release {@errand.details.title}"
        on.click={await Server.runs.release(@errand.id)}
      >
        "Release"
      </button>
      else => {}
    }
  </li>
}
