// A slip for each run that's under way, so that those at home can add to it.
import calls
import icons { Icon }
import widgets/dialog
import widgets/relative_time { RelativeTime }
import ../../src/outings { Outing }
import ../../src/places { Place }
import ./coming_back { outcome, Progress }

// `on.add` is given the place at which someone wants to add an errand.
pub view WhoIsOut(under_way: [Outing], all_places: [Place], on.add: Text) {
  <aside class="who-is-out" aria-label="Who is out">
    for outing in under_way key outing.tally.runner_id {
      <OutingSlip outing={outing} all_places={all_places} on.add={on.add(value)}/>
    }
    if not under_way.any(outing => outing.is_mine) {
      <div class="card stack wide-only">
        <h2>"Heading out?"</h2>
        <p class="muted">"See what you could clear on the way."</p>
        <a class="button" href="/run"><Icon name={icons.route}/>"Plan your run"</a>
      </div>
    }
  </aside>
}

view OutingSlip(outing: Outing, all_places: [Place], on.add: Text) {
  live decision = calls.deciding_on(outing.tally)

  action end_run() {
    skip if running

    question = "End {outing.runner}'s run?"
    if await dialog.confirm(
      question,
      detail: outcome(outing.tally),
      accept: "End it",
      is_destructive: true,
    ) {
      await Server.outings.finish(@decision.seen)
    }
  }

  <div class="slip stack outing">
    <div>
      <h2 class="eyebrow">
        if outing.is_mine { "While you are out" } else { "While {outing.runner} is out" }
      </h2>
      <small class="muted">
        "Started " <RelativeTime at={outing.tally.started} is_past={true}/>
      </small>
    </div>
    <div class="row stops">
      for id in outing.stop_ids {
        name = all_places.first_where(place => place.id == id)?.details.name else continue
        <button class="small" aria-label="Add an errand at {name}" on.click={on.add(id)}>
          {name}<Icon name={icons.plus}/>
        </button>
      }
    </div>
    <div class="row">
      <Progress tally={outing.tally}/>
      if outing.is_mine {
        <a href="/run">"Open your run"</a>
      } else if outing.may_end {
        <button class="link" aria-label="End the run for {outing.runner}" on.click={end_run()}>
          "End the run"
        </button>
      }
    </div>
  </div>
}
