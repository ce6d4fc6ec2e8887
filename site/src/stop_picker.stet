// The boxes by which someone ticks their stops.
import icons { Icon }
import locale
import widgets/dialog
import ../../src/errands { ListedErrand }
import ../../src/plan { Choice, Plan }
import ../../src/runs
import ./coming_back { is_ticked }
import ./hours { OpeningNote }

// Someone who opens this on a phone in a shop wants their errands first, so there it starts folded.
pub view StopPicker(my_plan: Plan, starts_folded: Bool) {
  var is_folded = starts_folded

  <div class="stop-picker" class.folded={@is_folded}>
    <button class="unfold" on.click={@is_folded = false}>
      <Icon name={icons.map_pin}/>"Change your stops"
    </button>
    <fieldset class="choices">
      <legend class="eyebrow">"Where are you going?"</legend>
      for choice in my_plan.choices key choice.place.id {
        <StopChoice choice={choice} my_plan={my_plan}/>
      }
    </fieldset>
  </div>
}

view StopChoice(choice: Choice, my_plan: Plan) {
  live place = choice.place

  action drop() {
    skip if running

    // If one of them is ticked off, the server refuses and says why, so there's nothing to ask.
    stranded = claimed_only_at(@place.id, my_plan)
    if not stranded.is_empty() and not stranded.any(listed => is_ticked(listed)) {
      titles = locale.list(stranded.map(listed => "“{listed.errand.details.title}”"))
      detail = "{titles} will go back on the list."
      if not await dialog.confirm(
        "Skip {@place.details.name}?",
        detail: detail,
        accept: "Skip it",
      ) {
        return
      }
    }

    Server.runs.set_stop(@place.id, false)
  }

  <label class="choice">
    <input
      type="checkbox"
      aria-label={@place.details.name}
      checked={is_planned(choice)}
      on.change={if checked { Server.runs.set_stop(@place.id, true) } else { drop() }}
    />
    <span>{@place.details.name}<OpeningNote opening={choice.opening}/></span>
    if choice.waiting > 0 {
      <span class="badge waiting">
        "{choice.waiting}" <span class="sr-only">" unclaimed"</span>
      </span>
    }
  </label>
}

fn is_planned(choice: Choice) -> Bool {
  Server.runs.set_stop.pending_for(choice.place.id)?.is_planned else choice.is_planned
}

// The errands that dropping this stop would release, once the calls before it have been saved.
fn claimed_only_at(place_id: Str, my_plan: Plan) -> List<ListedErrand> {
  others = my_plan.choices
    .filter(choice => choice.place.id != place_id and is_planned(choice))
    .map(choice => choice.place.id)

  being_claimed = Server.runs.claim_errands.pending.flat_map(call => call.args.seen.value)
  my_plan.stops.flat_map(stop => stop.errands).filter(listed => {
    place_ids = listed.errand.details.place_ids
    (listed.runner?.is_me == true or being_claimed.has(listed.errand))
      and place_ids.has(place_id)
      and not others.any(id => place_ids.has(id))
  })
}
