// Errands in groups by urgency. `on.open` is given the id of one that someone wants to edit, and
// `on.done` one that they want to mark done.
import calls
import icons { Icon }
import widgets/dialog
import widgets/menus
import ../../src/errands { ListedErrand }
import ../../src/places { Place }
import ./due_dates { Urgency }
import ./errand_text { ErrandText, RunnerBadge }

// An errand stays listed until its run ends, but once it's ticked off it's no longer urgent.
pub view ByUrgency(
  matching: [ListedErrand],
  all_places: [Place],
  on.open: Text,
  on.done: ListedErrand,
) {
  live to_do =
    matching.filter(listed => listed.runner?.has_done_it != true and not is_early(listed))
  live ticked = matching.filter(listed => listed.runner?.has_done_it == true)

  if matching.is_empty() { <p class="empty">"No errand matches that."</p> }
  for urgency in Urgency.all {
    rows = @to_do.filter(listed => due_dates.urgency(listed.errand.details.due) == urgency)
    <Group
      class="group-{urgency.name}"
      heading={urgency.heading}
      rows={rows}
      on.open={on.open(value)}
      on.done={on.done(value)}
      all_places={all_places}
    />
  }
  <Group
    class="group-ticked"
    heading="Just ticked off"
    rows={@ticked}
    on.open={on.open(value)}
    on.done={on.done(value)}
    all_places={all_places}
  />
  <Group
    class="group-not-ready"
    heading="Not ready yet"
    rows={matching.filter(listed => is_early(listed))}
    on.open={on.open(value)}
    on.done={on.done(value)}
    all_places={all_places}
  />
}

// One that someone has claimed is being done, ready or not.
fn is_early(listed: ListedErrand) -> Bool { not listed.is_ready and listed.runner is none }

view Group(
  heading: Str,
  rows: [ListedErrand],
  all_places: [Place],
  on.open: Text,
  on.done: ListedErrand,
  ...div,
) {
  if not rows.is_empty() {
    <div class="group" ...>
      <h2 class="eyebrow">{heading}</h2>
      <ul class="list panel">
        for listed in rows key listed.errand.id {
          <ErrandRow
            listed={listed}
            all_places={all_places}
            on.open={on.open(listed.errand.id)}
            on.done={on.done(listed)}
          />
        }
      </ul>
    </div>
  }
}

view ErrandRow(listed: ListedErrand, all_places: [Place], on.open, on.done) {
  live title = listed.errand.details.title
  live decision = calls.deciding_on(listed.errand)

  action delete() {
    skip if running

    if await dialog.confirm("Delete “{@title}”?", accept: "Delete", is_destructive: true) {
      await Server.errands.delete(@decision.seen)
    }
  }

  <li>
    <ErrandText listed={listed} shown_places={all_places}/>
    if listed.runner is some(runner) { <RunnerBadge runner={runner}/> }
    if listed.may_change {
      <menus.Menu aria-label="Options for {@title}" class="ghost icon">
        view label() { <Icon name={icons.ellipsis}/> }
        <menus.MenuItem on.click={on.open()}>"Edit"</menus.MenuItem>
        <menus.MenuItem on.click={delete()}>"Delete"</menus.MenuItem>
      </menus.Menu>
    }
    if listed.may_mark_done {
      <button class="mark-done" aria-label="Done: {@title}" on.click={on.done()}>
        <Icon name={icons.check}/>"Done"
      </button>
    }
  </li>
}
