// Errands in groups by urgency.
import calls
import icons { Icon }
import widgets/dialog
import widgets/menus
import ../../src/errands { ListedErrand }
import ../../src/places { Place }
import ./due_dates { Urgency }
import ./errand_text { ErrandText, RunnerBadge }

data Group { key name: Literal, heading: Text, rows: List<ListedErrand> }

// An errand stays listed until its run ends, but once it's ticked off it's no longer urgent.
fn groups_of(matching: [ListedErrand]) -> List<Group> {
  to_do = matching.filter(listed => not is_ticked_off(listed) and not is_early(listed))
  var groups = Urgency.all.map(urgency => Group {
    name: urgency.name,
    heading: urgency.heading,
    rows: to_do.filter(listed => due_dates.urgency(listed.errand.details.due) == urgency),
  })

  groups.push(Group {
    name: "ticked",
    heading: "Just ticked off",
    rows: matching.filter(is_ticked_off),
  })

  groups.push(Group {
    name: "not-ready",
    heading: "Not ready yet",
    rows: matching.filter(is_early),
  })

  groups
}

fn is_ticked_off(listed: ListedErrand) -> Bool { listed.runner?.has_done_it == true }

// One that someone has claimed is being done, ready or not.
fn is_early(listed: ListedErrand) -> Bool { not listed.is_ready and listed.runner is none }

// `on.edit_errand` is given an errand's id.
pub view ByUrgency(
  matching: [ListedErrand],
  all_places: [Place],
  on.edit_errand: Text,
  on.mark_done: ListedErrand,
) {
  live groups = groups_of(matching)

  if matching.is_empty() { <p class="empty">"No errand matches that."</p> }
  for group in @groups if not group.rows.is_empty() {
    <div class="group group-{group.name}">
      <h2 class="eyebrow">{group.heading}</h2>
      <ul class="list panel">
        for listed in group.rows key listed.errand.id {
          <ErrandRow
            listed={listed}
            all_places={all_places}
            on.edit_errand={on.edit_errand(listed.errand.id)}
            on.mark_done={on.mark_done(listed)}
          />
        }
      </ul>
    </div>
  }
}

view ErrandRow(listed: ListedErrand, all_places: [Place], on.edit_errand, on.mark_done) {
  live title = listed.errand.details.title
  live decision = calls.deciding_on(listed.errand)

  action delete() {
    skip if running

    if await dialog.confirm("Delete “{@title}”?", accept: "Delete", is_destructive: true) {
      await Server.errands.delete(@decision.seen)
    }
  }

  <li>
    <ErrandText listed={listed} shown_places={all_places}/>
    if listed.runner is some(runner) { <RunnerBadge runner={runner}/> }
    if listed.may_change {
      <menus.Menu aria-label="Options for {@title}" class="ghost icon">
        view label() { <Icon name={icons.ellipsis}/> }
        <menus.MenuItem on.click={on.edit_errand()}>"Edit"</menus.MenuItem>
        <menus.MenuItem on.click={delete()}>"Delete"</menus.MenuItem>
      </menus.Menu>
    }
    if listed.may_mark_done {
      <button class="mark-done" aria-label="Done: {@title}" on.click={on.mark_done()}>
        <Icon name={icons.check}/>"Done"
      </button>
    }
  </li>
}
