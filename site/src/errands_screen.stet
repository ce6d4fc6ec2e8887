// The first screen, which has every open errand, the most urgent first.
import calls
import icons { Icon }
import text_search
import widgets/dialog
import widgets/menus
import ../../src/errands { ListedErrand }
import ../../src/places { Place }
import ./due_dates { Urgency }
import ./errand_forms { EditErrandDialog, NewErrandDialog, Prefill }
import ./errand_text { ErrandText, RunnerBadge }
import ./layout { Shell }
import ../../src/outings
import ./who_is_out { WhoIsOut }

view ErrandsScreen(edit search: Text = "", edit place_id: Text = "") at "/" in Shell {
  live all_errands = await Server.errands.list()
  live all_places = await Server.places.list()
  live under_way = await Server.outings.list()
  live matching = @all_errands.filter(listed => is_match(listed, @search, @place_id))
  live unclaimed = @all_errands.count(listed => listed.runner is none)
  var adding: Prefill? = none

  <title>"Errands"</title>
  <header>
    <hgroup>
      <h1>"Errands"</h1>
      <p>"{@unclaimed} waiting, {@all_errands.size - @unclaimed} on a run"</p>
    </hgroup>
    if not @all_places.is_empty() {
      <button class="primary" on.click={@adding = Prefill {}}>
        <Icon name={icons.plus}/>"Add an errand"
      </button>
    }
  </header>
  if @adding is some(prefill) {
    <NewErrandDialog all_places={@all_places} prefill={prefill} on.close={@adding = none}/>
  }
  if @all_places.is_empty() {
    <div class="empty">
      <Icon name={icons.map_pin}/>
      <p>"Errands are done at places, so the organizer lists those first."</p>
      <a class="button primary" href="/places">"Go to the places"</a>
    </div>
  } else {
    <div class="board">
      <WhoIsOut
        under_way={@under_way}
        all_places={@all_places}
        on.add={@adding = Prefill { place_ids: [value] }}
      />
      <div class="stack">
        if @all_errands.is_empty() {
          <div class="empty">
            <Icon name={icons.armchair}/><p>"Nothing needs doing. Put your feet up."</p>
          </div>
        } else {
          <Filters search={edit @search} place_id={edit @place_id} all_places={@all_places}/>
          <ByUrgency matching={@matching} all_places={@all_places}/>
        }
      </div>
    </div>
  }
}

view Filters(edit search: Text, edit place_id: Text, all_places: [Place]) {
  <div class="filters">
    <input type="search" aria-label="Search" placeholder="Search" value={edit @search}/>
    <select aria-label="Place" value={edit @place_id}>
      <option value="">"Every place"</option>
      for place in all_places { <option value={place.id}>{place.details.name}</option> }
    </select>
  </div>
}

fn is_match(listed: ListedErrand, search: Str, place_id: Str) -> Bool {
  details = listed.errand.details
  (place_id.is_empty() or details.place_ids.has(place_id))
    and text_search.contains("{details.title} {details.note} {listed.author}", search)
}

// An errand stays listed until its run ends, but once it's ticked off it's no longer urgent.
view ByUrgency(matching: [ListedErrand], all_places: [Place]) {
  live to_do = matching.filter(listed => listed.runner?.has_done_it != true)
  live ticked = matching.filter(listed => listed.runner?.has_done_it == true)

  if matching.is_empty() { <p class="empty">"No errand matches that."</p> }
  for urgency in Urgency.all {
    rows = @to_do.filter(listed => due_dates.urgency(listed.errand.details.due) == urgency)
    <Group
      class="group-{urgency.name}"
      heading={urgency.heading}
      rows={rows}
      all_places={all_places}
    />
  }
  <Group class="group-ticked" heading="Just ticked off" rows={@ticked} all_places={all_places}/>
}

view Group(heading: Str, rows: [ListedErrand], all_places: [Place], ...div) {
  if not rows.is_empty() {
    <div class="group" ...>
      <h2 class="eyebrow">{heading}</h2>
      <ul class="list panel">
        for listed in rows key listed.errand.id {
          <ErrandRow listed={listed} all_places={all_places}/>
        }
      </ul>
    </div>
  }
}

view ErrandRow(listed: ListedErrand, all_places: [Place]) {
  live title = listed.errand.details.title
  live decision = calls.deciding_on(listed.errand)
  var is_editing = false

  action delete() {
    skip if running

    if await dialog.confirm("Delete “{@title}”?", accept: "Delete", is_destructive: true) {
      await Server.errands.delete(@decision.seen)
    }
  }

  <li>
    <ErrandText listed={listed} shown_places={all_places}/>
    if listed.runner is some(runner) { <RunnerBadge runner={runner}/> }
    if listed.may_change {
      <menus.Menu aria-label="Options for {@title}" class="ghost icon">
        view label() { <Icon name={icons.ellipsis}/> }
        <menus.MenuItem on.click={@is_editing = true}>"Edit"</menus.MenuItem>
        <menus.MenuItem on.click={delete()}>"Delete"</menus.MenuItem>
      </menus.Menu>
    }
    if @is_editing {
      <EditErrandDialog
        errand={listed.errand}
        all_places={all_places}
        on.close={@is_editing = false}
      />
    }
  </li>
}
