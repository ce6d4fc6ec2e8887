// The first screen, which has every open errand, the most urgent first.
import icons { Icon }
import text_search
import ../../src/errands { ListedErrand }
import ../../src/places { Place }
import ./errand_forms { EditErrandDialog, NewErrandDialog, Prefill }
import ./errand_list { ByUrgency }
import ./errand_text { is_waiting }
import ./layout { Shell }
import ./mark_done { MarkDoneDialog }
import ../../src/outings
import ./who_is_out { WhoIsOut }

view ErrandsScreen(edit search: Text = "", edit place_id: Text = "") at "/" in Shell {
  live all_errands = await Server.errands.list()
  live all_places = await Server.places.list()
  live under_way = await Server.outings.list()
  live matching = @all_errands.filter(listed => is_match(listed, @search, @place_id))
  live waiting = @all_errands.count(listed => is_waiting(listed))
  live claimed = @all_errands.count(listed => listed.runner is not none)
  var adding: Prefill? = none

  // These dialogs are drawn here and not in their row, which someone else's change may move.
  var editing_id: Text? = none
  var marking: ListedErrand? = none

  <title>"Errands"</title>
  <header>
    <hgroup>
      <h1>"Errands"</h1>
      <p>"{@waiting} waiting, {@claimed} on a run"</p>
    </hgroup>
    if not @all_places.is_empty() {
      <button class="primary" on.click={@adding = Prefill {}}>
        <Icon name={icons.plus}/>"Add an errand"
      </button>
    }
  </header>
  if @adding is some(prefill) {
    <NewErrandDialog all_places={@all_places} prefill={prefill} on.close={@adding = none}/>
  }
  if @all_errands.first_where(listed => listed.errand.id == @editing_id) is some(listed) {
    <EditErrandDialog
      key={listed.errand.id}
      errand={listed.errand}
      all_places={@all_places}
      on.close={@editing_id = none}
    />
  }
  if @marking is some(listed) {
    <MarkDoneDialog listed={listed} on.close={@marking = none}/>
  }
  if @all_places.is_empty() {
    <div class="empty">
      <Icon name={icons.map_pin}/>
      <p>"Errands are done at places, so the organizer lists those first."</p>
      <a class="button primary" href="/places">"Go to the places"</a>
    </div>
  } else {
    <div class="board">
      <WhoIsOut
        under_way={@under_way}
        all_places={@all_places}
        on.add={@adding = Prefill { place_ids: [value] }}
      />
      <div class="stack">
        if @all_errands.is_empty() {
          <div class="empty">
            <Icon name={icons.armchair}/><p>"Nothing needs doing. Put your feet up."</p>
          </div>
        } else {
          <Filters search={edit @search} place_id={edit @place_id} all_places={@all_places}/>
          <ByUrgency
            matching={@matching}
            on.edit_errand={@editing_id = value}
            on.mark_done={@marking = value}
            all_places={@all_places}
          />
        }
      </div>
    </div>
  }
}

view Filters(edit search: Text, edit place_id: Text, all_places: [Place]) {
  // The address may name a place that has been removed.
  task forget_unlisted_place {
    run while not @place_id.is_empty() and not all_places.any(place => place.id == @place_id)

    @place_id = ""
  }

  <div class="filters">
    <input type="search" aria-label="Search" placeholder="Search" value={edit @search}/>
    <select aria-label="Place" value={edit @place_id}>
      <option value="">"Every place"</option>
      for place in all_places { <option value={place.id}>{place.details.name}</option> }
    </select>
  </div>
}

fn is_match(listed: ListedErrand, search: Str, place_id: Str) -> Bool {
  details = listed.errand.details
  (place_id.is_empty() or details.place_ids.has(place_id))
    and text_search.contains("{details.title} {details.note} {listed.author}", search)
}
