// The household's places. Everyone sees them, and the organizer changes them.
import calls
import icons { Icon }
import widgets/dialog
import widgets/menus
import ../../src/errands
import ../../src/households
import ../../src/places { Place }
import ./hours { WeekHours }
import ./layout { Shell }
import ./place_forms { EditPlaceDialog, NewPlaceDialog }
import ./place_icon { kind_label, PlaceIcon }

view PlacesScreen() at "/places" in Shell {
  live household = await Server.households.mine()
  live all_places = await Server.places.list()
  live all_errands = await Server.errands.list()
  var is_adding = false

  <title>"Places"</title>
  <header>
    <hgroup>
      <h1>"Places"</h1>
      <p>"Where your errands get done. The organizer keeps this list."</p>
    </hgroup>
    if @household.may_manage {
      <button class="primary" on.click={@is_adding = true}>
        <Icon name={icons.plus}/>"Add a place"
      </button>
    }
  </header>
  if @is_adding { <NewPlaceDialog on.close={@is_adding = false}/> }
  if @all_places.is_empty() {
    <p class="empty">
      "There are no places yet. The supermarket and the pharmacy are a good start."
    </p>
  }
  <ul class="places">
    for place in @all_places {
      errand_count = @all_errands.count(listed => listed.errand.details.place_ids.has(place.id))
      <PlaceCard place={place} errand_count={errand_count} may_change={@household.may_manage}/>
    }
  </ul>
}

view PlaceCard(place: Place, errand_count: Int, may_change: Bool) {
  live details = place.details
  live decision = calls.deciding_on(place)
  var is_editing = false

  action remove() {
    skip if running

    if await dialog.confirm("Remove {@details.name}?", accept: "Remove", is_destructive: true) {
      await Server.places.remove(@decision.seen)
    }
  }

  <li class="card">
    <PlaceIcon kind={@details.kind}/>
    <div>
      <strong>{@details.name}</strong>
      <small>
        if @details.note.is_blank() { {kind_label(@details.kind)} } else { {@details.note} }
      </small>
      if @details.hours is some(week) { <WeekHours week={week}/> }
      if errand_count == 0 {
        <span class="muted errand-count">"No errands"</span>
      } else {
        <a class="errand-count" href="/?place_id={place.id}">
          {errand_count.with_noun("errand", "errands")}
        </a>
      }
    </div>
    if may_change {
      <menus.Menu aria-label="Options for {@details.name}" class="ghost icon">
        view label() { <Icon name={icons.ellipsis}/> }
        <menus.MenuItem on.click={@is_editing = true}>"Edit"</menus.MenuItem>
        <menus.MenuItem on.click={remove()}>"Remove"</menus.MenuItem>
      </menus.Menu>
    }
    if @is_editing {
      <EditPlaceDialog place={place} on.close={@is_editing = false}/>
    }
  </li>
}
