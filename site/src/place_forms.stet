// The dialogs in which the organizer adds a place and edits one.
import editing { Draft }
import widgets/dialog
import ../../src/places { Place, PlaceDetails, PlaceKind }
import ./hours { HoursFields }
import ./layout { Field }
import ./place_icon { kind_label }

pub view NewPlaceDialog(on.close) {
  var draft = Draft<PlaceDetails>.blank()

  <dialog.AlertDialog aria-label="New place" on.close={on.close()}>
    <form
      edits={edit @draft}
      key={1}
      on.submit={
        _ = await Server.places.add(form)
        on.close()
      }
    >
      <h2>"New place"</h2>
      <PlaceFields place={edit @draft}/>
      <footer>
        <button type="button" on.click={on.close()}>"Cancel"</button>
        <button class="primary">"Add"</button>
      </footer>
    </form>
  </dialog.AlertDialog>
}

pub view EditPlaceDialog(place: Place, on.close) {
  var draft = Draft.of(place.details)

  <dialog.AlertDialog aria-label="Edit place" on.close={on.close()}>
    <form
      edits={edit @draft}
      key={place.id}
      on.submit={
        await Server.places.update(place.id, form)
        on.close()
      }
    >
      <h2>"Edit place"</h2>
      <PlaceFields place={edit @draft}/>
      <footer>
        <button type="button" on.click={on.close()}>"Cancel"</button>
        <button class="primary">"Save"</button>
      </footer>
    </form>
  </dialog.AlertDialog>
}

view PlaceFields(edit place: Draft<PlaceDetails>) {
  <Field label="Name" value={edit @place.name} required autofocus autocomplete="off"/>
  <label>
    "Kind"
    <select value={edit @place.kind}>
      for kind in PlaceKind.all { <option value={kind.name}>{kind_label(kind)}</option> }
    </select>
  </label>
  <Field
    label="Good to know"
    value={edit @place.note}
    placeholder="Where to park, or who to ask for"
    autocomplete="off"
  />
  <HoursFields hours={edit @place.hours}/>
}
