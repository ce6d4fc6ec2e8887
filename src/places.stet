// The household's list of places, which the organizer keeps.
import calls { Edit, Seen }
import zone { LocalTime }
import server/backend { Tx, User }
import server/private_rows { Private }
import ../share/opening_hours { Opening, opening_at, Week }
import ./access { Member }
import ./place_names { duplicate_key }
import ./plan_proofs
import ./state { Note, PlaceName, State }

pub type PlaceKind = state.PlaceKind

pub data PlaceDetails {
  name: PlaceName,
  kind: PlaceKind = :groceries,
  note: Note = "",
  hours: Week? = none,
}

pub data Place { key id: Text, details: PlaceDetails }

const max_places = 50

fn details_of(saved: state.Place) -> PlaceDetails {
  PlaceDetails { name: saved.name, kind: saved.kind, note: saved.note, hours: saved.hours }
}

pub fn by_name(db: State, me: Member) -> List<Place> {
  spec ids = plan_proofs.saved_place_ids(db, me.household_id)
  claim is_permutation(result.map(place => place.id), ids)

  access.places(db, me)
    .map(((id, saved)) => Place { id, details: details_of(saved) })
    .sorted_by(place => place_names.sort_key(place.details.name))
}

pub fn opening(place: Place, local: LocalTime) -> Opening {
  opening_at(place.details.hours, local.date, local.time)
}

// The ids of the places that are closed for today.
pub fn closed_ids(db: State, me: Member, local: LocalTime) -> List<Text> {
  claim result == plan_proofs.saved_closed_ids(db, me.household_id, local)

  all_places = access.places(db, me)
  var ids = List<Text>()
  spec rows = access.rows_of(db.places, me.household_id)
  for checked, (id, saved) in all_places {
    invariant ids
      == rows[..checked].filter(row => plan_proofs.is_closed(row.1, local)).map(row => row.0.1)

    if opening_at(saved.hours, local.date, local.time) == :closed_for_today { ids.push(id) }
  }

  ids
}

export query list(user: User, db: State) -> List<Place> { by_name(db, access.member(db, user)) }

export mutation add(user: User, edit db: State, edit tx: Tx, details: PlaceDetails) -> Text {
  me = access.organizer(db, user, "add a place")
  if db.places.count_under(me.household_id) >= max_places {
    fail calls.invalid("A household can have {max_places} places. Remove one first.")
  }

  id = tx.new_id()
  check_name_is_free(db, me, id, details.name)
  save(edit db, me, id, details)
  id
}

export mutation update(
  user: User,
  edit db: State,
  id: Text,
  change: Edit<PlaceDetails>,
) -> PlaceDetails {
  me = access.organizer(db, user, "edit a place")
  saved = access.place(db, me, id)
  details = change.over(details_of(saved))
  if place_names.is_rename(saved.name, details.name) {
    check_name_is_free(db, me, id, details.name)
  }

  save(edit db, me, id, details)
  details
}

export mutation remove(user: User, edit db: State, seen: Seen<Place>) {
  me = access.organizer(db, user, "remove a place")
  id = seen.value.id
  saved = access.place(db, me, id)
  seen.check_unchanged(Place { id, details: details_of(saved) })
  if access.errands(db, me).first_where(((_, errand)) => errand.place_ids.has(id))
      is some((_, errand)) {
    fail calls.invalid("“{errand.title}” still lists {saved.name}. Change that errand first.")
  }

  if access.runs(db, me).first_where(((_, run)) => run.stops.has(id)) is some((runner_id, _)) {
    fail calls.invalid(
      "{saved.name} is a stop on {db.name_of(runner_id)}'s run. Remove it once they're back."
    )
  }

  db.places.remove(me.key(id))
}

fn check_name_is_free(db: State, me: Member, id: Str, name: Str) {
  // It refuses a name that another place has, and no other.
  claim succeeds == every other_id: Text {
    if other_id != id and db.places.has(me.key(other_id)) {
      me.place_at(db, other_id) is some(other) and duplicate_key(other.name) != duplicate_key(name)
    }
  }

  namesake = access.places(db, me).first_where(((other_id, other)) => {
    other_id != id and duplicate_key(other.name) == duplicate_key(name)
  })

  if namesake is some((_, other)) {
    fail calls.invalid("{other.name} is already on the list.", field: "name")
  }
}

fn save(edit db: State, me: Member, id: Str, details: PlaceDetails) {
  PlaceDetails { name, kind, note, hours } = details
  db.places.put(me.key(id), Private(me.household_id, state.Place { name, kind, note, hours }))
}
