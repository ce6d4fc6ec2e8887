// The household's open errands.
import calls { Edit, Seen }
import time
import server/backend { Now, Tx, User }
import server/private_rows { Private }
import ../share/defaults { default_days_before }
import ./access { Member }
import ./done_errands
import ./plan_proofs
import ./repeats { DaysBefore, Repeat }
import ./state { Note, PlaceIds, State, Title }
import ./suggestion { Need }

pub data ErrandDetails {
  title: Title,
  note: Note = "",
  due: time.Date,
  ready_from: time.Date? = none,
  repeat: Repeat = :once,
  days_before: DaysBefore = default_days_before,
  place_ids: PlaceIds,
}

// An errand as someone saw it. The page passes this back in place of an id, so that nobody acts on
// an errand that has changed since they read it.
pub data Errand { key id: Text, details: ErrandDetails }

// Names an errand only until it's next edited or done.
pub data Version { id: Text, revision: Int }

pub data Runner { name: Text, is_me: Bool, has_done_it: Bool }

// An errand, with the rest of what's shown for it.
pub data ListedErrand {
  errand: Errand,
  revision: Int,
  author: Text,
  runner: Runner?,
  is_ready: Bool,
  may_change: Bool,
  may_mark_done: Bool,
}

const max_errands = 500

pub fn shown(id: Str, saved: state.Errand) -> Errand {
  state.Errand { title, note, due, ready_from, repeat, days_before, place_ids, .. } = saved
  Errand {
    id,
    details: ErrandDetails { title, note, due, ready_from, repeat, days_before, place_ids },
  }
}

// The soonest due come first, and those that share a day are in the order that they were added.
pub fn by_due_date(db: State, me: Member, today: time.Date) -> List<ListedErrand> {
  // It has each of the household's errands once, with its date, its places, and whether it's ready
  // or claimed.
  spec needs = plan_proofs.saved_needs(db, me.household_id, today)
  claim is_permutation(result.map(as_need), needs)

  unsorted = oldest_first(db, me, today)
  spec before = unsorted
  prove identical(unsorted.map(as_need), needs)
  sorted = unsorted.sorted_by(listed => listed.errand.details.due)
  proof permutation_map(sorted, before, as_need)
  sorted
}

pub fn oldest_first(db: State, me: Member, today: time.Date) -> List<ListedErrand> {
  access.errands(db, me).map(((id, saved)) => ListedErrand {
    errand: shown(id, saved),
    revision: saved.revision,
    author: db.name_of(saved.author_id),
    runner: runner_of(db, me, id),
    is_ready: (saved.ready_from else today) <= today,
    may_change: access.refusal_to_change(db, me, id, saved) is none,
    may_mark_done: access.refusal_to_mark_done(db, me, id) is none,
  })
}

pub fn as_need(listed: ListedErrand) -> Need {
  Errand { id, details } = listed.errand
  Need {
    id,
    due: details.due,
    place_ids: details.place_ids,
    is_ready: listed.is_ready,
    is_claimed: listed.runner is not none,
  }
}

fn runner_of(db: State, me: Member, errand_id: Str) -> Runner? {
  held = try access.claim_on(db, me, errand_id)
  Runner {
    name: db.name_of(held.runner_id),
    is_me: held.runner_id == me.id,
    has_done_it: held.is_done,
  }
}

// Since this takes `now`, a page that follows it sees an errand become ready.
export query list(user: User, db: State, now: Now) -> List<ListedErrand> {
  me = access.member(db, user)
  by_due_date(db, me, access.household(db, me).date_at(now))
}

export mutation add(user: User, edit db: State, edit tx: Tx, details: ErrandDetails) {
  me = access.member(db, user)
  if db.errands.count_under(me.household_id) >= max_errands {
    fail calls.invalid("The list is full, at {max_errands} errands. Do or delete some first.")
  }

  row = checked_row(db, me, details, details.due.day, me.id, revision: 0)
  db.errands.insert(me.key(tx.new_id()), row)
}

export mutation update(
  user: User,
  edit db: State,
  id: Text,
  change: Edit<ErrandDetails>,
) -> ErrandDetails {
  me = access.member(db, user)
  saved = access.errand_to_change(db, me, id)
  details = change.over(shown(id, saved).details)
  has_same_schedule = details.due == saved.due and details.repeat == saved.repeat
  chosen_day = if has_same_schedule { saved.chosen_day } else { details.due.day }
  row = checked_row(db, me, details, chosen_day, saved.author_id, revision: saved.revision + 1)
  db.errands.put(me.key(id), row)
  details
}

export mutation delete(user: User, edit db: State, seen: Seen<Errand>) {
  me = access.member(db, user)
  id = seen.value.id
  seen.check_unchanged(shown(id, access.errand_to_change(db, me, id)))
  db.errands.remove(me.key(id))
}

// Records an errand as done, with no need for a run. Returns its next due date, if it repeats.
export mutation mark_done(
  user: User,
  edit db: State,
  edit tx: Tx,
  seen: Seen<Version>,
) -> time.Date? {
  // It makes one record, of the errand that was named, and touches no other errand and no run.
  claim if succeeds {
    access.key_for(old db, user.id, seen.value.id) is some(key)
      and (old db).history.row((key.0, tx.now, key.1)) is none
      and db.history.row((key.0, tx.now, key.1)) is not none
      and db.history.differs_only_at((old db).history, (key.0, tx.now, key.1))
      and db.errands.differs_only_at((old db).errands, key)
      and db.claims.differs_only_at((old db).claims, key)
      and identical(db.runs, (old db).runs)
  }

  done_errands.mark(edit db, access.member(db, user), seen, tx.now)
}

fn checked_row(
  db: State,
  me: Member,
  details: ErrandDetails,
  chosen_day: time.Day,
  author_id: Str,
  revision: Int,
) -> Private<state.Errand> {
  ErrandDetails { title, note, due, ready_from, repeat, days_before, place_ids } = details
  if ready_from is some(ready) and ready > due {
    fail calls.invalid("The ready date can't be after the due date.", field: "ready_from")
  }

  if not place_ids.all(place_id => db.places.has(me.key(place_id))) {
    fail calls.invalid("One of those places has been removed. Choose the places again.")
  }

  if Set.of(place_ids).size < place_ids.size { fail calls.invalid("Choose each place only once.") }

  Private(me.household_id, state.Errand {
    title,
    note,
    due,
    ready_from,
    repeat,
    days_before,
    chosen_day,
    place_ids,
    author_id,
    revision,
  })
}
