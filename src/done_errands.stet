// Getting an errand done. There are two ways, and `record` serves both: `mark` does one straight
// from the list, and `outings.end_run` does those that were ticked off on a run.
import calls { Seen }
import time
import server/private_rows { Private }
import ./access { Member }
import ./done_proofs
import ./errands { Version }
import ./repeats
import ./state { DoneErrand, Errand, RowKey, State }

// Who did an errand, and when. They needn't have a run, or be the one who sent the request.
// `today` is the household's date then, which is looked up once however many errands are done.
pub data Occasion { doer_id: Text, at: Moment, today: time.Date }

pub fn Occasion.of(db: State, me: Member, doer_id: Str, at: Moment) -> Occasion {
  Occasion { doer_id, at, today: access.household(db, me).date_at(at) }
}

// The work of `errands.mark_done`, which stays where the page calls it. That claims which rows
// change. The claims here look inside the errand, so this part takes a Member to open it with.
pub fn mark(edit db: State, me: Member, seen: Seen<Version>, now: Moment) -> time.Date? {
  // Nothing else refuses it, such as who added the errand, its ready date or its places' hours.
  spec key = me.key(seen.value.id)
  claim succeeds
    == (me.errand_at(old db, key)?.revision == seen.value.revision
      and ((old db).claims.row(key)?.runner_id else me.id) == me.id
      and (old db).history.row((key.0, now, key.1)) is none)

  // The same question can't be confirmed again, and nobody is told a date that wasn't saved.
  claim if succeeds { me.errand_at(db, key)?.revision != seen.value.revision }
  claim if succeeds { result == me.errand_at(db, key)?.due }

  id = seen.value.id
  saved = access.errand_to_mark_done(db, me, id)
  seen.check_unchanged(
    Version { id, revision: saved.revision },
    message: "That errand has changed since you were asked, so it wasn't marked done.",
  )

  // If it's on their own run, that mustn't record it again when it ends.
  db.claims.remove(me.key(id))
  occasion = Occasion.of(db, me, me.id, now)
  record(edit db, me, me.key(id), saved, occasion)
}

// Adds the errand to the history, and takes it off the list. If it repeats, it comes back instead,
// and this returns the date that it's next due.
pub fn record(
  edit db: State,
  me: Member,
  key: RowKey,
  errand: Errand,
  occasion: Occasion,
) -> time.Date? {
  proved require key.0 == me.household_id and identical(me.errand_at(db, key), some(errand))
  claim if succeeds {
    done_proofs.has_moved_on(db, old db, me, key, occasion.today)
  }

  claim if succeeds {
    done_proofs.is_recorded(db, old db, me, key, occasion.doer_id, occasion.at)
  }

  Occasion { doer_id, at, today } = occasion
  (household_id, errand_id) = key
  history_key = (household_id, at, errand_id)

  // It can be done twice at the same moment, since time stands still while a clock that was set
  // back catches up.
  if db.history.has(history_key) {
    fail calls.invalid("“{errand.title}” was only just recorded as done. Try again in a minute.")
  }

  db.history.insert(history_key, Private(household_id, DoneErrand { errand, runner_id: doer_id }))
  next_due = repeats.next_due(errand.repeat, errand.due, errand.chosen_day, today)
  match next_due {
    some(due) => {
      ready_from = repeats.next_ready(due, errand.days_before, today)
      revision = errand.revision + 1
      spec next = Errand { ..errand, due, ready_from, revision }
      db.errands.put(key, Private(household_id, Errand { ..errand, due, ready_from, revision }))
      prove identical(me.errand_at(db, key), some(next))
    }
    none => db.errands.remove(key)
  }

  next_due
}
