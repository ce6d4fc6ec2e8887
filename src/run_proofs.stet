// What stays true while a loop takes errands off a run. The proofs of `State.rules` need these
// facts, and none of this ever runs. `was` is the State from before the loop.
import time
import ./access { Member }
import ./repeats
import ./state { Errand, HistoryKey, RowKey, State }

pub spec fn is_covered(db: State, me: Member, key: RowKey, stops: [Text]) -> Bool {
  me.errand_at(db, key) is some(errand) and stops.any(stop => errand.place_ids.has(stop))
}

pub spec fn claims_are_only_removed(db: State, was: State, me: Member) -> Bool {
  every key: RowKey {
    (db.claims.row(key) is none and key.0 == me.household_id)
      or identical(db.claims.row(key), was.claims.row(key))
  }
}

pub spec fn only_done_errands_changed(db: State, was: State, me: Member, now: Moment) -> Bool {
  every key: RowKey {
    if is_done(db, was, key) {
      has_moved_on(db, was, me, key, now)
    } else {
      identical(db.errands.row(key), was.errands.row(key))
    }
  }
}

pub spec fn just_done_errands_were_recorded(
  db: State,
  was: State,
  me: Member,
  now: Moment,
) -> Bool {
  every key: HistoryKey {
    (key.1 == now and is_done(db, was, (key.0, key.2)))
      or identical(db.history.row(key), was.history.row(key))
  }
    and every key: RowKey {
      if is_done(db, was, key) and was.claims.row(key) is some(held) {
        is_recorded(db, was, me, key, held.runner_id, now)
      }
    }
}

pub spec fn is_recorded(
  db: State,
  was: State,
  me: Member,
  key: RowKey,
  runner_id: Str,
  now: Moment,
) -> Bool {
  was.history.row((key.0, now, key.1)) is none
    and me.record_at(db, (key.0, now, key.1)) is some(record)
    and identical(some(record.errand), me.errand_at(was, key))
    and record.runner_id == runner_id
}

spec fn is_done(db: State, was: State, key: RowKey) -> Bool {
  was.claims.row(key) is some(held) and held.is_done and db.claims.row(key) is none
}

pub spec fn has_moved_on(db: State, was: State, me: Member, key: RowKey, now: Moment) -> Bool {
  done = me.errand_at(was, key) else return false
  match repeats.next_due(done.repeat, done.due, time.date(now)) {
    some(due) => identical(me.errand_at(db, key), some(Errand { ..done, due }))
    none => db.errands.row(key) is none
  }
}
