// The words that the claims about a done errand are written in. `was` is the State from before it
// was done. None of this ever runs.
import time { Date }
import ./access { Member }
import ./repeats
import ./state { Errand, RowKey, State }

pub spec fn is_recorded(
  db: State,
  was: State,
  me: Member,
  key: RowKey,
  doer_id: Str,
  now: Moment,
) -> Bool {
  was.history.row((key.0, now, key.1)) is none
    and me.record_at(db, (key.0, now, key.1)) is some(record)
    and identical(some(record.errand), me.errand_at(was, key))
    and record.runner_id == doer_id
}

pub spec fn has_moved_on(db: State, was: State, me: Member, key: RowKey, today: Date) -> Bool {
  done = me.errand_at(was, key) else return false
  match repeats.next_due(done.repeat, done.due, done.chosen_day, today) {
    some(due) => {
      ready_from = repeats.next_ready(due, done.days_before, today)
      me.errand_at(db, key) is some(next)
        and identical(next, Errand { ..done, due, ready_from, revision: next.revision })
        and next.revision > done.revision
    }
    none => db.errands.row(key) is none
  }
}
