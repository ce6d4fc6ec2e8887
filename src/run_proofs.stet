// The words that the claims about runs are written in. Most say what stays true while a loop takes
// errands off a run, and there `was` is the State from before the loop. None of this ever runs.
import time { Date }
import ./access { key_for, Member }
import ./done_proofs { has_moved_on, is_recorded }
import ./state { HistoryKey, RowKey, State }

pub spec fn stops_of(db: State, user_id: Str) -> [Text] {
  key = key_for(db, user_id, user_id) else return []
  db.runs.row(key)?.stops else []
}

pub spec fn is_covered(db: State, me: Member, key: RowKey, stops: [Text]) -> Bool {
  me.errand_at(db, key) is some(errand) and stops.any(stop => errand.place_ids.has(stop))
}

pub spec fn claims_are_only_removed(db: State, was: State, me: Member) -> Bool {
  every key: RowKey {
    (db.claims.row(key) is none and key.0 == me.household_id)
      or identical(db.claims.row(key), was.claims.row(key))
  }
}

pub spec fn claims_are_only_added(db: State, was: State) -> Bool {
  every key: RowKey {
    was.claims.row(key) is none or identical(db.claims.row(key), was.claims.row(key))
  }
}

pub spec fn kept_covered_claims(db: State, was: State, me: Member, stops: [Text]) -> Bool {
  every key: RowKey {
    if was.claims.row(key) is some(held)
        and (held.runner_id != me.id or held.is_done or is_covered(was, me, key, stops)) {
      identical(db.claims.row(key), was.claims.row(key))
    }
  }
}

pub spec fn kept_others_claims(db: State, was: State, runner_id: Str) -> Bool {
  every key: RowKey {
    if was.claims.row(key)?.runner_id != runner_id {
      identical(db.claims.row(key), was.claims.row(key))
    }
  }
}

pub spec fn only_done_errands_changed(db: State, was: State, me: Member, today: Date) -> Bool {
  every key: RowKey {
    if left_run_ticked(db, was, key) {
      has_moved_on(db, was, me, key, today)
    } else {
      identical(db.errands.row(key), was.errands.row(key))
    }
  }
}

pub spec fn just_done_errands_were_recorded(
  db: State,
  was: State,
  me: Member,
  now: Moment,
) -> Bool {
  every key: HistoryKey {
    (key.1 == now and left_run_ticked(db, was, (key.0, key.2)))
      or identical(db.history.row(key), was.history.row(key))
  }
    and every key: RowKey {
      if left_run_ticked(db, was, key) and was.claims.row(key) is some(held) {
        is_recorded(db, was, me, key, held.runner_id, now)
      }
    }
}

// Whether the errand was ticked off, and the loop has since taken it off its run.
spec fn left_run_ticked(db: State, was: State, key: RowKey) -> Bool {
  was.claims.row(key) is some(held) and held.is_done and db.claims.row(key) is none
}
