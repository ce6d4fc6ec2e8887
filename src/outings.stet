// The runs that are under way, as the whole household sees them, and what happens when one ends.
import calls { Seen }
import server/backend { Now, Tx, User }
import ./access { Member }
import ./done_errands { Occasion }
import ./run_proofs
import ./state { RowKey, Run, State }

// What ending a run would do. The page passes back the one that it showed, so a screen that's out
// of date can't release an errand that it didn't show, or end a later run.
pub data Tally {
  runner_id: Text,
  started: Moment,
  done_ids: List<Text> = [],
  undone_ids: List<Text> = [],
}

pub data Outing { runner: Text, is_mine: Bool, stop_ids: List<Text>, tally: Tally, may_end: Bool }

// The newest come first. Since this takes `now`, a page that follows it sees `may_end` change.
export query list(user: User, db: State, now: Now) -> List<Outing> {
  me = access.member(db, user)
  access.runs(db, me)
    .map(((runner_id, run)) => Outing {
      runner: db.name_of(runner_id),
      is_mine: runner_id == me.id,
      stop_ids: run.stops,
      tally: tally_of(db, me, runner_id, run),
      may_end: access.may_end_run(me, runner_id, run, now),
    })
    .sorted_by(outing => outing.tally.started)
    .reversed()
}

fn tally_of(db: State, me: Member, runner_id: Str, run: Run) -> Tally {
  theirs = access.claims(db, me).filter(((_, held)) => held.runner_id == runner_id)
  Tally {
    runner_id,
    started: run.started,
    done_ids: theirs.filter(((_, held)) => held.is_done).map(((id, _)) => id),
    undone_ids: theirs.filter(((_, held)) => not held.is_done).map(((id, _)) => id),
  }
}

export mutation finish(user: User, edit db: State, edit tx: Tx, seen: Seen<Tally>) {
  // It ends the run that was asked for, and touches nobody else's.
  claim if succeeds {
    access.key_for(old db, user.id, seen.value.runner_id) is some(key)
      and db.runs.row(key) is none
      and db.runs.differs_only_at((old db).runs, key)
      and run_proofs.kept_others_claims(db, old db, seen.value.runner_id)
  }

  me = access.member(db, user)
  runner_id = seen.value.runner_id
  run = access.run_to_end(db, me, runner_id, tx.now)
  seen.check_unchanged(tally_of(db, me, runner_id, run))
  end_run(edit db, me, runner_id, tx.now)
}

// Records what was ticked off as done, and releases the rest.
pub fn end_run(edit db: State, me: Member, runner_id: Str, now: Moment) {
  // The proofs of `State.rules` need these.
  claim run_proofs.claims_are_only_removed(db, old db, me)
  claim run_proofs.kept_others_claims(db, old db, runner_id)
  claim if succeeds {
    (old db).households.row(me.household_id) is some(household)
      and run_proofs.only_done_errands_changed(db, old db, me, household.date_at(now))
  }

  claim if succeeds {
    run_proofs.just_done_errands_were_recorded(db, old db, me, now)
  }

  claim if succeeds {
    db.runs.row(me.key(runner_id)) is none
      and db.runs.differs_only_at((old db).runs, me.key(runner_id))
      and every key: RowKey {
        key.0 != me.household_id or db.claims.row(key)?.runner_id != runner_id
      }
  }

  occasion = Occasion.of(db, me, runner_id, now)
  keys = access.claimed_keys(db, me)
  for checked, key in keys {
    invariant every i in 0..checked { db.claims.row(keys[i])?.runner_id != runner_id }
    invariant run_proofs.claims_are_only_removed(db, old db, me)
    invariant run_proofs.kept_others_claims(db, old db, runner_id)
    invariant run_proofs.only_done_errands_changed(db, old db, me, occasion.today)
    invariant run_proofs.just_done_errands_were_recorded(db, old db, me, now)

    held = db.claims.get(key) else continue
    if held.runner_id != runner_id { continue }
    db.claims.remove(key)
    if held.is_done {
      _ = done_errands.record(edit db, me, key, access.claimed_errand(db, me, key), occasion)
    }
  }

  db.runs.remove(me.key(runner_id))
}
