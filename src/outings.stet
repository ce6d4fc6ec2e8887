// The runs that are under way, as the whole household sees them, and what happens when one ends.
import calls { Seen }
import time
import server/backend { Tx, User }
import server/private_rows { Private }
import ./access { Member }
import ./repeats
import ./state { DoneErrand, Errand, Run, State }

// What ending a run would do. The page passes back the one that it showed, so a screen that's out
// of date can't release an errand that it didn't show, or end a later run.
pub data Tally {
  runner_id: Text,
  started: Moment,
  done_ids: List<Text> = [],
  undone_ids: List<Text> = [],
}

pub data Outing { runner: Text, is_mine: Bool, stop_ids: List<Text>, tally: Tally, may_end: Bool }

// The newest come first.
export query list(user: User, db: State) -> List<Outing> {
  me = access.member(db, user)
  access.runs(db, me)
    .map(((runner_id, run)) => Outing {
      runner: db.name_of(runner_id),
      is_mine: runner_id == me.id,
      stop_ids: run.stops,
      tally: tally_of(db, me, runner_id, run),
      may_end: access.may_end_run(me, runner_id),
    })
    .sorted_by(outing => outing.tally.started)
    .reversed()
}

fn tally_of(db: State, me: Member, runner_id: Str, run: Run) -> Tally {
  var tally = Tally { runner_id, started: run.started }
  for (_, id) in access.claimed_keys(db, me) {
    if access.claim_on(db, me, id) is some(held) and held.runner_id == runner_id {
      if held.is_done { tally.done_ids.push(id) } else { tally.undone_ids.push(id) }
    }
  }

  tally
}

export mutation finish(user: User, edit db: State, edit tx: Tx, seen: Seen<Tally>) {
  me = access.member(db, user)
  runner_id = seen.value.runner_id
  seen.check_unchanged(tally_of(db, me, runner_id, access.run_to_end(db, me, runner_id)))
  end_run(edit db, me, runner_id, tx.now)
}

// Records what was ticked off as done, and releases the rest.
pub fn end_run(edit db: State, me: Member, runner_id: Str, now: Moment) {
  for key in access.claimed_keys(db, me) {
    held = access.claim_on(db, me, key.1) else continue
    if held.runner_id != runner_id { continue }
    db.claims.remove(me.key(key.1))
    if held.is_done { record_done(edit db, me, key.1, runner_id, now) }
  }

  db.runs.remove(me.key(runner_id))
}

fn record_done(edit db: State, me: Member, errand_id: Str, runner_id: Str, now: Moment) {
  errand = access.errand(db, me, errand_id)
  record = Private(me.household_id, DoneErrand { errand, runner_id })
  db.history.put((me.household_id, now, errand_id), record)
  match repeats.next_due(errand.repeat, errand.due, time.date(now)) {
    some(due) =>
      db.errands.put(me.key(errand_id), Private(me.household_id, Errand { ..errand, due }))
    none => db.errands.remove(me.key(errand_id))
  }
}
