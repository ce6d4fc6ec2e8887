// A member's own run, which is their planned stops and the errands that they've claimed.
import calls { Seen }
import server/backend { Tx, User }
import ../share/stop_order
import ./access { key_for, Member }
import ./errands { Errand }
import ./rules
import ./run_proofs { stops_of }
import ./state { Claim, RowKey, Run, State }
import ./suggestion { covers }

// The first stop starts a run. Dropping a stop releases the errands that no other stop covers.
export mutation set_stop(
  user: User,
  edit db: State,
  edit tx: Tx,
  place_id: Text,
  is_planned: Bool,
) {
  claim if succeeds {
    every id: Text {
      stops_of(db, user.id).has(id)
        == if id == place_id { is_planned } else { stops_of(old db, user.id).has(id) }
    }
  }

  me = access.member(db, user)
  _ = access.place(db, me, place_id)
  var run = access.own_run(db, me) else Run { stops: [], started: tx.now }
  if run.stops.has(place_id) == is_planned { return }
  if is_planned { run.stops.push(place_id) } else { run.stops.retain(id => id != place_id) }
  prove if rules.all_stops_are_listed(db) { run.stops.all_distinct(id => id) }
  prove if rules.all_stops_are_listed(db) { run.stops.all(id => db.places.has(me.key(id))) }
  save(edit db, me, run)
}

// Puts a stop just before another, or else last.
export mutation move_stop(user: User, edit db: State, place_id: Text, before_id: Text?) {
  me = access.member(db, user)
  var run = access.own_run(db, me) else fail calls.not_found("That run has already ended.")
  if not run.stops.has(place_id) { fail calls.not_found("That's no longer one of your stops.") }
  run.stops = stop_order.moved(run.stops, place_id, before_id)
  save(edit db, me, run)
}

fn save(edit db: State, me: Member, run: Run) {
  // It releases nobody else's errands, and none that's ticked off or still on the way.
  claim run_proofs.kept_covered_claims(db, old db, me, run.stops)

  // The proofs of `State.rules` need the rest.
  claim run_proofs.claims_are_only_removed(db, old db, me)
  claim if succeeds {
    db.runs.differs_only_at((old db).runs, me.key(me.id))
      and identical(db.runs.row(me.key(me.id)), if run.stops.is_empty() { none } else { some(run) })
  }

  claim if succeeds {
    every key: RowKey {
      if key.0 == me.household_id and db.claims.row(key)?.runner_id == me.id {
        run_proofs.is_covered(db, me, key, run.stops)
      }
    }
  }

  keys = access.claimed_keys(db, me)
  for checked, key in keys {
    invariant every i in 0..checked {
      db.claims.row(keys[i])?.runner_id != me.id
        or run_proofs.is_covered(db, me, keys[i], run.stops)
    }

    invariant run_proofs.claims_are_only_removed(db, old db, me)
    invariant run_proofs.kept_covered_claims(db, old db, me, run.stops)

    held = db.claims.get(key) else continue
    if held.runner_id != me.id { continue }
    errand = access.claimed_errand(db, me, key)
    if covers(run.stops, errand.place_ids) { continue }
    if held.is_done {
      fail calls.invalid("You've ticked off “{errand.title}” at that stop, so it has to stay.")
    }

    db.claims.remove(key)
  }

  if run.stops.is_empty() { db.runs.remove(me.key(me.id)) } else { db.runs.put(me.key(me.id), run) }
}

// Claims all of them, or else none.
export mutation claim_errands(user: User, edit db: State, seen: Seen<List<Errand>>) {
  // The proofs of `State.rules` need this.
  claim run_proofs.claims_are_only_added(db, old db)

  me = access.member(db, user)

  // These are compared one at a time, since a short request can name a large errand many times.
  for wanted in seen.value {
    Seen.of(wanted).check_unchanged(errands.shown(wanted.id, access.errand(db, me, wanted.id)))
  }

  for wanted in seen.value {
    invariant run_proofs.claims_are_only_added(db, old db)

    claim_one(edit db, me, wanted.id)
  }
}

fn claim_one(edit db: State, me: Member, errand_id: Str) {
  // The rules would all hold if every claim were refused, so this says that a fair one never is.
  spec key = me.key(errand_id)
  claim if (old db).claims.row(key) is none
      and (old db).runs.row(me.key(me.id)) is some(planned)
      and run_proofs.is_covered(old db, me, key, planned.stops) {
    succeeds and db.claims.row(key)?.runner_id == me.id
  }

  errand = access.errand(db, me, errand_id)
  if access.claim_on(db, me, errand_id) is some(held) {
    if held.runner_id == me.id { return }
    fail calls.invalid("{db.name_of(held.runner_id)} has already claimed “{errand.title}”.")
  }

  if not (access.own_run(db, me) is some(run) and covers(run.stops, errand.place_ids)) {
    fail calls.invalid("“{errand.title}” can't be done at any of your stops.")
  }

  db.claims.insert(me.key(errand_id), Claim { runner_id: me.id })
}

export mutation release(user: User, edit db: State, errand_id: Text) {
  claim if key_for(old db, user.id, errand_id) is some(key)
      and (old db).claims.row(key) == Claim { runner_id: user.id, is_done: false } {
    succeeds and db.claims.row(key) is none
  } else {
    fails
  }

  me = access.member(db, user)
  if access.own_claim(db, me, errand_id).is_done {
    fail calls.invalid("You've ticked that errand off. Untick it if it still needs doing.")
  }

  db.claims.remove(me.key(errand_id))
}

// A tick can be taken back until the run ends.
export mutation set_done(user: User, edit db: State, errand_id: Text, is_done: Bool) {
  claim if key_for(old db, user.id, errand_id) is some(key)
      and (old db).claims.row(key)?.runner_id == user.id {
    succeeds and db.claims.row(key) == Claim { runner_id: user.id, is_done }
  } else {
    fails
  }

  me = access.member(db, user)
  db.claims.put(me.key(errand_id), Claim { ..access.own_claim(db, me, errand_id), is_done })
}
