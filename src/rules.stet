// What each of the rules in `State.rules` means. Each compares the State before a change with the
// State after it. `user_id` is whoever made the change, and `reader` opens their household's rows.
//
// They're `inline` so that the prover can follow them through the mutations' loops.
import unicode
import server/members { Members }
import server/private_rows { Reader }
import ./place_names { duplicate_key }
import ./repeats
import ./state { Errand, is_time_zone, RowKey, Run, State }

// ## Households

pub inline fn names_are_own(before: State, after: State, user_id: Str) -> Bool {
  after.names.all_changes(before.names, (id, _, _) => id == user_id)
}

pub inline fn organizer_keeps_household(before: State, after: State, user_id: Str) -> Bool {
  after.households.all_changes(before.households, (id, was, _) => {
    if was is none { after.is_organizer(user_id, id) } else { before.is_organizer(user_id, id) }
  })
}

// Nobody who is signed in can change the list, either.
pub inline fn founders_start_households(
  before: State,
  after: State,
  user_id: Str,
  accounts: Members,
) -> Bool {
  (after.founders == before.founders or user_id.is_empty())
    and after.households.all_changes(before.households, (_, was, _) => {
      was is not none
        or before.founders.is_empty()
        or before.founders.any(address => accounts.by_name(address)?.id == user_id)
    })
}

pub inline fn time_zones_are_known(before: State, after: State) -> Bool {
  after.households.all_new_values(before.households, it => it.time_zone, name => is_time_zone(name))
}

// This could be broken by changing either the household or the organizer's membership.
pub inline fn organizer_is_member(before: State, after: State) -> Bool {
  after.households.all_changes(before.households, (id, _, now) => {
    household = now else return true
    after.is_member(household.organizer_id, id)
  })
    and after.memberships.all_changes(before.memberships, (id, was, _) => {
      left = was else return true
      after.is_member(id, left.household_id) or not after.is_organizer(id, left.household_id)
    })
}

pub inline fn organizer_invites(before: State, after: State, user_id: Str) -> Bool {
  after.invitations.all_changes(before.invitations, (_, _, now) => {
    invitation = now else return true
    before.is_organizer(user_id, invitation.household_id)
  })
}

pub inline fn joining_takes_invitation(
  before: State,
  after: State,
  user_id: Str,
  at: Moment,
) -> Bool {
  after.memberships.all_changes(before.memberships, (id, _, now) => {
    membership = now else return true
    if id != user_id { return false }

    // Only someone who is starting the household needs none.
    invitation_id =
      membership.invitation_id else return not before.households.has(membership.household_id)

    before.invitations.get(invitation_id) is some(invitation)
      and invitation.household_id == membership.household_id
      and at < invitation.expires
      and not after.invitations.has(invitation_id)
  })
}

pub inline fn leaving_is_allowed(before: State, after: State, user_id: Str) -> Bool {
  after.memberships.all_changes(before.memberships, (id, was, _) => {
    left = was else return true
    (id == user_id or before.is_organizer(user_id, left.household_id))
      and not after.runs.has((left.household_id, id))
  })
}

// Nobody can tell who holds a link. Joining takes an invitation, so only a later one lets anyone
// in.
pub inline fn removal_leaves_no_invitation(before: State, after: State, user_id: Str) -> Bool {
  after.memberships.all_changes(before.memberships, (id, was, _) => {
    left = was else return true
    id == user_id
      or after.invitations.all_with_key(it => it.household, left.household_id).keys().is_empty()
  })
}

pub inline fn invitations_last_a_week(
  before: State,
  after: State,
  user_id: Str,
  at: Moment,
) -> Bool {
  after.invitations.all_changes(before.invitations, (id, was, now) => {
    if now is some(invitation) { return invitation.expires == at + 168h }
    gone = was else return true
    before.is_organizer(user_id, gone.household_id)
      or after.memberships.get(user_id)?.invitation_id == id
  })
}

pub inline fn closing_leaves_nothing(before: State, after: State) -> Bool {
  after.households.all_changes(before.households, (id, _, now) => {
    now is not none
      or (after.places.count_under(id) == 0
        and after.errands.count_under(id) == 0
        and after.runs.count_under(id) == 0
        and after.claims.count_under(id) == 0
        and after.turn_downs.count_under(id) == 0
        and after.history.count_under(id) == 0
        and after.memberships.all_with_key(it => it.household, id).keys().is_empty()
        and after.invitations.all_with_key(it => it.household, id).keys().is_empty())
  })
}

// The other rules each say who may make one kind of change. This holds whatever they allow.
pub inline fn outsiders_change_nothing(before: State, after: State, user_id: Str) -> Bool {
  own = before.memberships.get(user_id)?.household_id
  after.places.all_changes(before.places, (key, _, _) => key.0 == own)
    and after.errands.all_changes(before.errands, (key, _, _) => key.0 == own)
    and after.runs.all_changes(before.runs, (key, _, _) => key.0 == own)
    and after.claims.all_changes(before.claims, (key, _, _) => key.0 == own)
    and after.turn_downs.all_changes(before.turn_downs, (key, _, _) => key.0 == own)
    and after.history.all_changes(before.history, (key, _, _) => key.0 == own)
}

// ## Places

pub inline fn organizer_keeps_places(before: State, after: State, user_id: Str) -> Bool {
  after.places.all_changes(before.places, (key, _, _) => before.is_organizer(user_id, key.0))
}

// An earlier release may have saved two with one name. Each can keep its own, in any capitals.
pub inline fn new_place_names_are_free(before: State, after: State, reader: Reader) -> Bool {
  after.places.all_changes(before.places, (key, was, now) => {
    stored = now else return true
    place = stored.read(reader) else return false

    // It hasn't been renamed. `place_names.is_rename` says why this doesn't use `duplicate_key`.
    if was is some(stored_before)
        and stored_before.read(reader) is some(previous)
        and unicode.name_key(previous.name) == unicode.name_key(place.name) {
      return true
    }

    after.places.keys_in(:under(key.0)).all(other_key => {
      other_key == key
        or (after.places.get(other_key) is some(row)
          and row.read(reader) is some(other)
          and duplicate_key(other.name) != duplicate_key(place.name))
    })
  })
}

// ## Errands

pub inline fn authors_keep_errands(
  before: State,
  after: State,
  user_id: Str,
  reader: Reader,
  at: Moment,
) -> Bool {
  after.errands.all_changes(before.errands, (key, was, now) => {
    if not before.is_member(user_id, key.0) { return false }

    // `done_errands_move_on` covers this.
    if is_ticked_or_recorded(before, after, key, at) { return true }
    if now is none and before.is_organizer(user_id, key.0) { return true }
    stored = was else return now?.read(reader)?.author_id == user_id
    errand = stored.read(reader) else return false
    (errand.author_id == user_id or before.is_organizer(user_id, key.0))
      and (now is none or now?.read(reader)?.author_id == errand.author_id)
  })
}

// This could be broken by saving an errand, or by removing a place.
pub inline fn errand_places_are_listed(before: State, after: State, reader: Reader) -> Bool {
  after.errands.all_changes(before.errands, (key, was, now) => {
    stored = now else return true
    errand = stored.read(reader) else return false
    if was is some(stored_before)
        and stored_before.read(reader) is some(previous)
        and previous.place_ids == errand.place_ids {
      return true
    }

    errand.place_ids.all(id => after.places.has((key.0, id)))
  })
    and after.places.all_changes(before.places, (key, _, now) => {
      if now is not none { return true }
      after.errands.all().under(key.0).values().all(stored => {
        stored.read(reader) is some(errand) and not errand.place_ids.has(key.1)
      })
    })
}

pub inline fn monthly_errands_keep_their_day(
  before: State,
  after: State,
  reader: Reader,
  at: Moment,
) -> Bool {
  after.errands.all_changes(before.errands, (key, _, now) => {
    // See `done_errands_move_on`.
    if now is none or is_ticked_or_recorded(before, after, key, at) { return true }
    errand = errand_at(after, key, reader) else return false
    if errand.repeat != :monthly { return true }
    if errand_at(before, key, reader) is some(was)
        and was.repeat == :monthly
        and was.due == errand.due {
      errand.chosen_day == was.chosen_day
    } else {
      errand.chosen_day == errand.due.day
    }
  })
}

pub inline fn errands_are_ready_in_time(
  before: State,
  after: State,
  reader: Reader,
  at: Moment,
) -> Bool {
  after.errands.all_changes(before.errands, (key, _, now) => {
    // See `done_errands_move_on`.
    if now is none or is_ticked_or_recorded(before, after, key, at) { return true }
    errand = errand_at(after, key, reader) else return false
    (errand.ready_from else errand.due) <= errand.due
  })
}

// Otherwise an old question about an errand could pass for a new one.
pub inline fn changes_raise_revisions(before: State, after: State, reader: Reader) -> Bool {
  after.errands.all_changes(before.errands, (key, was, now) => {
    if was is none or now is none { return true }
    errand_at(before, key, reader) is some(previous)
      and errand_at(after, key, reader) is some(errand)
      and errand.revision > previous.revision
  })
}

// ## Runs

// This could be broken by saving a run, or by removing a place.
pub inline fn stops_are_listed(before: State, after: State) -> Bool {
  after.runs.all_changes(before.runs, (key, _, now) => {
    run = now else return true
    has_listed_stops(after, key.0, run)
  })
    and after.places.all_changes(before.places, (key, _, now) => {
      now is not none or after.runs.all().under(key.0).values().all(run => not run.stops.has(key.1))
    })
}

// What `stops_are_listed` keeps true of all runs, and not just of those that a change touches.
pub spec fn all_stops_are_listed(db: State) -> Bool {
  every key: RowKey {
    if db.runs.row(key) is some(run) { has_listed_stops(db, key.0, run) }
  }
}

// A step toward that. At a start `before` is empty, so there it's every run.
pub spec fn new_runs_are_listed(before: State, after: State) -> Bool {
  every key: RowKey {
    if before.runs.row(key) is none and after.runs.row(key) is some(run) {
      has_listed_stops(after, key.0, run)
    }
  }
}

fn has_listed_stops(db: State, household_id: Str, run: Run) -> Bool {
  not run.stops.is_empty()
    and run.stops.all(id => db.places.has((household_id, id)))
    and every i in 0..run.stops.size {
      every j in 0..i { run.stops[i] != run.stops[j] }
    }
}

pub inline fn claims_never_change_hands(before: State, after: State) -> Bool {
  after.claims.all_changes(before.claims, (_, was, now) => {
    was is none or now is none or was?.runner_id == now?.runner_id
  })
}

pub inline fn runners_keep_runs(before: State, after: State, user_id: Str, at: Moment) -> Bool {
  after.runs.all_changes(before.runs, (key, _, now) => {
    (key.1 == user_id and before.is_member(user_id, key.0))
      or (now is none and before.is_organizer(user_id, key.0))
      or ends_day_old_run(before, after, key, user_id, at)
  })
    and after.claims.all_changes(before.claims, (key, was, now) => {
      if now is some(held) { return held.runner_id == user_id }
      freed = was else return true
      freed.runner_id == user_id
        or before.is_organizer(user_id, key.0)
        or ends_day_old_run(before, after, (key.0, freed.runner_id), user_id, at)
    })
}

fn ends_day_old_run(
  before: State,
  after: State,
  run_key: RowKey,
  user_id: Str,
  at: Moment,
) -> Bool {
  before.is_member(user_id, run_key.0)
    and before.runs.get(run_key) is some(run)
    and at >= run.started + 24h
    and not after.runs.has(run_key)
}

// Otherwise a run could look a day old too soon, or never.
pub inline fn runs_keep_their_start(before: State, after: State, at: Moment) -> Bool {
  after.runs.all_changes(before.runs, (_, was, now) => {
    run = now else return true
    run.started == (was?.started else at)
  })
}

// This could be broken by claiming an errand, or by dropping a stop or a whole run. So it also
// means that a run which has ended leaves nothing claimed.
pub inline fn stops_cover_claims(before: State, after: State, reader: Reader) -> Bool {
  after.claims.all_changes(before.claims, (key, was, now) => {
    held = now else return true
    was is not none or is_on_the_way(after, key, held.runner_id, reader)
  })
    and after.runs.all_changes(before.runs, (run_key, _, _) => {
      (household_id, runner_id) = run_key
      after.claims.keys_in(:under(household_id)).all(key => {
        after.claims.get(key)?.runner_id != runner_id
          or is_on_the_way(after, key, runner_id, reader)
      })
    })
}

fn is_on_the_way(db: State, errand_key: RowKey, runner_id: Str, reader: Reader) -> Bool {
  run = db.runs.get((errand_key.0, runner_id)) else return false
  stored = db.errands.get(errand_key) else return false
  stored.read(reader) is some(errand) and run.stops.any(stop => errand.place_ids.has(stop))
}

pub inline fn claimed_errands_are_fixed(before: State, after: State, at: Moment) -> Bool {
  after.errands.all_changes(
    before.errands,
    (key, was, _) => was is none
      or not before.claims.has(key)
      or (is_ticked_or_recorded(before, after, key, at) and not after.claims.has(key)),
  )
}

// ## What's done

// An errand that's only ticked isn't done. But `claimed_errands_are_fixed` lets it change only as
// it leaves its run, which has to record it. So for an errand that has changed, this means it's
// done.
fn is_ticked_or_recorded(before: State, after: State, errand_key: RowKey, at: Moment) -> Bool {
  is_ticked_off(before, errand_key) or is_recorded(before, after, errand_key, at)
}

fn is_recorded(before: State, after: State, errand_key: RowKey, at: Moment) -> Bool {
  key = (errand_key.0, at, errand_key.1)
  after.history.has(key) and not before.history.has(key)
}

fn is_ticked_off(db: State, errand_key: RowKey) -> Bool {
  db.claims.get(errand_key) is some(held) and held.is_done
}

pub inline fn done_errands_are_recorded(
  before: State,
  after: State,
  user_id: Str,
  reader: Reader,
  at: Moment,
) -> Bool {
  after.claims.all_changes(before.claims, (key, _, now) => {
    now is not none or not is_ticked_off(before, key) or is_recorded(before, after, key, at)
  })
    and after.history.all_changes(before.history, (key, _, now) => {
      stored = now else return true
      errand_key = (key.0, key.2)
      key.1 == at
        and not after.claims.has(errand_key)
        and stored.read(reader) is some(record)
        and record.errand == errand_at(before, errand_key, reader)
        and record.runner_id == (before.claims.get(errand_key)?.runner_id else user_id)
    })
}

// A record that doesn't come from a tick at a run's end comes from marking an errand done.
pub inline fn marking_done_is_personal(before: State, after: State, user_id: Str) -> Bool {
  after.history.all_changes(before.history, (key, _, now) => {
    if now is none { return true }
    held = before.claims.get((key.0, key.2))
    if held is some(own) and own.is_done and not after.runs.has((key.0, own.runner_id)) {
      return true
    }

    (held is none or held?.runner_id == user_id)
      and after.history.all_changes(before.history, (other, _, _) => other == key)
      and after.runs.all_changes(before.runs, (_, _, _) => false)
  })
}

pub inline fn history_is_kept(before: State, after: State) -> Bool {
  after.history.all_changes(before.history, (key, was, now) => {
    was is none or (now is none and not after.households.has(key.0))
  })
}

pub inline fn done_errands_move_on(
  before: State,
  after: State,
  reader: Reader,
  at: Moment,
) -> Bool {
  after.history.all_changes(before.history, (record_key, _, now) => {
    if now is none { return true }
    key = (record_key.0, record_key.2)
    done = errand_at(before, key, reader) else return false
    household = before.households.get(key.0) else return false
    today = household.date_at(at)
    if done.repeat == :once { return not after.errands.has(key) }
    errand_at(after, key, reader) is some(next)
      and next
        == Errand { ..done, due: next.due, ready_from: next.ready_from, revision: next.revision }
      and next.revision > done.revision
      and next.due == repeats.next_due(done.repeat, done.due, done.chosen_day, today)
      and (next.due > done.due or done.due == repeats.last_day)
      and next.ready_from is some(ready)
      and ready == repeats.next_ready(next.due, done.days_before, today)
      and ready <= next.due
      and (ready > today or today == repeats.last_day)
  })
}

fn errand_at(db: State, key: RowKey, reader: Reader) -> Errand? {
  stored = try db.errands.get(key)
  copy try stored.read(reader)
}

// ## Suggestions

// The organizer clears other people's by removing them, or by moving the household to another zone.
pub inline fn turn_downs_are_own(before: State, after: State, user_id: Str) -> Bool {
  after.turn_downs.all_changes(before.turn_downs, (key, _, now) => {
    (key.1 == user_id and before.is_member(user_id, key.0))
      or (now is none
        and before.is_organizer(user_id, key.0)
        and (not after.is_member(key.1, key.0)
          or after.households.get(key.0)?.time_zone != before.households.get(key.0)?.time_zone))
  })
    and after.memberships.all_changes(before.memberships, (id, was, _) => {
      left = was else return true
      not after.turn_downs.has((left.household_id, id))
    })
}

// Someone who leaves loses both their run and what they'd turned down.
pub inline fn advice_leaves_runs_alone(before: State, after: State) -> Bool {
  (after.runs.all_changes(before.runs, (_, _, _) => false)
      and after.claims.all_changes(before.claims, (_, _, _) => false))
    or (after.places.all_changes(before.places, (_, _, _) => false)
      and after.households.all_changes(before.households, (_, _, _) => false)
      and after.turn_downs.all_changes(before.turn_downs, (key, _, now) => {
        now is none and not after.is_member(key.1, key.0)
      }))
}
