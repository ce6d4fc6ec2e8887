// Proves that a query's answer doesn't depend on any other household's data. Nothing calls this.
//
// Each function runs one query on two States, `a` and `b`, which have the same rows for the
// caller's household and any rows at all for the others. Add one for each new query.
import server/backend { Now, User }
import server/members { Members }
import server/store { Table }
import ../share/invitation_code
import ./access { are_newest, rows_of }
import ./account
import ./errands
import ./history
import ./households
import ./invitations
import ./outings
import ./places
import ./plan
import ./state { HistoryKey, RowKey, State }

// For someone who isn't in a household, only the accounts' names have to be the same.
pub spec fn agree_for(user: User, a: State, b: State) -> Bool {
  identical(a.names, b.names)
    and identical(a.memberships.row(user.id), b.memberships.row(user.id))
    and if a.memberships.row(user.id) is some(own) { agree_on(own.household_id, a, b) }
}

spec fn agree_on(household_id: Str, a: State, b: State) -> Bool {
  identical(a.households.row(household_id), b.households.row(household_id))
    and have_same_rows(a.places, b.places, household_id)
    and have_same_rows(a.errands, b.errands, household_id)
    and have_same_rows(a.runs, b.runs, household_id)
    and have_same_rows(a.claims, b.claims, household_id)
    and have_same_rows(a.turn_downs, b.turn_downs, household_id)
    and have_same_history(a, b, household_id)
    and every id: Text {
      if a.memberships.row(id)?.household_id == household_id
          or b.memberships.row(id)?.household_id == household_id {
        identical(a.memberships.row(id), b.memberships.row(id))
      }
    }
    and every id: Text {
      if a.invitations.row(id)?.household_id == household_id
          or b.invitations.row(id)?.household_id == household_id {
        identical(a.invitations.row(id), b.invitations.row(id))
      }
    }
}

spec fn have_same_rows<V: Copy + Owned>(
  a: Table<RowKey, V>,
  b: Table<RowKey, V>,
  household_id: Str,
) -> Bool {
  every key: RowKey {
    if key.0 == household_id { identical(a.row(key), b.row(key)) }
  }
}

spec fn have_same_history(a: State, b: State, household_id: Str) -> Bool {
  every key: HistoryKey {
    if key.0 == household_id { identical(a.history.row(key), b.history.row(key)) }
  }
}

// A refusal could give something away too.
type Outcome<T, E> = replied(T) | refused(E)

fn outcome<T, E>(query: fn() -> T fails E) -> Outcome<T, E> {
  :replied(query() catch refusal { return :refused(refusal) })
}

fn are_alike<T, E>(first: fn() -> T fails E, second: fn() -> T fails E) -> ProofOnly<Bool> {
  (from_first, from_second) = (outcome(first), outcome(second))
  proof_only(identical(from_first, from_second))
}

// ## The queries

pub fn places_list(user: User, a: State, b: State) -> ProofOnly<Bool> fails nothing {
  proved require agree_for(user, a, b)
  claim result

  proof same_walks(user, a, b)
  are_alike(() => places.list(user, a), () => places.list(user, b))
}

pub fn errands_list(user: User, a: State, b: State, now: Now) -> ProofOnly<Bool> fails nothing {
  proved require agree_for(user, a, b)
  claim result

  proof same_walks(user, a, b)
  if outcome(() => access.member(a, user)) is :replied(me) {
    today = access.household(a, me).date_at(now)
    (saved_a, saved_b) = (errands.oldest_first(a, me, today), errands.oldest_first(b, me, today))
    prove identical(saved_a, saved_b)
    (errands_a, errands_b) = (errands.by_due_date(a, me, today), errands.by_due_date(b, me, today))
    prove identical(errands_a, errands_b)
  }

  are_alike(() => errands.list(user, a, now), () => errands.list(user, b, now))
}

pub fn plan_mine(user: User, a: State, b: State, now: Now) -> ProofOnly<Bool> fails nothing {
  proved require agree_for(user, a, b)
  claim result

  proof same_walks(user, a, b)
  if outcome(() => access.member(a, user)) is :replied(me) {
    (places_a, places_b) = (places.by_name(a, me), places.by_name(b, me))
    prove identical(places_a, places_b)
    at_home = access.household(a, me).time_at(now)
    (closed_a, closed_b) = (places.closed_ids(a, me, at_home), places.closed_ids(b, me, at_home))
    prove identical(closed_a, closed_b)
    today = at_home.date
    (saved_a, saved_b) = (errands.oldest_first(a, me, today), errands.oldest_first(b, me, today))
    prove identical(saved_a, saved_b)
    (errands_a, errands_b) = (errands.by_due_date(a, me, today), errands.by_due_date(b, me, today))
    prove identical(errands_a, errands_b)
  }

  are_alike(() => plan.mine(user, a, now), () => plan.mine(user, b, now))
}

pub fn outings_list(user: User, a: State, b: State, now: Now) -> ProofOnly<Bool> fails nothing {
  proved require agree_for(user, a, b)
  claim result

  proof same_walks(user, a, b)
  are_alike(() => outings.list(user, a, now), () => outings.list(user, b, now))
}

pub fn households_mine(user: User, a: State, b: State) -> ProofOnly<Bool> fails nothing {
  proved require agree_for(user, a, b)
  claim result

  if outcome(() => access.member(a, user)) is :replied(me) {
    (ids_a, ids_b) = (access.member_ids(a, me), access.member_ids(b, me))
    proof same_members_sorted(ids_a, ids_b, (x, y) => x < y)
  }

  are_alike(() => households.mine(user, a), () => households.mine(user, b))
}

pub fn households_time_zone(user: User, a: State, b: State) -> ProofOnly<Bool> fails nothing {
  proved require agree_for(user, a, b)
  claim result

  are_alike(() => households.time_zone(user, a), () => households.time_zone(user, b))
}

// This query uses a port, so only the function that gives its answer can be run here. That depends
// on no household's data at all.
pub fn households_may_start(user: User, a: State, b: State, accounts: Members) -> ProofOnly<Bool>
    fails nothing {
  proved require identical(a.founders, b.founders)
  claim result

  are_alike(
    () => access.may_start_household(a, accounts, user),
    () => access.may_start_household(b, accounts, user),
  )
}

pub fn invitations_list(user: User, a: State, b: State, now: Now) -> ProofOnly<Bool> fails nothing {
  proved require agree_for(user, a, b)
  claim result

  spec id = a.memberships.row(user.id)?.household_id else ""
  prove if a.memberships.row(user.id) is not none {
    identical(access.invitations_of(a, id), access.invitations_of(b, id))
  } by {
    same_members_sorted(
      access.invitations_of(a, id),
      access.invitations_of(b, id),
      (x, y) => x.0 < y.0,
    )
  }

  are_alike(() => invitations.list(user, a, now), () => invitations.list(user, b, now))
}

pub fn history_recent(user: User, a: State, b: State) -> ProofOnly<Bool> fails nothing {
  proved require agree_for(user, a, b)
  claim result

  if outcome(() => access.member(a, user)) is :replied(me) {
    (keys_a, keys_b) =
      (a.history.keys_in(:under(me.household_id)), b.history.keys_in(:under(me.household_id)))
    proof same_members_sorted(keys_a, keys_b, (x, y) => x < y)
    (done_a, done_b) =
      (access.newest_done(a, me, history.max_shown), access.newest_done(b, me, history.max_shown))
    proof same_newest(
      done_a.map(row => row.0),
      done_b.map(row => row.0),
      a,
      b,
      me.household_id,
      done_a.size,
    )
    prove every i in 0..done_a.size { identical(done_a[i], done_b[i]) }
    prove identical(done_a, done_b)
    prove a.history.count_in(:under(me.household_id)) == b.history.count_in(:under(me.household_id))
    prove every (_, done) in done_a {
      identical(
        done.errand.place_ids.filter(id => a.places.has(me.key(id))),
        done.errand.place_ids.filter(id => b.places.has(me.key(id))),
      )
    }
  }

  are_alike(() => history.recent(user, a), () => history.recent(user, b))
}

pub fn account_my_name(user: User, a: State, b: State) -> ProofOnly<Bool> fails nothing {
  proved require agree_for(user, a, b)
  claim result

  are_alike(() => account.my_name(user, a), () => account.my_name(user, b))
}

// This query is meant for outsiders. It depends on nothing but the invitation that the code is for,
// and until that expires, on its household's name and organizer.
pub fn invitations_preview(user: User, a: State, b: State, now: Now, code: Text) -> ProofOnly<Bool>
    fails nothing {
  spec id = invitation_code.id_for(code)
  proved require identical(a.names, b.names),
    identical(a.invitations.row(id), b.invitations.row(id))
  proved require if a.invitations.row(id) is some(invitation) and now < invitation.expires {
    identical(a.households.row(invitation.household_id), b.households.row(invitation.household_id))
  }

  claim result

  are_alike(
    () => invitations.preview(user, a, now, code),
    () => invitations.preview(user, b, now, code),
  )
}

// ## Lemmas

proof fn same_walk<V: Copy + Owned>(a: Table<RowKey, V>, b: Table<RowKey, V>, household_id: Str) {
  require have_same_rows(a, b, household_id)
  claim identical(rows_of(a, household_id), rows_of(b, household_id))

  same_members_sorted(rows_of(a, household_id), rows_of(b, household_id), (x, y) => x.0 < y.0)
}

proof fn same_walks(user: User, a: State, b: State) {
  require agree_for(user, a, b)
  claim if a.memberships.row(user.id)?.household_id is some(id) {
    identical(rows_of(a.places, id), rows_of(b.places, id))
      and identical(rows_of(a.errands, id), rows_of(b.errands, id))
      and identical(rows_of(a.runs, id), rows_of(b.runs, id))
      and identical(rows_of(a.claims, id), rows_of(b.claims, id))
  }

  if a.memberships.row(user.id)?.household_id is some(id) {
    same_walk(a.places, b.places, id)
    same_walk(a.errands, b.errands, id)
    same_walk(a.runs, b.runs, id)
    same_walk(a.claims, b.claims, id)
  }
}

proof fn same_newest(
  keys_a: [HistoryKey],
  keys_b: [HistoryKey],
  a: State,
  b: State,
  household_id: Str,
  size: Int,
) {
  require have_same_history(a, b, household_id),
    0 <= size <= keys_a.size,
    keys_a.size == keys_b.size
  require are_newest(keys_a, a, household_id), are_newest(keys_b, b, household_id)
  claim every i in 0..size { keys_a[i] == keys_b[i] }

  if size > 0 {
    same_newest(keys_a, keys_b, a, b, household_id, size - 1)
    prove if keys_a[size - 1] > keys_b[size - 1] { keys_b.has(keys_a[size - 1]) }
    prove if keys_b[size - 1] > keys_a[size - 1] { keys_a.has(keys_b[size - 1]) }
    prove keys_a[size - 1] == keys_b[size - 1]
  }
}
