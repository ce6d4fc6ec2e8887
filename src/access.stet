// Who may see and do what. Queries and mutations get their rows from these functions, and don't
// test the user themselves.
import calls
import time
import server/backend { User }
import server/members { Members }
import server/private_rows { Private, Reader }
import server/store { Table }
import ./state {
  Claim, DoneErrand, Errand, HistoryKey, Household, Invitation, Place, RowKey, Run, State,
}

// A caller who is in a household. Only this module can make one, so an export can't skip the test.
pub check Member {
  pub readonly id: Text,
  pub readonly household_id: Text,
  pub readonly is_organizer: Bool,
  reader: Reader,
} where @reader.owner == @household_id

pub fn member(db: State, user: User) -> Member {
  claim if succeeds {
    db.memberships.get(user.id)?.household_id == result.reader.owner
  }

  household_id = db.household_of(user.id)
    else fail calls.forbidden("You aren't in a household.").with_code("no_household")

  Member {
    id: user.id,
    household_id,
    is_organizer: db.is_organizer(user.id, household_id),
    reader: private_rows.read_as(household_id),
  }
}

pub fn Member.key(self, id: Str) -> RowKey { (@household_id, id) }

fn Member.open<T: Copy + Owned>(self, stored: Private<T>) -> T {
  stored.read(@reader) else panic("a row is saved under the household that owns it")
}

// A household's rows, in the order of their keys.
pub spec fn rows_of<V: Copy + Owned>(table: Table<RowKey, V>, household_id: Str) -> [(RowKey, V)] {
  claim every (key, value) in result {
    key.0 == household_id and identical(table.row(key), some(value))
  }

  claim every id: Text {
    if table.row((household_id, id)) is not none {
      any row in result { row.0 == (household_id, id) }
    }
  }

  claim result.strictly_sorted((a, b) => a.0 < b.0)

  table.entries().filter(row => row.0.0 == household_id)
}

fn Member.own_rows<V: Copy + Owned>(self, table: Table<RowKey, V>) -> List<(RowKey, V)> {
  claim identical(result, rows_of(table, @household_id))

  rows = table.all().under(@household_id).to_list()
  prove rows.map(row => row.0).strictly_sorted((a, b) => a < b)
  prove rows.strictly_sorted((a, b) => a.0 < b.0)
  prove every (key, value) in rows {
    key.0 == @household_id and identical(table.row(key), some(value))
  }

  prove every (key, _) in rows_of(table, @household_id) { rows.map(row => row.0).has(key) }
  proof same_members_sorted(rows, rows_of(table, @household_id), (a, b) => a.0 < b.0)
  rows
}

// `task` finishes the sentence "Only the organizer can…".
pub fn organizer(db: State, user: User, task: Str) -> Member {
  me = member(db, user)
  if not me.is_organizer { fail calls.forbidden("Only the organizer can {task}.") }
  me
}

// ## The household

// `by_name` ignores capitals just as signing in does, and finds only a confirmed address.
pub fn may_start_household(db: State, accounts: Members, user: User) -> Bool {
  db.founders.is_empty() or db.founders.any(address => accounts.by_name(address)?.id == user.id)
}

pub fn household(db: State, me: Member) -> Household {
  db.households.get(me.household_id) else panic("a household stays until its last member leaves")
}

pub fn member_ids(db: State, me: Member) -> List<Text> {
  claim every id: Text {
    result.has(id) == (db.memberships.row(id)?.household_id == me.household_id)
  }

  claim result.strictly_sorted((a, b) => a < b)

  db.memberships.all_with_key(it => it.household, me.household_id).keys()
}

pub fn check_is_housemate(db: State, me: Member, person_id: Str) {
  if not db.is_member(person_id, me.household_id) {
    fail calls.not_found("That person isn't in your household.")
  }
}

// By id. Only the organizer sees any.
pub fn invitations(db: State, me: Member) -> List<(Text, Invitation)> {
  claim identical(result, if me.is_organizer { invitations_of(db, me.household_id) } else { [] })

  if not me.is_organizer { return [] }
  rows = db.invitations.all_with_key(it => it.household, me.household_id).to_list()
  proof same_members_sorted(rows, invitations_of(db, me.household_id), (a, b) => a.0 < b.0)
  rows
}

pub spec fn invitations_of(db: State, household_id: Str) -> [(Text, Invitation)] {
  db.invitations.entries().filter(row => row.1.household_id == household_id)
}

// Whoever has an invitation's link may see it and use it, until it expires.
pub fn open_invitation(db: State, id: Str, now: Moment) -> Invitation {
  if db.invitations.get(id) is some(invitation) and now < invitation.expires { return invitation }
  fail calls.not_found("That invitation has expired or been used. Ask for a new link.")
}

// ## Places

pub fn places(db: State, me: Member) -> List<(Text, Place)> {
  me.own_rows(db.places).map(((key, stored)) => (key.1, me.open(stored)))
}

pub fn place(db: State, me: Member, id: Str) -> Place {
  me.open(db.places.get(me.key(id)) else fail calls.not_found("That place has been removed."))
}

// The ids of the places that this member has turned down today. Some may have been removed since.
pub fn turned_down(db: State, me: Member, today: time.Date) -> List<Text> {
  if db.turn_downs.get(me.key(me.id)) is some(own) and own.day == today {
    own.place_ids
  } else {
    []
  }
}

// ## Errands

pub fn errands(db: State, me: Member) -> List<(Text, Errand)> {
  me.own_rows(db.errands).map(((key, stored)) => (key.1, me.open(stored)))
}

pub fn errand(db: State, me: Member, id: Str) -> Errand {
  stored =
    db.errands.get(me.key(id)) else fail calls.not_found("That errand has been done or deleted.")
  me.open(stored)
}

// Returns why this member may not edit or delete the errand, or none if they may. The list asks
// this too, so the page offers only what the server would allow.
pub fn refusal_to_change(db: State, me: Member, id: Str, saved: Errand) -> Text? {
  if claim_on(db, me, id) is some(held) {
    return "That errand is on {db.name_of(held.runner_id)}'s run, so it can't be changed now."
  }

  if saved.author_id == me.id or me.is_organizer { return none }
  "Only {db.name_of(saved.author_id)} or the organizer can change that errand."
}

pub fn errand_to_change(db: State, me: Member, id: Str) -> Errand {
  saved = errand(db, me, id)
  if refusal_to_change(db, me, id, saved) is some(reason) { fail calls.forbidden(reason) }
  saved
}

// Any member may mark an errand done, but not even the organizer can take one from its runner.
pub fn refusal_to_mark_done(db: State, me: Member, id: Str) -> Text? {
  held = try claim_on(db, me, id)
  if held.runner_id == me.id { return none }
  "That errand is on {db.name_of(held.runner_id)}'s run, so only they can mark it done."
}

pub fn errand_to_mark_done(db: State, me: Member, id: Str) -> Errand {
  saved = errand(db, me, id)
  if refusal_to_mark_done(db, me, id) is some(reason) { fail calls.forbidden(reason) }
  saved
}

// ## History

pub fn newest_done(db: State, me: Member, count: Int) -> List<(HistoryKey, DoneErrand)> {
  proved require 0 <= count <= 1_000_000  // This keeps well within what one walk can give.
  claim result.size == min(count, db.history.count_in(:under(me.household_id)))
  claim are_newest(result.map(row => row.0), db, me.household_id)
  claim every (key, record) in result { identical(me.record_at(db, key), some(record)) }

  rows = db.history.all().under(me.household_id).reversed().limit(count).to_list()
  prove are_newest(rows.map(row => row.0), db, me.household_id)
  records = rows.map(((key, stored)) => (key, me.open(stored)))
  prove records.map(row => row.0) == rows.map(row => row.0)
  records
}

// Whether `keys` go back through the household's history from its end, and skip nothing.
pub spec fn are_newest(keys: [HistoryKey], db: State, household_id: Str) -> Bool {
  keys.strictly_sorted((a, b) => a > b)
    and every key in keys { key.0 == household_id and db.history.row(key) is not none }
    and every key in keys {
      every later: HistoryKey {
        if later.0 == household_id and later > key and db.history.row(later) is not none {
          keys.has(later)
        }
      }
    }
}

// ## Runs

// By runner.
pub fn runs(db: State, me: Member) -> List<(Text, Run)> {
  me.own_rows(db.runs).map(((key, run)) => (key.1, run))
}

pub fn own_run(db: State, me: Member) -> Run? { db.runs.get(me.key(me.id)) }

pub fn claim_on(db: State, me: Member, errand_id: Str) -> Claim? {
  db.claims.get(me.key(errand_id))
}

pub fn own_claim(db: State, me: Member, errand_id: Str) -> Claim {
  if claim_on(db, me, errand_id) is some(held) and held.runner_id == me.id { return held }
  fail calls.forbidden("That errand isn't on your run.")
}

// By errand.
pub fn claims(db: State, me: Member) -> List<(Text, Claim)> {
  me.own_rows(db.claims).map(((key, held)) => (key.1, held))
}

// The keys of all of the household's errands that are on a run.
pub fn claimed_keys(db: State, me: Member) -> List<RowKey> {
  db.claims.keys_in(:under(me.household_id))
}

pub fn claimed_errand(db: State, me: Member, key: RowKey) -> Errand {
  me.open(db.errands.get(key) else panic("an errand isn't deleted while it's on a run"))
}

// The organizer may end anyone's run, and after a day so may any member, so that a forgotten one
// doesn't hold its errands for good.
pub fn may_end_run(me: Member, runner_id: Str, run: Run, now: Moment) -> Bool {
  runner_id == me.id or me.is_organizer or now >= run.started + 24h
}

pub fn run_to_end(db: State, me: Member, runner_id: Str, now: Moment) -> Run {
  // The rules would all hold if a housemate were always refused, so this says that they aren't.
  claim if db.runs.row(me.key(runner_id)) is some(saved) and now >= saved.started + 24h { succeeds }

  run = db.runs.get(me.key(runner_id)) else fail calls.not_found("That run has already ended.")
  if not may_end_run(me, runner_id, run, now) {
    fail calls.forbidden("Only the organizer can end someone else's run in its first 24 hours.")
  }

  run
}

// ## For claims

// The key that `id` has in this person's household.
pub spec fn key_for(db: State, user_id: Str, id: Str) -> RowKey? {
  membership = try db.memberships.row(user_id)
  (membership.household_id, id)
}

// These three open a private row, as a proof can. Each is none if the member has no such row.
pub spec fn Member.errand_at(self, db: State, key: RowKey) -> Errand? {
  if db.errands.row(key) is some(stored) and stored.read(@reader) is some(saved) {
    some(saved)
  } else {
    none
  }
}

pub spec fn Member.place_at(self, db: State, id: Str) -> Place? {
  if db.places.row(@key(id)) is some(stored) and stored.read(@reader) is some(saved) {
    some(saved)
  } else {
    none
  }
}

pub spec fn Member.record_at(self, db: State, key: HistoryKey) -> DoneErrand? {
  if db.history.row(key) is some(stored) and stored.read(@reader) is some(saved) {
    some(saved)
  } else {
    none
  }
}
