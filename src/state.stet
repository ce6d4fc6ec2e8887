// What the server saves, and the rules that every change has to follow. Rows are held in memory,
// and each change is synced to a log on disk before the reply is sent.
import time
import tzdata
import zone { LocalTime }
import server/members
import server/private_rows { Private }
import server/saved_state
import server/store
import ../share/defaults { default_days_before }
import ../share/opening_hours { Week }
import ./repeats { DaysBefore, Repeat }
import ./rules

// A form shows the message that follows each `where`.
pub type UserName = Text
  where not it.is_blank() and it.char_count() <= 40, "Enter a name of up to 40 characters."

pub type HouseholdName = Text
  where not it.is_blank() and it.char_count() <= 60, "Enter a name of up to 60 characters."

// `time_zone` is a name such as America/Los_Angeles.
pub data Household { name: HouseholdName, organizer_id: Text, time_zone: Text = "UTC" }

// UTC is in the database too, but the prover can't look it up.
pub fn is_time_zone(name: Str) -> Bool { name == "UTC" or tzdata.load(name) is not none }

// What the household's own calendar and clock show.
pub fn Household.time_at(self, at: Moment) -> LocalTime {
  home = tzdata.load(@time_zone) else panic("only a known time zone is saved")
  home.to_local(at)
}

pub fn Household.date_at(self, at: Moment) -> time.Date { @time_at(at).date }

// `invitation_id` is the one that let them in, or none if they started the household.
pub data Membership { household_id: Text, invitation_id: Text? = none }

pub data MembershipIndexes { household: store.Index<Text> }

pub MembershipIndexes is store.Indexes<Text, Membership> {
  fn add_keys(edit self, _user_id: Text, membership: Membership) {
    @household.add(membership.household_id)
  }
}

// `guest_name` only reminds the organizer whom they gave the link to.
pub data Invitation { household_id: Text, guest_name: UserName, expires: Moment }

pub data InvitationIndexes { household: store.Index<Text> }

pub InvitationIndexes is store.Indexes<Text, Invitation> {
  fn add_keys(edit self, _id: Text, invitation: Invitation) {
    @household.add(invitation.household_id)
  }
}

pub type PlaceName = Text
  where not it.is_blank() and it.char_count() <= 40, "Name the place, in up to 40 characters."

pub type Note = Text where it.char_count() <= 300, "Keep the note to 300 characters."

pub type PlaceKind =
  | groceries
  | pharmacy
  | post
  | hardware
  | library
  | bank
  | cleaner
  | shop
  | other

// A place with no hours is always open.
pub data Place { name: PlaceName, kind: PlaceKind, note: Note, hours: Week? = none }

pub type Title = Text
  where not it.is_blank() and it.char_count() <= 80, "Say what needs doing, in up to 80 characters."

pub type PlaceIds = List<Text> where not it.is_empty(), "Choose at least one place."

// An errand can be done at any one of its places. A monthly one comes back on `chosen_day`, which
// is later than its due date's day while it's in a month that's too short.
pub data Errand {
  title: Title,
  note: Note,
  due: time.Date,
  ready_from: time.Date? = none,
  repeat: Repeat = :once,
  days_before: DaysBefore = default_days_before,
  chosen_day: time.Day,
  place_ids: PlaceIds,
  author_id: Text,

  // This rises each time that it's edited or done, even if it ends up looking as it once did.
  revision: Int = 0,
}

pub Errand is store.Row {
  version = 2

  fn upgrade(take old: ErrandV1) -> Errand {
    ErrandV1 { title, note, due, repeat, place_ids, author_id } = take old
    Errand { title, note, due, repeat, chosen_day: due.day, place_ids, author_id }
  }
}

// An errand as it was saved before it had a `chosen_day`.
data ErrandV1 {
  title: Title,
  note: Note,
  due: time.Date,
  repeat: Repeat = :once,
  place_ids: PlaceIds,
  author_id: Text,
}

pub ErrandV1 is store.Row

// Someone's trip, from their first planned stop until they're back. `stops` has the places' ids, in
// the order that they'll be visited.
pub data Run { stops: List<Text>, started: Moment }

// Puts an errand on someone's run. `is_done` is their tick, and the errand isn't really done until
// it's recorded.
pub data Claim { runner_id: Text, is_done: Bool = false }

// The places that someone said "Not today" to. They only count while it's `day` at home.
pub data TurnDowns { day: time.Date, place_ids: List<Text> }

// The record of an errand that was done. `runner_id` is whoever did it, even without a run. It has
// that name in saved data.
pub data DoneErrand { errand: Errand, runner_id: Text }

// The key of a row that belongs to a household. It's the household's id and then the row's.
pub type RowKey = (Text, Text)

// The household, the time that the run ended or the errand was marked done, and the errand.
pub type HistoryKey = (Text, Moment, Text)

pub type State {
  // These two are by user id, so a person is in at most one household.
  pub names: store.Table<Text, UserName> = store.Table(),
  pub memberships: store.Table<Text, Membership, store.InMemory, MembershipIndexes> = store.Table(),

  pub households: store.Table<Text, Household> = store.Table(),

  // An invitation's id is the hash of the code in its link. The code itself isn't saved.
  pub invitations: store.Table<Text, Invitation, store.InMemory, InvitationIndexes> = store.Table(),

  // A private row's owner is its household, and access.stet opens it only for that one's members.
  pub places: store.Table<RowKey, Private<Place>> = store.Table(),
  pub errands: store.Table<RowKey, Private<Errand>> = store.Table(),

  // By runner, so a person has at most one run.
  pub runs: store.Table<RowKey, Run> = store.Table(),

  // By errand, so there's no way to save an errand on two runs.
  pub claims: store.Table<RowKey, Claim> = store.Table(),

  // By person, for the last day on which they turned anything down.
  pub turn_downs: store.Table<RowKey, TurnDowns> = store.Table(),

  pub history: store.Table<HistoryKey, Private<DoneErrand>> = store.Table(),

  // The addresses in the setting FOUNDERS. Each start saves them here, where the rules can see
  // them.
  pub founders: List<Text> = [],
}

pub State is store.Tables

pub fn State.name_of(self, user_id: Str) -> Text {
  @names.get(user_id) else panic("creating an account saves a name")
}

pub fn State.household_of(self, user_id: Str) -> Text? { @memberships.get(user_id)?.household_id }

// The rules and the mutations both call these two, so only their claims would notice a slip in
// them.
pub fn State.is_member(self, user_id: Str, household_id: Str) -> Bool {
  claim result == (@memberships.row(user_id)?.household_id == household_id)

  @memberships.get(user_id) is some(membership) and membership.household_id == household_id
}

pub fn State.is_organizer(self, user_id: Str, household_id: Str) -> Bool {
  claim result == (@households.row(household_id)?.organizer_id == user_id)

  @households.get(household_id) is some(household) and household.organizer_id == user_id
}

pub const database = saved_state.Database<State>.new()

// Users sign in with an email address that they've shown is theirs. Their session is in a cookie.
pub const store_options: saved_state.Options = saved_state.Options {
  members: members.Options { token_transport: :cookie, names: :confirmed_emails },
}

pub State is saved_state.Stored {
  keeps_members = true
  keeps_jobs = true

  // These run after every change, and nothing is saved if one is broken. Each `proved require`
  // also has the prover show that no mutation ever breaks that rule. rules.stet spells them out.
  fn rules(before: State, after: State, edit tx: saved_state.Tx) {
    // A new table won't compile until it's listed here, as a reminder to give it a rule.
    State {
      names: _,
      memberships: _,
      households: _,
      invitations: _,
      places: _,
      errands: _,
      runs: _,
      claims: _,
      turn_downs: _,
      history: _,
      founders: _,
    } = after

    reader = private_rows.read_as(before.household_of(tx.user_id) else "")

    kept_names = tx.keeps_rule(
      "nobody sets someone else's name",
      rules.names_are_own(before, after, tx.user_id),
    )
    proved require kept_names

    kept_households = tx.keeps_rule(
      "only its organizer changes a household",
      rules.organizer_keeps_household(before, after, tx.user_id),
    )
    proved require kept_households

    kept_founders = tx.keeps_rule(
      "while there's a list of founders, no other account starts a household",
      rules.founders_start_households(before, after, tx.user_id, tx.members),
    )
    proved require kept_founders

    kept_zone = tx.keeps_rule(
      "a household's time zone is a known one",
      rules.time_zones_are_known(before, after),
    )
    proved require kept_zone

    kept_organizer = tx.keeps_rule(
      "a household's organizer is one of its members",
      rules.organizer_is_member(before, after),
    )
    proved require kept_organizer

    kept_inviting = tx.keeps_rule(
      "only the organizer invites people",
      rules.organizer_invites(before, after, tx.user_id),
    )
    proved require kept_inviting

    kept_joining = tx.keeps_rule(
      "joining a household uses up an invitation that hasn't expired",
      rules.joining_takes_invitation(before, after, tx.user_id, tx.now),
    )
    proved require kept_joining

    kept_leaving = tx.keeps_rule(
      "only the organizer removes someone else, and nobody leaves with a run under way",
      rules.leaving_is_allowed(before, after, tx.user_id),
    )
    proved require kept_leaving

    kept_week = tx.keeps_rule(
      "an invitation lasts a week, unless it's used or the organizer withdraws it",
      rules.invitations_last_a_week(before, after, tx.user_id, tx.now),
    )
    proved require kept_week

    kept_closing = tx.keeps_rule(
      "a household that's closed leaves nothing behind",
      rules.closing_leaves_nothing(before, after),
    )
    proved require kept_closing

    kept_out = tx.keeps_rule(
      "removing someone leaves the household with no invitation",
      rules.removal_leaves_no_invitation(before, after, tx.user_id),
    )
    proved require kept_out

    kept_places = tx.keeps_rule(
      "only the organizer changes the list of places",
      rules.organizer_keeps_places(before, after, tx.user_id),
    )
    proved require kept_places

    kept_distinct = tx.keeps_rule(
      "a place isn't given a name that another has",
      rules.new_place_names_are_free(before, after, reader),
    )
    proved require kept_distinct

    kept_authors = tx.keeps_rule(
      "a member adds errands in their own name, and only they or the organizer change them",
      rules.authors_keep_errands(before, after, tx.user_id, reader, tx.now),
    )
    proved require kept_authors

    kept_listed = tx.keeps_rule(
      "an errand's places are on the household's list",
      rules.errand_places_are_listed(before, after, reader),
    )
    proved require kept_listed

    kept_day = tx.keeps_rule(
      "a monthly errand keeps its day, until its date is changed or it's made monthly",
      rules.monthly_errands_keep_their_day(before, after, reader, tx.now),
    )
    proved require kept_day

    kept_ready = tx.keeps_rule(
      "an errand's ready date isn't after its due date",
      rules.errands_are_ready_in_time(before, after, reader, tx.now),
    )
    proved require kept_ready

    kept_exclusive = tx.keeps_rule(
      "nobody takes an errand from someone else's run",
      rules.claims_never_change_hands(before, after),
    )
    proved require kept_exclusive

    kept_own_runs = tx.keeps_rule(
      "only its runner changes a run, though the organizer can end it, as can a housemate after a day",
      rules.runners_keep_runs(before, after, tx.user_id, tx.now),
    )
    proved require kept_own_runs

    kept_start = tx.keeps_rule(
      "a run keeps the time at which it really started",
      rules.runs_keep_their_start(before, after, tx.now),
    )
    proved require kept_start

    kept_covered = tx.keeps_rule(
      "a claimed errand can be done at one of its runner's stops",
      rules.stops_cover_claims(before, after, reader),
    )
    proved require kept_covered

    kept_fixed = tx.keeps_rule(
      "an errand isn't edited or deleted while it's on a run",
      rules.claimed_errands_are_fixed(before, after, tx.now),
    )
    proved require kept_fixed

    kept_history = tx.keeps_rule(
      "a record of what was done stays as it is until the household closes",
      rules.history_is_kept(before, after),
    )
    proved require kept_history

    kept_recording = tx.keeps_rule(
      "an errand that's done is recorded as it was, with whoever did it and the time",
      rules.done_errands_are_recorded(before, after, tx.user_id, reader, tx.now),
    )
    proved require kept_recording

    kept_marking = tx.keeps_rule(
      "you mark one errand done at a time, never on someone else's run, and that changes no run",
      rules.marking_done_is_personal(before, after, tx.user_id),
    )
    proved require kept_marking

    kept_moving_on = tx.keeps_rule(
      "an errand that's done leaves the list, or if it repeats, comes back on its next date",
      rules.done_errands_move_on(before, after, reader, tx.now),
    )
    proved require kept_moving_on

    kept_revisions = tx.keeps_rule(
      "each change to an errand raises its revision",
      rules.changes_raise_revisions(before, after, reader),
    )
    proved require kept_revisions

    kept_turn_downs = tx.keeps_rule(
      "you turn places down only for yourself, and that ends when you leave",
      rules.turn_downs_are_own(before, after, tx.user_id),
    )
    proved require kept_turn_downs

    kept_runs_still = tx.keeps_rule(
      "no opening hours, time zone or “Not today” changes a run's stops, claims or ticks",
      rules.advice_leaves_runs_alone(before, after),
    )
    proved require kept_runs_still

    kept_apart = tx.keeps_rule(
      "nobody outside a household changes its places, errands, runs or history",
      rules.outsiders_change_nothing(before, after, tx.user_id),
    )
    proved require kept_apart

    // No mutation is ever stopped by the guard in `invariants`.
    if not tx.skips_proof {
      proved require if rules.all_stops_are_listed(before) { rules.all_stops_are_listed(after) }
    }
  }

  // This runs after every change too, and on all the saved rows when a new release starts. So a
  // proof can rely on it for any row.
  fn invariants(before: State, after: State, edit checks: saved_state.Checks) {
    checks.guard_rule(
      "a run has stops, which are on the household's list, and none of them twice",
      rules.stops_are_listed(before, after),
    )

    prove if checks.have_passed() { rules.new_runs_are_listed(before, after) }
    proved require if rules.all_stops_are_listed(before) and checks.have_passed() {
      rules.all_stops_are_listed(after)
    }
  }
}

pub proof fn a_new_server_has_no_unlisted_stops() { claim rules.all_stops_are_listed(State {}) }
