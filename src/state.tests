// These tests break each rule in `State.rules` on purpose. The mutations never do, so nothing else
// would notice if a rule were weakened or removed.

// Ann organizes the household "elm", where Bo, Cy and Ed live. Mal organizes "oak". Bo and Cy are
// both going to Boots, and Cy has claimed three of the four errands there, and ticked two off.
fn sample_state() -> State {
  var db = State {}
  db.households.insert("elm", Household { name: "Elm Street", organizer_id: "ann" })
  db.households.insert("oak", Household { name: "Oak Lane", organizer_id: "mal" })
  for id in ["ann", "bo", "cy", "ed"] {
    db.memberships.insert(id, Membership { household_id: "elm" })
  }

  db.memberships.insert("mal", Membership { household_id: "oak" })
  db.invitations.insert("open", invitation_lasting(1h))
  db.invitations.insert("expired", invitation_lasting(0s))
  for id in ["boots", "lloyds", "park", "unused"] { list_place(edit db, id, name: id) }
  db.errands.insert(("elm", "free"), errand_by("bo"))
  db.errands.insert(("elm", "held"), errand_by("bo"))
  send_bo_to(edit db, ["boots", "park"])
  db.runs.insert(("elm", "cy"), run_to("boots"))
  db.claims.insert(("elm", "held"), Claim { runner_id: "cy" })
  db.errands.insert(("elm", "ticked"), errand_by("bo"))
  db.claims.insert(("elm", "ticked"), Claim { runner_id: "cy", is_done: true })
  db.errands.insert(("elm", "weekly"), weekly_errand(day: 1))
  db.claims.insert(("elm", "weekly"), Claim { runner_id: "cy", is_done: true })
  db.errands.insert(("elm", "rent"), rent(day: 28, chosen_day: 31))
  db.turn_downs.insert(("elm", "cy"), turning_down("park"))
  db.history.insert(last_week, record_of(errand_by("bo")))
  db
}

fn invitation_lasting(time_left: Duration) -> Invitation {
  Invitation { household_id: "elm", guest_name: "Di", expires: Moment.epoch() + time_left }
}

// Returns the first rule that `user_id` would break by making this edit to the sample.
fn broken_by(user_id: Str, make_edit: fn(edit State), at: Moment = Moment.epoch()) -> Text? {
  before = sample_state()
  var after = copy before, tx = saved_state.fake_tx(user_id, at)
  make_edit(edit after)
  saved_state.run_rules(before, after, edit tx)
  tx.broken_rule.map(rule => "{rule.text()}")
}

test "nobody sets someone else's name" {
  expect broken_by("bo", db => db.names.put("bo", "Bo")) is none
  expect broken_by("ann", db => db.names.put("bo", "Bo")) == "nobody sets someone else's name"
}

test "only its organizer changes a household" {
  handed_over = Household { name: "Elm Street", organizer_id: "bo" }
  expect broken_by("ann", db => db.households.put("elm", handed_over)) is none
  expect broken_by(each("bo", "mal"), db => db.households.put("elm", handed_over))
    == "only its organizer changes a household"
}

// No account has an address here, so households.tests has the founders who are let through.
test "while there's a list of founders, no other account starts a household" {
  rule = "while there's a list of founders, no other account starts a household"
  expect broken_by("ann", db => { db.founders = ["ann@example.com"] }) == rule

  var before = sample_state()
  is_limited = each(false, true)
  if is_limited { before.founders = ["ann@example.com"] }
  var after = copy before, tx = saved_state.fake_tx("di", Moment.epoch())
  after.households.put("ash", Household { name: "Ash Road", organizer_id: "di" })
  let_di_in(edit after, "ash", none)
  saved_state.run_rules(before, after, edit tx)
  expect tx.broken_rule.map(broken => "{broken.text()}")
    == if is_limited { some(rule) } else { none }
}

fn elm_in(time_zone: Str) -> Household {
  Household { name: "Elm Street", organizer_id: "ann", time_zone }
}

test "a household's time zone is a known one" {
  expect broken_by("ann", db => db.households.put("elm", elm_in("Pacific/Auckland"))) is none
  expect broken_by("ann", db => db.households.put("elm", elm_in(each("Mars/Olympus", ""))))
    == "a household's time zone is a known one"
}

test "a household's organizer is one of its members" {
  rule = "a household's organizer is one of its members"
  given_away = Household { name: "Elm Street", organizer_id: "mal" }
  expect broken_by("ann", db => db.households.put("elm", given_away)) == rule
  expect broken_by("ann", db => db.memberships.remove("ann")) == rule
}

test "only the organizer invites people" {
  expect broken_by("ann", db => db.invitations.put("new", invitation_lasting(168h))) is none
  expect broken_by(each("bo", "mal"), db => db.invitations.put("new", invitation_lasting(168h)))
    == "only the organizer invites people"
}

fn let_di_in(edit db: State, household_id: Str, invitation_id: Text?, uses_it_up: Bool = true) {
  db.memberships.put("di", Membership { household_id, invitation_id })
  if uses_it_up and invitation_id is some(id) { db.invitations.remove(id) }
}

test "joining a household uses up an invitation that hasn't expired" {
  rule = "joining a household uses up an invitation that hasn't expired"
  expect broken_by("di", db => let_di_in(edit db, "elm", "open")) is none
  expect broken_by("di", db => let_di_in(edit db, "elm", none)) == rule
  expect broken_by("di", db => let_di_in(edit db, "elm", "expired")) == rule
  expect broken_by("di", db => let_di_in(edit db, "oak", "open")) == rule
  expect broken_by("di", db => let_di_in(edit db, "elm", "open", uses_it_up: false)) == rule
  expect broken_by("ann", db => let_di_in(edit db, "elm", "open")) == rule
}

fn remove_ed(edit db: State, withdrawn: [Str]) {
  db.memberships.remove("ed")
  for id in withdrawn { db.invitations.remove(id) }
}

test "only the organizer removes someone else, and nobody leaves with a run under way" {
  rule = "only the organizer removes someone else, and nobody leaves with a run under way"
  expect broken_by("ed", db => db.memberships.remove("ed")) is none
  expect broken_by("ann", db => remove_ed(edit db, withdrawn: ["open", "expired"])) is none
  expect broken_by(each("bo", "mal"), db => db.memberships.remove("ed")) == rule
  expect broken_by("bo", db => db.memberships.remove("bo")) == rule
}

test "removing someone leaves the household with no invitation" {
  rule = "removing someone leaves the household with no invitation"
  expect broken_by("ann", db => remove_ed(edit db, withdrawn: [])) == rule
  expect broken_by("ann", db => remove_ed(edit db, withdrawn: [each("open", "expired")])) == rule
}

test "an invitation lasts a week, unless it's used or the organizer withdraws it" {
  rule = "an invitation lasts a week, unless it's used or the organizer withdraws it"
  too_short_or_long = invitation_lasting(each(167h, 169h))
  expect broken_by("ann", db => db.invitations.put("new", too_short_or_long)) == rule
  expect broken_by("ann", db => db.invitations.remove("open")) is none
  expect broken_by(each("bo", "mal"), db => db.invitations.remove("open")) == rule
}

fn close_elm(edit db: State, forgotten: Str) {
  if forgotten != "places" { _ = db.places.remove_range(:under("elm")) }
  if forgotten != "errands" { _ = db.errands.remove_range(:under("elm")) }
  if forgotten != "runs" { _ = db.runs.remove_range(:under("elm")) }
  if forgotten != "claims" { _ = db.claims.remove_range(:under("elm")) }
  if forgotten != "turn_downs" { _ = db.turn_downs.remove_range(:under("elm")) }
  if forgotten != "history" { _ = db.history.remove_range(:under("elm")) }
  if forgotten != "ed" { db.memberships.remove("ed") }
  if forgotten != "invitation" { db.invitations.remove("open") }
  for id in ["ann", "bo", "cy"] { db.memberships.remove(id) }
  db.invitations.remove("expired")
  db.households.remove("elm")
}

test "a household that's closed leaves nothing behind" {
  forgotten = each(
    "nothing",
    "places",
    "errands",
    "runs",
    "claims",
    "turn_downs",
    "history",
    "ed",
    "invitation",
  )
  before = sample_state()
  var after = copy before
  close_elm(edit after, forgotten)
  expect rules.closing_leaves_nothing(before, after) == (forgotten == "nothing")
  expect broken_by("ann", db => db.households.remove("elm"))
    == "a household that's closed leaves nothing behind"
}

fn list_place(edit db: State, id: Str, name: Str) {
  db.places.put(("elm", id), Private("elm", Place { name, kind: :pharmacy, note: "" }))
}

test "only the organizer changes the list of places" {
  expect broken_by("ann", db => list_place(edit db, "new", "Zoo")) is none
  expect broken_by(each("bo", "mal"), db => list_place(edit db, "new", "Zoo"))
    == "only the organizer changes the list of places"
}

test "a place isn't given a name that another has" {
  rule = "a place isn't given a name that another has"
  expect broken_by("ann", db => list_place(edit db, "boots", "Boo\u{200b}ts")) is none
  expect broken_by("ann", db => list_place(edit db, each("new", "park"), "Boo\u{200b}ts")) == rule
  expect broken_by("ann", db => {
    list_place(edit db, "new", "Post Office")
    list_place(edit db, "newer", "Post  Office")
  }) == rule
}

fn errand_by(author_id: Str, place_id: Str = "boots") -> Private<Errand> {
  due = time.date(Moment.epoch())
  Private("elm", Errand {
    title: "Aspirin",
    note: "",
    due,
    chosen_day: due.day,
    place_ids: [place_id],
    author_id,
  })
}

fn revised(stored: Private<Errand>, revision: Int = 1) -> Private<Errand> {
  Private("elm", Errand { ..opened(stored), revision })
}

test "a member adds errands in their own name, and only they or the organizer change them" {
  rule = "a member adds errands in their own name, and only they or the organizer change them"
  expect broken_by("cy", db => db.errands.put(("elm", "new"), errand_by("cy"))) is none
  expect broken_by("cy", db => db.errands.put(("elm", "new"), errand_by("bo"))) == rule
  expect broken_by("mal", db => db.errands.put(("elm", "new"), errand_by("mal"))) == rule
  expect broken_by(each("ann", "bo"), db => db.errands.remove(("elm", "free"))) is none
  expect broken_by("cy", db => db.errands.remove(("elm", "free"))) == rule
  expect broken_by("ann", db => db.errands.put(("elm", "free"), errand_by("cy"))) == rule
}

test "an errand's places are on the household's list" {
  rule = "an errand's places are on the household's list"
  expect broken_by("bo", db => db.errands.put(("elm", "new"), errand_by("bo", "moon"))) == rule
  expect broken_by("ann", db => db.places.remove(("elm", "boots"))) == rule
  expect broken_by("ann", db => db.places.remove(("elm", "unused"))) is none
}

// `day` is in February.
fn rent(day: time.Day, chosen_day: time.Day, note: Note = "") -> Private<Errand> {
  due = time.Date.of(1970, 2, day) else never
  Private("elm", Errand { ..opened(errand_by("bo")), due, chosen_day, note, repeat: :monthly })
}

fn broken_by_saving(id: Str, row: Private<Errand>, revision: Int = 1) -> Text? {
  broken_by("bo", db => db.errands.put(("elm", id), revised(row, revision)))
}

test "a monthly errand keeps its day, until its date is changed or it's made monthly" {
  rule = "a monthly errand keeps its day, until its date is changed or it's made monthly"
  expect broken_by_saving("rent", rent(28, 31, note: "Cash")) is none
  expect broken_by_saving("rent", rent(28, 28, note: "Cash")) == rule
  expect broken_by_saving("rent", rent(27, 27)) is none
  expect broken_by_saving("rent", rent(27, 31)) == rule

  id = each("new", "free")
  expect broken_by_saving(id, rent(28, 28)) is none
  expect broken_by_saving(id, rent(28, 31)) == rule
}

test "an errand's ready date isn't after its due date" {
  (id, days_late) = (each("new", "free"), each(-1, 0, 1))
  errand = opened(errand_by("bo"))
  row = Private("elm", Errand { ..errand, ready_from: errand.due.plus_days(days_late) })
  expect broken_by_saving(id, row)
    == if days_late > 0 { some("an errand's ready date isn't after its due date") } else { none }
}

test "each change to an errand raises its revision" {
  moved = errand_by("bo", "lloyds")
  expect broken_by_saving("free", moved) is none
  expect broken_by_saving("free", moved, revision: each(0, -1))
    == "each change to an errand raises its revision"
}

fn run_to(place_id: Str) -> Run { Run { stops: [place_id], started: Moment.epoch() } }

fn send_bo_to(edit db: State, stops: List<Text>) {
  db.runs.put(("elm", "bo"), Run { stops, started: Moment.epoch() })
}

test "a run has stops, which are on the household's list, and none of them twice" {
  rule = "a run has stops, which are on the household's list, and none of them twice"
  expect broken_by("bo", db => send_bo_to(edit db, ["lloyds", "boots"])) is none
  expect broken_by("bo", db => send_bo_to(edit db, [])) == rule
  expect broken_by("bo", db => send_bo_to(edit db, ["boots", "moon"])) == rule
  expect broken_by("bo", db => send_bo_to(edit db, ["boots", "lloyds", "boots"])) == rule
  expect broken_by("ann", db => db.places.remove(("elm", "park"))) == rule
}

test "nobody takes an errand from someone else's run" {
  expect broken_by("bo", db => db.claims.put(("elm", "held"), Claim { runner_id: "bo" }))
    == "nobody takes an errand from someone else's run"
}

test "only its runner changes a run, though the organizer can end it, as can a housemate after a day" {
  rule =
    "only its runner changes a run, though the organizer can end it, as can a housemate after a day"
  expect broken_by("bo", db => db.claims.put(("elm", "free"), Claim { runner_id: "bo" })) is none
  expect broken_by("ann", db => db.claims.put(("elm", "free"), Claim { runner_id: "bo" })) == rule
  expect broken_by(each("ann", "cy"), db => db.claims.remove(("elm", "held"))) is none
  expect broken_by(each("bo", "mal"), db => db.claims.remove(("elm", "held"))) == rule
  expect broken_by("ann", db => db.runs.put(("elm", "bo"), run_to("lloyds"))) == rule
  expect broken_by("mal", db => db.runs.put(("elm", "mal"), run_to("lloyds"))) == rule
  expect broken_by(each("ann", "bo"), db => db.runs.remove(("elm", "bo"))) is none
  expect broken_by("cy", db => db.runs.remove(("elm", "bo"))) == rule
}

test "a day-old run can be ended by a housemate, who can do nothing else to it" {
  rule =
    "only its runner changes a run, though the organizer can end it, as can a housemate after a day"
  day_on = Moment.epoch() + 24h
  expect broken_by("ed", db => db.runs.remove(("elm", "bo")), at: day_on) is none
  expect broken_by("ed", db => db.runs.remove(("elm", "bo")), at: day_on - 1ms) == rule
  expect broken_by("mal", db => db.runs.remove(("elm", "bo")), at: day_on) == rule
  expect broken_by("ed", db => send_bo_to(edit db, ["boots"]), at: day_on) == rule
  expect broken_by("ed", db => db.claims.remove(("elm", "held")), at: day_on) == rule
  ticked = Claim { runner_id: "cy", is_done: true }
  expect broken_by("ed", db => db.claims.put(("elm", "held"), ticked), at: day_on) == rule
}

test "a run keeps the time at which it really started" {
  rule = "a run keeps the time at which it really started"
  later = Moment.epoch() + 1h
  (older, newer) = (run_to("boots"), Run { ..run_to("boots"), started: later })
  expect broken_by("bo", db => db.runs.put(("elm", "bo"), older), at: later) is none
  expect broken_by("bo", db => db.runs.put(("elm", "bo"), newer), at: later) == rule
  expect broken_by("ed", db => db.runs.put(("elm", "ed"), newer), at: later) is none
  expect broken_by("ed", db => db.runs.put(("elm", "ed"), older), at: later) == rule
}

test "a claimed errand can be done at one of its runner's stops" {
  rule = "a claimed errand can be done at one of its runner's stops"
  expect broken_by("ann", db => db.claims.put(("elm", "free"), Claim { runner_id: "ann" })) == rule
  expect broken_by("bo", db => db.claims.put(("elm", "missing"), Claim { runner_id: "bo" })) == rule
  expect broken_by("cy", db => db.runs.put(("elm", "cy"), run_to("lloyds"))) == rule
  expect broken_by("cy", db => db.runs.remove(("elm", "cy"))) == rule
}

test "an errand isn't edited or deleted while it's on a run" {
  rule = "an errand isn't edited or deleted while it's on a run"
  expect broken_by("bo", db => db.errands.remove(("elm", "held"))) == rule
  expect broken_by("bo", db => db.errands.put(("elm", "held"), errand_by("bo", "lloyds"))) == rule
}

fn opened(stored: Private<Errand>) -> Errand { stored.read(private_rows.read_as("elm")) else never }

fn record_of(errand: Private<Errand>, runner_id: Str = "cy") -> Private<DoneErrand> {
  Private("elm", DoneErrand { errand: opened(errand), runner_id })
}

fn record_as_done(edit db: State, id: Str) {
  db.history.put(("elm", Moment.epoch(), id), record_of(db.errands.get(("elm", id)) else never))
  db.claims.remove(("elm", id))
}

const last_week: HistoryKey = ("elm", Moment.epoch() - 24h * 7, "weekly")

test "a record of what was done stays as it is until the household closes" {
  rule = "a record of what was done stays as it is until the household closes"
  expect broken_by("ann", db => db.history.remove(last_week)) == rule
  expect broken_by("cy", db => db.history.put(last_week, record_of(errand_by("cy")))) == rule
}

fn end_cys_run(edit db: State) {
  db.runs.remove(("elm", "cy"))
  db.claims.remove(("elm", "held"))
  for id in ["ticked", "weekly"] { record_as_done(edit db, id) }
  db.errands.remove(("elm", "ticked"))
  db.errands.put(("elm", "weekly"), revised(weekly_errand(day: 8, ready_on: 6)))
}

// Ann ends Cy's run, and saves this record of an errand that he ticked off.
fn broken_by_recording(record: Private<DoneErrand>, at: Moment = Moment.epoch()) -> Text? {
  broken_by("ann", db => {
    end_cys_run(edit db)
    db.history.put(("elm", at, "ticked"), record)
  })
}

// Takes an errand that doesn't repeat off the list, as done by `doer_id`.
fn mark_done(edit db: State, id: Str, doer_id: Str) {
  db.history.put(("elm", Moment.epoch(), id), record_of(errand_by("bo"), doer_id))
  db.claims.remove(("elm", id))
  db.errands.remove(("elm", id))
}

test "an errand that's done is recorded as it was, with whoever did it and the time" {
  rule = "an errand that's done is recorded as it was, with whoever did it and the time"
  expect broken_by_recording(record_of(errand_by("bo"))) is none
  expect broken_by_recording(record_of(errand_by("bo"), runner_id: "ann")) == rule
  expect broken_by_recording(record_of(errand_by("bo", "lloyds"))) == rule
  expect broken_by_recording(record_of(errand_by("bo")), at: Moment.epoch() + 1h) == rule

  expect broken_by("ed", db => mark_done(edit db, "free", "bo")) == rule
  expect broken_by("ann", db => mark_done(edit db, each("held", "ticked"), "ann")) == rule
  expect broken_by("ed", db => mark_done(edit db, "missing", "ed")) == rule
  expect broken_by("cy", db => {
    db.claims.remove(("elm", "ticked"))
    db.errands.remove(("elm", "ticked"))
  }) == rule
}

test "you mark one errand done at a time, never on someone else's run, and that changes no run" {
  rule = "you mark one errand done at a time, never on someone else's run, and that changes no run"
  claimed = each("held", "ticked")
  expect broken_by("ed", db => mark_done(edit db, "free", "ed")) is none
  expect broken_by("cy", db => mark_done(edit db, claimed, "cy")) is none
  expect broken_by("ann", db => mark_done(edit db, claimed, "cy")) == rule
  expect broken_by("cy", db => {
    for id in ["free", claimed] { mark_done(edit db, id, "cy") }
  }) == rule

  expect broken_by("bo", db => {
    mark_done(edit db, "free", "bo")
    db.runs.remove(("elm", "bo"))
  }) == rule

  // So the end of a run can't record an errand that wasn't ticked off.
  expect broken_by(each("ann", "cy"), db => {
    end_cys_run(edit db)
    mark_done(edit db, "held", "cy")
  }) == rule
}

// `day` is in January 1970. These tests' changes are made on the first.
fn weekly_errand(day: time.Day, ready_on: Int? = none, note: Note = "") -> Private<Errand> {
  due = time.Date { year: 1970, month: 1, day }
  ready_from = ready_on.map(it => due.with_day(it))
  Private("elm", Errand { ..opened(errand_by("bo")), due, ready_from, note, repeat: :weekly })
}

// Cy records the errand as done, and leaves `next` in its place on the list.
fn broken_by_doing(id: Str, next: Private<Errand>?, revision: Int = 1) -> Text? {
  broken_by("cy", db => {
    record_as_done(edit db, id)
    if next is some(row) {
      db.errands.put(("elm", id), revised(row, revision))
    } else {
      db.errands.remove(("elm", id))
    }
  })
}

test "an errand that's done leaves the list, or if it repeats, comes back on its next date" {
  rule = "an errand that's done leaves the list, or if it repeats, comes back on its next date"
  once = each("ticked", "held", "free")
  expect broken_by_doing(once, none) is none
  expect broken_by_doing(once, errand_by("bo")) == rule
  expect broken_by("cy", db => record_as_done(edit db, once)) == rule
  expect broken_by_doing("rent", each(none, some(rent(28, 31)))) == rule
  expect broken_by_doing("weekly", weekly_errand(day: 8, ready_on: 6)) is none
  expect broken_by_doing("weekly", weekly_errand(day: 8, ready_on: 6), revision: 0) == rule
  expect broken_by_doing("weekly", none) == rule
  expect broken_by_doing("weekly", weekly_errand(day: 8, ready_on: 6, note: "A crate")) == rule

  (day, ready_on): (time.Day, Int) = each((1, 1), (2, 2), (15, 13))
  expect broken_by_doing("weekly", weekly_errand(day, ready_on)) == rule
  wrong_day = each(none, some(1), some(5), some(7))
  expect broken_by_doing("weekly", weekly_errand(day: 8, ready_on: wrong_day)) == rule
}

test "the next date goes by the household's own day" {
  // It's January 8 in UTC, and still the 7th in Honolulu.
  at = Moment.epoch() + 24h * 7
  var before = sample_state()
  before.households.put("elm", elm_in("Pacific/Honolulu"))
  var after = copy before
  after.history.put(("elm", at, "weekly"), record_of(weekly_errand(day: 1)))
  (day, ready_on): (time.Day, Int) = each((8, 8), (15, 13))
  after.errands.put(("elm", "weekly"), revised(weekly_errand(day, ready_on)))
  expect rules.done_errands_move_on(before, after, private_rows.read_as("elm"), at) == (day == 8)
}

fn turning_down(place_id: Str) -> TurnDowns {
  TurnDowns { day: time.date(Moment.epoch()), place_ids: [place_id] }
}

test "you turn places down only for yourself, and that ends when you leave" {
  rule = "you turn places down only for yourself, and that ends when you leave"
  expect broken_by("cy", db => db.turn_downs.put(("elm", "cy"), turning_down("boots"))) is none
  expect broken_by("cy", db => db.turn_downs.remove(("elm", "cy"))) is none
  expect broken_by("mal", db => db.turn_downs.put(("elm", "mal"), turning_down("boots"))) == rule

  other = each("ann", "bo")
  expect broken_by(other, db => db.turn_downs.put(("elm", "cy"), turning_down("boots"))) == rule
  expect broken_by(other, db => db.turn_downs.remove(("elm", "cy"))) == rule
  expect broken_by("ed", db => {
    db.turn_downs.put(("elm", "ed"), turning_down("boots"))
    db.memberships.remove("ed")
  }) == rule
}

test "no opening hours, time zone or “Not today” changes a run's stops, claims or ticks" {
  (cause, effect) =
    (each("hours", "zone", "turn_down", "start_over"), each("stop", "claim", "none"))
  user_id = if cause == "hours" or cause == "zone" { "ann" } else { "cy" }
  broken = broken_by(user_id, db => {
    match cause {
      "hours" => {
        always_shut = Place { name: "Boots", kind: :pharmacy, note: "", hours: Week {} }

        db.places.put(("elm", "boots"), Private("elm", always_shut))
      }
      "zone" => db.households.put("elm", elm_in("Asia/Tokyo"))
      "turn_down" => db.turn_downs.put(("elm", "cy"), turning_down("boots"))
      else => db.turn_downs.remove(("elm", "cy"))
    }

    if effect == "claim" { db.claims.remove(("elm", "held")) }
    if effect == "stop" {
      db.runs.put(("elm", user_id), Run { ..run_to("boots"), stops: ["boots", "park"] })
    }
  })

  rule = "no opening hours, time zone or “Not today” changes a run's stops, claims or ticks"
  expect broken == if effect == "none" { none } else { some(rule) }
}

// Other rules would stop most of these first, so this tries the one rule alone.
test "nobody outside a household changes its places, errands, runs or history" {
  before = sample_state()
  var after = copy before
  match each("places", "errands", "runs", "claims", "turn_downs", "history") {
    "places" => after.places.remove(("elm", "unused"))
    "errands" => after.errands.remove(("elm", "free"))
    "runs" => after.runs.remove(("elm", "bo"))
    "claims" => after.claims.remove(("elm", "held"))
    "turn_downs" => after.turn_downs.remove(("elm", "cy"))
    else => after.history.remove(last_week)
  }

  expect rules.outsiders_change_nothing(before, after, "ann")
  expect not rules.outsiders_change_nothing(before, after, each("mal", "di", ""))
}
