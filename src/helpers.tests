// What scenes share. Most of these send the calls that the page would, as the client that they're
// given, and name a place or an errand as its screen does. Accounts come from account.tests.
import calls { Edit, ExportCall, Seen }
import test_tabs { BrowserTab, css, open_blank_tab }
import time { Date }
import server/scenarios { TestClient, wait }
import ../share/opening_hours { ClockTime, Times, Week }
import ./account { joined, sign_in_by_form }
import ./errands { ErrandDetails, ListedErrand, Version }
import ./history
import ./households
import ./invitations
import ./not_today
import ./outings
import ./places { Place, PlaceDetails }
import ./plan
import ./repeats { DaysBefore, Repeat }
import ./runs

// ## A household to start from

// A household whose organizer is Ann, and the ids of its places.
pub data Street {
  ann: TestClient,
  bo: TestClient,
  cy: TestClient,
  boots: Text,
  lloyds: Text,
  library: Text,
  shop: Text,
}

pub fn elm_street() -> Street {
  ann = founder("Ann")
  (boots, lloyds) = (add_place(ann, "Boots"), add_place(ann, "Lloyds"))
  (library, shop) = (add_place(ann, "Library"), add_place(ann, "Shop"))
  add_errand(ann, "Aspirin", [boots, lloyds], due_in: 2)
  add_errand(ann, "Bandages", [boots, lloyds, shop], due_in: 3)
  add_errand(ann, "Books", [library], due_in: 5)
  add_errand(ann, "Milk", [shop], due_in: 4)
  Street { bo: housemate(ann, "Bo"), cy: housemate(ann, "Cy"), ann, boots, lloyds, library, shop }
}

// ## Dates and times

// A scene starts on Monday, March 1.
pub fn day(days_from_start: Int) -> Date {
  Date { year: 2027, month: 3, day: 1 }.plus_days(days_from_start) else never
}

pub fn date(text: Str) -> Date { Date.parse(text) else never }

pub fn moment(text: Str) -> Moment { time.parse(text) else never }

// A long wait moves the clock in `jumps` steps. A few are much quicker, and will do unless an open
// page has to keep up.
pub fn wait_until(then: Moment, jumps: Int = 100) { wait(then - Clock.now(), jumps: jumps) }

// ## Households

// Returns someone who has just created an account and started a household.
pub fn founder(name: Str) -> TestClient {
  client = joined(name)
  client.send(Server.households.start("{name}'s house"))
  client
}

// Returns someone who has created an account and joined the household that `head` organizes.
pub fn housemate(head: TestClient, name: Str, full_name: Text? = none) -> TestClient {
  guest = joined(name, full_name)
  let_in(head, guest, name)
  guest
}

// The guest uses a new invitation, which is made out to `name`.
pub fn let_in(head: TestClient, guest: TestClient, name: Str) {
  guest.send(Server.invitations.accept(head.send(Server.invitations.create(name))))
}

pub fn id_of(member: TestClient) -> Text {
  (member.send(Server.households.mine()).people.first_where(person => person.is_me) else never).id
}

// The calls that leave and close the household that `viewer` is in now.
pub fn leaving(viewer: TestClient) -> ExportCall<()> {
  Server.households.leave(Seen.of(viewer.send(Server.households.mine())))
}

pub fn closing(viewer: TestClient) -> ExportCall<()> {
  Server.households.close(Seen.of(viewer.send(Server.households.mine())))
}

pub fn set_zone(member: TestClient, zone: Str) {
  saved = member.send(Server.households.time_zone())
  _ = member.send(Server.households.set_time_zone(Edit.of(saved, zone)))
}

pub fn everything_shown(client: TestClient) -> List<Text> {
  replies = [
    client.post_call(Server.households.mine()),
    client.post_call(Server.households.time_zone()),
    client.post_call(Server.invitations.list()),
    client.post_call(Server.places.list()),
    client.post_call(Server.errands.list()),
    client.post_call(Server.plan.mine()),
    client.post_call(Server.outings.list()),
    client.post_call(Server.history.recent()),
  ]

  replies.map(reply => reply.body)
}

// ## Places

pub fn add_place(head: TestClient, name: Str) -> Text {
  head.send(Server.places.add(PlaceDetails { name }))
}

pub fn place_named(member: TestClient, name: Str) -> Place {
  member.send(Server.places.list()).first_where(place => place.details.name == name) else never
}

fn change_place(member: TestClient, name: Str, change: fn(edit PlaceDetails)) {
  place = place_named(member, name)
  var details = copy place.details
  change(edit details)
  _ = member.send(Server.places.update(place.id, Edit.of(place.details, details)))
}

pub fn rename_place(member: TestClient, old_name: Str, name: Str) {
  change_place(member, old_name, details => { details.name = name })
}

pub fn set_hours(member: TestClient, name: Str, hours: Week?) {
  change_place(member, name, details => { details.hours = hours })
}

pub fn times(opens: Str, closes: Str) -> Times {
  Times { opens: ClockTime.read(opens) else never, closes: ClockTime.read(closes) else never }
}

pub fn all_week(opens: Str, closes: Str) -> Week { Week.every_day(times(opens, closes)) }

// ## Errands

pub fn add_errand(member: TestClient, title: Str, place_ids: List<Text>, due_in: Int = 3) {
  member.send(Server.errands.add(ErrandDetails { title, due: day(due_in), place_ids }))
}

// With no `days_before`, the errand has the app's own default.
pub fn add_repeat(
  member: TestClient,
  title: Str,
  place_ids: List<Text>,
  repeat: Repeat,
  due: Date,
  ready_from: Date? = none,
  days_before: DaysBefore? = none,
  note: Str = "",
) {
  var details = ErrandDetails { title, note, due, ready_from, repeat, place_ids }
  if days_before is some(days) { details.days_before = days }
  member.send(Server.errands.add(details))
}

pub fn change_details(member: TestClient, title: Str, change: fn(edit ErrandDetails)) {
  errand = listed(member, title).errand
  var details = copy errand.details
  change(edit details)
  _ = member.send(Server.errands.update(errand.id, Edit.of(errand.details, details)))
}

pub fn listed(member: TestClient, title: Str) -> ListedErrand {
  member.send(Server.errands.list()).first_where(it => it.errand.details.title == title) else never
}

pub fn open_titles(member: TestClient) -> List<Text> {
  member.send(Server.errands.list()).map(it => "{it.errand.details.title}")
}

pub fn due_and_ready(member: TestClient, title: Str) -> Text {
  ErrandDetails { due, ready_from, .. } = listed(member, title).errand.details
  "due {due}, ready {ready_from else never}"
}

// ## Runs

pub fn claiming(runner: TestClient, titles: [Str]) -> ExportCall<()> {
  Server.runs.claim_errands(Seen.of(titles.map(title => listed(runner, title).errand)))
}

pub fn head_out(runner: TestClient, place_id: Str, titles: [Str]) {
  runner.send(Server.runs.set_stop(place_id, true))
  runner.send(claiming(runner, titles))
}

// Each claimed errand and its runner, as in "Milk: Bo".
pub fn who_has_what(member: TestClient) -> List<Text> {
  member.send(Server.errands.list())
    .filter_map(it => it.runner.map(runner => "{it.errand.details.title}: {runner.name}"))
}

pub fn say_not_today(member: TestClient, name: Str) {
  member.send(Server.not_today.turn_down(place_named(member, name).id))
}

// ## Getting errands done

pub fn tick_off(runner: TestClient, title: Str) {
  runner.send(Server.runs.set_done(listed(runner, title).errand.id, true))
}

// The call that ends someone's run, as `viewer` sees it now.
pub fn ending(viewer: TestClient, runner: Str) -> ExportCall<()> {
  outing = viewer.send(Server.outings.list()).first_where(it => it.runner == runner) else never
  Server.outings.finish(Seen.of(outing.tally))
}

// A whole run, on which `runner` does one errand.
pub fn fetch(runner: TestClient, place_id: Str, title: Str) {
  head_out(runner, place_id, [title])
  tick_off(runner, title)
  own = runner.send(Server.outings.list()).first_where(outing => outing.is_mine) else never
  runner.send(Server.outings.finish(Seen.of(own.tally)))
}

// The call that marks an errand done, as `viewer` sees it now.
pub fn marking_done(viewer: TestClient, title: Str) -> ExportCall<Date?> {
  found = listed(viewer, title)
  Server.errands.mark_done(Seen.of(Version { id: found.errand.id, revision: found.revision }))
}

// The history, newest first, as in "Milk: Bo".
pub fn done_by_whom(member: TestClient) -> List<Text> {
  member.send(Server.history.recent()).errands.map(done => "{done.title}: {done.runner}")
}

// ## The page

// Signs someone in on a device that's set to `zone`.
pub fn device_in(zone: Str, name: Str, address: Str = "/") -> BrowserTab {
  tab = open_blank_tab()
  tab.set_time_zone(zone)
  tab.visit(address)
  sign_in_by_form(tab, name, "a-password")
  tab
}

// The suggested place, what it would clear, and then those errands.
pub fn suggested(tab: BrowserTab) -> List<Text> {
  tab.texts(css(".extra-stop :is(h3, small, .title)"))
}

// Each stop, followed by its errands.
pub fn route_shown(tab: BrowserTab) -> List<Text> { tab.texts(css(".stop :is(h3, strong)")) }
