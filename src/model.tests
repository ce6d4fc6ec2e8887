// Three people take generated steps on the real server, and on the model in plain_household.tests.
// After each request, the two have to agree on whether it was refused, and on what its sender sees.
import calls { Edit, Seen }
import time
import server/scenarios { Reply, TestClient, kill, start, wait }
import ../share/opening_hours { Week }
import ./account { signed_in }
import ./errands { Errand, ErrandDetails, ListedErrand, Version }
import ./helpers { day, elm_street, everything_shown, id_of, leaving, place_named, times }
import ./history
import ./households
import ./invitations
import ./main { play }
import ./not_today
import ./outings { Tally }
import ./places { PlaceDetails }
import ./plain_household {
  Entry, Hours, Job, Model, names, Person, Place, place_names, Request, Screens, Stop, Trip, Zone,
}
import ./plan
import ./repeats { DaysBefore, Repeat }
import ./runs

with scenarios

// ## The server and the model, side by side

data Twins {
  model: Model = Model {},
  clients: List<TestClient>,
  person_ids: List<Text>,
  place_ids: List<Text>,

  // Each of the model's errands, as the server last listed it.
  last_seen: Map<Text, ListedErrand> = Map(),

  // The code in each of the model's links.
  codes: List<Text> = [],
}

fn new_twins() -> Twins {
  street = elm_street()
  clients: List<TestClient> = [copy street.ann, copy street.bo, copy street.cy]
  var twins = Twins {
    person_ids: clients.map(client => id_of(client)),
    clients,
    place_ids: [street.boots, street.library, street.lloyds, street.shop],
  }

  twins.compare(0)
  twins
}

// Returns whether the request was accepted.
fn Twins.ask(edit self, person: Person, request: Request) -> Bool {
  reply = @post(@clients[person], request)
  is_accepted = @model.accepts(person, request)
  expect if is_accepted { reply.status() == 200 } else { 400 <= reply.status() < 500 }
  if is_accepted and request is :make_link { @codes.push(reply.text_at("")) }
  @compare(person)
  is_accepted
}

// The guest opens the link at once.
fn Twins.invite(edit self, host: Person, guest: Person) {
  if @ask(host, :make_link) { _ = @ask(guest, :open_link(@codes.size - 1)) }
}

fn Twins.post(self, client: TestClient, request: Request) -> Reply {
  client.post_call(match request {
    :add(job) => Server.errands.add(@details(job))
    :change(errand, job) => {
      Errand { id, details } = @errand(errand)
      return client.post_call(Server.errands.update(id, Edit.of(details, @details(job))))
    }
    :mark_done(errand) =>
      return client.post_call(Server.errands.mark_done(Seen.of(@version(errand))))
    :delete(errand) => Server.errands.delete(Seen.of(@errand(errand)))
    :set_stop(place, is_planned) => Server.runs.set_stop(@place_ids[place], is_planned)
    :move_stop(place, before) =>
      Server.runs.move_stop(@place_ids[place], before.map(it => @place_ids[it]))
    :take_on(wanted) => Server.runs.claim_errands(Seen.of(wanted.map(errand => @errand(errand))))
    :release(errand) => Server.runs.release(@errand(errand).id)
    :set_done(errand, is_done) => Server.runs.set_done(@errand(errand).id, is_done)
    :end_run(runner) => Server.outings.finish(Seen.of(@tally(runner)))
    :leave => leaving(client) catch _ { leaving(@clients[@model.organizer]) }
    :remove(other) => Server.households.remove_person(@person_ids[other])
    :make_link => return client.post_call(Server.invitations.create("Guest"))
    :open_link(link) => Server.invitations.accept(@codes[link])
    :hand_over(other) => Server.households.hand_over(@person_ids[other])
    :turn_down(place) => Server.not_today.turn_down(@place_ids[place])
    :start_over => Server.not_today.start_over()
    :set_zone(zone) => {
      change = Edit.of(Text(@model.zone.zone_name), zone.zone_name)
      return client.post_call(Server.households.set_time_zone(change))
    }
    :set_hours(place, hours) => {
      saved = place_named(@clients[@model.organizer], place_names[place])
      wanted = PlaceDetails { ..saved.details, hours: hours.map(it => as_week(it)) }
      return client.post_call(Server.places.update(saved.id, Edit.of(saved.details, wanted)))
    }
  })
}

fn as_week(hours: Hours) -> Week {
  open = times("{hours.opens}:00", "{hours.closes}:00")
  [monday, tuesday, wednesday, thursday, friday, saturday, sunday] =
    List.filled_by(7, i => if i + 1 == hours.shut_on { none } else { some(open) }) else never
  Week { monday, tuesday, wednesday, thursday, friday, saturday, sunday }
}

// Everyone signs in again, since enough of these would outlast a session.
fn Twins.sleep(edit self, length: Duration) {
  wait(length, jumps: 3)
  @model.pass_time(length)
  @clients = names.map(name => signed_in(name))
}

fn Twins.listed(self, errand: Int) -> ListedErrand { @last_seen[@model.errands[errand].job.title] }

fn Twins.errand(self, errand: Int) -> Errand { @listed(errand).errand }

fn Twins.version(self, errand: Int) -> Version {
  Version { id: @errand(errand).id, revision: @listed(errand).revision }
}

fn Twins.details(self, job: Job) -> ErrandDetails {
  Job { title, due, ready_from, places, repeat, days_before } = job
  ErrandDetails {
    title,
    due,
    ready_from,
    repeat,
    days_before,
    place_ids: places.map(place => @place_ids[place]),
  }
}

fn Twins.tally(self, runner: Person) -> Tally {
  out = @clients[@model.organizer].send(Server.outings.list())
  out.first_where(outing => outing.runner == names[runner])?.tally
    else Tally { runner_id: @person_ids[runner], started: Moment.epoch() }
}

fn Twins.compare(edit self, person: Person) {
  client = @clients[person]
  if not @model.members.has(person) {
    expect everything_shown(client).all(reply => reply.contains("no_household"))
    @compare(@model.organizer)
    return
  }

  (open, my_plan) = (client.send(Server.errands.list()), client.send(Server.plan.mine()))
  shown = Screens {
    members: client.send(Server.households.mine()).people.map(member => named(member.name)),
    zone_name: client.send(Server.households.time_zone()),
    errands: open.map(listed => @as_entry(listed)),
    ready: titles(open.filter(listed => listed.is_ready)),
    changeable: titles(open.filter(listed => listed.may_change)),
    markable: titles(open.filter(listed => listed.may_mark_done)),
    waiting_by_place: my_plan.choices.map(choice => choice.waiting),
    route: my_plan.stops.map(stop => @as_stop(stop)),
    closed: my_plan.choices
      .filter(it => it.opening == :closed_for_today)
      .map(it => @place(it.place.id)),
    turned_down: my_plan.choices.filter(it => it.is_turned_down).map(it => @place(it.place.id)),
    extra_stop: my_plan.extra_stop.map(stop => @as_stop(stop)),
    misses_closed: my_plan.obstacles.closed,
    misses_turned_down: my_plan.obstacles.turned_down,
    trips: client.send(Server.outings.list())
      .map(outing => @as_trip(outing))
      .sorted_by(trip => trip.runner),
    history: client.send(Server.history.recent()).errands
      .map(done => "{done.title} for {done.author} by {done.runner} on {time.date(done.done_at)}"),
  }

  expect shown == @model.screens(person)
  for listed in open { @last_seen[listed.errand.details.title] = listed }
}

fn named(name: Str) -> Person { names.find(name) else never }

fn titles(open: [ListedErrand]) -> List<Text> { open.map(it => "{it.errand.details.title}") }

fn Twins.place(self, id: Str) -> Place { @place_ids.find(id) else never }

fn Twins.as_entry(self, listed: ListedErrand) -> Entry {
  ErrandDetails { title, due, ready_from, repeat, days_before, place_ids, .. } =
    listed.errand.details
  Entry {
    job: Job {
      title,
      due,
      ready_from,
      repeat,
      days_before,
      places: place_ids.map(id => @place(id)),
    },
    author: named(listed.author),
    status: match listed.runner {
      none => :waiting
      some(runner) if runner.has_done_it => :ticked(named(runner.name))
      some(runner) => :claimed(named(runner.name))
    },
  }
}

fn Twins.as_stop(self, stop: plan.Stop) -> Stop {
  Stop { place: @place(stop.place.id), titles: titles(stop.errands) }
}

fn Twins.as_trip(self, outing: outings.Outing) -> Trip {
  Trip {
    runner: named(outing.runner),
    stops: outing.stop_ids.map(id => @place(id)),
    done: outing.tally.done_ids.size,
    undone: outing.tally.undone_ids.size,
    may_end: outing.may_end,
  }
}

// ## Generated steps

// There are few dates, so that they often tie. The first and last end a long month.
table Due  | days: Int {
  long_ago | -29
  today    | 0
  soon     | 3
  later    | 30
}

data Wish {
  due: Due,
  ready: Due?,
  place: Place,
  other_place: Place,
  repeat: Repeat,
  days_before: DaysBefore,
}

// Counts back from the newest errand, and wraps around.
type Pick = Int where 0 <= it < 8

type Action =
  | add(Wish)
  | change(Pick, Wish)
  | delete(Pick)
  | mark_done(Pick)
  | set_stop(Place, Bool)
  | move_stop(Place, Place?)
  | take_on(Pick, Pick?)
  | take_on_all
  | release(Pick)
  | set_done(Pick, Bool)
  | fetch(Pick)
  | come_back
  | end_run(Person)
  | leave
  | remove(Person)
  | invite(Person)
  | make_link
  | hand_over(Person)
  | set_zone(Zone)
  | set_hours(Place, Hours?)
  | turn_down(Place)
  | start_over
  | nap
  | sleep
  | crash

fn Wish.as_job(self, title: Str) -> Job {
  places: List<Place> = if @place == @other_place { [@place] } else { [@place, @other_place] }
  ready_from = @ready.map(ready => day(ready.days))
  Job { title, due: day(@due.days), ready_from, places, repeat: @repeat, days_before: @days_before }
}

fn picked(model: Model, pick: Pick) -> Int { model.errands.size - 1 - pick % model.errands.size }

fn requests(model: Model, person: Person, action: Action) -> List<Request> {
  match action {
    :add(wish) => [:add(wish.as_job("Errand {model.errands.size}"))]
    :change(pick, wish) => {
      errand = picked(model, pick)
      [:change(errand, wish.as_job(model.errands[errand].job.title))]
    }
    :delete(pick) => [:delete(picked(model, pick))]
    :mark_done(pick) => [:mark_done(picked(model, pick))]
    :set_stop(place, is_planned) => [:set_stop(place, is_planned)]
    :move_stop(place, before) => [:move_stop(place, before)]
    :take_on(pick, none) => [:take_on([picked(model, pick)])]
    :take_on(pick, some(other)) => [:take_on([picked(model, pick), picked(model, other)])]
    :take_on_all => {
      var wanted = List<Int>()
      for errand, entry in model.errands {
        if entry.status == :waiting
            and entry.job.is_ready_on(model.today())
            and model.open_stop_for(person, entry) is not none {
          wanted.push(errand)
        }
      }

      [:take_on(wanted)]
    }
    :release(pick) => [:release(picked(model, pick))]
    :set_done(pick, is_done) => [:set_done(picked(model, pick), is_done)]

    // Chance alone would seldom take one errand this far.
    :fetch(pick) => {
      errand = picked(model, pick)
      [
        :set_stop(model.errands[errand].job.places[0], true),
        :take_on([errand]),
        :set_done(errand, true),
      ]
    }
    :come_back => [:end_run(person)]
    :end_run(runner) => [:end_run(runner)]
    :leave => [:leave]
    :remove(other) => [:remove(other)]
    :make_link => [:make_link]
    :hand_over(other) => [:hand_over(other)]
    :set_zone(zone) => [:set_zone(zone)]
    :set_hours(place, hours) => [:set_hours(place, hours)]
    :turn_down(place) => [:turn_down(place)]
    :start_over => [:start_over]
    :invite(_) | :nap | :sleep | :crash => []
  }
}

// Most steps would be refused if nobody were out yet.
const opening: List<(Person, Request)> = [
  (2, :add(Job { title: "Bread", due: day(-29), places: [3], repeat: :monthly })),
  (0, :set_stop(0, true)),
  (1, :set_stop(3, true)),
  (1, :set_stop(2, true)),
  (0, :take_on([0])),
  (1, :take_on([1, 4])),
  (1, :set_done(1, true)),
  (0, :set_hours(1, :mornings)),
  (0, :set_hours(3, :not_mondays)),
  (2, :turn_down(1)),
  (0, :make_link),
]

test "the server agrees with the model" (steps: List<(Person, Action)>) {
  set_time_limit(10m)
  play(() => {
    var twins = new_twins()
    for (person, request) in opening { expect twins.ask(person, request) }
    for (person, action) in steps {
      was_outside = not twins.model.members.has(person)
      for request in requests(twins.model, person, action) { _ = twins.ask(person, request) }

      // Someone who has left tries one step from outside and every spare link, and is let back in.
      if was_outside {
        for link in 0..twins.codes.size { _ = twins.ask(person, :open_link(link)) }
        if not twins.model.members.has(person) { twins.invite(twins.model.organizer, person) }
      }

      if action is :invite(guest) {
        twins.invite(person, guest)
      } else if action is :nap {
        twins.sleep(12h)
      } else if action is :sleep {
        twins.sleep(72h)
      } else if action is :crash {
        kill()
        start([])
      }
    }

    for person in 0..3 { twins.compare(person) }
  })
}

test "they agree on a household that has all the links that it can" {
  play(() => {
    var twins = new_twins()
    for made in 0..=20 { expect twins.ask(0, :make_link) == (made < 20) }
    expect twins.ask(0, :remove(1)) and twins.ask(0, :make_link)
    expect not twins.ask(1, :open_link(19)) and twins.ask(1, :open_link(20))
  })
}
