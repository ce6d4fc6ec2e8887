// Three people take generated steps on the real server, and on a plain model of the brief. After
// each step, the two have to agree on whether it was refused, and on all that its taker then sees.
import calls { Seen }
import server/scenarios { TestClient }
import ./errands { Errand, ListedErrand }
import ./history
import ./main { play }
import ./outings
import ./plan
import ./runs { elm_street }

type Person = Int where 0 <= it < 3
type Index = Int where 0 <= it < 4

type Action =
  | plan_stop(Index)
  | drop_stop(Index)
  | take_on(Index)
  | release(Index)
  | tick(Index)
  | untick(Index)
  | come_back

// These are Elm Street's people, its places by name, and its errands by due date.
const names: List<Text> = ["Ann", "Bo", "Cy"]
const place_names: List<Text> = ["Boots", "Library", "Lloyds", "Shop"]
const places_of_errand: List<List<Int>> = [[0, 2], [0, 2, 3], [3], [1]]

type Status = waiting | claimed(Int) | ticked(Int) | done

data Model {
  stops: List<List<Int>> = [[], [], []],
  statuses: List<Status> = List.filled(4, Status.waiting),
}

fn Model.is_on_the_way(self, person: Int, errand: Int) -> Bool {
  places_of_errand[errand].any(place => @stops[person].has(place))
}

fn Model.change(edit self, errand: Int, from: Status, to: Status) -> Bool {
  if @statuses[errand] != from and @statuses[errand] != to { return false }
  @statuses[errand] = to
  true
}

// Returns false if the step is refused.
fn Model.apply(edit self, person: Int, action: Action) -> Bool {
  match action {
    :plan_stop(place) => {
      @stops[person].push(place)
      true
    }
    :drop_stop(place) => @drop_stop(person, place)
    :take_on(errand) => @take_on(person, errand)
    :release(errand) =>
      @statuses[errand] != :waiting and @change(errand, :claimed(person), :waiting)
    :tick(errand) => @change(errand, :claimed(person), :ticked(person))
    :untick(errand) => @change(errand, :ticked(person), :claimed(person))
    :come_back => @come_back(person)
  }
}

// Claiming an errand that's already yours changes nothing, even if you've ticked it off.
fn Model.take_on(edit self, person: Int, errand: Int) -> Bool {
  if @statuses[errand] == :ticked(person) { return true }
  @is_on_the_way(person, errand) and @change(errand, :waiting, :claimed(person))
}

fn Model.drop_stop(edit self, person: Int, place: Int) -> Bool {
  var next = copy self
  next.stops[person].retain(stop => stop != place)
  for errand in 0..4 {
    if next.is_on_the_way(person, errand) { continue }
    if next.statuses[errand] == :ticked(person) { return false }
    _ = next.change(errand, :claimed(person), :waiting)
  }

  self = next
  true
}

fn Model.come_back(edit self, person: Int) -> Bool {
  if @stops[person].is_empty() { return false }
  @stops[person].clear()
  for errand in 0..4 {
    _ = @change(errand, :ticked(person), :done)
    _ = @change(errand, :claimed(person), :waiting)
  }

  true
}

fn Model.suggested(self, person: Int) -> Text? {
  var ranking = List<(Int, Int, Text)>()
  for place, name in place_names {
    added = [0, 1, 2, 3].filter(errand => {
      @statuses[errand] == :waiting
        and places_of_errand[errand].has(place)
        and not @is_on_the_way(person, errand)
    })

    if not added.is_empty() { ranking.push((-added.size, added[0], name)) }
  }

  ranking.min().map(best => best.2)
}

// Returns false if the server refuses.
fn perform(client: TestClient, action: Action, place_ids: [Text], all_errands: [Errand]) -> Bool {
  call = match action {
    :plan_stop(place) => Server.runs.set_stop(place_ids[place], true)
    :drop_stop(place) => Server.runs.set_stop(place_ids[place], false)
    :take_on(errand) => Server.runs.claim_errands(Seen<List<Errand>>.of([all_errands[errand]]))
    :release(errand) => Server.runs.release(all_errands[errand].id)
    :tick(errand) => Server.runs.set_done(all_errands[errand].id, true)
    :untick(errand) => Server.runs.set_done(all_errands[errand].id, false)
    :come_back => {
      mine = client.send(Server.outings.list()).first_where(it => it.is_mine) else return false
      Server.outings.finish(Seen.of(mine.tally))
    }
  }

  status = client.post_call(call).status()
  expect status < 500
  status == 200
}

fn status_shown(open: [ListedErrand], id: Str) -> Status {
  listed = open.first_where(it => it.errand.id == id) else return :done
  runner = listed.runner else return :waiting
  person = names.find(runner.name) else never
  if runner.has_done_it { :ticked(person) } else { :claimed(person) }
}

// Most steps would be refused if nobody were out yet.
const opening: List<(Person, Action)> = [
  (0, :plan_stop(0)), (1, :plan_stop(3)), (1, :plan_stop(2)), (0, :take_on(0)), (1, :take_on(1)),
  (1, :tick(1)),
]

test "the server agrees with the model" (steps: List<(Person, Action)>) with scenarios {
  set_time_limit(5m)
  play(() => {
    street = elm_street()
    clients = [copy street.ann, copy street.bo, copy street.cy]
    place_ids = [street.boots, street.library, street.lloyds, street.shop]
    all_errands = street.ann.send(Server.errands.list()).map(listed => listed.errand)
    var model = Model {}
    for (person, action) in opening + steps {
      client = clients[person]
      expect perform(client, action, place_ids, all_errands) == model.apply(person, action)
      open = client.send(Server.errands.list())
      expect all_errands.map(errand => status_shown(open, errand.id)) == model.statuses
      expect client.send(Server.plan.mine()).extra_stop.map(stop => "{stop.place.details.name}")
        == model.suggested(person)
    }

    expect street.ann.send(Server.history.recent()).errands.size
      == model.statuses.count(it => it == :done)
  })
}
