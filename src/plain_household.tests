// A plain model of one household, which model.tests compares the server with. It's written from
// SPEC.md and NOTES.md, and calls none of the server's code.
import time { Date }
import ./helpers { day }
import ./repeats { DaysBefore, Repeat }

// These are Elm Street's people, and its places by name.
pub const names: List<Text> = ["Ann", "Bo", "Cy"]
pub const place_names: List<Text> = ["Boots", "Library", "Lloyds", "Shop"]

// None of these has summer time, and the last isn't a real one.
pub table Zone | zone_name: Str     | hours_ahead: Int? {
  utc          | "UTC"              | 0
  honolulu     | "Pacific/Honolulu" | -10
  tokyo        | "Asia/Tokyo"       | 9
  mars         | "Mars/Olympus"     | none
}

pub type Person = Int where 0 <= it < 3
pub type Place = Int where 0 <= it < 4

// The same times on each day that it's open. Naps end just after 9 and 21 in UTC.
pub table Hours | opens: Int | closes: Int | shut_on: Int? {
  mornings      | 6          | 12          | none
  evenings      | 19         | 24          | none
  not_mondays   | 0          | 24          | 1
  until_nine    | 8          | 9           | 4
}

pub data Job {
  title: Text,
  due: Date,
  ready_from: Date? = none,
  places: List<Place>,
  repeat: Repeat = :once,
  days_before: DaysBefore = 2,
}

// An errand goes by its position in `Model.errands`, and a link by its position in `Model.links`.
pub type Request =
  | add(Job)
  | change(errand: Int, to: Job)
  | delete(errand: Int)
  | mark_done(errand: Int)
  | set_stop(place: Place, is_planned: Bool)
  | move_stop(place: Place, before: Place?)
  | take_on(errands: List<Int>)
  | release(errand: Int)
  | set_done(errand: Int, is_done: Bool)
  | end_run(runner: Person)
  | leave
  | remove(Person)
  | make_link
  | open_link(link: Int)
  | hand_over(Person)
  | set_zone(Zone)
  | set_hours(Place, Hours?)
  | turn_down(Place)
  | start_over

pub type Status = waiting | claimed(Person) | ticked(Person) | gone

pub data Entry { job: Job, author: Person = 0, status: Status = :waiting }

pub data Model {
  now: Moment = day(0).start_of_day() + 9h,
  zone: Zone = :utc,
  members: List<Person> = [0, 1, 2],
  organizer: Person = 0,
  stops: List<List<Place>> = [[], [], []],
  hours: List<Hours?> = [none, none, none, none],
  turned_down: List<List<Place>> = [[], [], []],
  left_at: Map<Person, Moment> = Map(),
  history: List<Text> = [],

  // When each link was made, or none once it's been used or withdrawn.
  links: List<Moment?> = [],

  // The date that each errand was last given by a person, by title. Its months count from there.
  chosen_dates: Map<Text, Date> = Map(),

  // Every errand that there has ever been, in the order that they were added.
  errands: List<Entry> = [
    Entry { job: Job { title: "Aspirin", due: day(2), places: [0, 2] } },
    Entry { job: Job { title: "Bandages", due: day(3), places: [0, 2, 3] } },
    Entry { job: Job { title: "Books", due: day(5), places: [1] } },
    Entry { job: Job { title: "Milk", due: day(4), places: [3] } },
  ],
}

// ## What a request does

type Refused {}

fn only_if(is_allowed: Bool) {
  if not is_allowed { fail Refused {} }
}

// Returns false, and changes nothing, if the request is refused.
pub fn Model.accepts(edit self, person: Person, request: Request) -> Bool {
  var next = copy self
  next.apply(person, request) catch _ { return false }
  next.notice_date(@today())
  self = next
  true
}

pub fn Model.pass_time(edit self, length: Duration) {
  was = @today()
  @now += length
  @notice_date(was)
}

fn Model.notice_date(edit self, was: Date) {
  if @today() != was { @turned_down = [[], [], []] }
}

fn Model.apply(edit self, person: Person, request: Request) {
  only_if(@members.has(person) != (request is :open_link(_)))
  match request {
    :add(job) => {
      only_if(job.is_ready_on(job.due))
      @errands.push(Entry { job, author: person })
      @chosen_dates[job.title] = job.due
    }
    :change(errand, job) => {
      only_if(@may_change(person, @errands[errand]) and job.is_ready_on(job.due))
      was = @errands[errand].job
      if job.due != was.due or was.repeat != :monthly { @chosen_dates[job.title] = job.due }
      @errands[errand].job = job
    }
    :delete(errand) => {
      only_if(@may_change(person, @errands[errand]))
      @errands[errand].status = :gone
    }
    :mark_done(errand) => {
      only_if(@errands[errand].is_open_to(person))
      @record(errand, person)
    }
    :set_stop(place, true) => {
      if @stops[person].is_empty() { @left_at[person] = @now }
      if not @stops[person].has(place) { @stops[person].push(place) }
    }
    :set_stop(place, false) => @drop_stop(person, place)
    :move_stop(place, before) => {
      only_if(@stops[person].has(place))
      edit stops = @stops[person]
      stops.retain(stop => stop != place)
      position = stops.find_where(stop => stop == before) else stops.size
      stops.insert(position, place)
    }
    :take_on(wanted) => for errand in wanted { @take_on(person, errand) }
    :release(errand) => {
      only_if(@errands[errand].status == :claimed(person))
      @errands[errand].status = :waiting
    }
    :set_done(errand, is_done) => {
      only_if(@errands[errand].runner() == person)
      @errands[errand].status = if is_done { :ticked(person) } else { :claimed(person) }
    }
    :end_run(runner) => {
      only_if(not @stops[runner].is_empty() and @may_end(person, runner))
      @end_run(runner)
    }
    :leave => @move_out(person)
    :remove(other) => {
      only_if(person == @organizer)
      @move_out(other)
      @links.fill(none)
    }
    :make_link => {
      only_if(person == @organizer and @links.count(link => link is not none) < 20)
      @links.push(@now)
    }
    :open_link(link) => {
      only_if(@links[link] is some(made) and @now - made < 24h * 7)
      @links[link] = none
      @members.push(person)
    }
    :hand_over(other) => {
      only_if(person == @organizer and @members.has(other))
      @organizer = other
      @links.fill(none)
    }
    :set_zone(zone) => {
      only_if(person == @organizer and zone.hours_ahead is not none)
      @zone = zone
    }
    :set_hours(place, hours) => {
      only_if(person == @organizer)
      @hours[place] = hours
    }
    :turn_down(place) => @turned_down[person].push(place)
    :start_over => @turned_down[person].clear()
  }
}

fn Model.move_out(edit self, person: Person) {
  only_if(@members.has(person) and person != @organizer)
  @end_run(person)
  @turned_down[person].clear()
  @members.retain(member => member != person)
}

fn Model.at_home(self) -> Moment { @now + 1h * (@zone.hours_ahead else never) }

pub fn Model.today(self) -> Date { time.date(@at_home()) }

pub fn Job.is_ready_on(self, date: Date) -> Bool {
  match @ready_from {
    none => true
    some(first) => date >= first
  }
}

pub fn Entry.runner(self) -> Person? {
  match @status {
    :claimed(person) | :ticked(person) => person
    else => none
  }
}

fn Entry.is_open_to(self, person: Person) -> Bool { @status == :waiting or @runner() == person }

fn Model.may_change(self, person: Person, entry: Entry) -> Bool {
  entry.status == :waiting and (person == entry.author or person == @organizer)
}

fn Model.may_end(self, person: Person, runner: Person) -> Bool {
  person == runner or person == @organizer or @now - @left_at[runner] >= 24h
}

fn Model.is_closed(self, place: Place) -> Bool {
  hours = @hours[place] else return false
  hours.shut_on == @today().weekday() or time.time_of_day(@at_home()).hour >= hours.closes
}

pub fn Model.open_stop_for(self, person: Person, entry: Entry) -> Place? {
  @stops[person].first_where(stop => entry.job.places.has(stop) and not @is_closed(stop))
}

fn Model.first_stop_for(self, person: Person, entry: Entry) -> Place? {
  if @open_stop_for(person, entry) is some(stop) { return stop }
  @stops[person].first_where(stop => entry.job.places.has(stop))
}

// Claiming an errand that's already yours changes nothing, even if you've ticked it off.
fn Model.take_on(edit self, person: Person, errand: Int) {
  entry = @errands[errand]
  if entry.runner() == person { return }
  only_if(entry.status == :waiting and @first_stop_for(person, entry) is not none)
  @errands[errand].status = :claimed(person)
}

fn Model.drop_stop(edit self, person: Person, place: Place) {
  @stops[person].retain(stop => stop != place)
  for errand, entry in copy @errands {
    if entry.runner() != person or @first_stop_for(person, entry) is not none { continue }
    only_if(entry.status != :ticked(person))
    @errands[errand].status = :waiting
  }
}

fn Model.end_run(edit self, runner: Person) {
  @stops[runner].clear()
  for errand, entry in copy @errands {
    if entry.status == :claimed(runner) { @errands[errand].status = :waiting }
    if entry.status == :ticked(runner) { @record(errand, runner) }
  }
}

fn Model.record(edit self, errand: Int, doer: Person) {
  today = @today()
  edit entry = @errands[errand]
  @history.push("{entry.job.title} for {names[entry.author]} by {names[doer]} on {time.date(@now)}")
  entry.status = :gone
  if next_date(entry.job, @chosen_dates, today) is some(due) {
    earlier = due.plus_days(-entry.job.days_before) else never
    tomorrow = today.plus_days(1) else never
    (entry.status, entry.job.due) = (:waiting, due)
    entry.job.ready_from = min(max(earlier, tomorrow), due)
  }
}

fn next_date(job: Job, chosen_dates: Map<Text, Date>, today: Date) -> Date? {
  var times = 1
  loop {
    date = try match job.repeat {
      :once => none
      :weekly => job.due.plus_days(7 * times)
      :every_two_weeks => job.due.plus_days(14 * times)
      :monthly => chosen_dates[job.title].plus_months(times)
    }

    if date > job.due and date > today { return date }
    times += 1
  }
}

// ## What a member sees

pub data Stop { place: Place, titles: List<Text> }
pub data Trip { runner: Person, stops: List<Place>, done: Int, undone: Int, may_end: Bool }

pub data Screens {
  members: List<Person>,
  zone_name: Text,
  errands: List<Entry>,
  ready: List<Text>,
  changeable: List<Text>,
  markable: List<Text>,
  waiting_by_place: List<Int>,
  route: List<Stop>,
  closed: List<Place>,
  turned_down: List<Place>,
  extra_stop: Stop?,
  misses_closed: Bool,
  misses_turned_down: Bool,
  trips: List<Trip>,
  history: List<Text>,
}

const people: List<Person> = [0, 1, 2]
const places: List<Place> = [0, 1, 2, 3]

fn titles(entries: [Entry]) -> List<Text> { entries.map(entry => entry.job.title) }

pub fn Model.screens(self, person: Person) -> Screens {
  open = @errands.filter(it => it.status != :gone).sorted_by(it => it.job.due)
  ready = open.filter(it => it.job.is_ready_on(@today()))
  waiting = ready.filter(it => it.status == :waiting)
  uncovered = waiting.filter(it => @open_stop_for(person, it) is none)
  useful = places.filter(place => {
    not @stops[person].has(place) and uncovered.any(it => it.job.places.has(place))
  })

  (unwanted, still_open) = (@turned_down[person], useful.filter(place => not @is_closed(place)))
  Screens {
    members: @members.sorted_by(member => (member != @organizer, member)),
    zone_name: @zone.zone_name,
    errands: open,
    ready: titles(ready),
    changeable: titles(open.filter(it => @may_change(person, it))),
    markable: titles(open.filter(it => it.is_open_to(person))),
    waiting_by_place: places.map(place => Int(waiting.count(it => it.job.places.has(place)))),
    route: @stops[person].map(place => Stop {
      place,
      titles: titles(open.filter(it => @first_stop_for(person, it) == place)),
    }),
    closed: places.filter(place => @is_closed(place)),
    turned_down: places.filter(place => unwanted.has(place)),
    extra_stop: best_stop(still_open.filter(place => not unwanted.has(place)), uncovered),
    misses_closed: useful.any(place => @is_closed(place)),
    misses_turned_down: still_open.any(place => unwanted.has(place)),
    trips: people.filter(runner => not @stops[runner].is_empty()).map(runner => Trip {
      runner,
      stops: @stops[runner],
      done: open.count(it => it.status == :ticked(runner)),
      undone: open.count(it => it.status == :claimed(runner)),
      may_end: @may_end(person, runner),
    }),
    history: @history.reversed(),
  }
}

fn best_stop(among: [Place], uncovered: [Entry]) -> Stop? {
  var ranking = List<(Int, Date, Place)>()
  for place in among {
    dates = uncovered.filter(it => it.job.places.has(place)).map(it => it.job.due)
    if dates.min() is some(earliest) { ranking.push((-dates.size, earliest, place)) }
  }

  (_, _, best) = try ranking.min()
  Stop { place: best, titles: titles(uncovered.filter(it => it.job.places.has(best))) }
}
