// Marking an errand done from the list, with no need for a run.
import calls { ExportCall, Seen }
import tasks
import time { Date }
import server/scenarios { TestClient, anonymous, move_clock, wait }
import ./account { signed_in }
import ./errands { add_errand, change_details, day, ErrandDetails, listed, open_titles, Version }
import ./history
import ./households { everything_shown, founder, leaving, set_zone }
import ./main { play }
import ./outings { ending, tick_off }
import ./places { add_place }
import ./repeats { DaysBefore, Repeat }
import ./runs { claiming, elm_street, head_out, Street, who_has_what }

with scenarios

// The call that marks an errand done, as `viewer` sees it now.
pub fn marking_done(viewer: TestClient, title: Str) -> ExportCall<Date?> {
  found = listed(viewer, title)
  Server.errands.mark_done(Seen.of(Version { id: found.errand.id, revision: found.revision }))
}

fn records(member: TestClient) -> List<Text> {
  member.send(Server.history.recent()).errands
    .map(done => "{done.title} for {done.author} by {done.runner}")
}

fn make_milk_repeat(ann: TestClient, repeat: Repeat, due: Date) {
  change_details(ann, "Milk", details => { (details.repeat, details.due) = (repeat, due) })
}

test "any member marks an errand done, which is recorded at once in their name" {
  play(() => {
    Street { ann, bo, .. } = elm_street()
    (call, before) = (marking_done(bo, "Milk"), Clock.now())
    expect bo.send(call) is none
    expect before <= ann.send(Server.history.recent()).errands[0].done_at <= Clock.now()
    expect bo.send(call) fails e and e.message == "That errand has been done or deleted."
    expect records(ann) == ["Milk for Ann by Bo"]
    expect open_titles(ann) == ["Aspirin", "Bandages", "Books"]
    expect ann.send(Server.outings.list()).is_empty()
  })
}

test "no visitor, neighbor or former member marks an errand done" {
  play(() => {
    Street { ann, cy, .. } = elm_street()
    call = marking_done(cy, "Milk")
    cy.send(leaving(cy))
    untouched = everything_shown(ann)
    expect anonymous().send(call) fails e and e.kind is :signed_out
    expect founder("Mal").send(call) fails e and e.kind is :not_found
    expect cy.send(call) fails e and e.kind is :forbidden
    expect everything_shown(ann) == untouched and open_titles(ann).has("Milk")
  })
}

test "not even the organizer marks an errand done while it's on someone else's run" {
  play(() => {
    Street { ann, bo, cy, shop, .. } = elm_street()
    call = marking_done(cy, "Milk")
    head_out(bo, shop, ["Milk"])
    if each(false, true) { tick_off(bo, "Milk") }
    untouched = everything_shown(bo)
    for member in [ann, cy] {
      expect not listed(member, "Milk").may_mark_done
      expect member.send(call) fails e
        and e.message == "That errand is on Bo's run, so only they can mark it done."
    }

    expect everything_shown(bo) == untouched
  })
}

test "a runner marks their own errand done, and their run goes on without it" {
  play(() => {
    Street { ann, bo, shop, .. } = elm_street()
    make_milk_repeat(ann, each(Repeat.once, :weekly), day(0))
    head_out(bo, shop, ["Bandages", "Milk"])
    tick_off(bo, "Bandages")
    if each(false, true) { tick_off(bo, "Milk") }
    expect listed(bo, "Milk").may_mark_done
    _ = bo.send(marking_done(bo, "Milk"))
    expect records(ann) == ["Milk for Ann by Bo"] and who_has_what(ann) == ["Bandages: Bo"]
    expect ann.send(Server.outings.list()).map(outing => outing.stop_ids) == [[shop]]

    bo.send(ending(bo, "Bo"))
    expect records(ann) == ["Bandages for Ann by Bo", "Milk for Ann by Bo"]
  })
}

test "an errand that's been edited or done since isn't recorded, even if it looks the same again" {
  play(() => {
    Street { ann, bo, cy, shop, .. } = elm_street()
    make_milk_repeat(ann, :weekly, day(0))
    (stale, as_asked) = (marking_done(cy, "Milk"), listed(cy, "Milk").errand.details)
    match each("edited", "marked", "fetched") {
      "edited" => change_details(ann, "Milk", details => { details.note = "Oat" })
      "marked" => { _ = bo.send(marking_done(bo, "Milk")) }
      else => {
        head_out(bo, shop, ["Milk"])
        tick_off(bo, "Milk")
        bo.send(ending(bo, "Bo"))
      }
    }

    if each(false, true) {
      change_details(ann, "Milk", details => { details = as_asked })
    }

    untouched = everything_shown(ann)
    expect cy.send(stale) fails e and e.code == "changed_elsewhere"
    expect everything_shown(ann) == untouched
  })
}

test "a repeat on the calendar's last day comes back, and one question records it only once" {
  play(() => {
    Street { ann, bo, .. } = elm_street()
    make_milk_repeat(ann, :weekly, repeats.last_day)
    for _ in 0..2 {
      call = marking_done(bo, "Milk")
      expect bo.send(call) == repeats.last_day
      expect bo.send(call) fails e and e.code == "changed_elsewhere"
    }

    expect records(ann).size == 2
  })
}

// ## The dates that a repeat comes back on

fn add_repeat(ann: TestClient, title: Str, repeat: Repeat, due: Str, days_before: DaysBefore) {
  ann.send(Server.errands.add(ErrandDetails {
    title,
    due: Date.parse(due) else never,
    repeat,
    days_before,
    place_ids: [add_place(ann, "{title} shop")],
  }))
}

// Ann marks the errand done then, and this returns the dates that it comes back with.
fn mark_done_at(then: Str, title: Str) -> Text {
  wait((time.parse(then) else never) - Clock.now(), jumps: 3)
  ann = signed_in("Ann")
  next_due = ann.send(marking_done(ann, title))
  ErrandDetails { due, ready_from, .. } = listed(ann, title).errand.details
  expect next_due == due
  "due {due}, ready {ready_from else never}"
}

test "a monthly errand that's marked done returns to its day after a short month" {
  play(() => {
    add_repeat(founder("Ann"), "Rent", :monthly, "2029-01-31", days_before: 5)
    expect mark_done_at("2029-01-31T12:00:00Z", "Rent") == "due 2029-02-28, ready 2029-02-23"
    expect mark_done_at("2029-02-28T12:00:00Z", "Rent") == "due 2029-03-31, ready 2029-03-26"
  })
}

test "a repeat that's marked done comes back by the household's own day" {
  play(() => {
    ann = founder("Ann")
    set_zone(ann, "America/Los_Angeles")
    for title in ["Milk", "Bread"] {
      add_repeat(ann, title, :weekly, "2027-03-01", days_before: 2)
    }

    expect mark_done_at("2027-03-08T07:30:00Z", "Milk") == "due 2027-03-08, ready 2027-03-08"
    expect mark_done_at("2027-03-08T08:30:00Z", "Bread") == "due 2027-03-15, ready 2027-03-13"
  })
}

// ## Races and faults

test "of three people who mark a repeat done at once, one is recorded" {
  play(() => {
    Street { ann, bo, cy, .. } = elm_street()
    make_milk_repeat(ann, :weekly, day(0))
    marks = [copy ann, bo, cy].map(member => member.new_call(marking_done(member, "Milk")))
    replies = simulate(only: [], () => tasks.map(marks, call => call.send()))
    expect replies.count(reply => reply.contains("changed_elsewhere")) == 2
    winner = ["Ann", "Bo", "Cy"][replies.find_where(reply => reply.status() == 200) else never]
    expect records(ann) == ["Milk for Ann by {winner}"]
    expect listed(ann, "Milk").errand.details.due == day(7)
  })
}

test "if an errand is marked done just as someone claims it, only one of the two happens" {
  play(() => {
    Street { ann, bo, cy, shop, .. } = elm_street()
    make_milk_repeat(ann, :weekly, day(0))
    head_out(cy, shop, [])
    both = [bo.new_call(marking_done(bo, "Milk")), cy.new_call(claiming(cy, ["Milk"]))]
    replies = simulate(only: [], () => tasks.map(both, call => call.send()))
    if replies[0].status() == 200 {
      expect replies[1].contains("changed_elsewhere")
      expect records(ann) == ["Milk for Ann by Bo"] and who_has_what(ann).is_empty()
    } else {
      expect replies.map(reply => reply.status()) == [403, 200]
      expect records(ann).is_empty() and who_has_what(ann) == ["Milk: Cy"]
    }
  })
}

test "a ticked errand that's marked done just as its run is ended is recorded once" {
  play(() => {
    Street { ann, bo, shop, .. } = elm_street()
    make_milk_repeat(ann, :weekly, day(0))
    head_out(bo, shop, ["Milk"])
    tick_off(bo, "Milk")
    both = [bo.new_call(marking_done(bo, "Milk")), ann.new_call(ending(ann, "Bo"))]
    replies = simulate(only: [], () => tasks.map(both, call => call.send()))
    expect replies.count(reply => reply.contains("changed_elsewhere")) == 1
    expect records(ann) == ["Milk for Ann by Bo"]
    expect listed(ann, "Milk").errand.details.due == day(7)
  })
}

test "an errand is marked done once, even if the server crashes or its disk fails meanwhile" {
  set_time_limit(2m)
  play(() => {
    Street { ann, bo, .. } = elm_street()
    make_milk_repeat(ann, :weekly, day(0))
    (same_call, marking) = (bo.with_header("idempotency-key", "k1"), marking_done(bo, "Milk"))
    _ = simulate(() => same_call.post_call(marking))
    expect same_call.send(marking) == day(7)
    expect records(ann) == ["Milk for Ann by Bo"]
    expect listed(ann, "Milk").errand.details.due == day(7)
  })
}

test "marking an errand done again doesn't replace its record, even if the clock was set back" {
  play(() => {
    Street { ann, bo, cy, .. } = elm_street()
    make_milk_repeat(ann, :weekly, day(0))
    move_clock(-50s)
    _ = bo.send(marking_done(bo, "Milk"))
    again = marking_done(cy, "Milk")
    expect cy.send(again) fails e and e.message.contains("Try again in a minute.")
    wait(1m)
    expect cy.send(again) == day(14)
    expect records(ann) == ["Milk for Ann by Cy", "Milk for Ann by Bo"]
  })
}
