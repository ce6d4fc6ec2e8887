// Marking an errand done from the list, with no need for a run.
import calls { Seen }
import tasks
import test_tabs { css }
import time { Date }
import server/scenarios { TestClient, anonymous, becomes_true, kill, move_clock, start, wait }
import ./account { signed_in }
import ./errands
import ./helpers {
  add_errand, add_place, add_repeat, all_week, change_details, claiming, date, day, due_and_ready,
  elm_street, ending, everything_shown, fetch, founder, head_out, housemate, leaving, listed,
  marking_done, moment, open_titles, set_hours, set_zone, Street, tick_off, wait_until,
  who_has_what,
}
import ./history
import ./main { play }
import ./outings
import ./repeats { Repeat }

with scenarios

fn records(member: TestClient) -> List<Text> {
  member.send(Server.history.recent()).errands
    .map(done => "{done.title} for {done.author} by {done.runner}")
}

fn make_milk_repeat(ann: TestClient, repeat: Repeat, due: Date) {
  change_details(ann, "Milk", details => { (details.repeat, details.due) = (repeat, due) })
}

test "any member marks an errand done, which is recorded at once in their name" {
  play(() => {
    Street { ann, bo, .. } = elm_street()
    (call, before) = (marking_done(bo, "Milk"), Clock.now())
    expect bo.send(call) is none
    expect before <= ann.send(Server.history.recent()).errands[0].done_at <= Clock.now()
    expect bo.send(call) fails e and e.message == "That errand has been done or deleted."
    expect records(ann) == ["Milk for Ann by Bo"]
    expect open_titles(ann) == ["Aspirin", "Bandages", "Books"]
    expect ann.send(Server.outings.list()).is_empty()
  })
}

test "no visitor, neighbor or former member marks an errand done" {
  play(() => {
    Street { ann, cy, .. } = elm_street()
    call = marking_done(cy, "Milk")
    cy.send(leaving(cy))
    untouched = everything_shown(ann)
    expect anonymous().send(call) fails e and e.kind is :signed_out
    expect founder("Mal").send(call) fails e and e.kind is :not_found
    expect cy.send(call) fails e and e.kind is :forbidden
    expect everything_shown(ann) == untouched and open_titles(ann).has("Milk")
  })
}

test "not even the organizer marks an errand done while it's on someone else's run" {
  play(() => {
    Street { ann, bo, cy, shop, .. } = elm_street()
    call = marking_done(cy, "Milk")
    head_out(bo, shop, ["Milk"])
    if each(false, true) { tick_off(bo, "Milk") }
    untouched = everything_shown(bo)
    for member in [ann, cy] {
      expect not listed(member, "Milk").may_mark_done
      expect member.send(call) fails e
        and e.message == "That errand is on Bo's run, so only they can mark it done."
    }

    expect everything_shown(bo) == untouched
  })
}

test "a runner marks their own errand done, and their run goes on without it" {
  play(() => {
    Street { ann, bo, shop, .. } = elm_street()
    make_milk_repeat(ann, each(Repeat.once, :weekly), day(0))
    head_out(bo, shop, ["Bandages", "Milk"])
    tick_off(bo, "Bandages")
    if each(false, true) { tick_off(bo, "Milk") }
    expect listed(bo, "Milk").may_mark_done
    _ = bo.send(marking_done(bo, "Milk"))
    expect records(ann) == ["Milk for Ann by Bo"] and who_has_what(ann) == ["Bandages: Bo"]
    expect ann.send(Server.outings.list()).map(outing => outing.stop_ids) == [[shop]]

    bo.send(ending(bo, "Bo"))
    expect records(ann) == ["Bandages for Ann by Bo", "Milk for Ann by Bo"]
  })
}

test "an errand that's been edited or done since isn't recorded, even if it looks the same again" {
  play(() => {
    Street { ann, bo, cy, shop, .. } = elm_street()
    make_milk_repeat(ann, :weekly, day(0))
    (stale, as_asked) = (marking_done(cy, "Milk"), listed(cy, "Milk").errand.details)
    match each("edited", "marked", "fetched") {
      "edited" => change_details(ann, "Milk", details => { details.note = "Oat" })
      "marked" => { _ = bo.send(marking_done(bo, "Milk")) }
      else => fetch(bo, shop, "Milk")
    }

    if each(false, true) {
      change_details(ann, "Milk", details => { details = as_asked })
    }

    untouched = everything_shown(ann)
    expect cy.send(stale) fails e and e.code == "changed_elsewhere"
    expect everything_shown(ann) == untouched
  })
}

test "a repeat on the calendar's last day comes back, and one question records it only once" {
  play(() => {
    Street { ann, bo, .. } = elm_street()
    make_milk_repeat(ann, :weekly, repeats.last_day)
    for _ in 0..2 {
      call = marking_done(bo, "Milk")
      expect bo.send(call) == repeats.last_day
      expect bo.send(call) fails e and e.code == "changed_elsewhere"
    }

    expect records(ann).size == 2
  })
}

// ## The dates that a repeat comes back on

// Ann marks the errand done then, and this returns the dates that it comes back with.
fn mark_done_at(then: Str, title: Str) -> Text {
  wait_until(moment(then), jumps: 3)
  ann = signed_in("Ann")
  next_due = ann.send(marking_done(ann, title))
  expect next_due == listed(ann, title).errand.details.due
  due_and_ready(ann, title)
}

test "a monthly errand that's marked done returns to its day after a short month" {
  play(() => {
    ann = founder("Ann")
    add_repeat(ann, "Rent", [add_place(ann, "Bank")], :monthly, date("2029-01-31"), days_before: 5)
    expect mark_done_at("2029-01-31T12:00:00Z", "Rent") == "due 2029-02-28, ready 2029-02-23"
    expect mark_done_at("2029-02-28T12:00:00Z", "Rent") == "due 2029-03-31, ready 2029-03-26"
  })
}

test "a repeat that's marked done comes back by the household's own day" {
  play(() => {
    ann = founder("Ann")
    set_zone(ann, "America/Los_Angeles")
    shop = add_place(ann, "Shop")
    for title in ["Milk", "Bread"] { add_repeat(ann, title, [shop], :weekly, date("2027-03-01")) }
    expect mark_done_at("2027-03-08T07:30:00Z", "Milk") == "due 2027-03-08, ready 2027-03-08"
    expect mark_done_at("2027-03-08T08:30:00Z", "Bread") == "due 2027-03-15, ready 2027-03-13"
  })
}

// ## Races and faults

test "of three people who mark a repeat done at once, one is recorded" {
  play(() => {
    Street { ann, bo, cy, .. } = elm_street()
    make_milk_repeat(ann, :weekly, day(0))
    marks = [copy ann, bo, cy].map(member => member.new_call(marking_done(member, "Milk")))
    replies = simulate(only: [], () => tasks.map(marks, call => call.send()))
    expect replies.count(reply => reply.contains("changed_elsewhere")) == 2
    winner = ["Ann", "Bo", "Cy"][replies.find_where(reply => reply.status() == 200) else never]
    expect records(ann) == ["Milk for Ann by {winner}"]
    expect listed(ann, "Milk").errand.details.due == day(7)
  })
}

test "if an errand is marked done just as someone claims it, only one of the two happens" {
  play(() => {
    Street { ann, bo, cy, shop, .. } = elm_street()
    make_milk_repeat(ann, :weekly, day(0))
    head_out(cy, shop, [])
    both = [bo.new_call(marking_done(bo, "Milk")), cy.new_call(claiming(cy, ["Milk"]))]
    replies = simulate(only: [], () => tasks.map(both, call => call.send()))
    if replies[0].status() == 200 {
      expect replies[1].contains("changed_elsewhere")
      expect records(ann) == ["Milk for Ann by Bo"] and who_has_what(ann).is_empty()
    } else {
      expect replies.map(reply => reply.status()) == [403, 200]
      expect records(ann).is_empty() and who_has_what(ann) == ["Milk: Cy"]
    }
  })
}

test "a ticked errand that's marked done just as its run is ended is recorded once" {
  play(() => {
    Street { ann, bo, shop, .. } = elm_street()
    make_milk_repeat(ann, :weekly, day(0))
    head_out(bo, shop, ["Milk"])
    tick_off(bo, "Milk")
    both = [bo.new_call(marking_done(bo, "Milk")), ann.new_call(ending(ann, "Bo"))]
    replies = simulate(only: [], () => tasks.map(both, call => call.send()))
    expect replies.count(reply => reply.contains("changed_elsewhere")) == 1
    expect records(ann) == ["Milk for Ann by Bo"]
    expect listed(ann, "Milk").errand.details.due == day(7)
  })
}

test "an errand is marked done once, even if the server crashes or its disk fails meanwhile" {
  set_time_limit(2m)
  play(() => {
    Street { ann, bo, .. } = elm_street()
    make_milk_repeat(ann, :weekly, day(0))
    (same_call, marking) = (bo.with_header("idempotency-key", "k1"), marking_done(bo, "Milk"))
    _ = simulate(() => same_call.post_call(marking))
    expect same_call.send(marking) == day(7)
    expect records(ann) == ["Milk for Ann by Bo"]
    expect listed(ann, "Milk").errand.details.due == day(7)
  })
}

test "marking an errand done again doesn't replace its record, even if the clock was set back" {
  play(() => {
    Street { ann, bo, cy, .. } = elm_street()
    make_milk_repeat(ann, :weekly, day(0))
    move_clock(-50s)
    _ = bo.send(marking_done(bo, "Milk"))
    again = marking_done(cy, "Milk")
    expect cy.send(again) fails e and e.message.contains("Try again in a minute.")
    wait(1m)
    expect cy.send(again) == day(14)
    expect records(ann) == ["Milk for Ann by Cy", "Milk for Ann by Bo"]
  })
}

// ## Through the page

test "someone with no run marks an errand done, once they've said that they mean it"
    with test_tabs {
  play(() => {
    ann = founder("Ann")
    add_errand(ann, "Stamps", [add_place(ann, "Post Office")])
    (tab, phone) = (housemate(ann, "Bo").open_tab("/"), housemate(ann, "Cy").open_tab("/run"))
    (home, untouched) = (ann.open_tab("/"), everything_shown(ann))
    tab.click("Done: Stamps")
    expect tab.is_visible("Mark “Stamps” as done?")
    tab.click("Cancel")
    expect tab.is_visible("1 waiting, 0 on a run") and everything_shown(ann) == untouched
    expect phone.texts(css(".extra-stop h3")) == ["Post Office"]

    tab.click("Done: Stamps")
    tab.set_network(each(:ok, :lost_reply(1)))
    tab.click("Mark as done")
    expect becomes_true(5s, () => tab.is_visible("“Stamps” is done."))
    for restarts in [false, true] {
      if restarts {
        kill()
        start([])
        for it in [tab, phone, home] { it.reload() }
      }

      wait(2s)
      for it in [tab, home] {
        expect it.is_visible("Nothing needs doing. Put your feet up.")
        expect it.is_visible("0 waiting, 0 on a run") and it.count(css(".outing")) == 0
      }

      expect phone.is_visible("No other stop would clear any more errands.")
      expect ann.open_tab("/done").texts(css("tbody td:not(:last-child)"))
        == ["Stamps", "Bo", "Ann", "Mar 1, 2027"]
    }
  })
}

test "a repeat says when it's next due, and can be marked done before it's ready" with test_tabs {
  play(() => {
    Street { ann, bo, cy, .. } = elm_street()
    make_milk_repeat(ann, :weekly, day(0))
    for (member, due, ready) in [(bo, "Mar 8", "Mar 6"), (cy, "Mar 15", "Mar 13")] {
      tab = member.open_tab("/")
      tab.click("Done: Milk")
      tab.click("Mark as done")
      expect tab.is_visible("“Milk” is done. It's next due {due}.")
      expect tab.texts(css(".group-not-ready :is(strong, .ready, .due)"))
        == ["Milk", "Ready from {ready}", "Due {due}"]
      tab.close()
      wait(24h)
    }

    expect records(ann) == ["Milk for Ann by Cy", "Milk for Ann by Bo"]
  })
}

test "a runner marks an errand done at a closed place, and their run stays as it is"
    with test_tabs {
  play(() => {
    Street { ann, bo, cy, library, shop, .. } = elm_street()
    add_errand(ann, "Eggs", [shop])
    add_errand(ann, "Fine", [library])
    set_hours(ann, "Library", all_week("07:00", "08:00"))
    head_out(bo, shop, ["Eggs"])
    (tab, out) = (bo.open_tab("/"), bo.send(Server.outings.list()))
    tab.click("Done: Fine")
    tab.click("Mark as done")
    expect records(ann) == ["Fine for Ann by Bo"] and bo.send(Server.outings.list()) == out
    expect tab.texts(css(".outing :is(button, .tally)")) == ["Shop", "0 of 1 done"]
    expect who_has_what(ann) == ["Eggs: Bo"]
    expect tab.is_visible("Done: Eggs") and not cy.open_tab("/").is_visible("Done: Eggs")
  })
}

// What happens to the errand behind its question, and what the page then has to say.
table Meanwhile | words: Str {
  comes_back    | "has changed"
  is_renamed    | "has changed"
  is_put_off    | "has changed"
  is_done       | "done or deleted"
  is_deleted    | "done or deleted"
  is_claimed    | "on Bo's run"
}

test "if an errand changes while its question is open, nothing is recorded, and the page says so"
    with test_tabs {
  play(() => {
    Street { ann, bo, cy, shop, .. } = elm_street()
    meanwhile = Meanwhile.all[each(0..Meanwhile.all.size)]
    make_milk_repeat(ann, if meanwhile == :is_done { :once } else { :weekly }, day(0))
    (first, second) = (bo.open_tab("/"), cy.open_tab("/"))
    for tab in [first, second] { tab.click("Done: Milk") }
    if each(false, true) { second.set_network(:offline) }
    match meanwhile {
      :comes_back | :is_done => first.click("Mark as done")
      :is_renamed => change_details(ann, "Milk", details => { details.title = "Cream" })
      :is_put_off => change_details(ann, "Milk", details => { details.due = day(30) })
      :is_deleted => ann.send(Server.errands.delete(Seen.of(listed(ann, "Milk").errand)))
      :is_claimed => head_out(bo, shop, ["Milk"])
    }

    wait(5s)
    untouched = everything_shown(ann)
    expect second.is_visible("Mark “Milk” as done?")
    second.click("Mark as done")
    second.set_network(:ok)
    expect becomes_true(10s, () => second.has_text(css("body"), meanwhile.words))
    expect everything_shown(ann) == untouched and not second.has_text(css("body"), "is done.")
    if meanwhile == :comes_back {
      expect records(ann) == ["Milk for Ann by Bo"]
      expect listed(ann, "Milk").errand.details.due == day(7)
    }
  })
}

test "an errand that only moves, or is claimed and released, can still be confirmed"
    with test_tabs {
  play(() => {
    Street { ann, bo, cy, shop, .. } = elm_street()
    change_details(ann, "Milk", details => { details.ready_from = day(1) })
    wait_until(day(1).start_of_day() - 10s, jumps: 3)
    tab = cy.open_tab("/")
    expect tab.texts(css(".group-not-ready strong")) == ["Milk"]
    tab.click("Done: Milk")
    head_out(bo, shop, ["Milk"])
    wait(2s)
    bo.send(ending(bo, "Bo"))
    wait(20s)
    expect tab.count(css(".group-not-ready")) == 0
    tab.click("Mark as done")
    expect records(ann) == ["Milk for Ann by Cy"]
  })
}

test "a second errand can be marked done while the first is still being saved" with test_tabs {
  play(() => {
    Street { ann, bo, .. } = elm_street()
    tab = bo.open_tab("/")
    tab.set_network(:late_request(5s))
    for title in ["Milk", "Books"] {
      tab.click("Done: {title}")
      tab.click("Mark as done")
    }

    wait(20s)
    expect records(ann).sorted() == ["Books for Ann by Bo", "Milk for Ann by Bo"]
  })
}
