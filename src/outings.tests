import tasks
import test_tabs { css }
import server/scenarios { becomes_true, kill, move_clock, start, wait }
import ./errands { ErrandDetails }
import ./helpers {
  add_repeat, claiming, done_by_whom, elm_street, ending, everything_shown, fetch, founder,
  head_out, listed, open_titles, Street, tick_off, wait_until, who_has_what,
}
import ./history
import ./main { play }
import ./repeats
import ./runs

with scenarios

test "coming back clears what was ticked off, releases the rest, and leaves other runs alone" {
  play(() => {
    Street { ann, bo, cy, boots, library, .. } = elm_street()
    head_out(bo, boots, ["Aspirin", "Bandages"])
    head_out(cy, library, ["Books"])
    tick_off(bo, "Aspirin")
    tick_off(cy, "Books")
    kill()
    start([])
    bo.send(ending(bo, "Bo"))
    expect open_titles(ann) == ["Bandages", "Milk", "Books"] and who_has_what(ann) == ["Books: Cy"]
    expect ann.send(Server.outings.list()).map(outing => outing.runner) == ["Cy"]
  })
}

test "only the runner ticks an errand off, and only they or the organizer end a new run" {
  play(() => {
    Street { ann, bo, cy, shop, .. } = elm_street()
    head_out(bo, shop, ["Milk", "Bandages"])
    expect tick_off(ann, "Milk") fails e and e.message == "That errand isn't on your run."
    expect tick_off(bo, "Books") fails e and e.message == "That errand isn't on your run."
    tick_off(bo, "Milk")
    expect cy.send(ending(cy, "Bo")) fails e and e.kind is :forbidden

    late = ending(bo, "Bo")
    ann.send(ending(ann, "Bo"))
    expect open_titles(ann) == ["Aspirin", "Bandages", "Books"] and who_has_what(ann).is_empty()
    expect bo.send(late) fails e and e.message == "That run has already ended."
  })
}

test "a day-old run that two housemates end at once is recorded once" {
  play(() => {
    Street { ann, bo, cy, shop, .. } = elm_street()
    head_out(ann, shop, ["Bandages", "Milk"])
    tick_off(ann, "Milk")
    move_clock(24h)
    endings = [bo, cy].map(member => member.new_call(ending(member, "Ann")))
    replies = simulate(only: [], () => tasks.map(endings, call => call.send()))
    expect replies.map(reply => reply.status()).sorted() == [200, 404]
    expect done_by_whom(ann) == ["Milk: Ann"]
    expect open_titles(ann) == ["Aspirin", "Bandages", "Books"] and who_has_what(ann).is_empty()
  })
}

test "a run that its runner and the organizer end at once is recorded once" {
  play(() => {
    Street { ann, bo, shop, .. } = elm_street()
    head_out(bo, shop, ["Bandages", "Milk"])
    tick_off(bo, "Milk")
    endings = [copy ann, bo].map(member => member.new_call(ending(member, "Bo")))
    replies = simulate(only: [], () => tasks.map(endings, call => call.send()))
    expect replies.map(reply => reply.status()).sorted() == [200, 404]
    expect done_by_whom(ann) == ["Milk: Bo"]
    expect open_titles(ann) == ["Aspirin", "Bandages", "Books"] and who_has_what(ann).is_empty()
  })
}

test "a tick isn't lost by claiming its errand again, releasing it or dropping its stop" {
  play(() => {
    Street { bo, shop, .. } = elm_street()
    head_out(bo, shop, ["Bandages", "Milk"])
    tick_off(bo, "Milk")
    head_out(bo, shop, ["Milk"])
    expect bo.send(Server.runs.release(listed(bo, "Milk").errand.id)) fails e
      and e.message.contains("Untick it")
    expect bo.send(Server.runs.set_stop(shop, false)) fails e and e.message.contains("“Milk”")
    expect who_has_what(bo) == ["Bandages: Bo", "Milk: Bo"]
  })
}

test "a screen that's out of date can't end a run that has grown, or a later one" {
  play(() => {
    Street { bo, shop, .. } = elm_street()
    head_out(bo, shop, ["Milk"])
    stale = ending(bo, "Bo")
    head_out(bo, shop, ["Bandages"])
    expect bo.send(stale) fails e and e.code == "changed_elsewhere"

    bo.send(ending(bo, "Bo"))
    wait(1m)
    head_out(bo, shop, ["Milk"])
    expect bo.send(stale) fails e and e.code == "changed_elsewhere"
  })
}

test "a repeating errand isn't lost if it's due on the calendar's last day" {
  play(() => {
    Street { bo, shop, .. } = elm_street()
    add_repeat(bo, "Someday", [shop], :weekly, repeats.last_day)
    fetch(bo, shop, "Someday")
    expect open_titles(bo).has("Someday")
    expect listed(bo, "Someday").errand.details == ErrandDetails {
      title: "Someday",
      due: repeats.last_day,
      ready_from: repeats.last_day.plus_days(-2),
      repeat: :weekly,
      place_ids: [shop],
    }
  })
}

// ## Through the page

test "a runner ticks one errand off in the shop, and another on coming back" with test_tabs {
  play(() => {
    Street { bo, boots, shop, .. } = elm_street()
    head_out(bo, boots, ["Aspirin", "Bandages"])
    head_out(bo, shop, ["Milk"])
    tab = bo.open_tab("/run")
    tab.click("Done: Milk")
    expect tab.is_visible("1 of 3 done") and not tab.is_visible("Release Milk")
    tab.click("I'm back")
    expect tab.is_visible("1 done, 2 back on the list.")
    tab.click(css("dialog label", text: "Aspirin"))

    tab.set_network(each(:ok, :lost_reply(1)))
    tab.click("Finish the run")
    expect becomes_true(5s, () => tab.is_visible("Your run is over. 2 done, 1 back on the list."))
    expect tab.texts(css(".errand strong")) == ["Bandages", "Books"]
    expect tab.is_visible("2 waiting, 0 on a run")
  })
}

test "a runner who has claimed nothing can stay out, or finish with nothing recorded"
    with test_tabs {
  play(() => {
    Street { ann, bo, boots, lloyds, .. } = elm_street()
    for id in [boots, lloyds] { head_out(bo, id, []) }
    tab = bo.open_tab("/run")
    expect tab.texts(css(".stop :is(h3, strong, li.muted)"))
      == ["Boots", "Aspirin", "Bandages", "Lloyds", "This stop adds no errands."]

    tab.click("I'm back")
    expect tab.is_visible("You haven't claimed any errands on this run.")
    tab.click("Not yet")
    expect ann.send(Server.outings.list()).map(outing => outing.runner) == ["Bo"]

    for target in ["I'm back", "Finish the run"] { tab.click(target) }
    expect tab.is_visible("Your run is over. 0 done, 0 back on the list.")
    expect tab.is_visible("4 waiting, 0 on a run") and done_by_whom(ann).is_empty()
  })
}

test "two people at the same stop each see their own share" with test_tabs {
  play(() => {
    Street { ann, bo, boots, library, shop, .. } = elm_street()
    head_out(ann, library, ["Books"])
    for id in [boots, copy shop] { head_out(ann, id, []) }
    head_out(bo, shop, ["Milk"])
    tick_off(bo, "Milk")
    tab = ann.open_tab("/run")
    expect tab.is_visible("0 of 1 done") and tab.is_visible("Done by Bo")
    tab.click("Claim both")
    tab.click("I'm back")
    expect tab.texts(css("dialog li")) == ["Books", "Aspirin", "Bandages"]
    expect tab.is_visible("0 done, 3 back on the list.")
  })
}

test "a tick shows at once, and goes back if it can't be saved" with test_tabs {
  play(() => {
    Street { bo, shop, .. } = elm_street()
    head_out(bo, shop, ["Milk"])
    tab = bo.open_tab("/run")
    tab.set_network(:offline)
    tab.click("Done: Milk")
    expect tab.is_checked("Done: Milk")
    wait(1m)
    expect not tab.is_checked("Done: Milk") and tab.has_text(css("body"), "can't be reached")
  })
}

test "those at home see who is out, and add an errand at one of their stops" with test_tabs {
  play(() => {
    Street { bo, cy, boots, shop, .. } = elm_street()
    head_out(bo, shop, ["Bandages", "Milk"])
    head_out(bo, boots, ["Aspirin"])
    tick_off(bo, "Milk")
    (phone, home) = (bo.open_tab("/run"), cy.open_tab("/"))
    expect home.texts(css(".outing :is(h2, button, .tally)"))
      == ["While Bo is out", "Shop", "Boots", "1 of 3 done"]
    expect home.is_visible("1 waiting, 3 on a run")
    expect home.texts(css(".runner")) == ["Bo's run", "Bo's run", "Done by Bo"]
    expect home.texts(css(".group-ticked strong")) == ["Milk"]

    home.click("Add an errand at Shop")
    home.type("What needs doing?", "Limes")
    home.click("Add")
    expect becomes_true(2s, () => phone.is_visible("Claim Limes"))
  })
}

test "the organizer ends a run that was forgotten" with test_tabs {
  play(() => {
    Street { ann, bo, shop, .. } = elm_street()
    head_out(bo, shop, ["Milk"])
    wait(72h)
    tab = ann.open_tab("/")
    expect tab.is_visible("Started 3 days ago")
    tab.click("End the run for Bo")
    expect tab.is_visible("0 done, 1 back on the list.")
    tab.click("End it")
    expect tab.is_visible("4 waiting, 0 on a run") and tab.count(css(".outing")) == 0
  })
}

test "from 24 hours on, a member can end the organizer's run, and do no more" with test_tabs {
  play(() => {
    Street { ann, bo, boots, shop, .. } = elm_street()
    head_out(ann, boots, ["Aspirin", "Bandages"])
    day_on = ann.send(Server.outings.list())[0].tally.started + 24h
    tick_off(ann, "Aspirin")
    wait(9h)
    head_out(ann, shop, [])

    wait_until(day_on - 1m)
    tab = bo.open_tab("/")
    expect tab.is_visible("While Ann is out") and not tab.is_visible("End the run for Ann")
    expect bo.send(ending(bo, "Ann")) fails e and e.kind is :forbidden

    wait_until(day_on)
    expect becomes_true(3s, () => tab.is_visible("End the run for Ann"))
    expect tick_off(bo, "Bandages") fails e and e.kind is :forbidden
    expect bo.send(Server.runs.release(listed(bo, "Bandages").errand.id)) fails e
      and e.kind is :forbidden
    expect head_out(bo, shop, ["Bandages"]) fails e
      and e.message.contains("Ann has already claimed")
    expect founder("Mal").send(ending(bo, "Ann")) fails e and e.kind is :not_found

    tab.click("End the run for Ann")
    expect tab.is_visible("End Ann's run?") and tab.is_visible("1 done, 1 back on the list.")
    tab.click("End it")
    expect done_by_whom(bo) == ["Aspirin: Ann"]
    bo.send(claiming(bo, ["Bandages"]))
    expect who_has_what(bo) == ["Bandages: Bo"]
  })
}

test "a question about a day-old run can't end its runner's next one" with test_tabs {
  play(() => {
    Street { ann, bo, shop, .. } = elm_street()
    head_out(ann, shop, ["Milk"])
    wait(24h)
    (tab, stale) = (bo.open_tab("/"), ending(bo, "Ann"))
    tab.click("End the run for Ann")
    tab.set_network(:offline)
    wait(2s)
    ann.send(ending(ann, "Ann"))
    head_out(ann, shop, ["Milk"])

    // By then the new run may be a day old too.
    (age, catches_up) = (each(1m, 24h), each(false, true))
    move_clock(age)
    untouched = everything_shown(ann)
    expect bo.send(stale) fails _
    if catches_up { tab.set_network(:ok) }
    wait(20s)
    if catches_up and age < 24h {
      // The question has gone with the button that asked it.
      expect not tab.is_visible("End it")
    } else {
      tab.click("End it")
      tab.set_network(:ok)
      wait(10s)
      expect tab.has_text(css("#notices"), if age < 24h { "24 hours" } else { "has changed" })
    }

    expect everything_shown(ann) == untouched and who_has_what(ann) == ["Milk: Ann"]
  })
}

test "a weekly errand comes back unclaimed for next week, once it's done" with test_tabs {
  play(() => {
    Street { ann, bo, shop, .. } = elm_street()
    tab = ann.open_tab("/?search=milk")
    tab.click("Options for Milk")
    tab.click("Edit")
    tab.type("How often?", "every week")
    tab.click("Save")
    fetch(bo, shop, "Milk")
    expect becomes_true(
      2s,
      () => tab.texts(css(".facts :is(.badge, .due, .repeat, .author), .runner"))
        == ["Shop", "Due Mar 12", "every week", "for Ann"],
    )
    expect ann.send(Server.history.recent()).errands.size == 1
  })
}
