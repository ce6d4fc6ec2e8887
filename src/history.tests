import calls { Seen }
import test_tabs { css }
import server/scenarios { move_clock, wait }
import ./helpers {
  add_repeat, day, elm_street, ending, fetch, head_out, listed, marking_done, open_titles,
  place_named, Street, tick_off, who_has_what,
}
import ./main { play }
import ./places

with scenarios

test "the history says who did what and when, and an errand can be added again" with test_tabs {
  play(() => {
    Street { ann, bo, cy, boots, shop, .. } = elm_street()
    head_out(bo, boots, ["Aspirin", "Bandages"])
    tick_off(bo, "Aspirin")
    bo.send(ending(bo, "Bo"))
    wait(24h)
    head_out(cy, shop, ["Bandages"])
    tick_off(cy, "Bandages")
    ann.send(ending(ann, "Cy"))
    ann.send(Server.places.remove(Seen.of(place_named(ann, "Lloyds"))))

    tab = bo.open_tab("/done")
    expect tab.texts(css("tbody td:not(:last-child)"))
      == ["Bandages", "Cy", "Ann", "Mar 2, 2027", "Aspirin", "Bo", "Ann", "Mar 1, 2027"]
    tab.click("Add again: Aspirin")
    tab.click("Add")
    again = listed(ann, "Aspirin")
    expect again.author == "Bo" and again.errand.details.due == day(1)
    expect again.errand.details.place_ids == [boots]
  })
}

test "an open Done screen says when it no longer has every errand" with test_tabs {
  set_time_limit(5m)
  play(() => {
    Street { ann, bo, cy, shop, .. } = elm_street()
    add_repeat(ann, "Bread", [shop], :weekly, day(0))
    for _ in 0..500 {
      _ = bo.send(marking_done(bo, "Bread"))
      wait(1s)
    }

    tab = bo.open_tab("/done")
    expect tab.is_visible("Every errand that's been done.")
    _ = cy.send(marking_done(cy, "Milk"))
    wait(2s)
    expect tab.is_visible("The latest 500 errands that were done.")
    expect tab.texts(css("tbody strong"))[..2] == ["Milk", "Bread"]
  })
}

test "a run is recorded once, even if the server crashes or its disk fails as it ends" {
  set_time_limit(2m)
  play(() => {
    Street { ann, bo, boots, .. } = elm_street()
    head_out(bo, boots, ["Aspirin", "Bandages"])
    tick_off(bo, "Aspirin")
    (same_call, finishing) = (bo.with_header("idempotency-key", "k1"), ending(bo, "Bo"))
    _ = simulate(() => same_call.post_call(finishing))
    same_call.send(finishing)
    expect ann.send(Server.history.recent()).errands.map(done => done.title) == ["Aspirin"]
    expect open_titles(ann) == ["Bandages", "Milk", "Books"] and who_has_what(ann).is_empty()
  })
}

// The store's clock stands still while the machine's catches up, so both runs end at one moment.
test "doing an errand again doesn't replace its record, even if the clock has been set back" {
  play(() => {
    Street { bo, shop, .. } = elm_street()
    add_repeat(bo, "Bread", [shop], :weekly, day(0))
    move_clock(-50s)
    fetch(bo, shop, "Bread")
    expect fetch(bo, shop, "Bread") fails e and e.message.contains("Try again in a minute.")

    wait(1m)
    bo.send(ending(bo, "Bo"))
    expect bo.send(Server.history.recent()).errands.map(done => done.title) == ["Bread", "Bread"]
  })
}
