import calls { Seen }
import tasks
import test_tabs { css, role }
import server/scenarios { TestClient, kill, start, stored_rows, wait }
import ./account { signed_in }
import ./helpers {
  add_errand, add_place, all_week, closing, elm_street, founder, head_out, housemate, id_of,
  leaving, let_in, moment, place_named, route_shown, say_not_today, set_hours, set_zone, Street,
  suggested, tick_off, wait_until,
}
import ./households
import ./main { play }
import ./outings
import ./places
import ./plan

with scenarios

fn turned_down_by(member: TestClient) -> List<Text> {
  member.send(Server.plan.mine()).choices
    .filter(choice => choice.is_turned_down)
    .map(choice => "{choice.place.details.name}")
}

test "a place is turned down for one person, until they start over or the day ends" with test_tabs {
  set_time_limit(2m)
  play(() => {
    ann = founder("Ann")
    (bo, cy) = (housemate(ann, "Bo"), housemate(ann, "Cy"))
    for (name, count) in [("Shop", 3), ("Library", 2), ("Bank", 1)] {
      id = add_place(ann, name)
      for n in 0..count { add_errand(ann, "{name} {n}", [id]) }
    }

    tab = bo.open_tab("/run")
    expect not tab.is_visible("Start over")
    tab.click("Not today: Shop")
    expect suggested(tab)[0] == "Library"
    expect suggested(signed_in("Bo").open_tab("/run"))[0] == "Library"
    kill()
    start([])
    tab.reload()
    expect suggested(tab)[0] == "Library" and suggested(cy.open_tab("/run"))[0] == "Shop"

    for name in ["Library", "Bank"] { tab.click("Not today: {name}") }
    expect tab.texts(css(".advice :is(.alert, .turned-down span)")) == [
      "Nothing is suggested, since you've turned down every place that would help.",
      "Not today: Bank, Library, and Shop",
    ]

    tab.click("Start over")
    expect suggested(tab)[0] == "Shop" and not tab.is_visible("Start over")
    tab.click("Not today: Shop")
    wait_until(moment("2027-03-01T23:59:57Z"))
    expect suggested(tab)[0] == "Library"
    wait(6s)
    expect suggested(tab)[0] == "Shop" and not tab.is_visible("Start over")

    // Yesterday's doesn't come back with today's first.
    say_not_today(bo, "Bank")
    expect turned_down_by(bo) == ["Bank"] and ann.send(Server.outings.list()).is_empty()
  })
}

test "a runner turns places down, can still tick one, and keeps their run" with test_tabs {
  play(() => {
    Street { ann, bo, boots, .. } = elm_street()
    head_out(bo, boots, ["Aspirin", "Bandages"])
    tick_off(bo, "Aspirin")
    set_hours(ann, "Library", all_week("06:00", "09:00"))
    (tab, run) = (bo.open_tab("/run"), bo.send(Server.outings.list()))
    tab.click("Not today: Shop")
    expect tab.is_visible(
      "Nothing is suggested, since every place that would help is closed for today or turned down."
    )

    // Starting over wouldn't bring the library back, so that isn't given as the reason.
    for name in ["Boots", "Library"] { say_not_today(bo, name) }
    expect bo.send(Server.outings.list()) == run
    wait(2s)
    tab.click(role(:checkbox, "Shop"))
    expect route_shown(tab) == ["Boots", "Aspirin", "Bandages", "Shop", "Milk"]
    expect tab.is_visible(
      "Nothing is suggested, since every place that would help is closed for today."
    )

    tab.click("Start over")
    expect tab.is_visible("1 of 2 done") and tab.count(css(".stop")) == 2
  })
}

test "a place that's turned down can be removed, and then can't be turned down" {
  play(() => {
    Street { ann, bo, .. } = elm_street()
    park = add_place(ann, "Park")
    say_not_today(bo, "Park")
    ann.send(Server.places.remove(Seen.of(place_named(ann, "Park"))))
    expect turned_down_by(bo).is_empty()
    expect bo.send(Server.not_today.turn_down(park)) fails e and e.kind is :not_found
  })
}

test "what was turned down goes with whoever leaves, and with a household that's closed" {
  play(() => {
    Street { ann, bo, cy, .. } = elm_street()
    for member in [copy ann, copy bo, copy cy] { say_not_today(member, "Shop") }
    if each(false, true) {
      bo.send(leaving(bo))
    } else {
      ann.send(Server.households.remove_person(id_of(bo)))
    }

    let_in(ann, bo, "Bo")
    expect turned_down_by(bo).is_empty() and turned_down_by(cy) == ["Shop"]

    for member in [bo, cy] { member.send(leaving(member)) }
    ann.send(closing(ann))
    expect stored_rows("turn_downs").is_empty()
  })
}

test "a new time zone ends what was turned down if it changes the date, and for good" {
  play(() => {
    Street { ann, bo, .. } = elm_street()
    say_not_today(bo, "Shop")
    set_zone(ann, "Asia/Tokyo")
    expect turned_down_by(bo) == ["Shop"]

    // It's still February 28 there, for another hour.
    set_zone(ann, "Pacific/Honolulu")
    expect turned_down_by(bo).is_empty()
    wait(2h)
    expect turned_down_by(bo).is_empty()
  })
}

test "places that are turned down at once, by two people on three devices, all count" {
  play(() => {
    Street { bo, cy, boots, library, shop, .. } = elm_street()
    presses = [(copy bo, boots), (signed_in("Bo"), shop), (copy cy, library)].map(
      ((member, id)) => member.new_call(Server.not_today.turn_down(id))
    )
    replies = simulate(only: [], () => tasks.map(presses, call => call.send()))
    expect replies.all(reply => reply.status() == 200)
    expect turned_down_by(bo) == ["Boots", "Shop"] and turned_down_by(cy) == ["Library"]
  })
}
