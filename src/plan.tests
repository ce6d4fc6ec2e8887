import test_tabs { css, role }
import server/scenarios { becomes_true, wait }
import ./account { signed_in }
import ./helpers {
  add_errand, add_place, add_repeat, all_week, change_details, day, device_in, elm_street, ending,
  founder, head_out, housemate, listed, moment, route_shown, set_hours, set_zone, Street, suggested,
  tick_off, wait_until, who_has_what,
}
import ./main { play }

with scenarios, test_tabs

test "each ticked stop shows what it covers, and the suggestion follows" {
  play(() => {
    tab = elm_street().bo.open_tab("/run")
    expect suggested(tab) == ["Boots", "would clear 2 errands", "Aspirin", "Bandages"]

    // The library and the shop then add one errand each, and the milk is due first.
    tab.click(role(:checkbox, "Lloyds"))
    expect route_shown(tab) == ["Lloyds", "Aspirin", "Bandages"]
    expect suggested(tab) == ["Shop", "would clear 1 more errand", "Milk"]

    tab.click("Add this stop: Shop")
    expect route_shown(tab) == ["Lloyds", "Aspirin", "Bandages", "Shop", "Milk"]
    expect tab.is_visible("3 errands on your way")
      and tab.texts(css(".facts .badge")) == ["or Shop"]

    tab.click("Add this stop: Library")
    expect tab.is_visible("No other stop would clear any more errands.")
  })
}

test "a last tie goes by the places' names, whatever their capitals and accents" {
  play(() => {
    ann = founder("Ann")
    tab = ann.open_tab("/run")
    expect tab.is_visible("There's nowhere to go until the organizer lists some places.")

    add_errand(ann, "Eggs", ["Zoo Shop", "farm shop", "Épicerie"].map(name => add_place(ann, name)))
    wait(2s)
    expect suggested(tab) == ["Épicerie", "would clear 1 errand", "Eggs"]
    tab.click("Not today: Épicerie")
    expect suggested(tab)[0] == "farm shop"
    tab.click("Not today: farm shop")
    expect suggested(tab)[0] == "Zoo Shop"
  })
}

test "the counts and the suggestion follow what other people claim and add" {
  play(() => {
    Street { ann, bo, cy, boots, library, .. } = elm_street()
    tab = bo.open_tab("/run")
    expect tab.texts(css(".waiting"))
      == ["2 unclaimed", "1 unclaimed", "2 unclaimed", "2 unclaimed"]

    head_out(cy, boots, ["Aspirin"])
    expect becomes_true(
      2s,
      () => suggested(tab) == ["Shop", "would clear 2 errands", "Bandages", "Milk"],
    )
    expect tab.texts(css(".waiting"))
      == ["1 unclaimed", "1 unclaimed", "1 unclaimed", "2 unclaimed"]

    add_errand(ann, "Pay the fine", [library], due_in: -1)
    expect becomes_true(2s, () => suggested(tab)[0] == "Library")
    expect tab.texts(css(".extra-stop .due")) == ["Due yesterday", "Due Saturday"]
  })
}

test "a runner claims and releases errands, and is asked before a dropped stop releases any" {
  play(() => {
    Street { ann, bo, .. } = elm_street()
    tab = bo.open_tab("/run")
    for name in ["Boots", "Library", "Shop"] { tab.click(role(:checkbox, name)) }
    tab.click("Claim Milk")
    tab.click("Claim all 3")
    tab.click("Release Books")
    expect who_has_what(ann) == ["Aspirin: Bo", "Bandages: Bo", "Milk: Bo"]

    tab.click(role(:checkbox, "Boots"))
    expect tab.is_visible("“Aspirin” will go back on the list.")
    tab.click("Cancel")
    expect tab.is_checked(role(:checkbox, "Boots"))
    tab.click(role(:checkbox, "Boots"))
    tab.click("Skip it")
    expect route_shown(tab) == ["Library", "Books", "Shop", "Bandages", "Milk"]
    expect ann.open_tab("/").texts(css(".errand strong, .runner"))
      == ["Aspirin", "Bandages", "Bo's run", "Milk", "Bo's run", "Books"]
  })
}

test "a stop stays if an errand was ticked off there, and the runner is told why" {
  play(() => {
    Street { bo, shop, .. } = elm_street()
    head_out(bo, shop, ["Milk"])
    tab = bo.open_tab("/run")
    tab.click("Done: Milk")
    tab.click(role(:checkbox, "Shop"))
    expect tab.is_visible("You've ticked off “Milk” at that stop, so it has to stay.")
    expect tab.is_checked(role(:checkbox, "Shop"))
  })
}

test "of two people who both see an errand as free, the second is told who has it" {
  play(() => {
    Street { bo, cy, shop, .. } = elm_street()
    tab = bo.open_tab("/run")
    tab.click(role(:checkbox, "Shop"))
    tab.set_network(:late_request(1s))
    tab.click("Claim Milk")
    head_out(cy, shop, ["Milk"])
    expect becomes_true(5s, () => tab.is_visible("Cy has already claimed “Milk”."))
    expect tab.is_visible("Cy's run") and not tab.is_visible("Release Milk")
  })
}

test "a claim gets through a bad connection" {
  play(() => {
    bo = elm_street().bo
    tab = bo.open_tab("/run")
    tab.click(role(:checkbox, "Shop"))
    tab.set_network(each(:lost_request(1), :lost_reply(1), :repeat(5s)))
    tab.click("Claim Milk")
    wait(20s)
    expect who_has_what(bo) == ["Milk: Bo"] and tab.is_visible("Release Milk")
  })
}

test "on a slow connection, a runner is still asked before an errand's last stop goes" {
  play(() => {
    Street { bo, boots, lloyds, .. } = elm_street()
    head_out(bo, boots, ["Aspirin"])
    head_out(bo, lloyds, [])
    tab = bo.open_tab("/run")
    tab.set_network(:offline)
    for name in ["Boots", "Lloyds"] { tab.click(role(:checkbox, name)) }
    expect tab.is_visible("“Aspirin” will go back on the list.")
  })
}

test "unsaved presses all count, and release just what was asked about" {
  play(() => {
    Street { bo, boots, lloyds, .. } = elm_street()
    head_out(bo, boots, ["Aspirin"])
    head_out(bo, lloyds, [])
    tab = bo.open_tab("/run")
    tab.set_network(:offline)
    tab.click("Claim Bandages")

    boxes = ["Boots", "Lloyds", "Shop"].map(name => role(:checkbox, name))
    var ticks: List<Bool> = [true, true, false], questions = List<Text>()
    for _ in 0..3 {
      box = each(0..3)
      tab.click(boxes[box])
      ticks[box] = not ticks[box]
      questions += tab.texts(css("dialog"))
      if tab.is_visible("Skip it") { tab.click("Skip it") }
      wait(1s)
    }

    tab.set_network(:ok)
    wait(20s)
    expect boxes.map(box => tab.is_checked(box)) == ticks
    for title in ["Aspirin", "Bandages"] {
      is_released = not who_has_what(bo).has("{title}: Bo")
      expect is_released == questions.any(question => question.contains(title))
    }
  })
}

test "moving a stop to the front brings along the errands that it shares" {
  play(() => {
    Street { bo, boots, shop, .. } = elm_street()
    for id in [boots, shop] { head_out(bo, id, []) }
    tab = bo.open_tab("/run")
    expect route_shown(tab) == ["Boots", "Aspirin", "Bandages", "Shop", "Milk"]
    tab.press_in("Move Shop", "space")
    tab.press("up")
    tab.press("space")
    tab.reload()
    expect route_shown(tab) == ["Shop", "Bandages", "Milk", "Boots", "Aspirin"]
  })
}

test "on a phone, the suggestion is named above the route" {
  play(() => {
    tab = elm_street().bo.open_tab("/run")
    tab.resize(390, 800)
    link = css(".extra-stop-link:has(+ .route)")
    expect not tab.is_visible(link)
    tab.click(role(:checkbox, "Library"))
    expect tab.texts(link) == ["Boots would clear 2 more errands"]
    tab.click(link)
    tab.click("Not today: Boots")
    expect tab.texts(link) == ["Lloyds would clear 2 more errands"]
    tab.resize(1200, 800)
    expect not tab.is_visible(link)
  })
}

// ## Ready dates

test "an errand is ready from midnight at home, whatever the device's zone" {
  play(() => {
    ann = founder("Ann")
    set_zone(ann, "America/Los_Angeles")
    add_errand(ann, "Suit", [add_place(ann, "Cleaner")], due_in: 5)
    change_details(ann, "Suit", details => { details.ready_from = day(3) })

    wait_until(moment("2027-03-04T07:59:00Z"))
    tab = device_in(each("Pacific/Auckland", "Pacific/Honolulu"), "Ann", "/run")
    list = ann.open_tab("/")
    expect tab.is_visible("No other stop would clear any more errands.")
    expect tab.texts(css(".waiting")).is_empty() and list.is_visible("0 waiting, 0 on a run")
    expect list.texts(css(".group :is(h2, strong, .ready)"))
      == ["Not ready yet", "Suit", "Ready from Mar 4"]

    wait_until(moment("2027-03-04T08:00:03Z"))
    expect suggested(tab) == ["Cleaner", "would clear 1 errand", "Suit"]
    expect tab.texts(css(".waiting")) == ["1 unclaimed"]
      and list.is_visible("1 waiting, 0 on a run")
    expect list.texts(css(".group :is(h2, strong, .ready)")) == ["In the next 7 days", "Suit"]
  })
}

test "an errand that isn't ready goes last, until someone claims it singly" {
  play(() => {
    Street { ann, bo, boots, shop, .. } = elm_street()
    for title in ["Aspirin", "Bandages"] {
      change_details(ann, title, details => { details.ready_from = day(1) })
    }

    head_out(bo, shop, ["Milk"])
    head_out(bo, boots, [])
    (tab, list) = (bo.open_tab("/run"), ann.open_tab("/"))
    expect tab.texts(css(".stop :is(strong, .ready)"))
      == ["Bandages", "Ready from Mar 2", "Milk", "Aspirin", "Ready from Mar 2"]
    expect not tab.is_visible("Claim both")

    tab.click("Claim Bandages")
    tab.click("Done: Milk")
    wait(2s)
    expect list.is_visible("1 waiting, 2 on a run")
    expect list.texts(css(".group :is(h2, strong)")) == [
      "In the next 7 days", "Bandages", "Books", "Just ticked off", "Milk", "Not ready yet",
      "Aspirin",
    ]
  })
}

test "after the weekly shop, the next runner is sent for the prescription, and not for more milk" {
  play(() => {
    ann = founder("Ann")
    (bo, shop) = (housemate(ann, "Bo"), add_place(ann, "Shop"))
    _ = add_place(ann, "Post Office")
    add_errand(ann, "Prescription", [add_place(ann, "Chemist")], due_in: -1)
    for title in ["Milk", "Bread"] {
      add_repeat(ann, title, [shop], :weekly, day(0))
      head_out(ann, shop, [title])
      tick_off(ann, title)
    }

    ann.send(ending(ann, "Ann"))
    tab = bo.open_tab("/")
    expect tab.is_visible("1 waiting, 0 on a run")
    expect tab.texts(css(".group-not-ready :is(strong, .ready, .due)"))
      == ["Milk", "Ready from Mar 6", "Due Mar 8", "Bread", "Ready from Mar 6", "Due Mar 8"]

    tab.visit("/run")
    tab.click(role(:checkbox, "Post Office"))
    expect tab.texts(css(".choice > span")) == ["Chemist", "1 unclaimed", "Post Office", "Shop"]
    wait_until(moment("2027-03-05T23:59:00Z"))
    expect suggested(tab) == ["Chemist", "would clear 1 more errand", "Prescription"]
    wait_until(moment("2027-03-06T00:00:03Z"))
    expect suggested(tab) == ["Shop", "would clear 2 more errands", "Milk", "Bread"]
  })
}

test "claiming all leaves an errand that isn't ready, which can still be done early" {
  play(() => {
    ann = founder("Ann")
    (bo, shop) = (housemate(ann, "Bo"), add_place(ann, "Shop"))
    for title in ["Eggs", "Limes"] { add_errand(ann, title, [shop]) }
    add_repeat(ann, "Milk", [shop], :weekly, day(7), ready_from: day(5))
    tab = bo.open_tab("/run")
    tab.click(role(:checkbox, "Shop"))
    expect route_shown(tab) == ["Shop", "Eggs", "Limes", "Milk"]
    tab.click("Claim both")
    expect who_has_what(ann) == ["Eggs: Bo", "Limes: Bo"]

    for target in ["Claim Milk", "Done: Milk", "I'm back", "Finish the run"] { tab.click(target) }
    milk = listed(ann, "Milk").errand.details
    expect milk.due == day(14) and milk.ready_from == day(12)
  })
}

// ## Opening hours

test "a place is suggested until it closes at home, and not on its closed day" {
  set_time_limit(2m)
  play(() => {
    ann = founder("Ann")
    set_zone(ann, "Europe/London")
    library = add_place(ann, "Library")
    for title in ["Books", "Fine"] { add_errand(ann, title, [library]) }
    add_errand(ann, "Milk", [add_place(ann, "Shop")])
    var week = all_week("10:00", "17:00")
    week.tuesday = none
    set_hours(ann, "Library", week)

    wait_until(moment("2027-07-05T06:00:00Z"))
    tab = signed_in("Ann").open_tab("/run")
    for (then, place, note) in [
      ("2027-07-05T07:00:03Z", "Library", "Opens 10:00"),
      ("2027-07-05T15:59:57Z", "Library", "Open until 17:00"),
      ("2027-07-05T16:00:03Z", "Shop", "Closed for today"),
      ("2027-07-05T23:00:03Z", "Shop", "Closed for today"),
      ("2027-07-06T12:00:00Z", "Shop", "Closed for today"),
      ("2027-07-06T22:59:57Z", "Shop", "Closed for today"),
      ("2027-07-06T23:00:03Z", "Library", "Opens 10:00"),
    ] {
      wait_until(moment(then))
      expect suggested(tab)[0] == place and tab.texts(css(".choice .opening")) == [note]
      expect tab.texts(css(".extra-stop .opening")).has(note) == (place == "Library")
    }
  })
}

test "when a stop closes, another is suggested, and the run stays as it was" {
  play(() => {
    ann = founder("Ann")
    (bo, boots, lloyds) = (housemate(ann, "Bo"), add_place(ann, "Boots"), add_place(ann, "Lloyds"))
    set_hours(ann, "Boots", all_week("09:00", "18:00"))
    set_hours(ann, "Lloyds", all_week("09:00", "22:00"))
    add_errand(ann, "Aspirin", [boots, lloyds])
    add_errand(ann, "Bandages", [boots])
    head_out(bo, boots, ["Bandages"])
    tab = bo.open_tab("/run")
    wait_until(moment("2027-03-01T17:59:00Z"))
    expect tab.is_visible("No other stop would clear any more errands.")

    wait_until(moment("2027-03-01T18:00:03Z"))
    expect tab.texts(css(".stop .opening")) == ["Closed for today"]
    expect suggested(tab) == ["Lloyds", "would clear 1 more errand", "Aspirin"]
    expect route_shown(tab) == ["Boots", "Aspirin", "Bandages"]
    tab.click("Add this stop: Lloyds")
    expect route_shown(tab) == ["Boots", "Bandages", "Lloyds", "Aspirin"]
    tab.click("Done: Bandages")
    expect who_has_what(ann) == ["Bandages: Bo"] and tab.is_visible("1 of 1 done")

    wait_until(moment("2027-03-01T22:00:03Z"))
    expect route_shown(tab) == ["Boots", "Aspirin", "Bandages", "Lloyds"]
    expect tab.is_visible("1 of 1 done")
  })
}

test "a closed place can be ticked, but its errands are only claimed singly" {
  play(() => {
    Street { ann, bo, .. } = elm_street()
    for name in ["Boots", "Lloyds", "Library"] { set_hours(ann, name, all_week("06:00", "09:00")) }
    tab = bo.open_tab("/run")
    for name in ["Boots", "Shop"] { tab.click(role(:checkbox, name)) }
    expect tab.texts(css(".advice"))
      == ["Nothing is suggested, since every place that would help is closed for today."]
    expect route_shown(tab) == ["Boots", "Aspirin", "Shop", "Bandages", "Milk"]
    tab.click("Claim both")
    expect who_has_what(ann) == ["Bandages: Bo", "Milk: Bo"]
    tab.click("Claim Aspirin")
    expect who_has_what(ann) == ["Aspirin: Bo", "Bandages: Bo", "Milk: Bo"]

    // Lloyds is closed too, but it would add nothing.
    tab.click(role(:checkbox, "Library"))
    expect tab.is_visible("No other stop would clear any more errands.")
  })
}
