import test_tabs { css, role }
import server/scenarios { kill, start, wait }
import ./helpers {
  add_errand, add_place, change_details, day, device_in, elm_street, founder, housemate, listed,
  open_titles, place_named, Street,
}
import ./main { play }
import ./places

with scenarios

test "errands are listed soonest first, even if their day has passed" {
  play(() => {
    ann = founder("Ann")
    shop = add_place(ann, "Shop")
    for (title, due_in) in [("Tea", 2), ("Cake", 900), ("Milk", -3), ("Eggs", 2)] {
      add_errand(ann, title, [shop], due_in)
    }

    expect open_titles(housemate(ann, "Bo")) == ["Milk", "Tea", "Eggs", "Cake"]
  })
}

test "only its author or the organizer can edit or delete an errand, and the list says so" {
  play(() => {
    ann = founder("Ann")
    (bo, cy, shop) = (housemate(ann, "Bo"), housemate(ann, "Cy"), add_place(ann, "Shop"))
    for (member, is_allowed) in [(copy ann, true), (copy bo, true), (cy, false)] {
      add_errand(bo, "Milk", [shop])
      ListedErrand { errand, may_change, .. } = listed(member, "Milk")
      expect may_change == is_allowed

      change = Edit.of(errand.details, ErrandDetails { ..errand.details, note: "Oat" })
      expect is_allowed != (member.send(Server.errands.update(errand.id, change)) fails _)
      expect listed(ann, "Milk").author == "Bo"
      deleting = Server.errands.delete(Seen.of(listed(member, "Milk").errand))
      expect is_allowed != (member.send(deleting) fails _)
      expect is_allowed == open_titles(ann).is_empty()
    }
  })
}

test "an errand isn't edited or deleted from a screen that's out of date" {
  play(() => {
    ann = founder("Ann")
    add_errand(ann, "Milk", [add_place(ann, "Shop")])
    milk = listed(ann, "Milk").errand
    [first, second] = ["Tea", "Cake"].map(title => {
      Server.errands.update(milk.id, Edit.of(milk.details, ErrandDetails { ..milk.details, title }))
    }) else never

    _ = ann.send(first)
    expect ann.send(second) fails e and e.code == "changed_elsewhere"
    expect ann.send(Server.errands.delete(Seen.of(milk))) fails e and e.code == "changed_elsewhere"
    expect open_titles(ann) == ["Tea"]
  })
}

test "an errand's places are on the household's own list, and stay there" {
  play(() => {
    ann = founder("Ann")
    (shop, foreign) = (add_place(ann, "Shop"), add_place(founder("Mal"), "Shop"))
    expect add_errand(ann, "Milk", [shop, foreign]) fails e and e.message.contains("been removed")
    expect add_errand(ann, "Milk", [shop, shop]) fails e and e.message.contains("only once")
    add_errand(ann, "Milk", [shop])
    expect ann.send(Server.places.remove(Seen.of(place_named(ann, "Shop")))) fails e
      and e.message == "“Milk” still lists Shop. Change that errand first."
  })
}

test "an errand is added once, even if it's sent again after the server is killed" {
  play(() => {
    ann = founder("Ann")
    (shop, same_call) = (add_place(ann, "Shop"), ann.with_header("idempotency-key", "k1"))
    add_errand(same_call, "Milk", [shop])
    kill()
    start([])
    add_errand(same_call, "Milk", [shop])
    expect open_titles(ann) == ["Milk"]
  })
}

test "a ready date can be the due date, and no later" {
  play(() => {
    ann = founder("Ann")
    place_ids = [add_place(ann, "Cleaner")]
    suit = ErrandDetails { title: "Suit", due: day(5), ready_from: day(3), place_ids }
    reason = "The ready date can't be after the due date."
    expect ann.send(Server.errands.add(ErrandDetails { ..suit, ready_from: day(6) })) fails e
      and e.message == reason

    ann.send(Server.errands.add(suit))
    expect change_details(ann, "Suit", details => { details.due = day(2) }) fails e
      and e.message == reason
    expect change_details(ann, "Suit", details => { details.ready_from = day(6) }) fails e
      and e.message == reason
    expect change_details(housemate(ann, "Bo"), "Suit", details => {
      details.ready_from = none
    }) fails e and e.kind is :forbidden

    expect listed(ann, "Suit").errand.details == suit

    change_details(ann, "Suit", details => { details.ready_from = day(5) })
    expect listed(ann, "Suit").errand.details.ready_from == day(5)
  })
}

// ## Through the page

test "a ready date is set and cleared in the form, which says if it's too late" with test_tabs {
  play(() => {
    ann = elm_street().ann
    tab = ann.open_tab("/")
    tab.click("Options for Milk")
    tab.click("Edit")
    tab.type("Ready from", "2027-03-06")
    tab.click("Save")
    expect tab.texts(css(".field-error")) == ["The ready date can't be after the due date."]
    tab.type("Ready from", "2027-03-03")
    tab.click("Save")
    expect listed(ann, "Milk").errand.details.ready_from == day(2)

    tab.click("Options for Milk")
    tab.click("Edit")
    tab.type("Ready from", "")
    tab.click("Save")
    expect listed(ann, "Milk").errand.details.ready_from is none
  })
}

test "a member adds an errand for either of two places, edits it and deletes it" with test_tabs {
  play(() => {
    ann = founder("Ann")
    for name in ["Boots", "Library", "Lloyds"] { _ = add_place(ann, name) }
    tab = housemate(ann, "Bo").open_tab("/")
    tab.click("Add an errand")
    tab.type("What needs doing?", "Aspirin")
    tab.click("Tomorrow")
    tab.click("Add")
    expect tab.is_visible("Choose at least one place.")

    for name in ["Lloyds", "Boots"] {
      tab.type("Where can it be done?", name)
      tab.click(role(:option, name))
    }

    tab.click("Add")
    expect tab.texts(css(".facts :is(.badge, .due, .repeat, .author)"))
      == ["Boots", "Lloyds", "Due tomorrow", "for Bo"]

    tab.click("Options for Aspirin")
    tab.click("Edit")
    tab.type("Due", "2027-03-05")
    tab.press_in("Where can it be done?", "backspace")
    tab.click("Save")
    expect tab.texts(css(".facts :is(.badge, .due, .repeat, .author)"))
      == ["Lloyds", "Due Friday", "for Bo"]

    tab.click("Options for Aspirin")
    tab.click("Delete")
    tab.click("Delete")
    expect tab.is_visible("Nothing needs doing. Put your feet up.")
  })
}

test "an errand's only place can be taken off, and another chosen" with test_tabs {
  play(() => {
    Street { ann, boots, .. } = elm_street()
    tab = ann.open_tab("/")
    tab.click("Options for Milk")
    tab.click("Edit")
    tab.press_in("Where can it be done?", "backspace")
    tab.click("Save")
    expect tab.is_visible("Choose at least one place.")

    tab.type("Where can it be done?", "Boots")
    tab.click(role(:option, "Boots"))
    tab.click("Save")
    expect listed(ann, "Milk").errand.details.place_ids == [boots]
  })
}

test "if a place is removed while a new errand lists it, the form says so and keeps the rest"
    with test_tabs {
  play(() => {
    Street { ann, bo, .. } = elm_street()
    _ = add_place(ann, "Market")
    tab = bo.open_tab("/")
    tab.click("Add an errand")
    tab.type("What needs doing?", "Leeks")
    tab.type("Where can it be done?", "zzz")
    expect tab.is_visible("No such place. The organizer can add it.")
    tab.type("Where can it be done?", "Market")
    tab.click(role(:option, "Market"))

    ann.send(Server.places.remove(Seen.of(place_named(ann, "Market"))))
    wait(2s)
    expect tab.has_text(css(".place-picker"), "A removed place")
    tab.click("Add")
    expect tab.is_visible("One of those places has been removed. Choose the places again.")
    expect tab.value("What needs doing?") == "Leeks"
    expect open_titles(ann) == ["Aspirin", "Bandages", "Milk", "Books"]
  })
}

test "errands are grouped by the reader's own date, which moves on at midnight" with test_tabs {
  play(() => {
    ann = founder("Ann")
    shop = add_place(ann, "Shop")
    for due_in in [-1, 0, 1, 7, 8, 400] { add_errand(ann, "Day {due_in}", [shop], due_in) }

    // It's just after 11 at night there.
    tab = device_in("Pacific/Kiritimati", "Ann")
    expect tab.texts(css(".group-overdue strong")) == ["Day -1"]
    expect tab.texts(css(".group-today strong")) == ["Day 0"]
    expect tab.texts(css(".group-soon strong")) == ["Day 1", "Day 7"]
    expect tab.texts(css(".group-later .due")) == ["Due Mar 9", "Due Apr 4, 2028"]

    wait(61m)
    expect tab.texts(css(".group-overdue .due")) == ["Due Feb 28", "Due yesterday"]
    expect tab.texts(css(".group-today strong")) == ["Day 1"]
  })
}

test "the list can be narrowed by a search and by a place" with test_tabs {
  play(() => {
    ann = founder("Ann")
    (shop, market) = (add_place(ann, "Shop"), add_place(ann, "Market"))
    add_errand(ann, "Oat milk", [shop])
    add_errand(ann, "Goat milk", [shop, market])
    add_errand(ann, "Leeks", [market])
    tab = ann.open_tab("/")
    tab.type("Place", "Market")
    expect tab.texts(css(".errand strong")) == ["Goat milk", "Leeks"]
    tab.type("Search", "MILK")
    expect tab.texts(css(".errand strong")) == ["Goat milk"]
    tab.type("Search", "caviar")
    expect tab.is_visible("No errand matches that.")
  })
}

test "a search finds notes and authors but not places, and leaves the counts alone" with test_tabs {
  play(() => {
    Street { ann, cy, shop, .. } = elm_street()
    change_details(ann, "Milk", details => { details.note = "Semi-skimmed" })
    add_errand(cy, "Stamps", [shop])
    tab = ann.open_tab("/")
    tab.type("Search", "skimmed")
    expect tab.texts(css(".errand strong")) == ["Milk"]
    tab.type("Search", "cy")
    expect tab.texts(css(".errand strong")) == ["Stamps"]
    tab.type("Search", "Boots")
    expect tab.is_visible("No errand matches that.") and tab.is_visible("5 waiting, 0 on a run")
  })
}

test "the errands come back if the place that they're narrowed to is removed" with test_tabs {
  play(() => {
    Street { ann, bo, .. } = elm_street()
    tab = bo.open_tab("/?place_id={add_place(ann, "Zoo")}")
    ann.send(Server.places.remove(Seen.of(place_named(ann, "Zoo"))))
    wait(2s)
    expect tab.texts(css(".errand strong")) == ["Aspirin", "Bandages", "Milk", "Books"]
  })
}

test "whatever its address, the list is narrowed only as its Place box says" with test_tabs {
  play(() => {
    Street { ann, shop, .. } = elm_street()
    (zoo, foreign) = (add_place(ann, "Zoo"), add_place(founder("Mal"), "Shop"))
    ids: List<Text> = ["", shop, zoo, foreign, "junk"]
    tab = ann.open_tab("/?place_id={ids[each(0..ids.size)]}")
    if each(false, true) {
      ann.send(Server.places.remove(Seen.of(place_named(ann, "Zoo"))))
    }

    wait(2s)

    chosen = tab.value("Place")
    expect tab.texts(css(".errand strong")) == open_titles(ann).filter(title => {
      chosen.is_empty() or listed(ann, title).errand.details.place_ids.has(chosen)
    })
  })
}

test "two people edit one errand, and both changes are kept" with test_tabs {
  play(() => {
    ann = founder("Ann")
    bo = housemate(ann, "Bo")
    add_errand(bo, "Milk", [add_place(ann, "Shop")])
    (first, second) = (ann.open_tab("/"), bo.open_tab("/"))
    for tab in [first, second] {
      tab.click("Options for Milk")
      tab.click("Edit")
    }

    // The new date moves the errand to another group, behind Bo's open form.
    second.type("Note", "Oat")
    first.click(role(:button, "Today"))
    first.click("Save")
    wait(2s)
    expect first.count(css("dialog")) == 0 and second.value("Note") == "Oat"

    // The first press only points out what has changed.
    second.click("Save")
    wait(1s)
    second.click("Save")
    saved = listed(ann, "Milk").errand.details
    expect saved.note == "Oat" and saved.due == day(0)
  })
}
