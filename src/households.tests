import test_tabs { css, open_tab, role }
import server/scenarios { TestClient, anonymous, becomes_true, start, stored_rows, wait }
import ./account { join_by_form, joined, signed_in }
import ./helpers {
  add_errand, add_place, closing, elm_street, ending, everything_shown, founder, head_out,
  housemate, id_of, leaving, let_in, open_titles, set_zone, Street, tick_off, who_has_what,
}
import ./invitations
import ./main { play }

with scenarios

test "a newcomer starts a household, and is its organizer" with test_tabs {
  play(() => {
    tab = open_tab("/household")
    join_by_form(tab, "Ann")
    tab.type("Household name", "Elm Street")
    tab.click("Start the household")
    expect tab.texts(css("h1")) == ["Elm Street"]
    expect tab.texts(css(".people .name")) == ["Ann (you)"] and tab.is_visible("Organizer")
  })
}

test "nobody starts a second household, and only a member sees one" {
  play(() => {
    expect founder("Ann").send(Server.households.start("Another")) fails e
      and e.message == "You're already in a household."
    expect joined("Mal").send(Server.households.mine()) fails e and e.kind is :forbidden
    expect anonymous().send(Server.households.mine()) fails e and e.kind is :signed_out
  })
}

test "only a founder starts a household, but anyone can join one and be its organizer"
    with test_tabs {
  play(() => {
    start(["FOUNDERS=First@Example.com, second@example.com"])
    first = joined("first")
    desk = first.open_tab("/")
    desk.type("Household name", "Elm Street")
    desk.click("Start the household")

    _ = joined("third")
    third = signed_in("third")
    tab = third.open_tab("/")
    expect tab.has_text(css("main"), "for an invitation") and tab.count(css("form")) == 0
    refusal = third.post_call(Server.households.start("Mine"))
    expect refusal.status() == 403 and refusal.contains("Ask for an invitation")
    expect not refusal.contains("@") and not tab.screen().contains("@")

    let_in(first, third, "Third")
    add_errand(third, "Tea", [add_place(first, "Shop")])
    first.send(Server.households.hand_over(id_of(third)))
    expect third.send(Server.households.mine()).may_manage and open_titles(first) == ["Tea"]

    // Having been an organizer doesn't make them a founder.
    first.send(leaving(first))
    third.send(closing(third))
    expect third.send(Server.households.start("Mine")) fails e and e.kind is :forbidden
  })
}

test "FOUNDERS is read at each start, and leaves the households that there are alone" {
  play(() => {
    start(["FOUNDERS=ann@example.com"])
    (ann, bo) = (founder("Ann"), joined("Bo"))
    (setting, lets_bo_start) = each(
      ("", true),
      ("  ", true),
      (" , ", true),
      ("cy@example.com ,  BO@EXAMPLE.COM ,", true),
      ("cy@example.com", false),
      ("jimbo@example.com,bo@example.com.au,bo", false),
      ("cy@example.com bo@example.com", false),
    )

    start(["FOUNDERS={setting}"])
    expect bo.send(Server.households.may_start()) == lets_bo_start
    expect lets_bo_start != (bo.send(Server.households.start("Bo's house")) fails _)
    _ = housemate(ann, "Di")
    set_zone(ann, "Europe/Oslo")
  })
}

test "removing someone ends their run, and takes the household off their screen" with test_tabs {
  play(() => {
    Street { ann, bo, shop, .. } = elm_street()
    head_out(bo, shop, ["Bandages", "Milk"])
    tick_off(bo, "Milk")
    (phone, tab) = (bo.open_tab("/run"), ann.open_tab("/household"))
    tab.click("Options for Bo")
    tab.click("Remove")
    tab.click("Remove")
    expect tab.texts(css(".people .name")) == ["Ann (you)", "Cy"]
    expect open_titles(ann) == ["Aspirin", "Bandages", "Books"] and who_has_what(ann).is_empty()
    expect becomes_true(5s, () => phone.is_visible("Start the household"))
    expect open_titles(bo) fails e and e.kind is :forbidden
  })
}

test "the organizer renames the household, hands it over, and only then may leave" with test_tabs {
  play(() => {
    ann = founder("Ann")
    (bo, spare_code) = (housemate(ann, "Bo"), ann.send(Server.invitations.create("Spare")))
    expect ann.send(leaving(ann)) fails e and e.message.contains("needs its organizer")
    expect ann.send(closing(ann)) fails e and e.message.contains("Other people")

    tab = ann.open_tab("/household")
    tab.type("Household name", "Bo's place")
    tab.click("Rename")
    tab.click("Options for Bo")
    tab.click("Make organizer")
    tab.click("Hand over")
    tab.click("Leave the household")
    tab.click("Leave")
    expect tab.is_visible("Start the household")
    expect ann.send(Server.invitations.accept(spare_code)) fails e and e.kind is :not_found

    Household { name, people, may_manage, .. } = bo.send(Server.households.mine())
    expect name == "Bo's place" and people.size == 1 and may_manage
  })
}

test "a member can't do the organizer's jobs, and an organizer can't reach another household" {
  play(() => {
    (ann, mal) = (founder("Ann"), founder("Mal"))
    bo = housemate(ann, "Bo")
    for call in [
      Server.households.hand_over(id_of(bo)),
      Server.households.remove_person(id_of(ann)),
    ] {
      expect bo.send(call) fails e and e.kind is :forbidden
      expect mal.send(call) fails e and e.kind is :not_found
    }

    expect bo.send(closing(bo)) fails e and e.kind is :forbidden
    expect bo.send(Server.households.rename(Edit.of("Ann's house", "Mine"))) fails e
      and e.kind is :forbidden
  })
}

test "a household has UTC if its device's zone isn't known" {
  play(() => {
    ann = joined("Ann")
    ann.send(Server.households.start("Home", each(none, some("Etc/Unknown"), some(""))))
    expect ann.send(Server.households.time_zone()) == "UTC"
  })
}

test "everyone sees the time zone, and only the organizer changes it, to a known one"
    with test_tabs {
  play(() => {
    Street { ann, bo, .. } = elm_street()
    (tab, phone) = (ann.open_tab("/household"), bo.open_tab("/household"))
    expect phone.texts(css(".time-zone strong")) == ["UTC"] and not phone.is_visible("Change zone")
    expect set_zone(bo, "Pacific/Auckland") fails e and e.kind is :forbidden

    tab.type("Time zone", "Mars/Olympus")
    tab.click("Change zone")
    expect tab.is_visible("Choose a time zone from the list, such as America/Los_Angeles.")
    expect tab.texts(css(".time-zone strong")) == ["UTC"]

    tab.type("Time zone", "los angeles")
    tab.click(role(:option, "America/Los_Angeles"))
    tab.click("Change zone")
    expect becomes_true(2s, () => phone.texts(css(".time-zone strong")) == ["America/Los_Angeles"])

    stale = Server.households.set_time_zone(Edit.of("UTC", "Europe/Oslo"))
    expect ann.send(stale) fails e and e.code == "changed_elsewhere"
  })
}

test "the last one left closes the household, which leaves the neighbors' alone" with test_tabs {
  play(() => {
    Street { ann, bo, cy, shop, .. } = elm_street()
    neighbor = founder("Di")
    add_errand(neighbor, "Tea", [add_place(neighbor, "Shop")])
    for member in [bo, cy] { member.send(leaving(member)) }
    head_out(ann, shop, ["Milk"])
    tick_off(ann, "Milk")
    expect ann.send(closing(ann)) fails e and e.message == "Finish your run first."
    ann.send(ending(ann, "Ann"))

    tab = ann.open_tab("/household")
    tab.click("Close the household")
    tab.click("Delete everything")
    expect tab.is_visible("Start the household") and open_titles(neighbor) == ["Tea"]
    tables = ["households", "places", "errands", "history"]
    expect tables.map(name => stored_rows(name).size) == [1, 1, 1, 0]
  })
}

test "a question about closing one household can't close the next" with test_tabs {
  play(() => {
    ann = founder("Ann")
    tab = ann.open_tab("/household")
    tab.click("Close the household")
    tab.hide()

    // She does it on her phone instead, and starts afresh.
    ann.send(closing(ann))
    ann.send(Server.households.start("The new flat"))
    add_errand(ann, "Tea", [add_place(ann, "Shop")])

    tab.show()
    wait(2s)
    expect tab.is_visible("Close Ann's house?")
    tab.click("Delete everything")
    expect open_titles(ann) == ["Tea"]
  })
}

// Every question that the page asks before it acts.
type Question =
  | close
  | leave
  | hand_over
  | remove_person
  | remove_place
  | delete
  | mark_done
  | end_run
  | skip

// The screen, and what's pressed there to be asked it.
fn way_to(question: Question) -> (Text, List<Text>) {
  match question {
    :close => ("/household", ["Close the household"])
    :leave => ("/household", ["Leave the household"])
    :hand_over => ("/household", ["Options for Bo", "Make organizer"])
    :remove_person => ("/household", ["Options for Bo", "Remove"])
    :remove_place => ("/places", ["Options for Park", "Remove"])
    :delete => ("/", ["Options for Tea", "Delete"])
    :mark_done => ("/", ["Done: Tea"])
    :end_run => ("/", ["End the run for Bo"])
    :skip => ("/run", [role(:checkbox, "Shop")])
  }
}

// Puts Ann in a new household where she can be asked the question. They all have the same name.
fn move_in(ann: TestClient, mate: TestClient, question: Question) {
  (head, guest) = if question == :leave { (mate, ann) } else { (ann, mate) }
  head.send(Server.households.start("Home"))
  (shop, _) = (add_place(head, "Shop"), add_place(head, "Park"))
  if question != :close {
    let_in(head, guest, "Guest")
    head_out(mate, shop, [])
  }

  for title in ["Milk", "Tea"] { add_errand(ann, title, [shop]) }
  if question == :skip { head_out(ann, shop, ["Milk"]) }
}

test "no answer to a question about one household changes another" with test_tabs {
  play(() => {
    question = Question.all[each(0..Question.all.size)]
    (ann, bo) = (joined("Ann"), joined("Bo"))
    move_in(ann, bo, question)
    (address, presses) = way_to(question)
    tab = ann.open_tab(address)
    for target in presses { tab.click(target) }
    yes = css("dialog button:nth-of-type(2)")
    expect tab.is_visible(yes)
    tab.set_network(:offline)

    if question == :leave {
      ann.send(leaving(ann))
    } else {
      if question != :close { bo.send(leaving(bo)) }
      if question == :skip { ann.send(ending(ann, "Ann")) }
      ann.send(closing(ann))
    }

    move_in(ann, joined("Cy"), question)
    untouched = everything_shown(ann)

    // She says yes before the page has caught up, or after, unless that has withdrawn the question.
    if each(false, true) { tab.set_network(:ok) }
    wait(10s)
    if tab.is_visible(yes) { tab.click(yes) }
    tab.set_network(:ok)
    wait(20s)
    expect everything_shown(ann) == untouched
  })
}
