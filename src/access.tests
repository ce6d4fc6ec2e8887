import calls { Edit, ExportCall, Seen }
import server/access_test { Customer }
import server/request_search
import server/scenarios { anonymous, Reply, TestClient }
import server/two_worlds
import ./account { joined, reset_password }
import ./errands { ErrandDetails, Version }
import ./helpers {
  add_errand, add_place, all_week, claiming, closing, day, elm_street, fetch, founder, head_out,
  housemate, id_of, leaving, let_in, listed, marking_done, place_named, say_not_today, set_hours,
  set_zone, Street,
}
import ./households
import ./invitations
import ./main { play }
import ./not_today
import ./places { PlaceDetails }
import ./runs

with scenarios

// This finds each export by itself, and fails if one lets a household see or change another's data.
test "each route keeps households apart" {
  set_time_limit(5m)
  access_test.run(play, set_up_household, [
    :shared("/_calls/account/join"),
    :shared("/_calls/reset/*"),

    // An invitation's code works for whoever has it.
    :shared_input("/_calls/invitations/preview", "code"),
    :shared_input("/_calls/invitations/accept", "code"),
  ])
}

// This plays a scene twice, changing only what Elm Street writes and does, and fails if any route
// then sends an outsider something different.
test "no outsider can tell what a household needs, or where its people are going" {
  set_time_limit(5m)
  two_worlds.run(play, worlds => {
    Street { ann, bo, cy, boots, library, .. } = elm_street()
    cy.send(leaving(cy))
    outsiders = [cy, founder("Mal"), anonymous()]
    _ = worlds.secretly_either(
      owner: ann,
      outsiders: outsiders,
      () => go_and_get(bo, "Hair dye", boots),
      () => go_and_get(bo, "A novel", library),
    )

    secret = ann.send(Server.errands.list()).first_where(it => it.runner is not none) else never
    guess = ErrandDetails { title: "Hair dye", due: day(3), place_ids: [boots] }
    pry(outsiders, bo, errands.Errand { id: secret.errand.id, details: guess })
  })
}

// Above, Bo is out in both worlds, so that test can't notice a count of runs or of done errands.
test "no outsider can tell who is out, or what has been done" {
  set_time_limit(5m)
  two_worlds.run(play, worlds => {
    Street { ann, bo, cy, boots, library, .. } = elm_street()
    cy.send(leaving(cy))
    outsiders = [cy, founder("Mal"), anonymous()]
    aspirin = listed(ann, "Aspirin").errand
    _ = worlds.secretly(owner: ann, outsiders: outsiders, () => {
      fetch(bo, library, "Books")
      say_not_today(bo, "Shop")
      bo.send(Server.runs.set_stop(boots, true))
      bo.post_call(claiming(bo, ["Aspirin"]))
    })

    pry(outsiders, bo, aspirin)
  })
}

// two_worlds can't make up these calls, so each outsider is handed real ids to try them with.
fn pry(outsiders: [TestClient], bo: TestClient, errand: errands.Errand) {
  about_members = [Server.households.remove_person(id_of(bo)), leaving(bo), closing(bo)]
  boots = place_named(bo, "Boots")
  closing_early =
    Edit.of(boots.details, PlaceDetails { ..boots.details, hours: all_week("08:00", "09:00") })
  for outsider in outsiders {
    _ = outsider.post_call(Server.places.update(boots.id, closing_early))
    _ = outsider.post_call(Server.not_today.turn_down(boots.id))
    _ = outsider.post_call(moving(errand, errand.details.place_ids))
    _ = outsider.post_call(Server.errands.mark_done(Seen.of(Version {
      id: errand.id,
      revision: 0,
    })))

    for call in about_members { _ = outsider.post_call(call) }
    reset_password(outsider, "Bo", "another-password")

    own = outsider.send(Server.households.mine()) catch _ { continue }
    _ = outsider.send(Server.households.rename(Edit.of(own.name, "Ann's house")))
    set_zone(outsider, "Europe/Paris")
    outsider.send(closing(outsider))
    outsider.send(Server.households.start(own.name))
  }
}

fn go_and_get(runner: TestClient, title: Str, place_id: Str) -> Reply {
  add_errand(runner, title, [place_id])
  runner.send(Server.runs.set_stop(place_id, true))
  runner.post_call(claiming(runner, [title]))
}

test "no generated request breaks a rule, panics or gets a 500" (seed: request_search.Seed) {
  set_time_limit(10m)
  request_search.run(play, seed, set_up_household, requests: 300)
}

// This is called for each of two households, on one server.
fn set_up_household(name: Str) -> Customer {
  (head, signed_out) = (founder(name), joined("old-{name}"))
  expect signed_out.post("/_calls/sign_out", "").status() == 204
  (member, leaver) = (housemate(head, "mate-{name}"), housemate(head, "left-{name}"))
  member.send(leaving(member))
  let_in(head, member, "mate-{name}")
  code = head.send(Server.invitations.create("guest-{name}"))
  _ = member.send(Server.invitations.preview(code))
  fill_in(name, head, member)

  removing = head.new_call(Server.households.remove_person(id_of(leaver)))
  reset_password(anonymous(), "old-{name}", "another-password")

  // Only an organizer who is alone can close a household.
  loner = founder("solo-{name}")
  loner.send(closing(loner))
  set_zone(head, "Europe/Oslo")
  Customer {
    people: [copy head, copy member, loner],
    refused: [(signed_out, "/_calls/account/my_name"), (member, only_for_the_organizer)],
    leavers: [(leaver, removing)],
  }
}

// Leaves the household with a place to spare, and errands that are free, claimed and done.
fn fill_in(name: Str, head: TestClient, member: TestClient) {
  shop = add_place(head, "shop-{name}")
  market = add_place(head, "market-{name}")
  for place in ["annex", "removed"] {
    hours = all_week("09:00", "17:00")
    _ = head.send(Server.places.add(PlaceDetails { name: "{place}-{name}", hours }))
  }

  set_hours(head, "annex-{name}", all_week("00:00", "24:00"))
  head.send(Server.places.remove(Seen.of(place_named(head, "removed-{name}"))))

  for title in ["free", "claimed", "done", "marked"] {
    add_errand(member, "{title}-{name}", [shop])
  }

  _ = member.send(moving(listed(member, "free-{name}").errand, [shop, market]))
  _ = member.send(marking_done(member, "marked-{name}"))
  fetch(member, shop, "done-{name}")
  head_out(member, shop, ["claimed-{name}"])
  say_not_today(member, "market-{name}")
}

fn moving(errand: errands.Errand, place_ids: List<Text>) -> ExportCall<ErrandDetails> {
  Server.errands.update(errand.id, Edit.of(errand.details, ErrandDetails {
    ..errand.details,
    place_ids,
  }))
}

// What a member may use is listed after `except`, so a route that's added later has to refuse them.
const only_for_the_organizer = """
  /_calls/households/* /_calls/invitations/* /_calls/places/* except
  /_calls/households/mine /_calls/households/start /_calls/households/leave /_calls/places/list
  /_calls/invitations/list /_calls/invitations/preview /_calls/invitations/accept
  /_calls/households/time_zone /_calls/households/may_start
  """
