import calls { Seen }
import server/access_test { Customer }
import server/scenarios
import ./account { joined }
import ./errands { add_errand }
import ./households { founder, id_of }
import ./invitations { housemate }
import ./main { play }
import ./outings { ending, tick_off }
import ./places { add_place, place_named }
import ./runs { head_out }

with scenarios

// This finds each export by itself, and fails if one lets a household see or change another's data.
test "each route keeps households apart" {
  set_time_limit(5m)
  access_test.run(play, set_up_household, [
    :shared("/_calls/account/join"),
    :shared("/_calls/reset/*"),

    // An invitation's code works for whoever has it.
    :shared_input("/_calls/invitations/preview", "code"),
    :shared_input("/_calls/invitations/accept", "code"),
  ])
}

// This is called for each of two households, on one server.
fn set_up_household(name: Str) -> Customer {
  (head, signed_out) = (founder(name), joined("old-{name}"))
  expect signed_out.post("/_calls/sign_out", "").status() == 204
  member = housemate(head, "mate-{name}")
  code = head.send(Server.invitations.create("guest-{name}"))
  _ = member.send(Server.invitations.preview(code))
  shop = add_place(head, "shop-{name}")
  _ = add_place(head, "unused-{name}")
  head.send(Server.places.remove(Seen.of(place_named(head, "unused-{name}"))))
  add_errand(member, "errand-{name}", [shop])
  _ = add_place(head, "annex-{name}")
  add_errand(head, "free-{name}", [shop], due_in: 0)
  add_errand(member, "done-{name}", [shop])
  head_out(member, shop, ["done-{name}"])
  tick_off(member, "done-{name}")
  member.send(ending(member, "mate-{name}"))
  head_out(member, shop, ["errand-{name}"])
  leaver = housemate(head, "left-{name}")
  Customer {
    people: [copy head, copy member],
    refused: [(signed_out, "/_calls/account/my_name"), (member, only_for_the_organizer)],
    leavers: [(copy leaver, head.new_call(Server.households.remove_person(id_of(leaver))))],
  }
}

// What a member may use is listed after `except`, so a route that's added later has to refuse them.
const only_for_the_organizer = """
  /_calls/households/* /_calls/invitations/* /_calls/places/* except
  /_calls/households/mine /_calls/households/leave /_calls/places/list
  /_calls/invitations/list /_calls/invitations/preview
  """
