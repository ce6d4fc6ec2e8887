import server/access_test { Customer }
import server/scenarios
import ./account { joined }
import ./households { organizer }
import ./main { play }

with scenarios

// This finds each export by itself, and fails if one lets a household see or change another's data.
test "each route keeps households apart" {
  set_time_limit(5m)
  access_test.run(play, set_up_household, [
    :shared("/_calls/account/join"),
    :shared("/_calls/reset/*"),
  ])
}

// This is called for each of two households, on one server.
fn set_up_household(name: Str) -> Customer {
  (head, signed_out) = (organizer(name), joined("old-{name}"))
  expect signed_out.post("/_calls/sign_out", "").status() == 204
  Customer { people: [head], refused: [(signed_out, "/_calls/account/my_name")] }
}
