const town: List<Text> = ["bank", "boots", "lloyds", "shop"]

fn need(id: Str, day: Int, place_ids: List<Text>, is_claimed: Bool = false) -> Need {
  // The days run across a new year, where comparing only part of a date would go wrong.
  due = time.Date { year: 2027, month: 12, day: 30 }.plus_days(day) else never
  Need { id, due, place_ids, is_ready: true, is_claimed }
}

fn suggested(stops: [Text], needs: [Need]) -> Text? {
  best_extra_stop(town, stops, needs)?.place_id
}

test "two errands beat one, however urgent that is" {
  expect suggested([], [need("a", -9, ["bank"]), need("b", 50, ["shop"]), need("c", 900, ["shop"])])
    == "shop"
}

test "errands that are claimed, or that a planned stop covers, don't count" {
  needs = [
    need("a", 0, ["boots", "lloyds"]),
    need("b", 0, ["boots", "lloyds"]),
    need("c", 0, ["bank"], is_claimed: true),
    need("d", 9, ["shop"]),
  ]

  expect suggested(["boots"], needs) == "shop"
  expect suggested(["boots", "shop"], needs) is none
  expect suggested([], []) is none
}

test "a tie goes to the earliest date among the errands that each stop would add" {
  needs = [
    need("a", 4, ["bank"]),
    need("b", 3, ["bank"]),
    need("c", 90, ["shop"]),
    need("d", 1, ["shop"]),
    need("claimed", 0, ["bank"], is_claimed: true),
    need("covered", 0, ["bank", "boots"]),
  ]

  expect suggested(["boots"], needs) == "shop"
}

test "an errand that isn't ready doesn't count, or break a tie" {
  early = Need { ..need("early", 0, ["bank"]), is_ready: false }
  expect suggested([], [copy early]) is none
  expect suggested([], [early, need("a", 2, ["bank"]), need("b", 1, ["shop"])]) == "shop"
}

test "a tie on the date too goes to the place that's listed first" {
  expect suggested([], [need("a", 1, ["lloyds", "boots"])]) == "boots"
}
