// What someone who is heading out sees: the errands at each of their stops, and one more to
// consider.
import zone { LocalTime }
import server/backend { Now, User }
import ../share/opening_hours { Opening }
import ./access
import ./errands { as_need, ListedErrand }
import ./places { Place }
import ./plan_proofs { are_obstacles, ids_at, is_route, is_suggestion }
import ./rules
import ./state { State }
import ./suggestion { covers, Need }

// A place to tick, and how many of the errands that are waiting can be done there.
pub data Choice {
  place: Place,
  opening: Opening,
  is_planned: Bool,
  is_turned_down: Bool,
  waiting: Int,
}

// An errand that several stops cover is listed only at the first of them that isn't closed for
// today, or at the first if all are.
pub data Stop { place: Place, opening: Opening, errands: List<ListedErrand> }

// What keeps places that would add errands from being suggested. One that's both closed and turned
// down counts as closed, since starting over wouldn't bring it back.
pub data Obstacles { closed: Bool, turned_down: Bool }

pub data Plan { choices: List<Choice>, stops: List<Stop>, extra_stop: Stop?, obstacles: Obstacles }

// Since this takes `now`, a page that follows it sees errands become ready and places close.
export query mine(user: User, db: State, now: Now) -> Plan {
  spec household_id = db.memberships.row(user.id)?.household_id else ""
  spec planned = db.runs.row((household_id, user.id))?.stops else []
  spec place_ids = plan_proofs.saved_place_ids(db, household_id)
  spec at_home = plan_proofs.time_at_home(db, household_id, now)
  spec needs = plan_proofs.saved_needs(db, household_id, at_home.date)
  spec closed = plan_proofs.saved_closed_ids(db, household_id, at_home)
  spec refused = plan_proofs.saved_turn_downs(db, (household_id, user.id), at_home.date)
  spec covering = planned.filter(id => not closed.has(id))
  spec others = place_ids.filter(id => not planned.has(id))
  spec allowed = others.filter(id => not closed.has(id) and not refused.has(id))

  claim succeeds == (db.memberships.row(user.id) is not none)

  // The route and the suggestion follow from the caller's own stops and the household's saved rows.
  claim if succeeds { is_route(result.stops, planned, closed, needs) }
  claim if succeeds { is_suggestion(result.extra_stop, allowed, covering, needs) }

  // No errand that's on the way is left out or shown twice, and none is shown that isn't.
  claim if succeeds {
    every need in needs {
      result.stops.sum(stop => ids_at(stop).count_of(need.id))
        == if planned.any(id => need.place_ids.has(id)) { 1 } else { 0 }
    }
  }

  // Nobody is sent where they're already going, or for nothing.
  claim if succeeds and result.extra_stop is some(extra) {
    not planned.has(extra.place.id) and not extra.errands.is_empty()
  }

  // Nor are they sent to a place that's closed or that they've turned down, or too soon.
  claim if succeeds and result.extra_stop is some(extra) {
    db.places.row((household_id, extra.place.id)) is some(stored)
      and not plan_proofs.is_closed(stored, at_home)
      and not refused.has(extra.place.id)
      and every id in ids_at(extra) {
        any need in needs { need.id == id and need.is_ready }
      }
  }

  // They're told just when a closed or turned-down place would have added something.
  claim if succeeds {
    are_obstacles(result.obstacles, others, covering, closed, refused, needs)
  }

  // `with_id` never panics on rows that the store can hold.
  claim before with_id(among, id) {
    if rules.all_stops_are_listed(db) { among.any(place => place.id == id) }
  }

  me = access.member(db, user)
  local = access.household(db, me).time_at(now)
  (all_places, open) = (places.by_name(db, me), errands.by_due_date(db, me, local.date))
  (closed_ids, turned_down) =
    (places.closed_ids(db, me, local), access.turned_down(db, me, local.date))
  stop_ids = access.own_run(db, me)?.stops else []
  spec sorted_ids = all_places.map(place => place.id)
  prove is_permutation(sorted_ids, place_ids)
  prove if rules.all_stops_are_listed(db) {
    every id in stop_ids { place_ids.has(id) }
  }

  prove if rules.all_stops_are_listed(db) {
    every id in stop_ids { sorted_ids.has(id) }
  }

  open_stops = stop_ids.filter(id => not closed_ids.has(id))
  unplanned = all_places.map(place => place.id).filter(id => not stop_ids.has(id))
  candidates = unplanned.filter(id => not closed_ids.has(id) and not turned_down.has(id))
  prove stop_ids == planned and closed_ids == closed and turned_down == refused
  prove open_stops == covering
  prove every id: Text { sorted_ids.has(id) == place_ids.has(id) }
  prove every id: Text { unplanned.has(id) == others.has(id) }
  prove every id: Text { candidates.has(id) == allowed.has(id) }
  prove every id in candidates { all_places.any(place => place.id == id) }
  prove if rules.all_stops_are_listed(db) {
    every id in stop_ids { all_places.any(place => place.id == id) }
  }

  open_needs = open.map(as_need)
  plan = Plan {
    choices: all_places.map(place => Choice {
      place,
      opening: places.opening(place, local),
      is_planned: stop_ids.has(place.id),
      is_turned_down: turned_down.has(place.id),
      waiting: open_needs.count(need => need.is_waiting() and need.place_ids.has(place.id)),
    }),
    stops: route(stop_ids, closed_ids, all_places, open, local),
    extra_stop: extra_stop(candidates, open_stops, all_places, open, local),
    obstacles: obstacles(unplanned, open_stops, closed_ids, turned_down, open),
  }

  spec sorted = open.map(as_need)
  proof plan_proofs.route_ignores_order(plan.stops, planned, closed, sorted, needs)
  proof plan_proofs.route_has_each_once(plan.stops, planned, closed, needs)
  proof plan_proofs.suggestion_ignores_order(
    plan.extra_stop, covering, candidates, sorted, allowed, needs,
  )
  proof plan_proofs.suggestion_is_worth_making(plan.extra_stop, allowed, covering, needs)
  proof plan_proofs.obstacles_ignore_order(
    plan.obstacles, covering, closed, refused, unplanned, sorted, others, needs,
  )
  plan
}

fn route(
  stop_ids: [Text],
  closed_ids: [Text],
  all_places: [Place],
  open: [ListedErrand],
  local: LocalTime,
) -> List<Stop> {
  claim is_route(result, stop_ids, closed_ids, open.map(as_need))

  List.filled_by(
    stop_ids.size,
    position => stop_at(position, stop_ids, closed_ids, all_places, open, local),
  )
}

fn stop_at(
  position: Int,
  stop_ids: [Text],
  closed_ids: [Text],
  all_places: [Place],
  open: [ListedErrand],
  local: LocalTime,
) -> Stop {
  require 0 <= position < stop_ids.size
  claim plan_proofs.is_stop_at(result, position, stop_ids, closed_ids, open.map(as_need))

  // The stops that come ahead of this one, for an errand that both cover.
  id = stop_ids[position]
  ahead = if closed_ids.has(id) {
    stop_ids[..position] + stop_ids.filter(other => not closed_ids.has(other))
  } else {
    stop_ids[..position].filter(other => not closed_ids.has(other))
  }

  here = open.filter(listed => {
    place_ids = listed.errand.details.place_ids
    place_ids.has(id) and not covers(ahead, place_ids)
  })

  prove every listed in open {
    (listed.errand.details.place_ids.has(id) and not covers(ahead, listed.errand.details.place_ids))
      == plan_proofs.is_first_stop_for(as_need(listed), position, stop_ids, closed_ids)
  } by {
    plan_proofs.first_has_none_ahead(as_need(listed), position, stop_ids, closed_ids, ahead)
  }

  prove identical(
    here,
    open.filter(
      listed => plan_proofs.is_first_stop_for(as_need(listed), position, stop_ids, closed_ids)
    ),
  )
  prove identical(
    here.map(as_need),
    open.map(as_need)
      .filter(need => plan_proofs.is_first_stop_for(need, position, stop_ids, closed_ids)),
  )
  prove here.map(as_need).map(need => need.id) == here.map(listed => listed.errand.id)
  place = with_id(all_places, id)
  Stop { opening: places.opening(place, local), place, errands: here }
}

fn extra_stop(
  candidates: [Text],
  stop_ids: [Text],
  all_places: [Place],
  open: [ListedErrand],
  local: LocalTime,
) -> Stop? {
  spec needs = open.map(as_need)
  proved require needs.all_distinct(need => need.id)
  claim is_suggestion(result, candidates, stop_ids, needs)

  best = try suggestion.best_extra_stop(candidates, stop_ids, open.map(as_need))
  added = open.filter(listed => best.errand_ids.has(listed.errand.id))
  prove every need in needs {
    best.errand_ids.has(need.id) == suggestion.would_add(best.place_id, stop_ids, need)
  }

  prove identical(
    added,
    open.filter(listed => suggestion.would_add(best.place_id, stop_ids, as_need(listed))),
  )
  prove identical(
    added.map(as_need),
    needs.filter(need => suggestion.would_add(best.place_id, stop_ids, need)),
  )
  prove added.map(as_need).map(need => need.id) == added.map(listed => listed.errand.id)
  place = with_id(all_places, best.place_id)
  Stop { opening: places.opening(place, local), place, errands: added }
}

fn obstacles(
  unplanned: [Text],
  open_stops: [Text],
  closed_ids: [Text],
  turned_down: [Text],
  open: [ListedErrand],
) -> Obstacles {
  claim are_obstacles(result, unplanned, open_stops, closed_ids, turned_down, open.map(as_need))

  helpful = suggestion.helpful(unplanned, open_stops, open.map(as_need))
  Obstacles {
    closed: helpful.any(id => closed_ids.has(id)),
    turned_down: helpful.any(id => turned_down.has(id) and not closed_ids.has(id)),
  }
}

fn with_id(all_places: [Place], id: Str) -> Place {
  all_places.first_where(place => place.id == id) else panic("a planned stop can't be removed")
}
