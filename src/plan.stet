// What someone who is heading out sees: the errands at each of their stops, and one more to
// consider.
import server/backend { Now, User }
import ../share/opening_hours { Opening }
import ./access
import ./errands { as_need, ListedErrand }
import ./outlook { Outlook, Standing }
import ./places { Place }
import ./plan_proofs { are_obstacles, ids_at, is_first_stop_for, is_route, is_suggestion }
import ./rules
import ./state { State }
import ./suggestion { covers, would_add }

// A place to tick, and how many of the errands that are waiting can be done there.
pub data Choice {
  place: Place,
  opening: Opening,
  is_planned: Bool,
  is_turned_down: Bool,
  waiting: Int,
}

// An errand that several stops cover is listed only at the first of them that isn't closed for
// today, or at the first if all are.
pub data Stop { place: Place, opening: Opening, errands: List<ListedErrand> }

// What keeps places that would add errands from being suggested. One that's both closed and turned
// down counts as closed, since starting over wouldn't bring it back.
pub data Obstacles { closed: Bool, turned_down: Bool }

pub data Plan { choices: List<Choice>, stops: List<Stop>, extra_stop: Stop?, obstacles: Obstacles }

// Since this takes `now`, a page that follows it sees errands become ready and places close.
export query mine(user: User, db: State, now: Now) -> Plan {
  spec household_id = db.memberships.row(user.id)?.household_id else ""
  spec saved = plan_proofs.saved_for(db, (household_id, user.id), now)

  claim succeeds == (db.memberships.row(user.id) is not none)

  // The route and the suggestion follow from the caller's own stops and the household's saved rows.
  claim if succeeds {
    is_route(result.stops, saved.planned, saved.closed, saved.needs)
  }

  claim if succeeds {
    is_suggestion(result.extra_stop, saved.candidates, saved.covering, saved.needs)
  }

  // No errand that's on the way is left out or shown twice, and none is shown that isn't.
  claim if succeeds {
    every need in saved.needs {
      result.stops.sum(stop => ids_at(stop).count_of(need.id))
        == if saved.planned.any(id => need.place_ids.has(id)) { 1 } else { 0 }
    }
  }

  // Nobody is sent where they're already going, or for nothing.
  claim if succeeds and result.extra_stop is some(extra) {
    not saved.planned.has(extra.place.id) and not extra.errands.is_empty()
  }

  // Nor are they sent to a place that's closed or that they've turned down, or too soon.
  claim if succeeds and result.extra_stop is some(extra) {
    db.places.row((household_id, extra.place.id)) is some(stored)
      and not plan_proofs.is_closed(stored, saved.at_home)
      and not saved.turned_down.has(extra.place.id)
      and every id in ids_at(extra) {
        any need in saved.needs { need.id == id and need.is_ready }
      }
  }

  // They're told just when a closed or turned-down place would have added something.
  claim if succeeds {
    are_obstacles(
      result.obstacles, saved.unplanned, saved.covering, saved.closed, saved.turned_down,
      saved.needs,
    )
  }

  // `with_id` never panics on rows that the store can hold.
  claim before with_id(among, id) {
    if rules.all_stops_are_listed(db) { among.any(place => place.id == id) }
  }

  outlook = Outlook.gather(db, access.member(db, user), now)
  (stops, extra, in_the_way) = (route(outlook), extra_stop(outlook), obstacles(outlook))

  // Those come from sorted places and errands, where the claims are about the saved rows.
  spec (ids, sorted, needs) = (outlook.ids, outlook.needs, saved.needs)
  proof plan_proofs.route_ignores_order(stops, saved.planned, saved.closed, sorted, needs)
  proof plan_proofs.route_has_each_once(stops, saved.planned, saved.closed, needs)
  proof plan_proofs.suggestion_ignores_order(extra, ids, sorted, saved.candidates, needs)
  proof plan_proofs.suggestion_is_worth_making(extra, saved.candidates, saved.covering, needs)
  proof plan_proofs.obstacles_ignore_order(in_the_way, ids, sorted, saved.unplanned, needs)

  Plan { choices: choices(outlook), stops, extra_stop: extra, obstacles: in_the_way }
}

fn choices(outlook: Outlook) -> List<Choice> {
  outlook.all_places.map(place => Choice {
    place,
    opening: places.opening(place, outlook.at_home),
    is_planned: outlook.ids.planned.has(place.id),
    is_turned_down: outlook.ids.turned_down.has(place.id),
    waiting: outlook.needs.count(need => need.is_waiting() and need.place_ids.has(place.id)),
  })
}

fn route(outlook: Outlook) -> List<Stop> {
  claim is_route(result, outlook.ids.planned, outlook.ids.closed, outlook.needs)

  List.filled_by(outlook.ids.planned.size, position => stop_at(outlook, position))
}

fn stop_at(outlook: Outlook, position: Int) -> Stop {
  require 0 <= position < outlook.ids.planned.size
  claim plan_proofs.is_stop_at(
    result, position, outlook.ids.planned, outlook.ids.closed, outlook.needs,
  )

  // The stops that come ahead of this one, for an errand that both cover.
  Standing { planned, closed, .. } = outlook.ids
  id = planned[position]
  ahead = if closed.has(id) {
    planned[..position] + planned.filter(other => not closed.has(other))
  } else {
    planned[..position].filter(other => not closed.has(other))
  }

  here = outlook.all_errands.filter(listed => {
    place_ids = listed.errand.details.place_ids
    place_ids.has(id) and not covers(ahead, place_ids)
  })

  prove every listed in outlook.all_errands {
    (listed.errand.details.place_ids.has(id) and not covers(ahead, listed.errand.details.place_ids))
      == is_first_stop_for(as_need(listed), position, planned, closed)
  } by {
    plan_proofs.first_has_none_ahead(as_need(listed), position, planned, closed, ahead)
  }

  prove identical(
    here,
    outlook.all_errands.filter(
      listed => is_first_stop_for(as_need(listed), position, planned, closed)
    ),
  )
  prove identical(
    here.map(as_need),
    outlook.needs.filter(need => is_first_stop_for(need, position, planned, closed)),
  )
  prove here.map(as_need).map(need => need.id) == here.map(listed => listed.errand.id)
  place = with_id(outlook.all_places, id)
  Stop { opening: places.opening(place, outlook.at_home), place, errands: here }
}

fn extra_stop(outlook: Outlook) -> Stop? {
  proved require outlook.needs.all_distinct(need => need.id)
  claim is_suggestion(result, outlook.ids.candidates, outlook.ids.covering, outlook.needs)

  Standing { candidates, covering, .. } = outlook.ids
  best = try suggestion.best_extra_stop(candidates, covering, outlook.needs)
  added = outlook.all_errands.filter(listed => best.errand_ids.has(listed.errand.id))
  prove every need in outlook.needs {
    best.errand_ids.has(need.id) == would_add(best.place_id, covering, need)
  }

  prove identical(
    added,
    outlook.all_errands.filter(listed => would_add(best.place_id, covering, as_need(listed))),
  )
  prove identical(
    added.map(as_need),
    outlook.needs.filter(need => would_add(best.place_id, covering, need)),
  )
  prove added.map(as_need).map(need => need.id) == added.map(listed => listed.errand.id)
  place = with_id(outlook.all_places, best.place_id)
  Stop { opening: places.opening(place, outlook.at_home), place, errands: added }
}

fn obstacles(outlook: Outlook) -> Obstacles {
  spec ids = outlook.ids
  claim are_obstacles(
    result, ids.unplanned, ids.covering, ids.closed, ids.turned_down, outlook.needs,
  )

  Standing { unplanned, covering, closed, turned_down, .. } = outlook.ids
  helpful = suggestion.helpful(unplanned, covering, outlook.needs)
  Obstacles {
    closed: helpful.any(id => closed.has(id)),
    turned_down: helpful.any(id => turned_down.has(id) and not closed.has(id)),
  }
}

fn with_id(all_places: [Place], id: Str) -> Place {
  all_places.first_where(place => place.id == id) else panic("a planned stop can't be removed")
}
