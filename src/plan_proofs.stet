// The words that the claims of `plan.mine` are written in. They read the saved rows directly, and
// call none of the code that gathers a plan, so that a slip there can't change them too.
import time { Date }
import tzdata
import zone { LocalTime }
import server/private_rows { Private }
import ../share/opening_hours { is_closed_for_today }
import ./access { rows_of }
import ./outlook { Standing }
import ./plan { Obstacles, Stop }
import ./state { Errand, Place, RowKey, State }
import ./suggestion { gain, Need, would_add }

// ## What's saved

// What `Outlook` and `Standing` should have, though its errands and places are in the rows' order.
pub spec data Saved {
  at_home: LocalTime,
  needs: [Need],
  planned: [Text],
  closed: [Text],
  turned_down: [Text],
  covering: [Text],
  unplanned: [Text],
  candidates: [Text],
}

// `person` is their household's id and then their own.
pub spec fn saved_for(db: State, person: RowKey, now: Moment) -> Saved {
  household_id = person.0
  at_home = time_at_home(db, household_id, now)
  planned = db.runs.row(person)?.stops else []
  closed = saved_closed_ids(db, household_id, at_home)
  turned_down = saved_turn_downs(db, person, at_home.date)
  unplanned = saved_place_ids(db, household_id).filter(id => not planned.has(id))
  Saved {
    at_home,
    needs: saved_needs(db, household_id, at_home.date),
    planned,
    closed,
    turned_down,
    covering: planned.filter(id => not closed.has(id)),
    unplanned,
    candidates: unplanned.filter(id => not closed.has(id) and not turned_down.has(id)),
  }
}

pub spec fn stands_as_saved(ids: Standing, saved: Saved) -> Bool {
  identical(ids.planned, saved.planned)
    and identical(ids.closed, saved.closed)
    and identical(ids.turned_down, saved.turned_down)
    and identical(ids.covering, saved.covering)
    and every id: Text { ids.unplanned.has(id) == saved.unplanned.has(id) }
    and every id: Text { ids.candidates.has(id) == saved.candidates.has(id) }
}

spec fn time_at_home(db: State, household_id: Str, now: Moment) -> LocalTime {
  household = db.households.row(household_id) else never
  home = tzdata.load(household.time_zone) else never
  home.to_local(now)
}

pub spec fn saved_place_ids(db: State, household_id: Str) -> [Text] {
  claim every id: Text {
    result.has(id) == (db.places.row((household_id, id)) is not none)
  }

  rows_of(db.places, household_id).map(row => row.0.1)
}

pub spec fn saved_closed_ids(db: State, household_id: Str, local: LocalTime) -> [Text] {
  claim every id: Text {
    result.has(id)
      == (db.places.row((household_id, id)) is some(stored) and is_closed(stored, local))
  }

  rows_of(db.places, household_id).filter(row => is_closed(row.1, local)).map(row => row.0.1)
}

pub spec fn is_closed(stored: Private<Place>, local: LocalTime) -> Bool {
  place = stored.read(private_rows.read_as(stored.owner)) else never
  is_closed_for_today(place.hours, local.date, local.time)
}

spec fn saved_turn_downs(db: State, key: RowKey, today: Date) -> [Text] {
  saved = db.turn_downs.row(key) else return []
  if saved.day == today { saved.place_ids } else { [] }
}

pub spec fn saved_needs(db: State, household_id: Str, today: Date) -> [Need] {
  claim result.all_distinct(need => need.id)

  prove rows_of(db.errands, household_id).strictly_sorted((a, b) => a.0 < b.0)
  prove rows_of(db.errands, household_id).all_distinct(row => row.0)
  prove rows_of(db.errands, household_id).all_distinct(row => row.0.1)

  rows_of(db.errands, household_id).map(row => saved_need(db, row.0, row.1, today))
}

spec fn saved_need(db: State, key: RowKey, stored: Private<Errand>, today: Date) -> Need {
  errand = stored.read(private_rows.read_as(stored.owner)) else never
  Need {
    id: key.1,
    due: errand.due,
    place_ids: errand.place_ids,
    is_ready: not (errand.ready_from is some(ready) and today < ready),
    is_claimed: db.claims.row(key) is not none,
  }
}

// ## What a plan should be

pub spec fn ids_at(stop: Stop) -> [Text] { stop.errands.map(listed => listed.errand.id) }

// Whether the errand may be listed at this stop: one that covers it and isn't closed for today, or
// any that covers it if all of those are.
spec fn suits(need: Need, id: Text, planned: [Text], closed: [Text]) -> Bool {
  need.place_ids.has(id)
    and (not closed.has(id)
      or every other in planned { closed.has(other) or not need.place_ids.has(other) })
}

pub spec fn is_first_stop_for(need: Need, position: Int, planned: [Text], closed: [Text]) -> Bool {
  0 <= position < planned.size
    and suits(need, planned[position], planned, closed)
    and every earlier in planned[..position] { not suits(need, earlier, planned, closed) }
}

// The stops are in order, and each has just the errands for which it's the first.
pub spec fn is_route(route: [Stop], planned: [Text], closed: [Text], needs: [Need]) -> Bool {
  route.size == planned.size
    and every i, stop in route { is_stop_at(stop, i, planned, closed, needs) }
}

pub spec fn is_stop_at(
  stop: Stop,
  position: Int,
  planned: [Text],
  closed: [Text],
  needs: [Need],
) -> Bool {
  here = needs.filter(need => is_first_stop_for(need, position, planned, closed))
  stop.place.id == planned.get(position) and is_permutation(ids_at(stop), here.map(need => need.id))
}

// There's a suggestion whenever some place would add anything.
pub spec fn is_suggestion(
  extra: Stop?,
  candidates: [Text],
  covering: [Text],
  needs: [Need],
) -> Bool {
  match extra {
    some(stop) => is_best_stop(stop, candidates, covering, needs)
    none => every id in candidates { gain(id, covering, needs) == 0 }
  }
}

// It's a listed place, which is shown with just the errands that it would add. No place would add
// more, and none that would add as many has one that's due sooner.
spec fn is_best_stop(extra: Stop, candidates: [Text], covering: [Text], needs: [Need]) -> Bool {
  best = extra.place.id
  candidates.has(best)
    and is_permutation(
      ids_at(extra),
      needs.filter(need => would_add(best, covering, need)).map(need => need.id),
    )
    and every id in candidates { gain(id, covering, needs) <= gain(best, covering, needs) }
    and any first in needs {
      would_add(best, covering, first) and every id in candidates {
        if gain(id, covering, needs) == gain(best, covering, needs) {
          every need in needs {
            if would_add(id, covering, need) { first.due <= need.due }
          }
        }
      }
    }
}

pub spec fn are_obstacles(
  obstacles: Obstacles,
  unplanned: [Text],
  covering: [Text],
  closed: [Text],
  turned_down: [Text],
  needs: [Need],
) -> Bool {
  obstacles.closed == unplanned.any(id => gain(id, covering, needs) > 0 and closed.has(id))
    and obstacles.turned_down == unplanned.any(
      id => gain(id, covering, needs) > 0 and turned_down.has(id) and not closed.has(id)
    )
}

// ## Lemmas

pub proof fn first_has_none_ahead(
  need: Need,
  position: Int,
  planned: [Text],
  closed: [Text],
  ahead: [Text],
) {
  require 0 <= position < planned.size
  require every id: Text {
    ahead.has(id)
      == if closed.has(planned[position]) {
        planned[..position].has(id) or (planned.has(id) and not closed.has(id))
      } else {
        planned[..position].has(id) and not closed.has(id)
      }
  }

  claim is_first_stop_for(need, position, planned, closed)
    == (need.place_ids.has(planned[position]) and not ahead.any(id => need.place_ids.has(id)))
}

pub proof fn route_ignores_order(
  route: [Stop],
  planned: [Text],
  closed: [Text],
  sorted: [Need],
  needs: [Need],
) {
  require is_permutation(sorted, needs), is_route(route, planned, closed, sorted)
  claim is_route(route, planned, closed, needs)

  prove every i, stop in route { is_stop_at(stop, i, planned, closed, needs) } by {
    ids_ignore_order(
      ids_at(stop),
      sorted,
      needs,
      need => is_first_stop_for(need, i, planned, closed),
    )
  }
}

proof fn ids_ignore_order(ids: [Text], sorted: [Need], needs: [Need], is_wanted: fn(Need) -> Bool) {
  require is_permutation(sorted, needs)
  require is_permutation(ids, sorted.filter(is_wanted).map(need => need.id))
  claim is_permutation(ids, needs.filter(is_wanted).map(need => need.id))

  permutation_filter(sorted, needs, is_wanted)
  permutation_map(sorted.filter(is_wanted), needs.filter(is_wanted), need => need.id)
}

pub proof fn route_has_each_once(route: [Stop], planned: [Text], closed: [Text], needs: [Need]) {
  require needs.all_distinct(need => need.id), is_route(route, planned, closed, needs)
  claim every need in needs {
    route.sum(stop => ids_at(stop).count_of(need.id))
      == if planned.any(id => need.place_ids.has(id)) { 1 } else { 0 }
  } by {
    start_has_it_once(route, planned, closed, needs, need, route.size)
  }
}

proof fn start_has_it_once(
  route: [Stop],
  planned: [Text],
  closed: [Text],
  needs: [Need],
  need: Need,
  size: Int,
) {
  require needs.all_distinct(it => it.id), is_route(route, planned, closed, needs)
  require needs.has(need), 0 <= size <= route.size
  claim route[..size].sum(stop => ids_at(stop).count_of(need.id))
    == if planned[..size].any(id => suits(need, id, planned, closed)) { 1 } else { 0 }

  if size > 0 {
    start_has_it_once(route, planned, closed, needs, need, size - 1)
    listed_once(
      ids_at(route[size - 1]),
      needs,
      need,
      it => is_first_stop_for(it, size - 1, planned, closed),
    )
  }
}

proof fn listed_once(ids: [Text], needs: [Need], need: Need, is_wanted: fn(Need) -> Bool) {
  require needs.all_distinct(it => it.id), needs.has(need)
  require is_permutation(ids, needs.filter(is_wanted).map(it => it.id))
  claim ids.count_of(need.id) == if is_wanted(need) { 1 } else { 0 }

  spec wanted = needs.filter(is_wanted).map(it => it.id)
  prove wanted.all_distinct(id => id)
  prove wanted.has(need.id) == is_wanted(need)
  permutation_count_of(ids, wanted, need.id)
}

pub proof fn suggestion_ignores_order(
  extra: Stop?,
  ids: Standing,
  sorted: [Need],
  candidates: [Text],
  needs: [Need],
) {
  spec covering = ids.covering

  require every id: Text { ids.candidates.has(id) == candidates.has(id) }
  require is_permutation(sorted, needs)
  require is_suggestion(extra, ids.candidates, covering, sorted)

  claim is_suggestion(extra, candidates, covering, needs)

  prove every id: Text { gain(id, covering, sorted) == gain(id, covering, needs) }

  permutation_has_same_items(sorted, needs)
  if extra is some(stop) {
    ids_ignore_order(ids_at(stop), sorted, needs, need => would_add(stop.place.id, covering, need))
  }
}

pub proof fn suggestion_is_worth_making(
  extra: Stop?,
  candidates: [Text],
  covering: [Text],
  needs: [Need],
) {
  require is_suggestion(extra, candidates, covering, needs)
  claim if extra is some(stop) {
    candidates.has(stop.place.id) and not stop.errands.is_empty() and every id in ids_at(stop) {
      any need in needs { need.id == id and need.is_ready }
    }
  }

  if extra is some(stop) {
    permutation_has_same_items(
      ids_at(stop),
      needs.filter(need => would_add(stop.place.id, covering, need)).map(need => need.id),
    )
  }
}

pub proof fn obstacles_ignore_order(
  obstacles: Obstacles,
  ids: Standing,
  sorted: [Need],
  unplanned: [Text],
  needs: [Need],
) {
  require every id: Text { ids.unplanned.has(id) == unplanned.has(id) }
  require is_permutation(sorted, needs)
  require are_obstacles(obstacles, ids.unplanned, ids.covering, ids.closed, ids.turned_down, sorted)
  claim are_obstacles(obstacles, unplanned, ids.covering, ids.closed, ids.turned_down, needs)

  prove every id: Text {
    gain(id, ids.covering, sorted) == gain(id, ids.covering, needs)
  }
}
