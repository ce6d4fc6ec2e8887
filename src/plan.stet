// What someone who is heading out sees: the errands at each of their stops, and one more to
// consider.
import server/backend { User }
import ./access
import ./errands { ListedErrand }
import ./places { Place }
import ./state { State }
import ./suggestion { covers, Need }

// A place to tick, and how many unclaimed errands can be done there.
pub data Choice { place: Place, is_planned: Bool, waiting: Int }

// An errand that several stops cover is listed only at the first of them.
pub data Stop { place: Place, errands: List<ListedErrand> }

pub data Plan { choices: List<Choice>, stops: List<Stop>, extra_stop: Stop? }

export query mine(user: User, db: State) -> Plan {
  me = access.member(db, user)
  (all_places, open) = (places.by_name(db, me), errands.by_due_date(db, me))
  stop_ids = access.own_run(db, me)?.stops else []
  Plan {
    choices: all_places.map(place => Choice {
      place,
      is_planned: stop_ids.has(place.id),
      waiting: open.count(it => it.runner is none and it.errand.details.place_ids.has(place.id)),
    }),
    stops: route(stop_ids, all_places, open),
    extra_stop: extra_stop(stop_ids, all_places, open),
  }
}

fn route(stop_ids: [Text], all_places: [Place], open: [ListedErrand]) -> List<Stop> {
  var stops = List<Stop>()
  for position, id in stop_ids {
    here = open.filter(listed => {
      place_ids = listed.errand.details.place_ids
      place_ids.has(id) and not covers(stop_ids[..position], place_ids)
    })

    stops.push(Stop { place: with_id(all_places, id), errands: here })
  }

  stops
}

fn extra_stop(stop_ids: [Text], all_places: [Place], open: [ListedErrand]) -> Stop? {
  best =
    try suggestion.best_extra_stop(all_places.map(place => place.id), stop_ids, open.map(as_need))
  Stop {
    place: with_id(all_places, best.place_id),
    errands: open.filter(listed => best.errand_ids.has(listed.errand.id)),
  }
}

fn as_need(listed: ListedErrand) -> Need {
  errands.Errand { id, details } = listed.errand
  Need { id, due: details.due, place_ids: details.place_ids, is_claimed: listed.runner is not none }
}

fn with_id(all_places: [Place], id: Str) -> Place {
  all_places.first_where(place => place.id == id) else panic("a planned stop can't be removed")
}
