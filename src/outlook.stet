// Gathers what one person's plan is made from. The claims use the same names for the same things,
// in `plan_proofs.Saved`.
import zone { LocalTime }
import ./access { Member }
import ./errands { as_need, ListedErrand }
import ./places { Place }
import ./plan_proofs
import ./rules
import ./state { State }
import ./suggestion { Need }

pub type Outlook {
  pub readonly at_home: LocalTime,
  pub readonly all_places: List<Place>,          // by name
  pub readonly all_errands: List<ListedErrand>,  // by due date
  pub readonly needs: List<Need>,
  pub readonly ids: Standing,
}
  claim identical(@needs, @all_errands.map(as_need))

// The ids of the household's places, by how they stand for this person today.
pub data Standing {
  planned: List<Text>,  // their stops, in order
  closed: List<Text>,
  turned_down: List<Text>,
  covering: List<Text>,    // the stops that aren't closed, since only those cover an errand
  unplanned: List<Text>,   // by name, which settles the suggestion's last tie
  candidates: List<Text>,  // the unplanned places that are neither closed nor turned down
}

pub fn Outlook.gather(db: State, me: Member, now: Moment) -> Outlook {
  spec saved = plan_proofs.saved_for(db, (me.household_id, me.id), now)
  claim is_permutation(result.needs, saved.needs)
  claim plan_proofs.stands_as_saved(result.ids, saved)
  claim result.has_places(result.ids.candidates)
  claim if rules.all_stops_are_listed(db) { result.has_places(result.ids.planned) }

  at_home = access.household(db, me).time_at(now)
  (all_places, all_errands) = (places.by_name(db, me), errands.by_due_date(db, me, at_home.date))
  place_ids = all_places.map(place => place.id)
  planned = access.own_run(db, me)?.stops else []
  closed = places.closed_ids(db, me, at_home)
  turned_down = access.turned_down(db, me, at_home.date)

  spec saved_ids = plan_proofs.saved_place_ids(db, me.household_id)
  prove is_permutation(place_ids, saved_ids)
  prove every id: Text { place_ids.has(id) == saved_ids.has(id) }
  prove if rules.all_stops_are_listed(db) {
    every id in planned { saved_ids.has(id) }
  }

  ids = narrow(place_ids, planned, closed, turned_down)
  prove every id in ids.candidates { all_places.any(place => place.id == id) }
  Outlook { at_home, needs: all_errands.map(as_need), all_places, all_errands, ids }
}

fn narrow(
  place_ids: [Text],
  take planned: List<Text>,
  take closed: List<Text>,
  take turned_down: List<Text>,
) -> Standing {
  covering = planned.filter(id => not closed.has(id))
  unplanned = place_ids.filter(id => not planned.has(id))
  candidates = unplanned.filter(id => not closed.has(id) and not turned_down.has(id))
  Standing { planned, closed, turned_down, covering, unplanned, candidates }
}

spec fn Outlook.has_places(self, ids: [Text]) -> Bool {
  every id in ids { @all_places.any(place => place.id == id) }
}
