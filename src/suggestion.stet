// Chooses the one extra stop that would clear the most errands.
import time

// All that the choice needs to know about an errand.
pub data Need { id: Text, due: time.Date, place_ids: List<Text>, is_ready: Bool, is_claimed: Bool }

// Only an errand that's waiting counts toward a place. The page has its own `is_waiting`, since it
// can't call this.
pub fn Need.is_waiting(self) -> Bool { @is_ready and not @is_claimed }

// `errand_ids` are those that the stop would add, and `first_due` is the earliest of their dates.
pub data Suggestion { place_id: Text, errand_ids: List<Text>, first_due: time.Date }

// Whether an errand that can be done at any of `place_ids` can be done at one of `stops`.
pub fn covers(stops: [Text], place_ids: [Text]) -> Bool {
  claim result == any stop in stops { place_ids.has(stop) }

  stops.any(stop => place_ids.has(stop))
}

// The rule's words, for the claims: a ready, unclaimed errand that this place covers, and that
// `stops` don't.
pub spec fn would_add(place_id: Str, stops: [Text], need: Need) -> Bool {
  need.is_ready
    and not need.is_claimed
    and need.place_ids.has(place_id)
    and every stop in stops { not need.place_ids.has(stop) }
}

pub spec fn gain(place_id: Str, stops: [Text], needs: [Need]) -> Int {
  needs.count(need => would_add(place_id, stops, need))
}

// If places tie on both their count and their earliest date, the first in `place_ids` wins.
pub fn best_extra_stop(place_ids: [Text], stops: [Text], needs: [Need]) -> Suggestion? {
  // There's a suggestion whenever some place would add anything.
  claim (result is none) == every id in place_ids { gain(id, stops, needs) == 0 }

  // It lists just the errands that it would add, and no other place would add more.
  claim if result is some(best) {
    best.errand_ids
        == needs.filter(need => would_add(best.place_id, stops, need)).map(need => need.id)
      and every id in place_ids { gain(id, stops, needs) <= best.errand_ids.size }
  }

  // One of them is due no later than any that another place with as many would add.
  claim if result is some(best) {
    any first in needs {
      would_add(best.place_id, stops, first) and first.due == best.first_due
    }
      and every id in place_ids {
        if gain(id, stops, needs) == best.errand_ids.size {
          every need in needs {
            if would_add(id, stops, need) { best.first_due <= need.due }
          }
        }
      }
  }

  // Nobody is sent somewhere that isn't listed, that they're already going, or for nothing.
  claim if result is some(best) {
    place_ids.has(best.place_id) and not stops.has(best.place_id) and not best.errand_ids.is_empty()
  }

  place_ids
    .filter_map(id => extra_stop(id, stops, needs))
    .min_by(option => (-option.errand_ids.size, option.first_due))
}

// Those of `place_ids` that would add anything.
pub fn helpful(place_ids: [Text], stops: [Text], needs: [Need]) -> List<Text> {
  claim every id: Text {
    result.has(id) == (place_ids.has(id) and gain(id, stops, needs) > 0)
  }

  wanted = needs.filter(need => need.is_waiting() and not covers(stops, need.place_ids))
  place_ids.filter(id => wanted.any(need => need.place_ids.has(id)))
}

// Returns none if the stop would add nothing.
fn extra_stop(place_id: Str, stops: [Text], needs: [Need]) -> Suggestion? {
  claim (result?.errand_ids.size else 0) == gain(place_id, stops, needs)
  claim if result is some(option) {
    option.place_id == place_id and any first in needs {
      would_add(place_id, stops, first) and first.due == option.first_due
    }
  }

  claim if result is some(option) {
    every need in needs {
      if would_add(place_id, stops, need) { option.first_due <= need.due }
    }
  }

  added = needs.filter(need => {
    need.is_waiting() and need.place_ids.has(place_id) and not covers(stops, need.place_ids)
  })

  first = try added.min_by(need => need.due)
  Suggestion { place_id, errand_ids: added.map(need => need.id), first_due: first.due }
}
