// The errands that have been done.
import fields
import server/backend { User }
import ./access
import ./state { State }

pub data PastErrand {
  key id: Text,
  title: Text,
  note: Text,
  place_ids: List<Text>,
  author: Text,
  runner: Text,
  done_at: Moment,
}

pub PastErrand is fields.Fields

// `has_more` says that there are older errands than these.
pub data History { errands: List<PastErrand>, has_more: Bool }

pub const max_shown = 500

export query recent(user: User, db: State) -> History {
  me = access.member(db, user)
  errands = access.newest_done(db, me, max_shown).map(((key, done)) => {
    (_, done_at, errand_id) = key
    PastErrand {
      id: "{errand_id}-{done_at.ms()}",
      title: done.errand.title,
      note: done.errand.note,
      place_ids: done.errand.place_ids.filter(id => db.places.has(me.key(id))),
      author: db.name_of(done.errand.author_id),
      runner: db.name_of(done.runner_id),
      done_at,
    }
  })

  History { errands, has_more: db.history.count_under(me.household_id) > max_shown }
}
