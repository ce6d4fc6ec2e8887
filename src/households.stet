// A household and the people in it.
import calls { Edit, Seen }
import unicode
import server/backend { Tx, User }
import server/http
import ./access { Member }
import ./outings
import ./state { database, is_time_zone, Membership, State }

pub type HouseholdName = state.HouseholdName

pub data Person { key id: Text, name: Text, is_organizer: Bool, is_me: Bool }

// The organizer comes first in `people`, and then the rest by name.
pub data Household { id: Text, name: HouseholdName, people: List<Person>, may_manage: Bool }

export query mine(user: User, db: State) -> Household { shown(db, access.member(db, user)) }

fn shown(db: State, me: Member) -> Household {
  saved = access.household(db, me)
  var people = access.member_ids(db, me).map(id => Person {
    id,
    name: db.name_of(id),
    is_organizer: id == saved.organizer_id,
    is_me: id == me.id,
  })

  people.sort_by(person => (not person.is_organizer, unicode.name_key(person.name)))
  Household { id: me.household_id, name: saved.name, people, may_manage: me.is_organizer }
}

// The accounts aren't part of the State, so this can't take `db`.
export query may_start(user: User, request: http.Request) -> Bool {
  accounts = database.members()
  database.read(request, db => access.may_start_household(db, accounts, user))
}

// `device_zone` is the name of the caller's time zone, if their device knows it.
export mutation start(
  user: User,
  edit db: State,
  edit tx: Tx,
  name: HouseholdName,
  device_zone: Text? = none,
) {
  if db.memberships.has(user.id) { fail calls.invalid("You're already in a household.") }
  if not access.may_start_household(db, tx.members, user) {
    fail calls.forbidden("This account can't start a household here. Ask for an invitation to one.")
  }

  household_id = tx.new_id()
  zone = if device_zone is some(named) and is_time_zone(named) { named } else { "UTC" }
  db.households.insert(household_id, state.Household {
    name,
    organizer_id: user.id,
    time_zone: zone,
  })

  db.memberships.insert(user.id, Membership { household_id })
}

export mutation rename(user: User, edit db: State, change: Edit<HouseholdName>) -> HouseholdName {
  me = access.organizer(db, user, "rename the household")
  var household = access.household(db, me)
  household.name = change.over(household.name)
  db.households.put(me.household_id, household)
  household.name
}

// This isn't part of `Household`, where a change to it would stop someone who is leaving.
export query time_zone(user: User, db: State) -> Text {
  access.household(db, access.member(db, user)).time_zone
}

export mutation set_time_zone(user: User, edit db: State, edit tx: Tx, change: Edit<Text>) -> Text {
  // It moves no due date or ready date, and alters no record.
  claim identical(db.errands, (old db).errands) and identical(db.history, (old db).history)

  me = access.organizer(db, user, "change the time zone")
  var household = access.household(db, me)
  date_was = household.date_at(tx.now)
  household.time_zone = change.over(household.time_zone)
  if not is_time_zone(household.time_zone) {
    fail calls.invalid("Choose a time zone from the list, such as America/Los_Angeles.")
  }

  // Otherwise what was turned down would come back when its date came round again.
  if household.date_at(tx.now) != date_was {
    _ = db.turn_downs.remove_range(:under(me.household_id))
  }

  db.households.put(me.household_id, household)
  household.time_zone
}

export mutation hand_over(user: User, edit db: State, person_id: Text) {
  claim if succeeds and (old db).memberships.row(user.id) is some(own) {
    db.households.row(own.household_id)?.organizer_id == person_id
      and every id: Text { db.invitations.row(id)?.household_id != own.household_id }
  }

  me = access.organizer(db, user, "choose a new organizer")
  access.check_is_housemate(db, me, person_id)
  db.households.put(me.household_id, state.Household {
    ..access.household(db, me),
    organizer_id: person_id,
  })

  // Otherwise the old organizer could keep a link, and get back in after being removed.
  withdraw_invitations(edit db, me)
}

export mutation remove_person(user: User, edit db: State, edit tx: Tx, person_id: Text) {
  // It withdraws all of this household's invitations, and nobody else's.
  claim if succeeds and (old db).memberships.row(user.id) is some(own) {
    every id: Text {
      if (old db).invitations.row(id)?.household_id == own.household_id {
        db.invitations.row(id) is none
      } else {
        identical(db.invitations.row(id), (old db).invitations.row(id))
      }
    }
  }

  me = access.organizer(db, user, "remove someone")
  access.check_is_housemate(db, me, person_id)
  move_out(edit db, edit tx, me, person_id)

  // They may hold any of the links, whoever it was made for.
  withdraw_invitations(edit db, me)
  proof no_invitation_is_listed(db, me.household_id)
}

export mutation leave(user: User, edit db: State, edit tx: Tx, seen: Seen<Household>) {
  // It takes only the caller out, and only of the household that they meant.
  claim if succeeds {
    (old db).memberships.row(user.id)?.household_id == seen.value.id
      and db.memberships.row(user.id) is none
      and db.memberships.differs_only_at((old db).memberships, user.id)
  }

  claim identical(db.invitations, (old db).invitations)

  me = access.member(db, user)
  seen.check_unchanged(shown(db, me))
  move_out(edit db, edit tx, me, me.id)
}

// The errands that they added stay, since the household may still want them done.
fn move_out(edit db: State, edit tx: Tx, me: Member, person_id: Str) {
  if db.is_organizer(person_id, me.household_id) {
    fail calls.invalid("A household needs its organizer. Make someone else the organizer first.")
  }

  outings.end_run(edit db, me, person_id, tx.now)
  db.turn_downs.remove(me.key(person_id))
  db.memberships.remove(person_id)
  tx.withhold_stored_responses(person_id)
}

// Deletes a household whose organizer is the only one left, with all that's in it.
export mutation close(user: User, edit db: State, seen: Seen<Household>) {
  // It closes the household that was meant, and no other.
  claim if succeeds {
    db.households.row(seen.value.id) is none
      and db.households.differs_only_at((old db).households, seen.value.id)
  }

  me = access.organizer(db, user, "close the household")
  seen.check_unchanged(shown(db, me))
  id = me.household_id
  if access.member_ids(db, me).size > 1 {
    fail calls.invalid("Other people are in this household, so it can't be closed.")
  }

  if db.runs.count_under(id) > 0 or db.claims.count_under(id) > 0 {
    fail calls.invalid("Finish your run first.")
  }

  _ = db.errands.remove_range(:under(id))
  _ = db.places.remove_range(:under(id))
  _ = db.turn_downs.remove_range(:under(id))
  _ = db.history.remove_range(:under(id))
  withdraw_invitations(edit db, me)
  db.memberships.remove(me.id)
  db.households.remove(id)
  proof nobody_is_listed(db, id)
  proof no_invitation_is_listed(db, id)
}

// The rules ask the indexes, where the code's claims are about rows.
proof fn nobody_is_listed(db: State, household_id: Str) {
  require every id: Text { db.memberships.row(id)?.household_id != household_id }
  claim db.memberships.all_with_key(it => it.household, household_id).keys().is_empty()
}

proof fn no_invitation_is_listed(db: State, household_id: Str) {
  require every id: Text { db.invitations.row(id)?.household_id != household_id }
  claim db.invitations.all_with_key(it => it.household, household_id).keys().is_empty()
}

fn withdraw_invitations(edit db: State, me: Member) {
  claim every id: Text {
    if me.is_organizer and (old db).invitations.row(id)?.household_id == me.household_id {
      db.invitations.row(id) is none
    } else {
      identical(db.invitations.row(id), (old db).invitations.row(id))
    }
  }

  unused = access.invitations(db, me)
  for withdrawn, (id, _) in unused {
    invariant every i in 0..withdrawn { db.invitations.row(unused[i].0) is none }
    invariant every other: Text {
      (me.is_organizer and (old db).invitations.row(other)?.household_id == me.household_id)
        or identical(db.invitations.row(other), (old db).invitations.row(other))
    }

    db.invitations.remove(id)
  }
}
