// A household and the people in it.
import calls
import unicode
import server/backend { Tx, User }
import ./access
import ./state { Membership, State }

pub type HouseholdName = state.HouseholdName

pub data Person { key id: Text, name: Text, is_organizer: Bool, is_me: Bool }

// The organizer comes first in `people`, and then the rest by name.
pub data Household { name: HouseholdName, people: List<Person>, may_manage: Bool }

export query mine(user: User, db: State) -> Household {
  me = access.member(db, user)
  saved = access.household(db, me)
  var people = access.member_ids(db, me).map(id => Person {
    id,
    name: db.name_of(id),
    is_organizer: id == saved.organizer_id,
    is_me: id == me.id,
  })

  people.sort_by(person => (not person.is_organizer, unicode.name_key(person.name)))
  Household { name: saved.name, people, may_manage: me.is_organizer }
}

export mutation start(user: User, edit db: State, edit tx: Tx, name: HouseholdName) {
  if db.memberships.has(user.id) { fail calls.invalid("You're already in a household.") }

  household_id = tx.new_id()
  db.households.insert(household_id, state.Household { name, organizer_id: user.id })
  db.memberships.insert(user.id, Membership { household_id })
}
