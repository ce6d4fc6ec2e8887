// The links by which people join a household. The organizer passes one on however they like.
import calls
import codec
import client/new_token { NewToken }
import server/auth
import server/backend { After, Now, ShownOnce, Tx, User }
import ../share/invitation_code { id_for }
import ./access
import ./state { Membership, State }

pub type GuestName = state.UserName

const lifetime = 24h * 7
const max_invitations = 20

// ## For the organizer

pub data Invitation { key id: Text, guest_name: Text, expires: Moment, is_expired: Bool }

export query list(user: User, db: State, now: Now) -> List<Invitation> {
  access.invitations(db, access.member(db, user))
    .map(((id, saved)) => Invitation {
      id,
      guest_name: saved.guest_name,
      expires: saved.expires,
      is_expired: saved.expires <= now,
    })
    .sorted_by(invitation => invitation.expires)
}

// Returns the link's code. A transaction can't draw a random one, so that's done first.
export mutation create(_user: User, guest_name: GuestName) -> After<NewInvitation, ShownOnce> {
  After(NewInvitation { guest_name, code: auth.new_token() })
}

data NewInvitation { guest_name: GuestName, code: NewToken }

NewInvitation is backend.Change {
  fn save(self, user: User, edit db: State, edit tx: Tx) -> ShownOnce {
    me = access.organizer(db, user, "invite people")
    if access.invitations(db, me).size >= max_invitations {
      fail calls.invalid("You have {max_invitations} unused invitations. Withdraw one first.")
    }

    db.invitations.put(codec.hex(@code.hash), state.Invitation {
      household_id: me.household_id,
      guest_name: @guest_name,
      expires: tx.now + lifetime,
    })

    backend.show_once(@code)
  }
}

export mutation withdraw(user: User, edit db: State, id: Text) {
  me = access.organizer(db, user, "withdraw an invitation")
  if not access.invitations(db, me).any(((own_id, _)) => own_id == id) {
    fail calls.not_found("That invitation has already been used or withdrawn.")
  }

  db.invitations.remove(id)
}

// ## For whoever has the link

pub data Preview { household_name: Text, organizer_name: Text }

export query preview(_user: User, db: State, now: Now, code: Text) -> Preview {
  invitation = access.open_invitation(db, id_for(code), now)
  household = db.households.get(invitation.household_id)
    else panic("a household's invitations go when it does")

  Preview { household_name: household.name, organizer_name: db.name_of(household.organizer_id) }
}

export mutation accept(user: User, edit db: State, edit tx: Tx, code: Text) {
  id = id_for(code)
  invitation = access.open_invitation(db, id, tx.now)
  if db.is_member(user.id, invitation.household_id) {
    fail calls.invalid("You're already in this household. The link still works for someone else.")
  }

  if db.memberships.has(user.id) {
    fail calls.invalid("You can only be in one household. Leave yours, and open this link again.")
  }

  db.invitations.remove(id)
  db.memberships.insert(user.id, Membership {
    household_id: invitation.household_id,
    invitation_id: id,
  })
}
