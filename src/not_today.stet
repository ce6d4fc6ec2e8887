// The places that someone doesn't want suggested to them today.
import server/backend { Tx, User }
import ./access
import ./state { State, TurnDowns }

export mutation turn_down(user: User, edit db: State, edit tx: Tx, place_id: Text) {
  claim if succeeds {
    access.key_for(db, user.id, user.id) is some(key)
      and db.turn_downs.row(key) is some(own)
      and own.place_ids.has(place_id)
  }

  me = access.member(db, user)
  _ = access.place(db, me, place_id)
  day = access.household(db, me).date_at(tx.now)

  // Dropping the places that have been removed keeps the row as short as the household's list.
  var place_ids =
    access.turned_down(db, me, day).filter(id => id != place_id and db.places.has(me.key(id)))
  place_ids.push(place_id)
  db.turn_downs.put(me.key(me.id), TurnDowns { day, place_ids })
}

export mutation start_over(user: User, edit db: State) {
  claim if access.key_for(old db, user.id, user.id) is some(key) {
    succeeds and db.turn_downs.row(key) is none
  }

  me = access.member(db, user)
  db.turn_downs.remove(me.key(me.id))
}
