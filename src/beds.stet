// A member's own flower beds.
import calls { Edit, Seen }
import server/backend { Tx, User }
import server/private_rows { Private }
import ../share/garden { Bed }
import ./access
import ./state { SavedBed, State }

pub data OwnBed { key id: Text, bed: Bed }

export query mine(user: User, db: State) -> List<OwnBed> {
  access.beds(db, user).map(((id, bed)) => OwnBed { id, bed })
}

export query one(user: User, db: State, id: Text) -> OwnBed {
  OwnBed { id, bed: access.bed(db, user, id) }
}

export mutation add(user: User, edit db: State, edit tx: Tx, bed: Bed) -> Text {
  id = tx.new_id()
  db.beds.insert(id, Private(user.id, SavedBed { description: bed }))
  id
}

export mutation update(user: User, edit db: State, id: Text, change: Edit<Bed>) -> Bed {
  bed = change.over(access.bed(db, user, id))
  db.beds.put(id, Private(user.id, SavedBed { description: bed }))
  bed
}

export mutation delete(user: User, edit db: State, id: Text, seen: Seen<Bed>) {
  seen.check_unchanged(access.bed(db, user, id))
  db.beds.remove(id)
}
