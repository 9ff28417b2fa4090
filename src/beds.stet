// A member's own flower beds.
import server/backend { Tx, User }
import server/private_rows { Private }
import ../share/garden { Bed }
import ./access
import ./state { SavedBed, State }

pub data OwnBed { key id: Text, bed: Bed }

export query mine(user: User, db: State) -> List<OwnBed> {
  access.beds(db, user).map(((id, bed)) => OwnBed { id, bed })
}

export mutation add(user: User, edit db: State, edit tx: Tx, bed: Bed) -> Text {
  id = tx.new_id()
  db.beds.insert(id, Private(user.id, SavedBed { description: bed }))
  id
}
