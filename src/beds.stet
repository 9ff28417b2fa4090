// A member's own flower beds.
import calls { Edit, Seen }
import server/backend { Tx, User }
import server/private_rows { Private }
import ../share/credit
import ../share/garden { Bed }
import ./access
import ./offers { Listing }
import ./ranking { Ranked }
import ./state { SavedBed, State }

pub data OwnBed { key id: Text, bed: Bed }

// These come in one reply, so that the strip and the ranking always agree.
pub data BedWithOffers { own: OwnBed, ranked: List<Ranked>, unsuited: List<Listing> }

export query mine(user: User, db: State) -> List<OwnBed> {
  access.beds(db, user).map(((id, bed)) => OwnBed { id, bed })
}

export query one(user: User, db: State, id: Text) -> BedWithOffers {
  bed = access.bed(db, user, id)
  listings =
    access.offers_open_to(db, user).map(((offer_id, offer)) => offers.listing(db, offer_id, offer))
  BedWithOffers {
    own: OwnBed { id, bed },
    ranked: ranking.rank(bed, [], listings),
    unsuited: listings.filter(offer => not credit.suits(offer.plant, bed)),
  }
}

export mutation add(user: User, edit db: State, edit tx: Tx, bed: Bed) -> Text {
  id = tx.new_id()
  db.beds.insert(id, Private(user.id, SavedBed { description: bed }))
  id
}

export mutation update(user: User, edit db: State, id: Text, change: Edit<Bed>) -> Bed {
  bed = change.over(access.bed(db, user, id))
  db.beds.put(id, Private(user.id, SavedBed { description: bed }))
  bed
}

export mutation delete(user: User, edit db: State, id: Text, seen: Seen<Bed>) {
  seen.check_unchanged(access.bed(db, user, id))
  db.beds.remove(id)
}
