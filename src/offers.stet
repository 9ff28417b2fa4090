// The spare plants that members offer.
import calls { Edit, Seen }
import server/backend { Tx, User }
import ../share/garden { Note, Plant, Quantity }
import ./access
import ./account
import ./allowances
import ./brief
import ./exchange
import ./state { max_standing_offers, Offer, State }

// What a giver fills in. `quantity` includes the plants that they've already promised.
pub data Details { plant: Plant, quantity: Quantity = 1, note: Note = "" }

// An offer as every member sees it.
pub data Listing {
  key id: Text,
  plant: Plant,
  note: Text,
  giver: Text,
  remaining: Int,
  is_withdrawn: Bool,
}

pub data OwnOffer {
  key id: Text,
  details: Details,
  remaining: Int,
  is_withdrawn: Bool,
  was_asked_for: Bool,
}

fn Details.new(offer: Offer) -> Details {
  Details { plant: offer.plant, quantity: offer.quantity, note: offer.note }
}

pub fn listing(db: State, id: Str, offer: Offer) -> Listing {
  Listing {
    id,
    plant: offer.plant,
    note: offer.note,
    giver: account.name_of(db, offer.giver_id),
    remaining: offer.remaining(),
    is_withdrawn: offer.is_withdrawn,
  }
}

fn own_offer(db: State, id: Str, offer: Offer) -> OwnOffer {
  OwnOffer {
    id,
    details: Details(offer),
    remaining: offer.remaining(),
    is_withdrawn: offer.is_withdrawn,
    was_asked_for: was_asked_for(db, id),
  }
}

fn was_asked_for(db: State, id: Str) -> Bool { db.requests.count_by(it => it.offer, id) > 0 }

export query available(user: User, db: State) -> List<Listing> {
  access.available_offers(db, user).map(((id, offer)) => listing(db, id, offer))
}

pub data ShownOffer { offer: Listing, may_ask: Bool, may_withdraw: Bool }

export query one(user: User, db: State, id: Text) -> ShownOffer {
  offer = access.offer(db, user, id)
  ShownOffer {
    offer: listing(db, id, offer),
    may_ask: access.may_ask_for(user, offer),
    may_withdraw: not offer.is_withdrawn and access.may_withdraw(user, offer),
  }
}

// Gives the newest first.
export query mine(user: User, db: State) -> List<OwnOffer> {
  access.own_offers(db, user).reversed().map(((id, offer)) => own_offer(db, id, offer))
}

export query one_of_mine(user: User, db: State, id: Text) -> OwnOffer {
  own_offer(db, id, access.own_offer(db, user, id))
}

export mutation add(user: User, edit db: State, edit tx: Tx, details: Details) -> Text {
  claim succeeds
    == ((old db).offers.count_by(it => it.standing, user.id) < 500
      and brief.added_today(old db, user, old tx.now, "offers") < 1_000)

  if db.offers.count_by(it => it.standing, user.id) >= max_standing_offers {
    fail calls.invalid("You have {max_standing_offers} offers. Withdraw one to make room.")
  }

  allowances.use_one(edit db, user, tx.now, :offers)
  Details { plant, quantity, note } = details
  id = tx.new_id()
  db.offers.insert(id, Offer { giver_id: user.id, plant, quantity, note })
  id
}

export mutation update(user: User, edit db: State, id: Text, change: Edit<Details>) -> Details {
  saved = access.own_offer(db, user, id)
  if saved.is_withdrawn { fail calls.invalid("This offer has been withdrawn.") }

  details = change.over(Details(saved))
  Details { plant, quantity, note } = details
  if quantity < saved.promised {
    fail calls.invalid("You've already promised {saved.promised}.", field: "quantity")
  }

  if plant != saved.plant and was_asked_for(db, id) {
    fail calls.invalid("Someone has asked for this plant, so its description can't change.")
  }

  db.offers.put(id, Offer { ..saved, plant, quantity, note })
  details
}

export mutation withdraw(user: User, edit db: State, edit tx: Tx, id: Text, seen: Seen<Plant>) {
  offer = access.offer_to_withdraw(db, user, id)
  seen.check_unchanged(offer.plant)
  exchange.withdraw(edit db, edit tx, offer.giver_id, [id])
}
