// Asking for a plant, and answering.
import calls { Seen }
import server/backend { Tx, User }
import ../share/credit
import ../share/garden { Message, Plant, Quantity }
import ../share/status { has_left_notice, Status }
import ./access
import ./account
import ./allowances
import ./beds
import ./brief
import ./exchange
import ./history
import ./state { Request, State }

// `seen` is the plant as it was described to the asker. This returns the request's id.
export mutation ask(
  user: User,
  edit db: State,
  edit tx: Tx,
  bed_id: Text,
  offer_id: Text,
  seen: Seen<Plant>,
  quantity: Quantity = 1,
  message: Message? = none,
) -> Text {
  // The rules would all hold if nobody could ask, so this says just when they can.
  claim succeeds
    == (brief.may_ask(old db, user, bed_id, offer_id, seen.value, quantity)
      and brief.added_today(old db, user, old tx.now, "requests") < 100)
  claim if succeeds {
    db.requests.row(result) is some(saved)
      and brief.is_for_bed(saved, user, bed_id)
      and (saved.offer_id, saved.wanted, saved.status) == (offer_id, quantity, :waiting)
  }

  // The proof that nobody forges or rewrites a message rests on this.
  claim history.only_adds_entries(old db, db, tx.user_id)

  own = beds.own_bed(db, user, bed_id)
  offer = access.offer_to_ask_for(db, user, offer_id)
  seen.check_unchanged(offer.plant)
  if not credit.suits(offer.plant, own.bed) {
    fail calls.invalid("That plant doesn't suit this bed's light and soil.")
  }

  if own.plantings.any(it => it.offer_id == offer_id and it.status == :waiting) {
    fail calls.invalid("You've already asked for that plant for this bed.")
  }

  exchange.check_enough_left(offer, quantity)
  allowances.use_one(edit db, user, tx.now, :requests)
  request = Request {
    offer_id,
    bed_id,
    giver_id: offer.giver_id,
    asker_id: user.id,
    wanted: quantity,
    would_fill: credit.months_filled(offer.plant, own.bare).size,
    asked_at: tx.now,
  }

  id = tx.new_id()
  db.requests.insert(id, request)
  if message is some(text) { history.add(edit db, tx, id, request, :said(text), user.id) }
  id
}

// This needs no `Seen`, since nothing about a request changes while it's waiting.
export mutation accept(user: User, edit db: State, edit tx: Tx, id: Text, quantity: Quantity = 1) {
  claim succeeds == brief.may_accept(old db, old tx.members, user, id, quantity)
  claim if succeeds {
    db.requests.row(id) is some(saved) and saved.status == :accepted and saved.granted == quantity
  }

  request = access.request_to_accept(db, user, id)
  if request.status == :waiting and tx.members.get(request.asker_id)?.disabled == true {
    fail calls.invalid(has_left_notice(account.name_of(db, request.asker_id)))
  }

  exchange.accept(edit db, id, request, quantity)
}

export mutation move(user: User, edit db: State, id: Text, seen: Seen<Status>, to: Status) {
  // The access test notes that it never got these to work. Nobody can.
  claim if succeeds { to is not :waiting | :accepted | :closed }

  // A month that's bare again doesn't return to a notice.
  claim identical(db.wanted, old db.wanted)

  request = access.request(db, user, id)
  seen.check_unchanged(request.status, "That request is now {request.status.name}.")
  access.permit_move(user, request, to)
  exchange.move(edit db, id, request, to)
}
