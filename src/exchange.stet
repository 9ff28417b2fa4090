// The changes that a request goes through. Each keeps the offer's count in step with it. The
// callers have asked access.stet whether the user may make them.
import calls
import server/jobs
import server/saved_state { Tx }
import ../share/garden { Quantity }
import ../share/status { Status }
import ./state { database, max_closed_at_once, Offer, Request, State }
import ./wanted

pub fn offer_of(db: State, request: Request) -> Offer {
  db.offers.get(request.offer_id) else panic("a request's offer is never removed")
}

pub fn check_enough_left(offer: Offer, quantity: Quantity) {
  claim succeeds == (not offer.is_withdrawn and offer.promised + quantity <= offer.quantity)

  if offer.is_withdrawn { fail calls.invalid("This offer has been withdrawn.") }
  if offer.remaining() == 0 { fail calls.invalid("The last of these has been promised.") }
  if quantity > offer.remaining() { fail calls.invalid("Only {offer.remaining()} left.") }
}

pub fn accept(edit db: State, id: Str, request: Request, quantity: Quantity) {
  // The rules would all hold if nothing were ever accepted, so this says just when a request is.
  spec was = offer_of(old db, request)
  claim succeeds
    == (request.status == :waiting
      and quantity <= request.wanted
      and not was.is_withdrawn
      and was.promised + quantity <= was.quantity)
  claim if succeeds {
    db.offers.row(request.offer_id) is some(now)
      and now.promised == was.promised + quantity
      and now.promised <= now.quantity
  }

  if request.status != :waiting {
    fail calls.invalid("That request has already been {request.status.name}.")
  }

  if quantity > request.wanted { fail calls.invalid("They only asked for {request.wanted}.") }
  offer = offer_of(db, request)
  check_enough_left(offer, quantity)
  db.offers.put(request.offer_id, Offer { ..offer, promised: offer.promised + quantity })
  db.requests.put(id, Request { ..request, status: :accepted, granted: quantity })
  wanted.drop_months(edit db, request.bed_id, offer.plant.months)
}

// Makes any move but accepting. The plants of a canceled request go back on offer.
pub fn move(edit db: State, id: Str, request: Request, to: Status) {
  granted = if to.takes_plants() { request.granted } else { 0 }
  if granted != request.granted {
    offer = offer_of(db, request)
    db.offers.put(request.offer_id, Offer { ..offer, promised: offer.promised - request.granted })
  }

  db.requests.put(id, Request { ..request, status: to, granted })
}

// Withdraws some of one giver's offers, and closes the requests that were waiting for them.
pub fn withdraw(edit db: State, edit tx: Tx, giver_id: Str, offer_ids: [Text]) {
  claim identical(db.history, old db.history)

  for id in offer_ids {
    _ = db.offers.update(id, offer => {
      if not offer.is_withdrawn { offer.withdrawn_by = tx.user_id }
      offer.is_withdrawn = true
    })
  }

  close_waiting(edit db, edit tx, giver_id)
}

// If there are too many for one change, this leaves the rest to a job. Nobody can accept them
// meanwhile, since their offers are withdrawn.
fn close_waiting(edit db: State, edit tx: Tx, giver_id: Str) {
  claim identical(db.history, old db.history)

  var closed = 0
  for id in db.requests.all_with_key(it => it.giver, giver_id).keys() {
    request = db.requests.get(id) else continue
    if request.status == :waiting and offer_of(db, request).is_withdrawn {
      if closed == max_closed_at_once { return Closings {}.add(edit tx, giver_id, giver_id) }
      _ = db.requests.update(id, row => { row.status = :closed })
      closed += 1
    }
  }
}

// Each job has the id of a giver who still has requests to close.
data Closings {}

Closings is jobs.Queue { name = "closings" }

// Runs those jobs until the server stops. They call no other service, and only save.
pub fn close_queued() {
  Closings {}.run(
    database,
    :exact,
    _ => (),
    (edit db, edit tx, giver_id, _) => { close_waiting(edit db, edit tx, giver_id) },
  )
}
