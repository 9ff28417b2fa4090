// Requests as their two people see them.
import server/backend { User }
import ../share/months { Month }
import ../share/status { Side, Status }
import ./access
import ./account
import ./beds
import ./brief
import ./exchange
import ./offers { Listing }
import ./state { Request, State }

pub data BedLink { id: Text, name: Text }

pub data ShownRequest {
  key id: Text,
  offer: Listing,
  asker: Text,
  wanted: Int,
  granted: Int,
  would_fill: Int,
  would_now_fill: Int?,  // none unless it's the user's, is waiting, and its credit has changed
  asked_at: Moment,
  status: Status,
  side: Side,  // the user's
  is_unread: Bool,
  other_has_left: Bool,
  may_accept: Bool,
  moves: List<Status>,  // what else the user may mark it as
  bed: BedLink?,        // none for the giver, or if the bed has been deleted
}

// `bare` has the bare months of its bed, if those are the user's to know.
fn shown(
  db: State,
  user: User,
  id: Str,
  request: Request,
  bare: read List<Month>?,
) -> ShownRequest {
  claim result.id == id and result.status == request.status
  claim if request.status != :waiting or bare is none { result.would_now_fill is none }
  claim if db.requests.row(id) == request
      and bare is some(months)
      and brief.are_bare_months(db, user, request.bed_id, months) {
    result.would_now_fill == brief.would_now_fill(db, user, id)
  }

  offer = exchange.offer_of(db, request)
  ShownRequest {
    id,
    offer: offers.listing(db, request.offer_id, offer),
    asker: account.name_of(db, request.asker_id),
    wanted: request.wanted,
    granted: request.granted,
    would_fill: request.would_fill,
    would_now_fill: if bare is some(months) {
      request.would_now_fill(offer.plant, months)
    } else {
      none
    },
    asked_at: request.asked_at,
    status: request.status,
    side: access.side(user, request),
    is_unread: db.unread.has((user.id, id)),
    other_has_left: access.other_has_left(db, user, request),
    may_accept: access.may_accept(db, user, request),
    moves: access.moves(user, request),
    bed: access.find_bed(db, user, request.bed_id)
      .map(bed => BedLink { id: request.bed_id, name: bed.name }),
  }
}

pub fn one(db: State, user: User, id: Str) -> ShownRequest {
  claim if succeeds { result.would_now_fill == brief.would_now_fill(db, user, id) }

  request = access.request(db, user, id)
  bare = if request.status == :waiting { beds.bare_in(db, user, request.bed_id) } else { none }
  shown(db, user, id, request, bare)
}

// Any number of requests may wait for one bed, so its months are worked out just once. They're none
// if the bed isn't the user's.
fn bare_by_bed(db: State, user: User, requests: [(Text, Request)]) -> Map<Text, List<Month>?> {
  claim every (_, request) in requests {
    if request.status == :waiting { result.has(request.bed_id) }
  }

  claim every bed_id, found in result {
    if found is some(months) {
      brief.are_bare_months(db, user, bed_id, months)
    } else {
      db.beds.row(bed_id)?.owner != user.id
    }
  }

  waiting = requests.filter(((_, request)) => request.status == :waiting)
  bed_ids = Set.of(waiting.map(((_, request)) => request.bed_id)).keys()
  prove every (_, request) in waiting { bed_ids.has(request.bed_id) }
  pairs = bed_ids.map(bed_id => (bed_id, beds.bare_in(db, user, bed_id)))
  bare = Map.of(pairs, pair => pair)
  prove every i in 0..bed_ids.size { pairs[i].0 == bed_ids[i] and bare.has(bed_ids[i]) }
  bare
}

// The requests in which the user is on this side, oldest first.
export query mine(user: User, db: State, side: Side) -> List<ShownRequest> {
  // It has nobody else's, and only its asker is told that a plant was lost.
  claim succeeds and every row in result {
    db.requests.row(row.id) is some(saved)
      and (saved.asker_id == user.id or (saved.giver_id == user.id and row.status != :lost))
  }

  claim succeeds
    and every row in result { row.would_now_fill == brief.would_now_fill(db, user, row.id) }

  requests = access.requests(db, user, side)
  prove every (id, request) in requests {
    db.requests.row(id) is some(saved)
      and if saved.status == :waiting or request.status == :waiting { saved == request }
  }

  bare = bare_by_bed(db, user, requests)
  requests.map(((id, request)) => shown(db, user, id, request, bare.get(request.bed_id) else none))
}

// How many requests have something for the user to read or to answer.
pub data ToDo { as_giver: Int, as_asker: Int }

export query to_do(user: User, db: State) -> ToDo {
  ToDo { as_giver: count_to_do(db, user, :giver), as_asker: count_to_do(db, user, :asker) }
}

fn count_to_do(db: State, user: User, side: Side) -> Int {
  access.requests(db, user, side).count(((id, request)) => {
    db.unread.has((user.id, id))
      or (access.may_accept(db, user, request) and exchange.offer_of(db, request).is_available())
  })
}
