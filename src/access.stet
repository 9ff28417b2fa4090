// Who may see and do what. Queries and mutations get their rows from these functions, and don't
// test the user themselves.
import calls
import server/backend { User }
import server/private_rows { Private, Reader }
import server/store
import ../share/garden { Bed }
import ../share/status { Side, Status }
import ./roles { Role }
import ./state { Entry, Offer, Request, State, WantedNotice }

// ## Beds

// Returns none if the row is someone else's.
pub fn own<T>(user: User, stored: Private<T>) -> read T? {
  from stored

  claim (result is not none) == (stored.owner == user.id)

  stored.read(private_rows.read_as(user.id))
}

// Gives the oldest first.
pub fn bed_ids(db: State, user: User) -> List<Text> {
  db.beds.all_with_key(it => it.owner, user.id).keys()
}

pub fn find_bed(db: State, user: User, id: Str) -> Bed? {
  stored = try db.beds.get(id)
  own(user, stored)?.description
}

// Someone else's bed gets the same answer as one that has been deleted.
pub fn bed(db: State, user: User, id: Str) -> Bed {
  find_bed(db, user, id)
    else fail calls.not_found("That isn't one of your beds. It may have been deleted.")
}

// ## Offers

// Every member may see every offer.
pub fn offer(db: State, _user: User, id: Str) -> Offer {
  db.offers.get(id) else fail calls.not_found("There's no such offer.")
}

pub fn own_offer(db: State, user: User, id: Str) -> Offer {
  found = offer(db, user, id)
  if found.giver_id != user.id { fail calls.forbidden("Only its giver can change an offer.") }
  found
}

pub fn own_offers(db: State, user: User) -> List<(Text, Offer)> {
  db.offers.all_with_key(it => it.giver, user.id).to_list()
}

// Gives the oldest first.
pub fn available_offers(db: State, _user: User) -> List<(Text, Offer)> {
  db.offers.all().to_list().filter(((_, found)) => found.is_available())
}

pub fn may_ask_for(user: User, found: Offer) -> Bool {
  found.is_available() and found.giver_id != user.id
}

pub fn offers_open_to(db: State, user: User) -> List<(Text, Offer)> {
  claim identical(
    result,
    db.offers.entries().filter(
      ((_, found)) => found.giver_id != user.id
        and not found.is_withdrawn
        and found.promised < found.quantity
    ),
  )

  db.offers.all().to_list().filter(((_, found)) => may_ask_for(user, found))
}

pub fn may_withdraw(user: User, found: Offer) -> Bool {
  found.giver_id == user.id or user.role >= Role.staff.rank()
}

pub fn offer_to_withdraw(db: State, user: User, id: Str) -> Offer {
  found = offer(db, user, id)
  if not may_withdraw(user, found) {
    fail calls.forbidden("Only its giver or staff can withdraw an offer.")
  }

  found
}

pub fn offer_to_ask_for(db: State, user: User, id: Str) -> Offer {
  found = offer(db, user, id)
  if found.giver_id == user.id { fail calls.forbidden("You can't ask for your own plant.") }
  found
}

// ## Wanted notices

// Every member may see every notice. This gives the newest first, without their beds' ids.
pub fn wanted_notices(db: State, _user: User) -> List<WantedNotice> {
  db.wanted.all_by(it => it.id).reversed().values()
}

pub fn is_poster(user: User, notice: WantedNotice) -> Bool { notice.poster_id == user.id }

pub fn may_take_down(user: User, notice: WantedNotice) -> Bool {
  is_poster(user, notice) or user.role >= Role.staff.rank()
}

pub fn notice_for_bed(db: State, user: User, bed_id: Str) -> WantedNotice? {
  notice = try db.wanted.get(bed_id)
  if is_poster(user, notice) { notice } else { none }
}

// This and the next two give the notice's bed id too.
fn wanted_notice(db: State, id: Str) -> (Text, WantedNotice) {
  db.wanted.find(it => it.id, id) else fail calls.not_found("That notice has come down.")
}

pub fn notice_to_change(db: State, user: User, id: Str) -> (Text, WantedNotice) {
  found = wanted_notice(db, id)
  if not is_poster(user, found.1) { fail calls.forbidden("Only its poster can change a notice.") }
  found
}

pub fn notice_to_take_down(db: State, user: User, id: Str) -> (Text, WantedNotice) {
  found = wanted_notice(db, id)
  if not may_take_down(user, found.1) {
    fail calls.forbidden("Only its poster or staff can take a notice down.")
  }

  found
}

// ## Requests

// What becomes of a plant in its new bed is private, so its giver goes on seeing it as collected.
// Each request that they get from here has been through this, so no reply or refusal can tell.
fn as_seen_by(user: User, take found: Request) -> Request {
  if found.status == :lost and side(user, found) == :giver {
    return Request { ..found, status: :collected }
  }

  found
}

// Only its giver and its asker can tell that a request exists.
pub fn request(db: State, user: User, id: Str) -> Request {
  claim if succeeds { result.giver_id == user.id or result.asker_id == user.id }

  if db.requests.get(id) is some(found)
      and (found.giver_id == user.id or found.asker_id == user.id) {
    return as_seen_by(user, found)
  }

  fail calls.not_found("That isn't one of your requests.")
}

pub fn request_to_accept(db: State, user: User, id: Str) -> Request {
  found = request(db, user, id)
  if found.giver_id != user.id { fail calls.forbidden("Only the giver can accept a request.") }
  found
}

pub fn may_accept(db: State, user: User, found: Request) -> Bool {
  found.giver_id == user.id and found.status == :waiting and not db.disabled.has(found.asker_id)
}

// A member is only told that someone is disabled while the two have something to settle.
pub fn other_has_left(db: State, user: User, found: Request) -> Bool {
  other_id = if found.giver_id == user.id { found.asker_id } else { found.giver_id }
  found.status.is_open() and db.disabled.has(other_id)
}

pub fn side(user: User, found: Request) -> Side {
  if found.giver_id == user.id { :giver } else { :asker }
}

// Accepting isn't here, since it takes a quantity, and has a mutation of its own.
table may_move(who: Side, from: Status, to: Status) -> Bool {
  :giver | :waiting   | :declined  => true
  :asker | :waiting   | :canceled  => true
  _      | :accepted  | :canceled  => true
  :asker | :accepted  | :collected => true
  :asker | :collected | :lost      => true
  _      | _          | _          => false
}

// The page offers just these, so it has no button that the server would refuse.
pub fn moves(user: User, found: Request) -> List<Status> {
  Status.all.filter(to => may_move(side(user, found), found.status, to))
}

pub fn permit_move(user: User, found: Request, to: Status) {
  if not may_move(side(user, found), found.status, to) {
    fail calls.forbidden("You can't mark this request as {to.name}.")
  }
}

pub fn requests(db: State, user: User, who: Side) -> List<(Text, Request)> {
  rows = match who {
    :giver => db.requests.all_with_key(it => it.giver, user.id).to_list()
    :asker => db.requests.all_with_key(it => it.asker, user.id).to_list()
  }

  rows.map(((id, found)) => (id, as_seen_by(user, found)))
}

pub fn requests_for_bed(db: State, user: User, bed_id: Str) -> List<(Text, Request)> {
  claim every (id, found) in result {
    db.requests.row(id) == found and found.bed_id == bed_id and found.asker_id == user.id
  }

  claim every id: Text {
    if db.requests.row(id) is some(found) and found.bed_id == bed_id and found.asker_id == user.id {
      result.has((id, found))
    }
  }

  db.requests
    .all_with_key(it => it.bed, bed_id)
    .to_list()
    .filter(((_, found)) => found.asker_id == user.id)
}

// What has been said and done in a request, oldest first.
pub fn history(db: State, user: User, id: Str) -> List<Entry> {
  claim if succeeds {
    db.requests.row(id) is some(found) and (found.giver_id == user.id or found.asker_id == user.id)
  }

  _ = request(db, user, id)
  entries_of(db.history, private_rows.read_as(id))
}

// This is given just the one table, so privacy.stet can tell that it depends on no other.
fn entries_of(entries: store.Table<(Text, Int), Private<Entry>>, reader: Reader) -> List<Entry> {
  entries.all().under(reader.owner).values().filter_map(stored => copy try stored.read(reader))
}
