// What every change has to obey. state.stet gives each rule its name, and has it checked.
// They are `inline` so that the prover can follow them through a loop that edits rows.
import time
import server/members { Members }
import server/private_rows
import server/store
import ../share/credit
import ../share/garden { Plant }
import ../share/months { Month }
import ../share/status { Status }
import ./names
import ./roles { Role }
import ./state {
  Addition, max_closed_at_once, max_standing_offers, max_wanted_notices, Offer, Request, State,
  WantedNotice,
}

pub inline fn only_own_name(before: State, after: State, user_id: Str, role: Int) -> Bool {
  role >= Role.staff.rank() or after.names.all_changes(before.names, (id, _, _) => id == user_id)
}

// Members who already share a name keep it. The next rule covers the one that admins share.
pub inline fn new_names_are_free(before: State, after: State) -> Bool {
  after.names.all_new_values(
    before.names,
    name => names.key(name),
    key => key == names.key(names.reserved) or after.names.count_by(it => it.compared, key) <= 1,
  )
}

// Nobody else is an admin in the very change that gives them their first name.
pub inline fn admin_is_reserved(before: State, after: State, user_id: Str, role: Int) -> Bool {
  after.names.all_changes(before.names, (id, old_name, new_name) => {
    name = new_name else return true
    if names.key(name) != names.key(names.reserved) { return true }
    previous = old_name else return id == user_id and role >= Role.admin.rank()
    names.key(previous) == names.key(name)
  })
}

pub inline fn only_own_beds(before: State, after: State, user_id: Str) -> Bool {
  after.beds.all_old_rows(before.beds, bed => bed.owner == user_id)
    and after.beds.all_new_values(before.beds, bed => bed.owner, owner => owner == user_id)
}

// An offer is never removed, or brought back once it's withdrawn. Its count follows its requests,
// so `counts_add_up` guards that.
pub inline fn only_own_offers(before: State, after: State, user_id: Str, role: Int) -> Bool {
  after.offers.all_changes(before.offers, (_, old_offer, new_offer) => {
    offer = new_offer else return false
    previous = old_offer else return offer.giver_id == user_id
    if previous.is_withdrawn and not offer.is_withdrawn { return false }
    if previous.giver_id == user_id { return offer.giver_id == user_id }
    wording(offer) == wording(previous)
      and (offer.is_withdrawn == previous.is_withdrawn or role >= Role.staff.rank())
  })
}

fn wording(offer: Offer) -> (Text, Plant, Text, Int) {
  (offer.giver_id, offer.plant, offer.note, offer.quantity)
}

// Only a new offer can add to the count, since none changes its giver or comes back.
pub inline fn offers_are_limited(before: State, after: State) -> Bool {
  after.offers.all_new_values(
    before.offers,
    offer => offer.giver_id,
    giver_id => after.offers.count_by(it => it.standing, giver_id) <= max_standing_offers,
  )
}

pub inline fn asked_plants_are_fixed(before: State, after: State) -> Bool {
  after.offers.all_changes(before.offers, (id, old_offer, new_offer) => {
    previous = old_offer else return true
    new_offer?.plant == previous.plant or before.requests.count_by(it => it.offer, id) == 0
  })
}

pub inline fn asks_for_own_bed(before: State, after: State, user_id: Str) -> Bool {
  after.requests.all_new_values(
    before.requests,
    request => (request.asker_id, request.giver_id, request.bed_id),
    ((asker_id, giver_id, bed_id)) => {
      asker_id == user_id and giver_id != user_id and after.beds.get(bed_id)?.owner == user_id
    },
  )
}

// Each request that has just got this status is for a plant that suits its bed.
pub inline fn suits_when(reached: Status, before: State, after: State) -> Bool {
  after.requests.all_changes(before.requests, (_, old_request, new_request) => {
    request = new_request else return true
    if request.status != reached or old_request?.status == reached { return true }
    offer = after.offers.get(request.offer_id) else return false
    stored = after.beds.get(request.bed_id) else return false
    bed = stored.read(private_rows.read_as(request.asker_id)) else return false
    credit.suits(offer.plant, bed.description)
  })
}

pub inline fn only_giver_answers(before: State, after: State, user_id: Str) -> Bool {
  after.requests.all_changes(before.requests, (_, old_request, new_request) => {
    request = new_request else return true
    is_answer = request.status is :accepted | :declined and old_request?.status != request.status
    takes_more = request.granted > (old_request?.granted else 0)
    request.giver_id == user_id or not (is_answer or takes_more)
  })
}

pub inline fn askers_are_members(before: State, after: State, accounts: Members) -> Bool {
  after.requests.all_changes(before.requests, (_, old_request, new_request) => {
    request = new_request else return true
    is_accepted_now = request.status == :accepted and old_request?.status != :accepted
    not (is_accepted_now and accounts.get(request.asker_id)?.disabled == true)
  })
}

// Anyone who may withdraw an offer closes its requests by doing so.
pub inline fn only_own_requests(before: State, after: State, user_id: Str) -> Bool {
  after.requests.all_changes(before.requests, (_, old_request, new_request) => {
    request = new_request else return true
    old_request?.status == request.status or match request.status {
      :collected | :lost => request.asker_id == user_id
      :closed => after.offers.get(request.offer_id)?.is_withdrawn == true
      else => request.asker_id == user_id or request.giver_id == user_id
    }
  })
}

table follows(from: Status, to: Status) -> Bool {
  :waiting   | :accepted or :declined or :canceled or :closed => true
  :accepted  | :collected or :canceled => true
  :collected | :lost                   => true
  _          | _                       => false
}

// A request begins by waiting and is never removed. Only its status changes, and with that, how
// many plants it takes.
pub inline fn requests_move_forward(before: State, after: State) -> Bool {
  after.requests.all_changes(before.requests, (_, old_request, new_request) => {
    request = new_request else return false
    previous = old_request else return request.status == :waiting
    request == previous
      or (follows(previous.status, request.status) and as_asked(request) == as_asked(previous))
  })
}

// The request as it was first made. This names what may change, so a new field is fixed too.
fn as_asked(request: Request) -> Request { Request { ..request, status: :waiting, granted: 0 } }

// Once a number of plants has been granted, it stands for as long as the request does.
pub inline fn granted_plants_stay(before: State, after: State) -> Bool {
  after.requests.all_changes(before.requests, (_, old_request, new_request) => {
    granted = old_request?.granted else 0
    granted == 0 or new_request?.granted == granted or new_request?.status == :canceled
  })
}

pub fn closings_are_limited(before: State, after: State) -> Bool {
  var closed = 0
  after.requests.all_changes(before.requests, (_, _, new_request) => {
    if new_request?.status == :closed { closed += 1 }
    closed <= max_closed_at_once
  })
}

pub inline fn history_is_genuine(before: State, after: State, user_id: Str) -> Bool {
  after.history.all_changes(before.history, ((request_id, _), old_entry, new_entry) => {
    stored = new_entry else return false
    old_entry is none and stored.read(private_rows.read_as(request_id))?.author_id == user_id
  })
}

// Staff do add to a history, when they close a request by withdrawing its offer. A history never
// says that a plant was lost, since the giver reads it.
pub inline fn history_is_private(before: State, after: State, user_id: Str) -> Bool {
  after.history.all_changes(before.history, ((request_id, _), _, new_entry) => {
    stored = new_entry else return true
    entry = stored.read(private_rows.read_as(request_id)) else return false
    request = after.requests.get(request_id) else return false
    match entry.event {
      :said(_) => request.asker_id == user_id or request.giver_id == user_id
      :moved(to) => to == request.status and to != :lost
    }
  })
}

// A request is only marked unread for an entry that's someone else's doing. Closing it is the doing
// of whoever withdrew its offer, whichever change closes it.
pub fn news_is_of_others(before: State, after: State) -> Bool {
  after.unread.all_changes(before.unread, ((reader_id, request_id), _, new_position) => {
    position = new_position else return true
    stored = after.history.get((request_id, position)) else return false
    entry = stored.read(private_rows.read_as(request_id)) else return false
    if entry.event != :moved(:closed) { return reader_id != entry.author_id }
    request = after.requests.get(request_id) else return false
    after.offers.get(request.offer_id)?.withdrawn_by != reader_id
  })
}

// With the limit on an Offer's `promised`, this means that no plant is given twice.
pub inline fn counts_add_up(before: State, after: State) -> Bool {
  after.requests.totals_match(
    before.requests,
    key: request => request.offer_id,
    amount: request => request.granted,
    totals: after.offers,
    totals_before: before.offers,
    total: offer => offer.promised,
  )
}

pub inline fn requests_name_giver(before: State, after: State) -> Bool {
  after.requests.all_new_values(
    before.requests,
    request => (request.offer_id, request.giver_id),
    ((offer_id, giver_id)) => after.offers.get(offer_id)?.giver_id == giver_id,
  )
}

// ## Wanted notices

// A notice can stop being true by a change to itself, to its bed or to a request for that bed. A
// plant that's been asked for can't change.
pub inline fn notices_are_true(before: State, after: State) -> Bool {
  after.wanted.all_changes(before.wanted, (bed_id, old_notice, new_notice) => {
    notice = new_notice else return true
    is_cut_from(notice, old_notice)
      or (after.beds.get(bed_id)?.owner == notice.poster_id
        and fits_bed(after, bed_id, notice)
        and notice.want.months.all(month => not is_planted(after, bed_id, notice, month)))
  })
    and after.beds.all_changes(before.beds, (bed_id, old_bed, _) => {
      old_bed is none or fits_bed(after, bed_id, after.wanted.get(bed_id) else return true)
    })
    and after.requests.all_changes(before.requests, (_, old_request, new_request) => {
      request = new_request else return true
      if not request.status.is_on_strip() or old_request?.status.is_on_strip() == true {
        return true
      }

      notice = after.wanted.get(request.bed_id) else return true
      notice.want.months.all(month => not fills(after, request, month))
    })
}

// The bed has the notice's light and soil, and blooms in none of its months.
fn fits_bed(db: State, bed_id: Str, notice: WantedNotice) -> Bool {
  stored = db.beds.get(bed_id) else return false
  bed = (stored.read(private_rows.read_as(stored.owner)) else return false).description
  (bed.light, bed.soil) == (notice.want.light, notice.want.soil)
    and notice.want.months.all(month => not bed.blooming.has(month))
}

fn is_planted(db: State, bed_id: Str, notice: WantedNotice, month: Month) -> Bool {
  claim result == any id: Text {
    db.requests.row(id) is some(request)
      and (request.bed_id, request.asker_id) == (bed_id, notice.poster_id)
      and fills(db, request, month)
  }

  db.requests
    .all_with_key(it => it.bed, bed_id)
    .to_list()
    .any(((_, request)) => request.asker_id == notice.poster_id and fills(db, request, month))
}

fn fills(db: State, request: Request, month: Month) -> Bool {
  request.status.is_on_strip() and db.offers.get(request.offer_id)?.plant.months.has(month) == true
}

// It's the same notice, though it may have lost months.
fn is_cut_from(notice: WantedNotice, old_notice: WantedNotice?) -> Bool {
  was = old_notice else return false
  (notice.id, notice.poster_id, notice.note, notice.want.light, notice.want.soil)
      == (was.id, was.poster_id, was.note, was.want.light, was.want.soil)
    and notice.want.months.all(month => was.want.months.has(month))
}

// Staff may remove it. Otherwise, all that anyone else does to a notice is to fill its months.
pub inline fn only_own_notices(before: State, after: State, user_id: Str, role: Int) -> Bool {
  after.wanted.all_changes(before.wanted, (bed_id, old_notice, new_notice) => {
    was = old_notice else return new_notice?.poster_id == user_id

    // These are the same person, by the rule above.
    is_own = was.poster_id == user_id or before.beds.get(bed_id)?.owner == user_id
    if new_notice is some(notice) {
      if is_own {
        return (notice.id, notice.poster_id) == (was.id, was.poster_id)
      }

      if not is_cut_from(notice, old_notice) { return false }
    } else if is_own or role >= Role.staff.rank() {
      return true
    }

    was.want.months.all(month => {
      new_notice?.want.months.has(month) == true or is_just_filled(before, after, bed_id, month)
    })
  })
}

// This change accepts a plant for the bed that flowers in that month.
inline fn is_just_filled(before: State, after: State, bed_id: Str, month: Month) -> Bool {
  not after.requests.all_changes(before.requests, (_, _, new_request) => {
    request = new_request else return true
    not (request.bed_id == bed_id and request.status == :accepted and fills(after, request, month))
  })
}

pub inline fn notices_are_limited(before: State, after: State) -> Bool {
  after.wanted.all_new_values(
    before.wanted,
    notice => notice.poster_id,
    poster_id => after.wanted.count_by(it => it.poster, poster_id) <= max_wanted_notices,
  )
}

pub fn posters_are_members(before: State, after: State) -> Bool {
  after.wanted.all_new_values(
    before.wanted,
    notice => notice.poster_id,
    id => not after.disabled.has(id),
  )
    and after.disabled.all_changes(before.disabled, (id, _, now) => {
      now is none or after.wanted.count_by(it => it.poster, id) == 0
    })
}

// ## Daily allowances

pub inline fn allowances_are_kept(
  before: State,
  after: State,
  user_id: Str,
  today: time.Date,
) -> Bool {
  after.added.all_changes(before.added, ((id, day, name), old_count, new_count) => {
    count = new_count else return false
    id == user_id
      and day == today
      and count > (old_count else 0)
      and Addition.all.any(kind => kind.name == name and count <= kind.daily_limit)
  })
}

// With the rule above, this means that nobody adds more in a day than the limits allow.
pub fn additions_are_counted(before: State, after: State, user_id: Str, today: time.Date) -> Bool {
  Addition.all.all(kind => {
    key = (Text(user_id), today, Text(kind.name))
    (after.added.get(key) else 0)
      == (before.added.get(key) else 0) + count_added(before, after, kind)
  })
}

pub fn count_added(before: State, after: State, kind: Addition) -> Int {
  match kind {
    :messages => count_new(before.history, after.history, ((request_id, position), stored) => {
      goes_with_asking = position == 0 and not before.requests.has(request_id)
      stored.read(private_rows.read_as(request_id))?.event is some(:said(_))
        and not goes_with_asking
    })
    :requests => count_new(before.requests, after.requests, (_, _) => true)
    :beds => count_new(before.beds, after.beds, (_, _) => true)
    :offers => count_new(before.offers, after.offers, (_, _) => true)
  }
}

fn count_new<K: store.SavedKey, V: Equal + Copy + Owned, By: store.Indexes<K, V>>(
  before: store.Table<K, V, store.InMemory, By>,
  after: store.Table<K, V, store.InMemory, By>,
  counts: fn(K, V) -> Bool,
) -> Int {
  var count = 0
  _ = after.all_changes(before, (key, old_row, new_row) => {
    if old_row is none and new_row is some(row) and counts(key, row) { count += 1 }
    true
  })

  count
}
