// The brief's rules, in terms of the saved rows. The exports for beds, requests and wanted notices
// claim to follow them. This is never run. It doesn't use the indexes, or the helpers that pick
// rows by their status, so that a slip in those can't change it too.
import time
import server/backend { User }
import server/members { Members }
import ../share/credit
import ../share/garden { Bed, Plant }
import ../share/months { Month }
import ../share/wants { Wish }
import ./access
import ./beds { OwnBed }
import ./ranking { Ranked }
import ./state { Request, State, WantedNotice }

pub spec fn is_for_bed(request: Request, user: User, bed_id: Str) -> Bool {
  request.bed_id == bed_id and request.asker_id == user.id
}

// Nothing flowers in this month: not the bed, and no plant that's been accepted or collected for
// it.
pub spec fn is_bare(db: State, user: User, bed_id: Str, bed: Bed, month: Month) -> Bool {
  not bed.blooming.has(month) and every id: Text {
    if db.requests.row(id) is some(request)
        and is_for_bed(request, user, bed_id)
        and request.status is :accepted | :collected
        and db.offers.row(request.offer_id) is some(offer) {
      not offer.plant.months.has(month)
    }
  }
}

// The page draws the strip from `bed` and `accepted`, so those have to give the same months as
// `bare`.
pub spec fn is_true_strip(db: State, user: User, own: OwnBed) -> Bool {
  db.beds.row(own.id) is some(stored)
    and access.own(user, stored)?.description == own.bed
    and own.bare == credit.bare_months(own.bed, own.accepted)
    and every month: Month {
      own.bare.has(month) == is_bare(db, user, own.id, own.bed, month)
    }
}

// An offer's plant, if it's someone else's, isn't withdrawn and has some left.
pub spec fn open_plant(db: State, user: User, offer_id: Str) -> Plant? {
  offer = try db.offers.row(offer_id)
  is_open = offer.giver_id != user.id and not offer.is_withdrawn and offer.promised < offer.quantity
  if is_open { offer.plant } else { none }
}

// It has every open offer that suits the bed and no other, each with the bare months that it fills.
pub spec fn is_true_ranking(db: State, user: User, own: OwnBed, rows: [Ranked]) -> Bool {
  (every row in rows {
    open_plant(db, user, row.offer.id) == row.offer.plant
      and credit.suits(row.offer.plant, own.bed)
      and row.fills == credit.months_filled(row.offer.plant, own.bare)
  })
    and every id: Text {
      if open_plant(db, user, id) is some(plant) and credit.suits(plant, own.bed) {
        any row in rows { row.offer.id == id }
      }
    }
}

// The bed is the user's, and these are its bare months.
pub spec fn are_bare_months(db: State, user: User, bed_id: Str, bare: [Month]) -> Bool {
  db.beds.row(bed_id) is some(stored)
    and access.own(user, stored) is some(bed)
    and every month: Month {
      bare.has(month) == is_bare(db, user, bed_id, bed.description, month)
    }
}

// The number in a request's "Would now fill" line. There's only a line if it's waiting for one of
// the user's beds, and its plant would fill more or fewer bare months than when it was asked for.
pub spec fn would_now_fill(db: State, user: User, id: Str) -> Int? {
  request = try db.requests.row(id)
  bed = try access.own(user, try db.beds.row(request.bed_id))
  offer = try db.offers.row(request.offer_id)
  count = Month.all.count(
    month => is_bare(db, user, request.bed_id, bed.description, month)
      and offer.plant.months.has(month)
  )

  if request.status == :waiting and count != request.would_fill { count } else { none }
}

// `seen` is the plant as it was described to the asker.
pub spec fn may_ask(
  db: State,
  user: User,
  bed_id: Str,
  offer_id: Str,
  seen: Plant,
  quantity: Int,
) -> Bool {
  db.beds.row(bed_id) is some(stored)
    and access.own(user, stored) is some(bed)
    and open_plant(db, user, offer_id) == seen
    and credit.suits(seen, bed.description)
    and has_left(db, offer_id, quantity)
    and every id: Text {
      if db.requests.row(id) is some(other)
          and is_for_bed(other, user, bed_id)
          and other.offer_id == offer_id {
        other.status != :waiting
      }
    }
}

pub spec fn may_accept(db: State, accounts: Members, user: User, id: Str, quantity: Int) -> Bool {
  db.requests.row(id) is some(request)
    and request.giver_id == user.id
    and request.status == :waiting
    and accounts.get(request.asker_id)?.disabled != true
    and quantity <= request.wanted
    and has_left(db, request.offer_id, quantity)
}

spec fn has_left(db: State, offer_id: Str, quantity: Int) -> Bool {
  db.offers.row(offer_id) is some(offer)
    and not offer.is_withdrawn
    and offer.promised + quantity <= offer.quantity
}

// The bed is the user's, and is bare in each of these months.
pub spec fn may_want(db: State, user: User, bed_id: Str, chosen: [Month]) -> Bool {
  db.beds.row(bed_id) is some(stored)
    and access.own(user, stored) is some(bed)
    and every month in chosen { is_bare(db, user, bed_id, bed.description, month) }
}

// The notice has just the months and the note that were chosen. Their order is the calendar's.
pub spec fn is_as_wished(notice: WantedNotice, wish: Wish) -> Bool {
  notice.note == wish.note and notice.want.months == Month.all.filter(it => wish.months.has(it))
}

// No notice goes up, and none gains a month.
pub spec fn only_cuts_notices(before: State, after: State) -> Bool {
  every bed_id: Text {
    if after.wanted.row(bed_id) is some(notice) {
      before.wanted.row(bed_id) is some(was)
        and every month in notice.want.months { was.want.months.has(month) }
    }
  }
}

pub spec fn added_today(db: State, user: User, now: Moment, kind: Str) -> Int {
  db.added.row((user.id, time.date(now), kind)) else 0
}
