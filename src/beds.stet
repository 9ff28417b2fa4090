// A member's own flower beds.
import calls { Edit, Seen }
import server/backend { Tx, User }
import server/private_rows { Private }
import ../share/credit
import ../share/garden { Bed, Plant }
import ../share/months { Month }
import ../share/status { Status }
import ./access
import ./account
import ./allowances
import ./brief
import ./exchange
import ./offers { Listing }
import ./ranking { Ranked }
import ./shortlist
import ./state { SavedBed, State }
import ./wanted { ShownNotice }

// A plant that's in a bed, or has been asked for.
pub data Planting {
  key request_id: Text,
  offer_id: Text,
  plant: Plant,
  giver: Text,
  giver_has_left: Bool,
  status: Status,
  would_now_fill: Int?,  // none unless it's waiting, and its credit has changed
}

pub data OwnBed {
  key id: Text,
  bed: Bed,
  plantings: List<Planting>,
  accepted: List<Plant>,  // the plants whose months are on the strip
  bare: List<Month>,
}

// These come in one reply, so that the strip, the ranking and the notice always agree.
pub data BedWithOffers {
  own: OwnBed,
  ranked: List<Ranked>,
  shortlist: List<Ranked>,  // the fewest of those that fill all the months that they can
  unsuited: List<Listing>,
  notice: ShownNotice?,
}

fn accepted_in(db: State, user: User, bed_id: Str) -> List<Plant> {
  claim every plant in result {
    any id: Text {
      db.requests.row(id) is some(request)
        and brief.is_for_bed(request, user, bed_id)
        and request.status is :accepted | :collected
        and db.offers.row(request.offer_id)?.plant == plant
    }
  }

  claim every id: Text {
    if db.requests.row(id) is some(request)
        and brief.is_for_bed(request, user, bed_id)
        and request.status is :accepted | :collected
        and db.offers.row(request.offer_id) is some(offer) {
      result.has(offer.plant)
    }
  }

  access.requests_for_bed(db, user, bed_id)
    .filter(((_, request)) => request.status.is_on_strip())
    .map(((_, request)) => exchange.offer_of(db, request).plant)
}

// Returns none unless the bed is the user's.
pub fn bare_in(db: State, user: User, id: Str) -> List<Month>? {
  claim (result is not none) == (db.beds.row(id)?.owner == user.id)
  claim if result is some(bare) { brief.are_bare_months(db, user, id, bare) }

  bed = try access.find_bed(db, user, id)
  credit.bare_months(bed, accepted_in(db, user, id))
}

fn plantings_in(db: State, user: User, bed_id: Str, bare: [Month]) -> List<Planting> {
  claim every planting in result {
    db.requests.row(planting.request_id) is some(request)
      and brief.is_for_bed(request, user, bed_id)
      and request.status == planting.status
      and request.offer_id == planting.offer_id
      and db.offers.row(request.offer_id)?.plant == planting.plant
  }

  claim if brief.are_bare_months(db, user, bed_id, bare) {
    every planting in result {
      planting.would_now_fill == brief.would_now_fill(db, user, planting.request_id)
    }
  }

  claim every id: Text {
    if db.requests.row(id) is some(request)
        and brief.is_for_bed(request, user, bed_id)
        and request.status is :waiting | :accepted | :collected {
      any planting in result { planting.request_id == id }
    }
  }

  access.requests_for_bed(db, user, bed_id)
    .filter(((_, request)) => request.status == :waiting or request.status.is_on_strip())
    .map(((request_id, request)) => {
      plant = exchange.offer_of(db, request).plant
      would_now_fill = request.would_now_fill(plant, bare)
      Planting {
        request_id,
        offer_id: request.offer_id,
        plant,
        giver: account.name_of(db, request.giver_id),
        giver_has_left: access.other_has_left(db, user, request),
        status: request.status,
        would_now_fill,
      }
    })
}

pub fn own_bed(db: State, user: User, id: Str) -> OwnBed {
  claim succeeds == (db.beds.row(id)?.owner == user.id)
  claim if succeeds { result.id == id and brief.is_true_strip(db, user, result) }
  claim if succeeds {
    every planting in result.plantings {
      planting.would_now_fill == brief.would_now_fill(db, user, planting.request_id)
        and db.offers.row(planting.offer_id)?.plant == planting.plant
        and if planting.would_now_fill is some(count) {
          count == credit.months_filled(planting.plant, result.bare).size
        }
    }
  }

  bed = access.bed(db, user, id)
  accepted = accepted_in(db, user, id)
  bare = credit.bare_months(bed, accepted)
  OwnBed { id, bed, plantings: plantings_in(db, user, id, bare), accepted, bare }
}

export query mine(user: User, db: State) -> List<OwnBed> {
  claim if succeeds {
    every own in result { brief.is_true_strip(db, user, own) }
  }

  access.bed_ids(db, user).map(id => own_bed(db, user, id))
}

fn listings_open_to(db: State, user: User) -> List<Listing> {
  claim every listing in result { brief.open_plant(db, user, listing.id) == listing.plant }
  claim every id: Text {
    if brief.open_plant(db, user, id) is not none {
      any listing in result { listing.id == id }
    }
  }

  claim ranking.is_oldest_first(result)

  access.offers_open_to(db, user).map(((id, offer)) => offers.listing(db, id, offer))
}

export query one(user: User, db: State, id: Text) -> BedWithOffers {
  claim succeeds == (db.beds.row(id)?.owner == user.id)
  claim if succeeds {
    result.own.id == id and brief.is_true_strip(db, user, result.own)
  }

  claim if succeeds { brief.is_true_ranking(db, user, result.own, result.ranked) }
  claim if succeeds { ranking.is_in_order(result.ranked) }
  claim if succeeds {
    every planting in result.own.plantings {
      planting.would_now_fill == brief.would_now_fill(db, user, planting.request_id)
    }
  }

  // The screen never gives one plant two different credits.
  claim if succeeds {
    every planting in result.own.plantings {
      every row in result.ranked {
        if row.offer.id == planting.offer_id and planting.would_now_fill is some(count) {
          count == row.fills.size
        }
      }
    }
  }

  own = own_bed(db, user, id)
  listings = listings_open_to(db, user)
  ranked = ranking.rank(own.bed, own.accepted, listings)
  unsuited = listings.filter(offer => not credit.suits(offer.plant, own.bed))
  fewest = shortlist.fewest(ranked.map(row => row.fills)).map(position => ranked[position])
  notice = access.notice_for_bed(db, user, id).map(it => wanted.shown(db, user, it))
  BedWithOffers { own, ranked, shortlist: fewest, unsuited, notice }
}

export mutation add(user: User, edit db: State, edit tx: Tx, bed: Bed) -> Text {
  claim succeeds == (brief.added_today(old db, user, old tx.now, "beds") < 100)

  allowances.use_one(edit db, user, tx.now, :beds)
  id = tx.new_id()
  db.beds.insert(id, Private(user.id, SavedBed { description: bed }))
  id
}

export mutation update(user: User, edit db: State, id: Text, change: Edit<Bed>) -> Bed {
  claim brief.only_cuts_notices(old db, db)

  bed = change.over(access.bed(db, user, id))
  db.beds.put(id, Private(user.id, SavedBed { description: bed }))
  cancel_unsuited_requests(edit db, user, id, bed)
  wanted.follow_bed(edit db, id, bed)
  bed
}

fn cancel_unsuited_requests(edit db: State, user: User, bed_id: Str, bed: Bed) {
  for (id, _) in access.requests_for_bed(db, user, bed_id) {
    request = access.request(db, user, id)
    if request.status == :waiting and not credit.suits(exchange.offer_of(db, request).plant, bed) {
      _ = db.requests.update(id, row => { row.status = :canceled })
    }
  }
}

export mutation delete(user: User, edit db: State, id: Text, seen: Seen<Bed>) {
  seen.check_unchanged(access.bed(db, user, id))
  if access.requests_for_bed(db, user, id).any(((_, request)) => request.status.is_open()) {
    fail calls.invalid("This bed has open requests. Cancel them, or collect their plants, first.")
  }

  db.beds.remove(id)
  db.wanted.remove(id)
}
