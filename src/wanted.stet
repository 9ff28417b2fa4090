// Wanted notices, by which a member tells the club what months a bed still needs.
import calls { Seen }
import server/backend { Tx, User }
import ../share/garden { Bed }
import ../share/months { Month, place_among }
import ../share/wants { Want, WantedMonths, Wish }
import ./access
import ./account
import ./beds { OwnBed }
import ./offers { Listing }
import ./state { max_wanted_notices, State, WantedNotice }

// A notice as every member sees it.
pub data ShownNotice {
  key id: Text,
  poster: Text,
  want: Want,
  note: Text,
  is_own: Bool,
  may_take_down: Bool,
}

pub fn shown(db: State, user: User, notice: WantedNotice) -> ShownNotice {
  ShownNotice {
    id: notice.id,
    poster: account.name_of(db, notice.poster_id),
    want: notice.want,
    note: notice.note,
    is_own: access.is_poster(user, notice),
    may_take_down: access.may_take_down(user, notice),
  }
}

// The page pairs these up for the notices that it draws, since there can be 500 offers for each.
pub data Board {
  notices: List<ShownNotice>,  // newest first
  own_offers: List<Listing>,   // those that aren't withdrawn and have plants left
}

export query board(user: User, db: State) -> Board {
  Board {
    notices: access.wanted_notices(db, user).map(notice => shown(db, user, notice)),
    own_offers: access.own_offers(db, user)
      .filter(((_, offer)) => offer.is_available())
      .map(((id, offer)) => offers.listing(db, id, offer)),
  }
}

// Refuses a month that isn't bare.
fn want_for(own: OwnBed, chosen: WantedMonths) -> Want {
  in_flower = chosen.filter(month => not own.bare.has(month))
  if in_flower.min_by(month => place_among(month, chosen)) is some(earliest) {
    fail calls.invalid("{earliest.title} isn't bare in this bed.")
  }

  Want { light: own.bed.light, soil: own.bed.soil, months: Month.all.filter(it => chosen.has(it)) }
}

// Returns the notice's id.
export mutation post(user: User, edit db: State, edit tx: Tx, bed_id: Text, wish: Wish) -> Text {
  own = beds.own_bed(db, user, bed_id)
  if db.wanted.has(bed_id) { fail calls.invalid("This bed already has a notice.") }
  if db.wanted.count_by(it => it.poster, user.id) >= max_wanted_notices {
    fail calls.invalid("You have {max_wanted_notices} notices up. Take one down to make room.")
  }

  want = want_for(own, wish.months)
  id = tx.new_id()
  db.wanted.insert(bed_id, WantedNotice { id, poster_id: user.id, want, note: wish.note })
  id
}

// This takes no `Edit`. Nobody else writes a notice, and if a month has left it meanwhile, the
// refusal has to name that month.
export mutation change(user: User, edit db: State, id: Text, wish: Wish) {
  (bed_id, notice) = access.notice_to_change(db, user, id)
  want = want_for(beds.own_bed(db, user, bed_id), wish.months)
  db.wanted.put(bed_id, WantedNotice { ..notice, want, note: wish.note })
}

// `seen` is its note, which is what staff go by.
export mutation take_down(user: User, edit db: State, id: Text, seen: Seen<Text>) {
  (bed_id, notice) = access.notice_to_take_down(db, user, id)
  seen.check_unchanged(notice.note)
  db.wanted.remove(bed_id)
}

// ## Keeping notices true
// None of these can fail, so a giver's reply says nothing of a notice.

// Takes months that are now in flower out of a bed's notice, which comes down if none are left.
pub fn drop_months(edit db: State, bed_id: Str, in_flower: [Month]) {
  var notice = db.wanted.get(bed_id) else return
  left = notice.want.months.filter(month => not in_flower.has(month))
  if left.is_empty() { return db.wanted.remove(bed_id) }
  notice.want.months = left
  db.wanted.put(bed_id, notice)
}

// `bed` is how the bed is now described.
pub fn follow_bed(edit db: State, bed_id: Str, bed: Bed) {
  notice = db.wanted.get(bed_id) else return
  if notice.want.light != bed.light or notice.want.soil != bed.soil {
    db.wanted.remove(bed_id)
  } else {
    drop_months(edit db, bed_id, bed.blooming)
  }
}

pub fn take_down_all(edit db: State, poster_id: Str) {
  for bed_id in db.wanted.all_with_key(it => it.poster, poster_id).keys() {
    db.wanted.remove(bed_id)
  }
}
