// Wanted notices, by which a member tells the club what months a bed still needs.
import calls { Seen }
import server/backend { Tx, User }
import ../share/garden { Bed }
import ../share/months { Month, place_among }
import ../share/wants { Want, WantedMonths, Wish }
import ./access
import ./account
import ./beds { OwnBed }
import ./brief
import ./offers { Listing }
import ./state { max_wanted_notices, State, WantedNotice }

// A notice as every member sees it.
pub data ShownNotice {
  key id: Text,
  poster: Text,
  want: Want,
  note: Text,
  is_own: Bool,
  may_take_down: Bool,
}

pub fn shown(db: State, user: User, notice: WantedNotice) -> ShownNotice {
  ShownNotice {
    id: notice.id,
    poster: account.name_of(db, notice.poster_id),
    want: notice.want,
    note: notice.note,
    is_own: access.is_poster(user, notice),
    may_take_down: access.may_take_down(user, notice),
  }
}

// The page pairs these up for the notices that it draws, since there can be 500 offers for each.
pub data Board {
  notices: List<ShownNotice>,  // newest first
  own_offers: List<Listing>,   // those that aren't withdrawn and have plants left
}

export query board(user: User, db: State) -> Board {
  Board {
    notices: access.wanted_notices(db, user).map(notice => shown(db, user, notice)),
    own_offers: access.own_offers(db, user)
      .filter(((_, offer)) => offer.is_available())
      .map(((id, offer)) => offers.listing(db, id, offer)),
  }
}

// Refuses a month that isn't bare.
fn want_for(own: OwnBed, chosen: WantedMonths) -> Want {
  in_flower = chosen.filter(month => not own.bare.has(month))
  if in_flower.min_by(month => place_among(month, chosen)) is some(earliest) {
    fail calls.invalid("{earliest.title} isn't bare in this bed.")
  }

  Want { light: own.bed.light, soil: own.bed.soil, months: Month.all.filter(it => chosen.has(it)) }
}

// Returns the notice's id.
export mutation post(user: User, edit db: State, edit tx: Tx, bed_id: Text, wish: Wish) -> Text {
  // The rules would all hold if nobody could post, so this says just when they can.
  claim succeeds
    == (brief.may_want(old db, user, bed_id, wish.months)
      and (old db).wanted.row(bed_id) is none
      and (old db).wanted.count_by(it => it.poster, user.id) < 20)
  claim if succeeds {
    db.wanted.row(bed_id) is some(saved) and brief.is_as_wished(saved, wish)
  }

  own = beds.own_bed(db, user, bed_id)
  if db.wanted.has(bed_id) { fail calls.invalid("This bed already has a notice.") }
  if db.wanted.count_by(it => it.poster, user.id) >= max_wanted_notices {
    fail calls.invalid("You have {max_wanted_notices} notices up. Take one down to make room.")
  }

  want = want_for(own, wish.months)
  id = tx.new_id()
  db.wanted.insert(bed_id, WantedNotice { id, poster_id: user.id, want, note: wish.note })
  id
}

// This takes no `Edit`. Nobody else writes a notice, and if a month has left it meanwhile, the
// refusal has to name that month.
export mutation change(user: User, edit db: State, id: Text, wish: Wish) {
  spec found = (old db).wanted.find(it => it.id, id)
  claim succeeds
    == (found is some((key, was))
      and was.poster_id == user.id
      and brief.may_want(old db, user, key, wish.months))
  claim if succeeds {
    found is some((key, _))
      and db.wanted.row(key) is some(saved)
      and brief.is_as_wished(saved, wish)
  }

  (bed_id, notice) = access.notice_to_change(db, user, id)
  want = want_for(beds.own_bed(db, user, bed_id), wish.months)
  db.wanted.put(bed_id, WantedNotice { ..notice, want, note: wish.note })
}

// `seen` is its note, which is what staff go by.
export mutation take_down(user: User, edit db: State, id: Text, seen: Seen<Text>) {
  (bed_id, notice) = access.notice_to_take_down(db, user, id)
  seen.check_unchanged(notice.note)
  db.wanted.remove(bed_id)
}

// ## Keeping notices true
// None of these can fail, so a giver's reply says nothing of a notice.

// Takes months that are now in flower out of a bed's notice, which comes down if none are left.
pub fn drop_months(edit db: State, bed_id: Str, in_flower: [Month]) {
  claim db.wanted.differs_only_at(old db.wanted, bed_id)
  claim every month: Month {
    (db.wanted.row(bed_id)?.want.months.has(month) == true)
      == ((old db).wanted.row(bed_id)?.want.months.has(month) == true and not in_flower.has(month))
  }

  var notice = db.wanted.get(bed_id) else return
  left = notice.want.months.filter(month => not in_flower.has(month))
  if left.is_empty() { return db.wanted.remove(bed_id) }
  notice.want.months = left
  db.wanted.put(bed_id, notice)
}

// `bed` is how the bed is now described.
pub fn follow_bed(edit db: State, bed_id: Str, bed: Bed) {
  notice = db.wanted.get(bed_id) else return
  if notice.want.light != bed.light or notice.want.soil != bed.soil {
    db.wanted.remove(bed_id)
  } else {
    drop_months(edit db, bed_id, bed.blooming)
  }
}

pub fn take_down_all(edit db: State, poster_id: Str) {
  claim db.wanted.has_same_origin(old db.wanted)
  claim every bed_id: Text {
    was = (old db).wanted.row(bed_id)
    identical(db.wanted.row(bed_id), if was?.poster_id == poster_id { none } else { was })
  }

  bed_ids = db.wanted.all_with_key(it => it.poster, poster_id).keys()
  for done, bed_id in bed_ids {
    invariant db.wanted.has_same_origin(old db.wanted)
    invariant every key: Text {
      identical(
        db.wanted.row(key),
        if bed_ids[..done].has(key) { none } else { (old db).wanted.row(key) },
      )
    }

    db.wanted.remove(bed_id)
  }
}
