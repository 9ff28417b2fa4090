// A plain model of the club, written from SPEC.md and NOTES.md. It shares no logic with the server.
// Members, beds, offers and requests go by their positions, and each change returns whether it's
// allowed. exchange.tests compares the server with it.
import ../share/garden { Bed, Plant }
import ../share/months { Month }
import ../share/status { Status }

pub data ModelBed { owner: Int, bed: Bed, is_deleted: Bool = false }
pub data ModelOffer { giver: Int, plant: Plant, quantity: Int, is_withdrawn: Bool = false }

pub data ModelRequest {
  bed: Int,
  offer: Int,
  wanted: Int,
  would_fill: Int,
  status: Status = :waiting,
  given: Int = 0,
}

// `bed_was` is its bed when it was posted.
pub data ModelNotice { bed: Int, bed_was: Bed, months: List<Month>, note: Text, is_up: Bool = true }

// A mail about a wanted notice, by whose doing it was. One that the relay refuses still counts
// toward the limit.
pub data ModelMail { from: Int, to: Int, offer: Int, plant_name: Text, day: Int, is_refused: Bool }

pub data Club {
  beds: List<ModelBed> = [],
  offers: List<ModelOffer> = [],
  requests: List<ModelRequest> = [],
  disabled: List<Int> = [],
  notices: List<ModelNotice> = [],
  mail: List<ModelMail> = [],
  mail_is_off: List<Int> = [],
  relay_refuses: Bool = false,
  day: Int = 0,
}

pub fn Club.asker(self, request: Int) -> Int { @beds[@requests[request].bed].owner }
pub fn Club.giver(self, request: Int) -> Int { @offers[@requests[request].offer].giver }

pub fn Club.left(self, offer: Int) -> Int {
  @offers[offer].quantity - @requests.filter(it => it.offer == offer).sum(it => it.given)
}

pub fn Club.bare(self, bed: Int) -> List<Month> {
  var in_flower = copy @beds[bed].bed.blooming[..].list()
  for request in @requests {
    if request.bed == bed and request.status is :accepted | :collected {
      in_flower.extend(@offers[request.offer].plant.months)
    }
  }

  Month.all.filter(month => not in_flower.has(month))
}

pub fn Club.fills(self, bed: Int, offer: Int) -> List<Month> {
  @bare(bed).filter(month => @offers[offer].plant.months.has(month))
}

pub fn Club.suits(self, bed: Int, offer: Int) -> Bool {
  (place, plant) = (@beds[bed].bed, @offers[offer].plant)
  plant.lights.has(place.light) and plant.soils.has(place.soil)
}

// The offers that a bed's screen lists, whether or not they suit it.
pub fn Club.open_offers(self, bed: Int) -> List<Int> {
  positions(@offers.size).filter(offer => {
    @offers[offer].giver != @beds[bed].owner
      and not @offers[offer].is_withdrawn
      and @left(offer) > 0
  })
}

pub fn Club.ranking(self, bed: Int) -> List<Int> {
  var ranked = List<Int>()
  for credit in reverse 0..=12 {
    for offer in @open_offers(bed) {
      if @suits(bed, offer) and @fills(bed, offer).size == credit { ranked.push(offer) }
    }
  }

  ranked
}

pub fn Club.present(self) -> List<Int> { positions(3).filter(member => not @disabled.has(member)) }

pub fn positions(count: Size) -> List<Int> { List.filled_by(count, position => Int(position)) }

fn Club.has_bed(self, member: Int, bed: Int) -> Bool {
  @beds[bed].owner == member and not @beds[bed].is_deleted and not @disabled.has(member)
}

pub fn Club.change_bed(edit self, member: Int, bed: Int, description: Bed) -> Bool {
  if not @has_bed(member, bed) { return false }
  @beds[bed].bed = description
  for at in 0..@requests.size {
    request = @requests[at]
    if request.bed == bed and request.status == :waiting and not @suits(bed, request.offer) {
      @requests[at].status = :canceled
    }
  }

  @tidy_notices()
  true
}

pub fn Club.delete_bed(edit self, member: Int, bed: Int) -> Bool {
  is_settled = not @requests.any(it => it.bed == bed and it.status is :waiting | :accepted)
  if not (@has_bed(member, bed) and is_settled) { return false }
  @beds[bed].is_deleted = true
  @tidy_notices()
  true
}

pub fn Club.add_offer(edit self, giver: Int, plant: Plant, quantity: Int) {
  matched = @matches()
  @offers.push(ModelOffer { giver, plant, quantity })
  @mail_new_matches(giver, matched)
}

pub fn Club.change_offer(edit self, member: Int, offer: Int, plant: Plant, quantity: Int) -> Bool {
  saved = @offers[offer]
  if member != saved.giver or saved.is_withdrawn { return false }
  if @left(offer) + quantity - saved.quantity < 0 { return false }
  if plant != saved.plant and @requests.any(it => it.offer == offer) { return false }
  matched = @matches()
  @offers[offer] = ModelOffer { giver: member, plant, quantity }
  @mail_new_matches(member, matched)
  true
}

pub fn Club.withdraw(edit self, member: Int, offer: Int) -> Bool {
  if member != @offers[offer].giver or @disabled.has(member) { return false }
  @offers[offer].is_withdrawn = true
  for edit request in @requests {
    if request.offer == offer and request.status == :waiting { request.status = :closed }
  }

  true
}

pub fn Club.disable(edit self, member: Int) {
  for offer in 0..@offers.size { _ = @withdraw(member, offer) }
  @disabled.push(member)
  @tidy_notices()
}

pub fn Club.ask(edit self, member: Int, bed: Int, offer: Int, wanted: Int) -> Bool {
  is_repeat = @requests.any(it => it.bed == bed and it.offer == offer and it.status == :waiting)
  if not @has_bed(member, bed) or not @ranking(bed).has(offer) { return false }
  if is_repeat or wanted > @left(offer) { return false }
  @requests.push(ModelRequest { bed, offer, wanted, would_fill: @fills(bed, offer).size })
  true
}

pub fn Club.may_accept(self, member: Int, at: Int) -> Bool {
  member == @giver(at) and @requests[at].status == :waiting and not @disabled.has(@asker(at))
}

pub fn Club.accept(edit self, member: Int, at: Int, count: Int) -> Bool {
  request = @requests[at]
  if not @may_accept(member, at) { return false }
  if count > min(request.wanted, @left(request.offer)) { return false }
  @requests[at] = ModelRequest { ..request, status: :accepted, given: count }
  @tidy_notices()
  true
}

pub fn Club.move(edit self, member: Int, at: Int, to: Status) -> Bool {
  (is_asker, is_giver) = (member == @asker(at), member == @giver(at))
  is_allowed = match (@requests[at].status, to) {
    (:waiting, :declined) => is_giver
    (:waiting, :canceled) | (:accepted, :collected) | (:collected, :lost) => is_asker
    (:accepted, :canceled) => is_asker or is_giver
    else => false
  }

  if not is_allowed or @disabled.has(member) { return false }
  matched = @matches()
  @requests[at].status = to
  if to == :canceled { @requests[at].given = 0 }
  @mail_new_matches(member, matched)
  true
}

pub fn Club.is_told_of_leaver(self, member: Int, at: Int) -> Bool {
  @requests[at].status is :waiting | :accepted
    and [@asker(at), @giver(at)].any(person => person != member and @disabled.has(person))
}

pub fn Club.status_shown_to(self, member: Int, at: Int) -> Status {
  status = @requests[at].status
  if status == :lost and member != @asker(at) { :collected } else { status }
}

// The number in a request's "Would now fill" line, if this member is shown one.
pub fn Club.line_shown_to(self, member: Int, at: Int) -> Int? {
  request = @requests[at]
  now = @fills(request.bed, request.offer).size
  has_line = member == @asker(at) and request.status == :waiting and now != request.would_fill
  if has_line { now } else { none }
}

// ## Wanted notices

pub fn Club.poster(self, notice: Int) -> Int { @beds[@notices[notice].bed].owner }

pub fn Club.board(self) -> List<Int> {
  positions(@notices.size).filter(notice => @notices[notice].is_up).reversed()
}

pub fn Club.notice_of(self, bed: Int) -> Int? {
  @board().first_where(at => @notices[at].bed == bed)
}

pub fn Club.post(edit self, member: Int, bed: Int, months: [Month], note: Str) -> Bool {
  if not @has_bed(member, bed) or @notice_of(bed) is not none { return false }
  if @board().count(notice => @poster(notice) == member) == 20 { return false }
  if months.any(month => not @bare(bed).has(month)) { return false }
  @notices.push(ModelNotice { bed, bed_was: @beds[bed].bed, months, note })
  true
}

pub fn Club.change_notice(edit self, member: Int, at: Int, months: [Month], note: Str) -> Bool {
  notice = @notices[at]
  if member != @poster(at) or not notice.is_up { return false }
  if months.any(month => not @bare(notice.bed).has(month)) { return false }
  @notices[at] = ModelNotice { ..notice, months, note }
  true
}

// `member` is none for staff.
pub fn Club.take_down(edit self, member: Int?, at: Int) -> Bool {
  if (member else @poster(at)) != @poster(at) or not @notices[at].is_up { return false }
  @notices[at].is_up = false
  true
}

fn Club.tidy_notices(edit self) {
  for at in @board() {
    notice = copy @notices[at]
    (now, was) = (@beds[notice.bed].bed, notice.bed_was)
    months = notice.months.filter(month => @bare(notice.bed).has(month))
    is_up = @has_bed(@poster(at), notice.bed)
      and (now.light, now.soil) == (was.light, was.soil)
      and not months.is_empty()
    @notices[at] = ModelNotice { ..notice, months, is_up }
  }
}

// Each offer and notice that match.
fn Club.matches(self) -> List<(Int, Int)> {
  var found = List<(Int, Int)>()
  for at in @board() {
    for offer in @ranking(@notices[at].bed) {
      if @notices[at].months.any(month => @offers[offer].plant.months.has(month)) {
        found.push((offer, at))
      }
    }
  }

  found
}

fn Club.mail_new_matches(edit self, from: Int, matched_before: [(Int, Int)]) {
  started = @matches().filter(pair => not matched_before.has(pair))

  // An offer that starts to match two of a poster's notices at once is one mail.
  for (offer, to) in Set.of(started.map(((offer, notice)) => (offer, @poster(notice)))) {
    was_told = @mail.any(it => it.to == to and it.offer == offer and not it.is_refused)
    sent_today = @mail.count(it => (it.from, it.to, it.day) == (from, to, @day))
    if to != from and not was_told and sent_today < 5 and not @mail_is_off.has(to) {
      @mail.push(ModelMail {
        from,
        to,
        offer,
        plant_name: @offers[offer].plant.name,
        day: @day,
        is_refused: @relay_refuses,
      })
    }
  }
}
