// What the server saves, and the rules that it follows. Rows are held in memory, and each change is
// synced to a log on disk before the reply is sent.
import time
import server/members
import server/private_rows { Private }
import server/saved_state
import server/store
import ../share/credit
import ../share/garden { Bed, Message, Note, Plant, Quantity }
import ../share/months { Month }
import ../share/status { Status }
import ../share/wants { Want, WantedNote }
import ./history
import ./matches
import ./names
import ./roles { Role }
import ./rules

// A form shows the message that follows each `where`.
pub type UserName = Text
  where not it.is_blank() and it.char_count() <= 100, "Enter a name of up to 100 characters."

// It isn't unique, since admins share a name, and so may members who joined before that was
// refused.
pub data NameIndexes { compared: store.Index<Text> }

pub NameIndexes is store.Indexes<Text, UserName> {
  fn add_keys(edit self, _id: Text, name: UserName) { @compared.add(names.key(name)) }
}

pub data SavedBed { description: Bed }

pub data BedIndexes { owner: store.Index<Text> }

pub BedIndexes is store.Indexes<Text, Private<SavedBed>> {
  fn add_keys(edit self, _id: Text, bed: Private<SavedBed>) { @owner.add(bed.owner) }
}

// `promised` counts the plants that have been accepted, whether or not they've been collected.
pub data Offer {
  giver_id: Text,
  plant: Plant,
  note: Note,
  quantity: Quantity,
  promised: Size = 0,
  is_withdrawn: Bool = false,
  withdrawn_by: Text = "",  // the giver's id or staff's, unless an earlier release withdrew it
} where promised <= quantity

pub fn Offer.remaining(self) -> Int { @quantity - @promised }
pub fn Offer.is_available(self) -> Bool { not @is_withdrawn and @remaining() > 0 }

// Every bed's screen is sent each member's offers, and disabling a member withdraws them all in one
// change, whose size the store limits.
pub const max_standing_offers = 500

// Both are by giver. An offer stands until it's withdrawn, even if it has no plants left.
pub data OfferIndexes { giver: store.Index<Text>, standing: store.Index<Text> }

pub OfferIndexes is store.Indexes<Text, Offer> {
  fn add_keys(edit self, _id: Text, offer: Offer) {
    @giver.add(offer.giver_id)
    if not offer.is_withdrawn { @standing.add(offer.giver_id) }
  }
}

pub data Request {
  offer_id: Text,
  bed_id: Text,
  giver_id: Text,
  asker_id: Text,
  wanted: Quantity,
  would_fill: Size,  // the plant's credit in that bed, when it was asked for
  asked_at: Moment,
  status: Status = :waiting,
  granted: Size = 0,  // how many plants it takes from the offer
} where granted <= wanted and (granted > 0) == status.takes_plants()

// These rest on the two `where`s above, which no test would miss if they were loosened.
pub proof fn nothing_is_overpromised(offer: Offer, request: Request) {
  claim offer.remaining() >= 0 and request.granted <= request.wanted
  claim (request.granted > 0) == (request.status is :accepted | :collected | :lost)
}

// Any number of requests may wait for an offer, and the store limits the size of a change.
pub const max_closed_at_once = 500

pub fn Request.people_but(self, user_id: Str) -> List<Text> {
  [@giver_id, @asker_id].filter(id => id != user_id)
}

// Its plant's credit, given the months that are now bare in its bed. That's none unless it's
// waiting and the credit has changed since it was asked for.
pub fn Request.would_now_fill(self, plant: Plant, bare: [Month]) -> Int? {
  if @status != :waiting { return none }
  count = credit.months_filled(plant, bare).size
  if count == @would_fill { none } else { count }
}

pub data RequestIndexes {
  offer: store.Index<Text>,
  bed: store.Index<Text>,
  giver: store.Index<Text>,
  asker: store.Index<Text>,
}

pub RequestIndexes is store.Indexes<Text, Request> {
  fn add_keys(edit self, _id: Text, request: Request) {
    @offer.add(request.offer_id)
    @bed.add(request.bed_id)
    @giver.add(request.giver_id)
    @asker.add(request.asker_id)
  }
}

pub type Event = said(Message) | moved(Status)

pub data Entry { author_id: Text, at: Moment, event: Event }

// A notice has its own copy of its bed's light and soil, so that showing it never opens the bed.
// Other members know it by `id`, which sorts after those of earlier notices.
pub data WantedNotice { id: Text, poster_id: Text, want: Want, note: WantedNote }

pub const max_wanted_notices = 20

pub data WantedIndexes { id: store.Index<Text>, poster: store.Index<Text> }

pub WantedIndexes is store.Indexes<Text, WantedNotice> {
  fn add_keys(edit self, _bed_id: Text, notice: WantedNotice) {
    @id.add_unique(notice.id)
    @poster.add(notice.poster_id)
  }
}

// What a member may only add so many of in a calendar day, by UTC, since the store's room is
// shared.
pub table Addition | daily_limit: Int {
  messages         | 200
  requests         | 100
  beds             | 100
  offers           | 1_000
}

pub type State {
  // By user id. Show these to others, and not email addresses.
  pub names: store.Table<Text, UserName, store.InMemory, NameIndexes> = store.Table(),

  // The ids of the accounts that are disabled, since a query can't read the accounts themselves.
  pub disabled: store.Table<Text, ()> = store.Table(),
  pub beds: store.Table<Text, Private<SavedBed>, store.InMemory, BedIndexes> = store.Table(),
  pub offers: store.Table<Text, Offer, store.InMemory, OfferIndexes> = store.Table(),
  pub requests: store.Table<Text, Request, store.InMemory, RequestIndexes> = store.Table(),

  // By bed id, so a bed has at most one.
  pub wanted: store.Table<Text, WantedNotice, store.InMemory, WantedIndexes> = store.Table(),

  // By request id and position. An entry's owner is its request.
  pub history: store.Table<(Text, Int), Private<Entry>> = store.Table(),

  // By user id and request id, the position of the newest entry, if they haven't read it.
  pub unread: store.Table<(Text, Text), Int> = store.Table(),

  // Likewise, the position of a message that they were mailed about, until they open the request.
  pub mailed: store.Table<(Text, Text), Int> = store.Table(),
  pub wants_mail: store.Table<Text, Bool> = store.Table(),  // by user id

  // By whose doing it was, who it went to and the day in UTC, how much mail has been queued.
  pub mail_counts: store.Table<(Text, Text, time.Date), Int> = store.Table(),

  // The same for mail about wanted notices, which has a limit of its own.
  pub match_counts: store.Table<(Text, Text, time.Date), Int> = store.Table(),

  // By user id and offer id, each offer that they've been mailed about for a wanted notice.
  pub matches_mailed: store.Table<(Text, Text), ()> = store.Table(),

  // By user id, the day in UTC and an Addition's name, how many they've added.
  pub added: store.Table<(Text, time.Date, Text), Int> = store.Table(),
}

pub State is store.Tables

pub const database = saved_state.Database<State>.new()

// Users sign in with an email address that they've shown is theirs. Their session is in a cookie.
pub const store_options: saved_state.Options = saved_state.Options {
  members: members.Options {
    token_transport: :cookie,
    names: :confirmed_emails,
    // So that an admin who leaves can be removed by another. Any admin can then demote or disable
    // the rest, so say that in your README.
    top_role: Role.admin.rank(),
  },
}

pub State is saved_state.Stored {
  keeps_members = true
  keeps_jobs = true
  staff_role = Role.staff.rank()  // The lowest rank for an export that takes `Staff`.

  fn add_to_change(before: State, edit after: State, edit tx: saved_state.Tx) {
    history.record_moves(before, edit after, edit tx)
    matches.tell_posters(before, edit after, edit tx)
  }

  // This runs after every change, whichever mutation, job or sign-up made it. If a rule is broken,
  // nothing is saved.
  fn rules(before: State, after: State, edit tx: saved_state.Tx) {
    user_id = copy tx.user_id

    tx.guard_rule(
      "only staff can set someone else's name",
      rules.only_own_name(before, after, user_id, tx.role),
    )

    free_names = tx.keeps_rule(
      "nobody is given a name that someone else has",
      rules.new_names_are_free(before, after),
    )
    proved require free_names

    tx.guard_rule(
      "only an admin from the settings is named Admin",
      rules.admin_is_reserved(before, after, user_id, tx.role),
    )

    own_beds =
      tx.keeps_rule("only its owner changes a bed", rules.only_own_beds(before, after, user_id))
    proved require own_beds

    own_offers = tx.keeps_rule(
      "only its giver changes an offer, though staff may withdraw it",
      rules.only_own_offers(before, after, user_id, tx.role),
    )
    proved require own_offers

    few_offers =
      tx.keeps_rule("nobody has too many offers standing", rules.offers_are_limited(before, after))
    proved require few_offers

    fixed_plants = tx.keeps_rule(
      "a plant that's been asked for keeps its description",
      rules.asked_plants_are_fixed(before, after),
    )
    proved require fixed_plants

    own_requests = tx.keeps_rule(
      "a member asks in their own name, for their own bed",
      rules.asks_for_own_bed(before, after, user_id),
    )
    proved require own_requests

    suited = tx.keeps_rule(
      "a plant is only asked for if it suits the bed",
      rules.suits_when(:waiting, before, after),
    )
    proved require suited

    tx.guard_rule(
      "a plant is only accepted if it suits the bed",
      rules.suits_when(:accepted, before, after),
    )

    giver_answers = tx.keeps_rule(
      "only the giver accepts or declines a request",
      rules.only_giver_answers(before, after, user_id),
    )
    proved require giver_answers

    askers_are_members = tx.keeps_rule(
      "no request is accepted while its asker is disabled",
      rules.askers_are_members(before, after, tx.members),
    )
    proved require askers_are_members

    forward =
      tx.keeps_rule("a request only moves forward", rules.requests_move_forward(before, after))
    proved require forward

    plants_stay = tx.keeps_rule(
      "plants only go back on offer when their request is canceled",
      rules.granted_plants_stay(before, after),
    )
    proved require plants_stay

    own_moves = tx.keeps_rule(
      "only its own two people move a request",
      rules.only_own_requests(before, after, user_id),
    )
    proved require own_moves

    tx.guard_rule("no change closes too many requests", rules.closings_are_limited(before, after))

    genuine = tx.keeps_rule(
      "nobody forges or rewrites a message",
      rules.history_is_genuine(before, after, user_id),
    )
    proved require genuine

    tx.guard_rule(
      "a history has only its two people's messages, and the moves that both may know of",
      rules.history_is_private(before, after, user_id),
    )

    tx.guard_rule("nobody's own doing is news to them", rules.news_is_of_others(before, after))

    own_notices = tx.keeps_rule(
      "only its poster changes a notice, though staff may take it down",
      rules.only_own_notices(before, after, user_id, tx.role),
    )
    proved require own_notices

    true_notices = tx.keeps_rule(
      "a notice has its bed's light and soil, and only its bare months",
      rules.notices_are_true(before, after),
    )
    proved require true_notices

    few_notices =
      tx.keeps_rule("nobody has too many notices up", rules.notices_are_limited(before, after))
    proved require few_notices

    tx.guard_rule("a disabled member has no notice up", rules.posters_are_members(before, after))

    today = time.date(tx.now)
    own_allowance = tx.keeps_rule(
      "a member only uses their own allowance, and never goes over it or gets it back",
      rules.allowances_are_kept(before, after, user_id, today),
    )
    proved require own_allowance

    tx.guard_rule(
      "a member's allowance counts just what they add",
      rules.additions_are_counted(before, after, user_id, today),
    )
  }

  // A release also tests these on the rows that it starts with.
  fn invariants(before: State, after: State, edit checks: saved_state.Checks) {
    counts =
      checks.keeps_rule("an offer's count matches its requests", rules.counts_add_up(before, after))
    proved require counts

    givers = checks.keeps_rule(
      "a request goes to its offer's giver",
      rules.requests_name_giver(before, after),
    )
    proved require givers
  }
}
