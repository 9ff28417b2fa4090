// These tests break each rule on purpose. The mutations never do, so nothing else would notice if
// a rule were weakened or removed.
import ../share/months { Month }
import ./samples { aster, border }

const asters = Offer { giver_id: "gil", plant: aster, note: "", quantity: 3 }

const anns_request = Request {
  offer_id: "asters",
  bed_id: "border",
  giver_id: "gil",
  asker_id: "ann",
  wanted: 2,
  would_fill: 2,
  asked_at: Moment.epoch(),
}

// Gil offers three asters, and Ann has asked for two of them for her border.
fn sample_state() -> State {
  var sample = State {}
  sample.beds.insert("border", bed_of("ann"))
  sample.offers.insert("asters", asters)
  sample.requests.insert("first", anns_request)
  sample.history.insert(("first", 0), entry_by("ann", "Please"))
  sample
}

fn bed_of(owner: Str) -> Private<SavedBed> { Private(owner, SavedBed { description: border }) }

// Returns the name of the rule that `user_id` would break by this edit to the sample.
fn broken_rule(user_id: Str, role: Int = 0, make_edit: fn(edit State)) -> Text? {
  broken_rule_from(sample_state(), user_id, role, make_edit)
}

// This counts what's added toward their allowance, so that only the rule in question can object.
fn broken_rule_from(
  before: State,
  user_id: Str,
  role: Int = 0,
  make_edit: fn(edit State),
) -> Text? {
  broken_as_edited(before, user_id, role, db => {
    make_edit(edit db)
    for kind in Addition.all {
      count = rules.count_added(before, db, kind)
      if count > 0 { db.added.put((user_id, today, kind.name), count) }
    }
  })
}

const today = time.date(Moment.epoch())

fn broken_as_edited(
  before: State,
  user_id: Str,
  role: Int = 0,
  make_edit: fn(edit State),
) -> Text? {
  var after = copy before, tx = saved_state.fake_tx(user_id, Moment.epoch(), role)
  make_edit(edit after)
  saved_state.run_rules(before, after, edit tx)
  tx.broken_rule.map(rule => "{rule.text()}")
}

fn is_allowed(user_id: Str, role: Int = 0, make_edit: fn(edit State)) -> Bool {
  broken_rule(user_id, role, make_edit) is none
}

test "only staff can set someone else's name" {
  expect is_allowed("ann", db => db.names.put("ann", "Ann"))
  expect not is_allowed("bo", db => db.names.put("ann", "Ann"))
  expect is_allowed("bo", Role.staff.rank(), db => db.names.put("ann", "Ann"))
}

test "nobody is given a name that someone else has, but those who share one keep it" {
  var before = sample_state()
  for id in ["ann", "other ann"] { before.names.insert(id, "Ann") }
  before.names.insert("bo", "Bo")
  expect broken_rule_from(before, "ann", db => db.names.put("ann", each("ANN", "Ann L"))) is none
  taker = each("bo", "cy")
  expect broken_rule_from(before, taker, db => db.names.put(taker, "a n n"))
    == "nobody is given a name that someone else has"
}

test "only an admin from the settings is named Admin" {
  (rule, admin) = ("only an admin from the settings is named Admin", Role.admin.rank())
  var before = sample_state()
  before.names.insert("first", "Admin")
  before.names.insert("bo", "Bo")
  expect broken_rule_from(before, "second", admin, db => db.names.put("second", "Admin")) is none
  expect broken_rule("cy", db => db.names.put("cy", "ad min")) == rule
  expect broken_rule_from(before, "bo", admin, db => db.names.put(each("bo", "cy"), "Admin"))
    == rule
}

test "only its owner changes a bed" {
  expect is_allowed("ann", db => db.beds.remove("border"))
  expect not is_allowed("bo", Role.admin.rank(), db => db.beds.remove("border"))
  expect not is_allowed("bo", db => db.beds.put("border", bed_of("bo")))
  expect not is_allowed("bo", db => db.beds.put("another", bed_of("ann")))
}

test "only its giver changes an offer" {
  more = Offer { ..asters, quantity: 9 }
  expect is_allowed("gil", db => db.offers.put("asters", more))
  expect not is_allowed("ann", db => db.offers.put(each("asters", "another"), more))
  expect not is_allowed(each("ann", "gil"), db => db.offers.put("asters", Offer {
    ..asters,
    giver_id: "ann",
  }))

  expect not is_allowed("gil", db => db.offers.remove("asters"))
}

test "nobody has too many offers standing" {
  var before = sample_state()
  for i in 1..499 { before.offers.insert("standing {i}", asters) }
  before.offers.insert("withdrawn", Offer { ..asters, is_withdrawn: true })
  before.offers.insert("another's", Offer { ..asters, giver_id: "bo" })
  expect broken_rule_from(before, "gil", db => db.offers.insert("500th", asters)) is none

  before.offers.insert("500th", asters)
  expect broken_rule_from(before, "gil", db => db.offers.insert("501st", asters))
    == "nobody has too many offers standing"
}

test "a plant that's been asked for keeps its description" {
  changed = Offer { ..asters, plant: Plant { ..aster, months: [:may] } }
  expect broken_rule("gil", db => db.offers.put("asters", changed))
    == "a plant that's been asked for keeps its description"
}

test "a member asks in their own name, for their own bed" {
  expect is_allowed("ann", db => db.requests.put("second", anns_request))
  forged = Request { ..anns_request, asker_id: each("ann", "bo") }
  expect broken_rule("bo", db => db.requests.put("second", forged))
    == "a member asks in their own name, for their own bed"
}

test "a request goes to its offer's giver" {
  misdirected = Request { ..anns_request, giver_id: "bo" }
  expect broken_rule("ann", db => db.requests.put("second", misdirected))
    == "a request goes to its offer's giver"
}

test "a plant is only asked for or accepted if it suits the bed" {
  bed = Private("ann", SavedBed {
    description: each(Bed { ..border, light: :shade }, Bed { ..border, soil: :sand }),
  })

  asking = broken_rule("ann", db => {
    db.beds.put("border", bed)
    db.requests.put("second", anns_request)
  })

  accepting = broken_rule("ann", db => {
    db.beds.put("border", bed)
    force_accept(edit db, promised: 2)
  })

  expect asking == "a plant is only asked for if it suits the bed"
  expect accepting == "a plant is only accepted if it suits the bed"
}

fn force_accept(edit db: State, promised: Size) {
  db.requests.put("first", Request { ..anns_request, status: :accepted, granted: 2 })
  db.offers.put("asters", Offer { ..asters, promised })
}

// Keeps the offer's count in step.
fn force_status(edit db: State, status: Status) {
  granted = if status is :accepted | :collected | :lost { 2 } else { 0 }
  db.requests.put("first", Request { ..anns_request, status, granted })
  _ = db.offers.update("asters", offer => { offer.promised = granted })
}

fn sample_with(status: Status) -> State {
  var sample = sample_state()
  force_status(edit sample, status)
  sample
}

test "only the giver accepts or declines a request" {
  rule = "only the giver accepts or declines a request"
  expect is_allowed("gil", db => force_accept(edit db, promised: 2))
  expect broken_rule("ann", db => force_accept(edit db, promised: 2)) == rule
  expect broken_rule("ann", db => force_status(edit db, :declined)) == rule
}

test "no request is accepted while its asker is disabled" {
  var before = sample_state(), tx = saved_state.fake_tx("gil", Moment.epoch())
  asker_id = copy members.add_account(edit tx, "bo@example.com", members.no_password(), database).id
  before.beds.put("border", bed_of(asker_id))
  before.requests.put("first", Request { ..anns_request, asker_id })
  is_disabled = each(false, true)
  if is_disabled {
    members.disable(edit tx, asker_id, members.allowed_by_app(), database)
  }

  var after = copy before
  after.requests.put("first", Request { ..anns_request, asker_id, status: :accepted, granted: 2 })
  after.offers.put("asters", Offer { ..asters, promised: 2 })
  saved_state.run_rules(before, after, edit tx)
  expect tx.broken_rule.map(rule => "{rule.text()}")
    == if is_disabled { some("no request is accepted while its asker is disabled") } else { none }
}

test "an offer's count matches its requests" {
  expect broken_rule("gil", db => force_accept(edit db, promised: each(0, 1, 3)))
    == "an offer's count matches its requests"
}

test "a request only moves forward" {
  rule = "a request only moves forward"
  skipped = Request { ..anns_request, status: :collected, granted: 2 }
  expect broken_rule("gil", db => db.requests.put("first", skipped)) == rule
  expect broken_rule("ann", db => db.requests.put("first", Request { ..anns_request, wanted: 3 }))
    == rule
  expect broken_rule("ann", db => db.requests.remove("first")) == rule
  expect broken_rule("ann", db => db.requests.put("second", Request {
    ..anns_request,
    status: :canceled,
  })) == rule
}

test "plants that have been collected or lost never go back on offer" {
  (from, to) = each((Status.accepted, Status.collected), (Status.collected, Status.lost))
  giving_back = broken_rule_from(sample_with(from), "ann", db => {
    db.requests.put("first", Request { ..anns_request, status: to, granted: 1 })
    db.offers.put("asters", Offer { ..asters, promised: 1 })
  })

  expect giving_back == "plants only go back on offer when their request is canceled"
}

test "a move changes nothing that was asked, nor when, nor the credit" {
  canceled = Request { ..anns_request, status: :canceled }
  rewritten = each(
    Request { ..canceled, wanted: 3 },
    Request { ..canceled, would_fill: 12 },
    Request { ..canceled, asked_at: Moment.epoch() + 1s },
    Request { ..canceled, bed_id: "verge" },
    Request { ..canceled, offer_id: "more asters" },
  )

  rewriting = broken_rule("ann", db => {
    db.beds.put("verge", bed_of("ann"))
    db.offers.put("more asters", Offer { ..asters, giver_id: "ann" })
    db.requests.put("first", rewritten)
  })

  expect rewriting == "a request only moves forward"
}

test "only its own two people move a request" {
  rule = "only its own two people move a request"
  expect is_allowed("ann", db => force_status(edit db, :canceled))
  expect broken_rule("bo", db => force_status(edit db, each(:canceled, :closed))) == rule
}

// Tries every move as the asker, the giver and an admin, and lists those that the rules allow.
fn allowed_moves(withdrawing: Bool) -> List<Text> {
  var allowed = List<Text>()
  for from in Status.all {
    for to in Status.all.filter(to => to != from) {
      for (user_id, role) in [("ann", Role.member), ("gil", Role.member), ("bo", Role.admin)] {
        broken = broken_rule_from(sample_with(from), user_id, role.rank(), db => {
          force_status(edit db, to)
          _ = db.offers.update("asters", offer => { offer.is_withdrawn = withdrawing })
        })

        if broken is none { allowed.push("{from.name} to {to.name} by {user_id}") }
      }
    }
  }

  allowed
}

test "of all the moves that anyone could make, the rules allow just these" {
  expect allowed_moves(withdrawing: false) == [
    "waiting to accepted by gil",
    "waiting to declined by gil",
    "waiting to canceled by ann",
    "waiting to canceled by gil",
    "accepted to collected by ann",
    "accepted to canceled by ann",
    "accepted to canceled by gil",
    "collected to lost by ann",
  ]
}

test "withdrawing an offer can close only a waiting request, and lets staff make no other move" {
  expect allowed_moves(withdrawing: true)
      .filter(it => it.contains("to closed") or it.ends_with("bo"))
    == ["waiting to closed by gil", "waiting to closed by bo"]
}

test "no change closes too many requests" {
  var before = sample_state()
  before.offers.put("asters", Offer { ..asters, is_withdrawn: true })
  for i in 0..=500 { before.requests.insert("{i}", anns_request) }
  (count, expected) = each((500, none), (501, some("no change closes too many requests")))
  broken = broken_rule_from(before, "gil", db => {
    for i in 0..count {
      db.requests.put("{i}", Request { ..anns_request, status: :closed })
    }
  })

  expect broken == expected
}

fn entry_by(author_id: Str, text: Message) -> Private<Entry> {
  Private("first", Entry { author_id, at: Moment.epoch(), event: :said(text) })
}

test "nobody forges or rewrites a message" {
  expect is_allowed("gil", db => db.history.put(("first", 1), entry_by("gil", "Yes")))
  expect not is_allowed("ann", db => db.history.put(("first", 1), entry_by("gil", "Yes")))
  expect not is_allowed("ann", db => db.history.put(("first", 0), entry_by("ann", "Now")))
  expect not is_allowed("ann", db => db.history.remove(("first", 0)))
}

test "a history has no outsider's message, no move that wasn't made, and no lost plant" {
  rule = "a history has only its two people's messages, and the moves that both may know of"
  expect broken_rule(
    "bo",
    Role.admin.rank(),
    db => db.history.put(("first", 1), entry_by("bo", "Hello")),
  ) == rule

  (status, recorded) = each((Status.waiting, Status.accepted), (Status.lost, Status.lost))
  entry = Private("first", Entry { author_id: "ann", at: Moment.epoch(), event: :moved(recorded) })
  expect broken_rule_from(sample_with(status), "ann", db => db.history.put(("first", 1), entry))
    == rule
}

test "nobody's own doing is news to them" {
  rule = "nobody's own doing is news to them"
  expect is_allowed("ann", db => db.unread.put(("gil", "first"), 0))
  expect broken_rule(each("ann", ""), db => db.unread.put(("ann", "first"), 0)) == rule

  // A job closes the request, after one of them has withdrawn the offer.
  (withdrawn_by, reader) = (each("ann", "gil"), each("ann", "gil"))
  var before = sample_state()
  before.offers.put("asters", Offer { ..asters, is_withdrawn: true, withdrawn_by })
  broken = broken_rule_from(before, "", db => {
    force_status(edit db, :closed)
    db.unread.put((reader, "first"), 1)
  })

  expect broken == if reader == withdrawn_by { some(rule) } else { none }
}

test "staff may withdraw an offer, and do nothing else to it" {
  (withdrawn, staff) = (Offer { ..asters, is_withdrawn: true }, Role.staff.rank())
  expect is_allowed("bo", staff, db => db.offers.put("asters", withdrawn))
  expect not is_allowed("bo", db => db.offers.put("asters", withdrawn))
  edited = each(
    Offer { ..asters, quantity: 9 },
    Offer { ..asters, note: "Free" },
    Offer { ..asters, giver_id: "bo" },
  )
  expect not is_allowed("bo", staff, db => db.offers.put("asters", edited))
}

test "nobody brings back an offer that was withdrawn" {
  var before = sample_with(:closed)
  before.offers.put("asters", Offer { ..asters, is_withdrawn: true })
  restoring = broken_rule_from(before, each("gil", "ann", "bo"), each(0, Role.admin.rank()), db => {
    db.offers.put("asters", asters)
  })

  expect restoring == "only its giver changes an offer, though staff may withdraw it"
}

// Gil's asters would fill October, and not November.
fn notice_for(months: [Month]) -> WantedNotice {
  WantedNotice {
    id: "1",
    poster_id: "ann",
    want: Want { light: :sun, soil: :clay, months },
    note: "",
  }
}

fn sample_wanting(months: [Month]) -> State {
  var sample = sample_state()
  sample.wanted.insert("border", notice_for(months))
  sample
}

const own_notices_rule = "only its poster changes a notice, though staff may take it down"
const true_notices_rule = "a notice has its bed's light and soil, and only its bare months"

test "only its poster posts or changes a notice, and only they or staff take it down" {
  (before, admin) = (sample_wanting([:october, :november]), Role.admin.rank())
  notice = notice_for([:october, :november])
  changed = each(
    WantedNotice { ..notice, note: "Please" },
    notice_for([:october]),
    notice_for([:october, :november, :december]),
  )

  expect broken_rule_from(before, "ann", db => db.wanted.put("border", changed)) is none
  expect broken_rule_from(before, "bo", admin, db => db.wanted.put("border", changed))
    == own_notices_rule
  expect broken_rule("bo", admin, db => db.wanted.put("border", notice)) == own_notices_rule
  for moved in [WantedNotice { ..notice, id: "2" }, WantedNotice { ..notice, poster_id: "bo" }] {
    expect broken_rule_from(before, "ann", db => db.wanted.put("border", moved)) == own_notices_rule
  }

  expect broken_rule_from(before, "ann", db => db.wanted.remove("border")) is none
  expect broken_rule_from(before, "bo", Role.staff.rank(), db => db.wanted.remove("border")) is none
  expect broken_rule_from(before, "bo", db => db.wanted.remove("border")) == own_notices_rule
}

// Gil accepts, and leaves the notice as `after` has it.
fn broken_by_accepting(months: [Month], after: WantedNotice?) -> Text? {
  broken_rule_from(sample_wanting(months), "gil", db => {
    force_accept(edit db, promised: 2)
    if after is some(notice) { db.wanted.put("border", notice) } else { db.wanted.remove("border") }
  })
}

test "accepting takes just the plant's months off a notice" {
  expect broken_by_accepting([:october, :november], notice_for([:november])) is none
  expect broken_by_accepting([:october], none) is none
  expect broken_by_accepting([:october], notice_for([:october])) == true_notices_rule
  overreach = each(
    none,
    some(notice_for([:november, :december])),
    some(WantedNotice { ..notice_for([:november]), note: "Sorted" }),
  )

  expect broken_by_accepting([:october, :november], overreach) == own_notices_rule
}

test "a notice is only saved for its poster's bed, with its light and soil and its bare months" {
  notice = notice_for([:november])
  before = sample_with(each(:accepted, :collected))
  expect broken_rule_from(before, "ann", db => db.wanted.put("border", notice)) is none
  untrue = each(
    notice_for([:november, :may]),
    notice_for([:november, :october]),
    WantedNotice { ..notice, want: Want { ..notice.want, light: :shade } },
    WantedNotice { ..notice, want: Want { ..notice.want, soil: :sand } },
    WantedNotice { ..notice, poster_id: "bo" },
  )

  expect broken_rule_from(before, untrue.poster_id, db => db.wanted.put("border", untrue))
    == true_notices_rule
  expect broken_rule("ann", db => db.wanted.put("nowhere", notice)) == true_notices_rule
}

test "a bed can't change or go and leave its notice untrue" {
  before = sample_wanting([:november])
  description = each(
    Bed { ..border, light: :shade },
    Bed { ..border, soil: :sand },
    Bed { ..border, blooming: [:november] },
  )
  expect broken_rule_from(before, "ann", db => db.beds.put("border", Private("ann", SavedBed {
    description,
  }))) == true_notices_rule

  expect broken_rule_from(before, "ann", db => db.beds.remove("border")) == true_notices_rule
}

test "nobody has too many notices up" {
  (count, expected) = each((20, none), (21, some("nobody has too many notices up")))
  broken = broken_rule("ann", db => {
    for i in 0..count {
      db.beds.insert("{i}", bed_of("ann"))
      db.wanted.insert("{i}", WantedNotice { ..notice_for([:november]), id: "{i}" })
    }
  })

  expect broken == expected
}

test "a disabled member has no notice up" {
  rule = "a disabled member has no notice up"
  expect broken_rule_from(sample_wanting([:november]), "bo", db => db.disabled.insert("ann", ()))
    == rule
  var before = sample_state()
  before.disabled.insert("ann", ())
  expect broken_rule_from(before, "ann", db => db.wanted.put("border", notice_for([:november])))
    == rule
}

const allowance_rule =
  "a member only uses their own allowance, and never goes over it or gets it back"

const counted_rule = "a member's allowance counts just what they add"

fn add_one(edit db: State, kind: Addition) {
  match kind {
    :messages => db.history.insert(("first", 1), entry_by("ann", "Well?"))
    :requests => db.requests.insert("second", anns_request)
    :beds => db.beds.insert("verge", bed_of("ann"))
    :offers => db.offers.insert("anns", Offer { ..asters, giver_id: "ann" })
  }
}

test "nobody adds more in a day than the limits allow, whatever their role" {
  (kind, limit) = each(
    (Addition.messages, 200),
    (Addition.requests, 100),
    (Addition.beds, 100),
    (Addition.offers, 1_000),
  )
  (was, now, expected) = each<(Int, Int, Text?)>(
    (limit - 1, limit, none),
    (limit, limit + 1, some(allowance_rule)),
    (limit, 1, some(allowance_rule)),
    (limit, limit, some(counted_rule)),
    (1, 3, some(counted_rule)),
  )

  var before = sample_state()
  before.added.insert(("ann", today, kind.name), was)
  broken = broken_as_edited(before, "ann", each(0, Role.admin.rank()), db => {
    add_one(edit db, kind)
    db.added.put(("ann", today, kind.name), now)
  })

  expect broken == expected
}

test "nobody uses another's allowance or another day's, or gets their own back" {
  var before = sample_state()
  before.added.insert(("ann", today, "beds"), 5)
  expect broken_as_edited(before, "bo", db => db.added.put(("ann", today, "beds"), 6))
    == allowance_rule
  expect broken_as_edited(before, "ann", db => db.added.remove(("ann", today, "beds")))
    == allowance_rule
  tomorrow = time.date(Moment.epoch() + 24h)
  expect broken_as_edited(before, "ann", db => db.added.put(("ann", tomorrow, "beds"), 1))
    == allowance_rule
}

test "just one message goes with asking, and isn't counted" {
  (count, expected) = each((1, none), (2, some(counted_rule)))
  broken = broken_as_edited(sample_state(), "ann", db => {
    add_one(edit db, :requests)
    db.added.put(("ann", today, "requests"), 1)
    entry = Entry { author_id: "ann", at: Moment.epoch(), event: :said("Please") }
    for position in 0..count {
      db.history.insert(("second", position), Private("second", entry))
    }
  })

  expect broken == expected
}
