// These tests break each rule on purpose. The mutations never do, so nothing else would notice if
// a rule were weakened or removed.
import ./samples { aster, border }

const asters = Offer { giver_id: "gil", plant: aster, note: "", quantity: 3 }

const anns_request = Request {
  offer_id: "asters",
  bed_id: "border",
  giver_id: "gil",
  asker_id: "ann",
  wanted: 2,
  would_fill: 2,
  asked_at: Moment.epoch(),
}

// Gil offers three asters, and Ann has asked for two of them for her border.
fn sample_state() -> State {
  var sample = State {}
  sample.beds.insert("border", bed_of("ann"))
  sample.offers.insert("asters", asters)
  sample.requests.insert("first", anns_request)
  sample.history.insert(("first", 0), entry_by("ann", "Please"))
  sample
}

fn bed_of(owner: Str) -> Private<SavedBed> { Private(owner, SavedBed { description: border }) }

// Returns the name of the rule that `user_id` would break by this edit to the sample.
fn broken_rule(user_id: Str, role: Int = 0, make_edit: fn(edit State)) -> Text? {
  before = sample_state()
  var after = copy before, tx = saved_state.fake_tx(user_id, Moment.epoch(), role)
  make_edit(edit after)
  saved_state.run_rules(before, after, edit tx)
  tx.broken_rule.map(rule => "{rule.text()}")
}

fn is_allowed(user_id: Str, role: Int = 0, make_edit: fn(edit State)) -> Bool {
  broken_rule(user_id, role, make_edit) is none
}

test "only staff can set someone else's name" {
  expect is_allowed("ann", db => db.names.put("ann", "Ann"))
  expect not is_allowed("bo", db => db.names.put("ann", "Ann"))
  expect is_allowed("bo", Role.staff.rank(), db => db.names.put("ann", "Ann"))
}

test "only its owner changes a bed" {
  expect is_allowed("ann", db => db.beds.remove("border"))
  expect not is_allowed("bo", Role.admin.rank(), db => db.beds.remove("border"))
  expect not is_allowed("bo", db => db.beds.put("border", bed_of("bo")))
  expect not is_allowed("bo", db => db.beds.put("another", bed_of("ann")))
}

test "only its giver changes an offer" {
  more = Offer { ..asters, quantity: 9 }
  expect is_allowed("gil", db => db.offers.put("asters", more))
  expect not is_allowed("ann", db => db.offers.put(each("asters", "another"), more))
  expect not is_allowed(each("ann", "gil"), db => db.offers.put("asters", Offer {
    ..asters,
    giver_id: "ann",
  }))

  expect not is_allowed("gil", db => db.offers.remove("asters"))
}

test "a plant that's been asked for keeps its description" {
  changed = Offer { ..asters, plant: Plant { ..aster, months: [:may] } }
  expect broken_rule("gil", db => db.offers.put("asters", changed))
    == "a plant that's been asked for keeps its description"
}

test "a member asks in their own name, for their own bed" {
  expect is_allowed("ann", db => db.requests.put("second", anns_request))
  forged = Request { ..anns_request, asker_id: each("ann", "bo") }
  expect broken_rule("bo", db => db.requests.put("second", forged))
    == "a member asks in their own name, for their own bed"
}

test "a request goes to its offer's giver" {
  misdirected = Request { ..anns_request, giver_id: "bo" }
  expect broken_rule("ann", db => db.requests.put("second", misdirected))
    == "a request goes to its offer's giver"
}

test "a plant is only asked for or accepted if it suits the bed" {
  bed = Private("ann", SavedBed {
    description: each(Bed { ..border, light: :shade }, Bed { ..border, soil: :sand }),
  })

  asking = broken_rule("ann", db => {
    db.beds.put("border", bed)
    db.requests.put("second", anns_request)
  })

  accepting = broken_rule("ann", db => {
    db.beds.put("border", bed)
    force_accept(edit db, promised: 2)
  })

  expect asking == "a plant is only asked for if it suits the bed"
  expect accepting == "a plant is only accepted if it suits the bed"
}

fn force_accept(edit db: State, promised: Size) {
  db.requests.put("first", Request { ..anns_request, status: :accepted, granted: 2 })
  db.offers.put("asters", Offer { ..asters, promised })
}

fn force_status(edit db: State, status: Status) {
  db.requests.put("first", Request { ..anns_request, status })
}

test "only the giver accepts or declines a request" {
  rule = "only the giver accepts or declines a request"
  expect is_allowed("gil", db => force_accept(edit db, promised: 2))
  expect broken_rule("ann", db => force_accept(edit db, promised: 2)) == rule
  expect broken_rule("ann", db => force_status(edit db, :declined)) == rule
}

test "an offer's count matches its requests" {
  expect broken_rule("gil", db => force_accept(edit db, promised: each(0, 1, 3)))
    == "an offer's count matches its requests"
}

test "a request only moves forward" {
  rule = "a request only moves forward"
  skipped = Request { ..anns_request, status: :collected, granted: 2 }
  expect broken_rule("gil", db => db.requests.put("first", skipped)) == rule
  expect broken_rule("ann", db => db.requests.put("first", Request { ..anns_request, wanted: 3 }))
    == rule
  expect broken_rule("ann", db => db.requests.remove("first")) == rule
}

test "only its own two people move a request" {
  rule = "only its own two people move a request"
  expect is_allowed("ann", db => force_status(edit db, :canceled))
  expect broken_rule("bo", db => force_status(edit db, each(:canceled, :closed))) == rule
}

fn entry_by(author_id: Str, text: Message) -> Private<Entry> {
  Private("first", Entry { author_id, at: Moment.epoch(), event: :said(text) })
}

test "nobody forges or rewrites a message" {
  expect is_allowed("gil", db => db.history.put(("first", 1), entry_by("gil", "Yes")))
  expect not is_allowed("ann", db => db.history.put(("first", 1), entry_by("gil", "Yes")))
  expect not is_allowed("ann", db => db.history.put(("first", 0), entry_by("ann", "Now")))
  expect not is_allowed("ann", db => db.history.remove(("first", 0)))
}

test "staff may withdraw an offer, and do nothing else to it" {
  (withdrawn, staff) = (Offer { ..asters, is_withdrawn: true }, Role.staff.rank())
  expect is_allowed("bo", staff, db => db.offers.put("asters", withdrawn))
  expect not is_allowed("bo", db => db.offers.put("asters", withdrawn))
  expect not is_allowed("bo", staff, db => db.offers.put("asters", Offer { ..asters, quantity: 9 }))
}
