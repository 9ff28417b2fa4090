// These tests break each rule on purpose. The mutations never do, so nothing else would notice if
// a rule were weakened or removed.
import ./samples { aster, border }

const asters = Offer { giver_id: "gil", plant: aster, note: "", quantity: 3 }

// Ann has the border, and Gil offers three asters.
fn sample_state() -> State {
  var sample = State {}
  sample.beds.insert("border", bed_of("ann"))
  sample.offers.insert("asters", asters)
  sample
}

fn bed_of(owner: Str) -> Private<SavedBed> { Private(owner, SavedBed { description: border }) }

// Returns whether the rules let `user_id` make this edit to the sample.
fn is_allowed(user_id: Str, role: Int = 0, make_edit: fn(edit State)) -> Bool {
  before = sample_state()
  var after = copy before, tx = saved_state.fake_tx(user_id, Moment.epoch(), role)
  make_edit(edit after)
  saved_state.run_rules(before, after, edit tx)
  tx.broken_rule is none
}

test "only staff can set someone else's name" {
  expect is_allowed("ann", db => db.names.put("ann", "Ann"))
  expect not is_allowed("bo", db => db.names.put("ann", "Ann"))
  expect is_allowed("bo", Role.staff.rank(), db => db.names.put("ann", "Ann"))
}

test "only its owner changes a bed" {
  expect is_allowed("ann", db => db.beds.remove("border"))
  expect not is_allowed("bo", Role.admin.rank(), db => db.beds.remove("border"))
  expect not is_allowed("bo", db => db.beds.put("border", bed_of("bo")))
  expect not is_allowed("bo", db => db.beds.put("another", bed_of("ann")))
}

test "only its giver changes an offer" {
  more = Offer { ..asters, quantity: 9 }
  expect is_allowed("gil", db => db.offers.put("asters", more))
  expect not is_allowed("ann", db => db.offers.put(each("asters", "another"), more))
  expect not is_allowed(each("ann", "gil"), db => db.offers.put("asters", Offer {
    ..asters,
    giver_id: "ann",
  }))

  expect not is_allowed("gil", db => db.offers.remove("asters"))
}
