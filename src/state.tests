// These tests break each rule on purpose. The mutations never do, so nothing else would notice if
// a rule were weakened or removed.

// Ann has a sunny bed of loam.
fn sample_state() -> State {
  var sample = State {}
  sample.beds.insert("border", bed_of("ann"))
  sample
}

fn bed_of(owner: Str) -> Private<SavedBed> {
  Private(owner, SavedBed { description: Bed { name: "Border" } })
}

// Returns whether the rules let `user_id` make this edit to the sample.
fn is_allowed(user_id: Str, role: Int = 0, make_edit: fn(edit State)) -> Bool {
  before = sample_state()
  var after = copy before, tx = saved_state.fake_tx(user_id, Moment.epoch(), role)
  make_edit(edit after)
  saved_state.run_rules(before, after, edit tx)
  tx.broken_rule is none
}

test "only staff can set someone else's name" {
  expect is_allowed("ann", db => db.names.put("ann", "Ann"))
  expect not is_allowed("bo", db => db.names.put("ann", "Ann"))
  expect is_allowed("bo", Role.staff.rank(), db => db.names.put("ann", "Ann"))
}

test "only its owner changes a bed" {
  expect is_allowed("ann", db => db.beds.remove("border"))
  expect not is_allowed("bo", Role.admin.rank(), db => db.beds.remove("border"))
  expect not is_allowed("bo", db => db.beds.put("border", bed_of("bo")))
  expect not is_allowed("bo", db => db.beds.put("another", bed_of("ann")))
}
