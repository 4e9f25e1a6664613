// These tests break each rule in `State.rules` on purpose. The mutations never do, so nothing else
// would notice if a rule were weakened or removed.
import ../share/templates { Template }

// Hal has a draft.
fn sample_state() -> State {
  var sample = State {}
  sample.drafts.insert(("hal", "1"), Private("hal", Template.blank.plan()))
  sample
}

// Returns whether the rules let `user_id` make this edit to the sample.
fn is_allowed(user_id: Str, role: Role = :tester, make_edit: fn(edit State)) -> Bool {
  before = sample_state()
  var after = copy before, tx = saved_state.fake_tx(user_id, Moment.epoch(), role.rank())
  make_edit(edit after)
  saved_state.run_rules(before, after, edit tx)
  tx.broken_rule is none
}

test "only an admin can set someone else's name" {
  expect is_allowed("ann", db => db.names.put("ann", "Ann"))
  expect not is_allowed("bo", each(Role.tester, Role.host), db => db.names.put("ann", "Ann"))
  expect is_allowed("bo", :admin, db => db.names.put("ann", "Ann"))
}

test "only its author can change a draft" {
  key: (Text, Text) = ("hal", "1")
  plan = Template.cinema.plan()
  expect is_allowed("hal", :host, db => db.drafts.put(key, Private("hal", plan)))
  expect not is_allowed("hal", :host, db => db.drafts.put(key, Private("bo", plan)))
  expect not is_allowed("bo", :admin, db => db.drafts.put(key, Private(each("hal", "bo"), plan)))
  expect not is_allowed("bo", :admin, db => db.drafts.remove(key))
}
