// These tests break each rule in `State.rules` on purpose. The mutations never do, so nothing else
// would notice if a rule were weakened or removed.

fn draft_by(teacher_id: Str, title: details.Title) -> Private<Draft> {
  Private(teacher_id, Draft { details: Details { title }, changed_at: Moment.epoch() })
}

// Returns whether the rules let this user make the edit, starting from a State in which Ann has one
// class.
fn is_allowed(user_id: Str, role: Role, make_edit: fn(edit State)) -> Bool {
  var before = State {}
  before.drafts.insert("1", draft_by("ann", "Flow"))
  var after = copy before, tx = saved_state.fake_tx(user_id, Moment.epoch(), role.rank())
  make_edit(edit after)
  saved_state.run_rules(before, after, edit tx)
  tx.broken_rule is none
}

test "only a lead teacher can set someone else's name" {
  expect is_allowed("ann", :member, db => db.names.put("ann", "Ann"))
  expect not is_allowed("bo", :teacher, db => db.names.put("ann", "Ann"))
  expect is_allowed("bo", :lead, db => db.names.put("ann", "Ann"))
}

test "only its teacher or a lead teacher can change a class" {
  edited = draft_by("ann", "Slow flow")
  expect is_allowed("ann", :teacher, db => db.drafts.put("1", edited))
  expect is_allowed("bo", :lead, db => db.drafts.put("1", edited))
  expect not is_allowed("ann", :member, db => db.drafts.put(each("1", "2"), edited))
  expect not is_allowed("bo", :teacher, db => db.drafts.put(each("1", "2"), edited))
  expect not is_allowed("bo", :teacher, db => db.drafts.put("1", draft_by("bo", "Mine now")))
  expect not is_allowed("bo", :teacher, db => db.drafts.remove("1"))
}
