// These tests break each rule in `State.rules` on purpose. The mutations never do, so nothing else
// would notice if a rule were weakened or removed.

import ../share/details { Title }
import ../share/version { Timed }
import ./planner { class, slot_of }

// It fits 20 minutes and 40.
fn sequence_with(pose_name: Title) -> Sequence {
  class([slot_of(pose_name, 10, 40), slot_of("Twist", 1, 5, :low)])
}

fn draft_by(teacher_id: Str, title: Title, stage: Stage = :in_review) -> Private<Draft> {
  Private(teacher_id, Draft {
    details: Details { title },
    sequence: sequence_with("Flow"),
    stage,
    changed_at: Moment.epoch(),
  })
}

fn release_of(title: Title, pose_name: Title = "Flow") -> Release {
  sequence = sequence_with(pose_name)
  version = planner.fit(sequence, :short) catch _ { panic("that fits") }
  Release {
    details: Details { title },
    sequence,
    versions: [version],
    teacher: "Ann",
    released_by: "Lee",
    released_at: Moment.epoch(),
  }
}

// Returns whether the rules let this user make the edit. Ann's class 1 has been released and is in
// review again, and her class 3 has never been sent.
fn is_allowed(user_id: Str, role: Role, make_edit: fn(edit State)) -> Bool {
  var before = State {}
  before.drafts.insert("1", draft_by("ann", "Flow"))
  before.drafts.insert("3", draft_by("ann", "Flow", stage: :drafting))
  before.releases.insert(("1", 1), release_of("Old flow"))
  before.on_offer.insert("1", 1)
  var after = copy before, tx = saved_state.fake_tx(user_id, Moment.epoch(), role.rank())
  make_edit(edit after)
  saved_state.run_rules(before, after, edit tx)
  tx.broken_rule is none
}

test "only a lead teacher can set someone else's name" {
  expect is_allowed("ann", :member, db => db.names.put("ann", "Ann"))
  expect not is_allowed("bo", :teacher, db => db.names.put("ann", "Ann"))
  expect is_allowed("bo", :lead, db => db.names.put("ann", "Ann"))
}

test "only its teacher or a lead teacher can change a class" {
  edited = draft_by("ann", "Slow flow")
  expect is_allowed("ann", :teacher, db => db.drafts.put("1", edited))
  expect is_allowed("bo", :lead, db => db.drafts.put("1", edited))
  expect not is_allowed("ann", :member, db => db.drafts.put(each("1", "2"), edited))
  expect not is_allowed("bo", :teacher, db => db.drafts.put(each("1", "2"), edited))
  expect not is_allowed("bo", :teacher, db => db.drafts.put("1", draft_by("bo", "Mine now")))
  expect not is_allowed("bo", :teacher, db => db.drafts.remove("1"))
}

test "a release never changes" {
  expect not is_allowed("lee", :lead, db => db.releases.put(("1", 1), release_of("Flow")))
  expect not is_allowed("lee", :lead, db => db.releases.remove(("1", 1)))
}

test "only a lead teacher can release or withdraw a class" {
  role = each(Role.member, Role.teacher, Role.lead)
  expect is_allowed("ann", role, db => db.releases.put(("1", 2), release_of("Flow")))
    == (role is :lead)
  expect is_allowed("ann", role, db => db.on_offer.remove("1")) == (role is :lead)
}

test "what's released is the class that was in review" {
  expect not is_allowed("lee", :lead, db => db.releases.put(("1", 2), release_of("Other name")))
  expect not is_allowed(
    "lee",
    :lead,
    db => db.releases.put(("1", 2), release_of("Flow", pose_name: "Crow")),
  )
  expect not is_allowed(
    "lee",
    :lead,
    db => db.releases.put((each("2", "3"), 1), release_of("Flow")),
  )
}

fn may_release(versions: List<Version>) -> Bool {
  release = Release { ..release_of("Flow"), versions }
  is_allowed("lee", :lead, db => db.releases.put(("1", 2), release))
}

test "a release has the planner's versions, and no length twice" {
  sequence = sequence_with("Flow")
  (short, medium) = (planner.fit(sequence, :short), planner.fit(sequence, :medium))
  expect may_release([short, medium]) and may_release([medium])
  expect not may_release([short, short])

  (flow, twist) = (short.poses[0], short.poses[1])
  other_poses: List<Timed> = each(
    [Timed { ..flow, seconds: 900 }],
    [Timed { ..flow, seconds: flow.seconds - 5 }, Timed { ..twist, seconds: twist.seconds + 5 }],
  )
  other_cut = Version { ..short, poses: other_poses }
  expect not may_release([other_cut]) and not may_release([medium, other_cut])
}

test "only a release is on offer" {
  expect not is_allowed("lee", :lead, db => db.on_offer.put("1", 2))
}
