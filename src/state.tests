// These tests break each rule in `State.rules` on purpose. The mutations never do, so nothing else
// would notice if a rule were weakened or removed.

import ../share/class_helpers { class, slot_of }
import ../share/details { Title }
import ../share/version { Timed }
import ./planner

// It fits 20 minutes and 40.
fn sequence_with(pose_name: Title) -> Sequence {
  class([slot_of(pose_name, 10m, 40m), slot_of("Twist", 1m, 5m, :low)])
}

fn draft_by(
  teacher_id: Str,
  title: Title,
  stage: Stage = :in_review,
  revision: Int = 1,
  pose_name: Title = "Flow",
) -> Private<Draft> {
  Private(teacher_id, Draft {
    details: Details { title },
    sequence: sequence_with(pose_name),
    stage,
    revision,
    changed_at: Moment.epoch(),
  })
}

fn release_of(title: Title, pose_name: Title = "Flow") -> Release {
  sequence = sequence_with(pose_name)
  version = planner.fit(sequence, :short) catch _ { panic("that fits") }
  Release {
    details: Details { title },
    sequence,
    versions: [version],
    teacher: "Ann",
    released_by: "Lee",
    released_at: Moment.epoch(),
  }
}

// Returns the first rule that this user's edit breaks. Ann's class 1 has been released and is in
// review again, her class 3 has never been sent, her class 4 is on its second release, and her
// class 5 has been withdrawn. With `is_counted`, the edit counts as their change to every class.
fn broken_rule(
  user_id: Str,
  role: Role,
  is_counted: Bool = true,
  make_edit: fn(edit State),
) -> Text? {
  var before = State {}
  before.drafts.insert("1", draft_by("ann", "Flow"))
  for id in ["3", "4", "5"] {
    before.drafts.insert(id, draft_by("ann", "Flow", stage: :drafting))
  }

  for (id, number) in [("1", 1), ("4", 1), ("4", 2), ("5", 1)] {
    before.releases.insert((id, number), release_of("Old flow"))
  }

  before.on_offer.insert("1", 1)
  before.on_offer.insert("4", 2)
  var after = copy before, tx = saved_state.fake_tx(user_id, Moment.epoch(), role.rank())
  make_edit(edit after)
  if is_counted {
    for id in ["1", "2", "3", "4", "5"] { after.count_change(id, user_id, :edited) }
  }

  saved_state.run_rules(before, after, edit tx)
  "{try tx.broken_rule}"
}

fn is_allowed(user_id: Str, role: Role, make_edit: fn(edit State)) -> Bool {
  broken_rule(user_id, role, make_edit) is none
}

// What a lead teacher's edit breaks. The tests name the rule, so that another can't cover for it.
fn broken_by(make_edit: fn(edit State)) -> Text? { broken_rule("lee", :lead, make_edit) }

fn State.offer(edit self, id: Str, number: Int, release: Release) {
  @releases.put((id, number), release)
  @on_offer.put(id, number)
}

test "only a lead teacher can set someone else's name" {
  expect is_allowed("ann", :member, db => db.names.put("ann", "Ann"))
  expect not is_allowed("bo", :teacher, db => db.names.put("ann", "Ann"))
  expect is_allowed("bo", :lead, db => db.names.put("ann", "Ann"))
}

test "only its teacher or a lead teacher can change a class" {
  rule = "only its teacher or a lead teacher can change a class"
  edited = draft_by("ann", "Slow flow", stage: :drafting, revision: 2)
  taken = draft_by("bo", "Mine now", stage: :drafting, revision: 2)
  expect is_allowed("ann", :teacher, db => db.drafts.put("1", edited))
  expect is_allowed("bo", :lead, db => db.drafts.put("1", edited))
  expect broken_rule("ann", :member, db => db.drafts.put(each("1", "2"), edited)) == rule
  expect broken_rule("bo", :teacher, db => db.drafts.put(each("1", "2"), edited)) == rule
  expect broken_rule("bo", :teacher, db => db.drafts.put("1", taken)) == rule
  expect broken_rule("bo", :teacher, db => db.drafts.remove(each("1", "3"))) == rule
}

test "an edit is a new revision, and takes the class out of review" {
  unnoticed = each(
    draft_by("ann", "Slow flow", stage: :drafting),
    draft_by("ann", "Slow flow", revision: 2),
    draft_by("ann", "Flow", revision: 2, pose_name: "Crow"),
  )
  expect broken_by(db => db.drafts.put("1", unnoticed))
    == "an edit is a new revision, and isn't in review"
  expect broken_by(db => db.drafts.put("3", draft_by("ann", "Flow", revision: 2))) is none
}

test "a release never changes" {
  rule = "a release never changes"
  expect broken_by(db => db.releases.put(("1", 1), release_of("Flow"))) == rule
  expect broken_by(db => db.releases.remove((each("1", "4", "5"), 1))) == rule
}

test "only a lead teacher can release or withdraw a class" {
  role = each(Role.member, Role.teacher, Role.lead)
  rule: Text? = if role is :lead {
    none
  } else {
    "only a lead teacher can release or withdraw a class"
  }

  expect broken_rule("ann", role, db => db.offer("1", 2, release_of("Flow"))) == rule
  expect broken_rule("ann", role, db => db.on_offer.remove("1")) == rule
}

test "what's released is the class that was in review" {
  rule = "what's released is the class that was in review"
  expect broken_by(db => db.offer("1", 2, release_of("Other name"))) == rule
  expect broken_by(db => db.offer("1", 2, release_of("Flow", pose_name: "Crow"))) == rule
  expect broken_by(db => db.offer(each("2", "3"), 1, release_of("Flow"))) == rule
}

fn broken_by_releasing(versions: List<Version>) -> Text? {
  broken_by(db => db.offer("1", 2, Release { ..release_of("Flow"), versions }))
}

test "a release has the planner's versions, and no length twice" {
  (rule, sequence) = ("a release has the planner's versions, one a length", sequence_with("Flow"))
  (short, medium) = (planner.fit(sequence, :short), planner.fit(sequence, :medium))
  expect broken_by_releasing([short, medium]) is none and broken_by_releasing([medium]) is none
  expect broken_by_releasing([short, short]) == rule

  (flow, twist) = (short.poses[0], short.poses[1])
  other_poses: List<Timed> = each(
    [Timed { ..flow, seconds: 900 }],
    [Timed { ..flow, seconds: flow.seconds - 5 }, Timed { ..twist, seconds: twist.seconds + 5 }],
  )
  other_cut = Version { ..short, poses: other_poses }
  expect broken_by_releasing([other_cut]) == rule
  expect broken_by_releasing([medium, other_cut]) == rule
}

test "only a release is on offer" {
  expect broken_by(db => db.on_offer.put("1", 2)) == "only a release is on offer"
}

test "a release that was replaced or withdrawn never comes back" {
  expect broken_by(db => db.on_offer.put(each("4", "5"), 1))
    == "a release that has gone off offer never comes back"
}

test "a new release has the next number, and takes the place of the last" {
  expect broken_by(db => db.releases.put(("1", 2), release_of("Flow")))
    == "a new release takes the place of the last"
  expect broken_by(db => db.offer("1", each(0, 3), release_of("Flow")))
    == "what's on offer is a class's latest release"
}

test "a class isn't deleted while it's on offer, or offered as it's deleted" {
  rule = "a deleted class isn't on offer"
  expect broken_by(db => db.drafts.remove("1")) == rule
  expect broken_by(db => db.drafts.remove(each("3", "5"))) is none
  expect broken_by(db => {
    db.offer("1", 2, release_of("Flow"))
    db.drafts.remove("1")
  }) == rule
}

test "a change to a class is counted for whoever made it, unless it's only sent for review" {
  rule = "a change to a class is counted for whoever made it"
  change = each(Change.all)
  (id, user_id, is_right) = each(("1", "lee", true), ("1", "ann", false), ("3", "lee", false))
  expect broken_rule("lee", :lead, is_counted: false, db => {
    match change {
      :edited => db.drafts.put("1", draft_by("ann", "Slow flow", stage: :drafting, revision: 2))
      :taken_back => db.drafts.put("1", draft_by("ann", "Flow", stage: :drafting, revision: 2))
      :sent_back =>
        db.drafts.put("1", draft_by("ann", "Flow", stage: :sent_back("No"), revision: 2))
      :released => db.offer("1", 2, release_of("Flow"))
      :withdrawn => db.on_offer.remove("1")
    }

    db.count_change(id, user_id, change)
  }) == if is_right { none } else { some(Text(rule)) }

  sent = draft_by("ann", "Flow", revision: 2)
  expect broken_rule("ann", :teacher, is_counted: false, db => db.drafts.put("3", sent)) is none
}
