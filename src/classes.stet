// Teachers' classes: listing, starting, describing, copying and deleting them.
import calls { Edit, Seen }
import server/backend { Tx, User }
import server/private_rows { Private }
import ../share/details { Details, Title }
import ../share/sequence { Sequence }
import ../share/version { Length, Version }
import ./access { Class }
import ./account
import ./changes { Change }
import ./dropping
import ./explaining { Plan }
import ./planner
import ./state { Draft, Stage, State }
import ./status { Status }

pub data ListedClass {
  key id: Text,
  title: Text,
  teacher: Text,
  status: Status,
  on_offer: List<Length>,
  changed_at: Moment,
}

// The class that was changed last comes first.
export query list(user: User, db: State) -> List<ListedClass> {
  // There can be any number of classes, and one can take a while to plan.
  claim never uses dropping.choose

  listed = access.classes(db, user, class => some(ListedClass {
    id: class.id,
    title: class.draft.details.title,
    teacher: account.name_of(db, class.teacher_id),
    status: status.of(db, class),
    on_offer: db.release_on_offer(class.id)?.lengths() else [],
    changed_at: class.draft.changed_at,
  }))

  listed.sorted_by(class => class.changed_at).reversed()
}

pub data Fit { key id: Text, lengths: List<Length> }

// The lengths that these classes fit. It leaves out any that the user can't open.
export query fits(user: User, db: State, ids: List<Text>) -> List<Fit> {
  wanted = Set.of(ids)
  access.classes(db, user, class => if wanted.has(class.id) {
    some(Fit { id: class.id, lengths: planner.lengths_that_fit(class.draft.sequence) })
  } else {
    none
  })
}

// The class as someone saw it when they decided what to do with it. It has the teacher's name and
// the versions too, since a release has those, and they can change without a new revision.
pub data Stamp { id: Text, revision: Int, teacher: Text, outlines: List<Outline> }

pub fn Stamp.new(db: State, class: Class) -> Stamp {
  versions = Length.all.filter_map(length => planner.version_of(class.draft.sequence, length))
  teacher = account.name_of(db, class.teacher_id)
  Stamp { id: class.id, revision: class.draft.revision, teacher, outlines: versions.map(outline) }
}

// What tells two versions of one revision apart: the poses that are kept, their times, and the
// rounds of those that are in a series.
pub data Outline {
  length: Length,
  holds: List<(Text, Int)>,
  rounds: List<(Text, Int)>,
  rest_seconds: Int,
}

pub fn outline(version: Version) -> Outline {
  holds = version.poses.map(timed => (timed.id, timed.seconds))
  rounds = version.poses.filter_map(timed => timed.repeat.map(it => (timed.id, Int(it.rounds))))
  Outline { length: version.length, holds, rounds, rest_seconds: version.rest_seconds }
}

// All that people other than one user have done to a class. That includes its teacher's choice of
// name, unless it's that user's own class.
pub data ByOthers { changes: List<(Change, Int)>, teacher: Text? }

pub fn ByOthers.new(db: State, class: Class, user_id: Str) -> ByOthers {
  teacher = if class.teacher_id == user_id {
    none
  } else {
    some(account.name_of(db, class.teacher_id))
  }

  ByOthers { changes: db.changes_to(class.id).by_others(user_id), teacher }
}

pub data OpenClass {
  stamp: Stamp,
  by_others: ByOthers,
  details: Details,
  status: Status,
  sequence: Sequence,
  plans: List<Plan>,
}

export query one(user: User, db: State, id: Text) -> OpenClass {
  // It shows the saved class, under the revision that a decision will name.
  claim if succeeds {
    db.drafts.row(id) is some(stored)
      and access.open(stored, user.id, user.role) is some(draft)
      and (result.stamp.id, result.stamp.revision) == (id, draft.revision)
      and (result.details, result.sequence) == (draft.details, draft.sequence)
  }

  // It shows the planner's versions, which are the only ones that `State.rules` lets be released.
  claim if succeeds {
    every plan in result.plans {
      plan.version == planner.version_of(result.sequence, plan.length)
    }
  }

  class = access.class_to_read(db, user, id)
  plans = explaining.plans(class.draft.sequence)
  outlines = plans.filter_map(plan => plan.version.map(outline))
  teacher = account.name_of(db, class.teacher_id)
  OpenClass {
    stamp: Stamp { id: class.id, revision: class.draft.revision, teacher, outlines },
    by_others: ByOthers(db, class, user.id),
    details: class.draft.details,
    status: status.of(db, class),
    sequence: class.draft.sequence,
    plans,
  }
}

// Returns the new class's id.
export mutation create(edit db: State, edit tx: Tx, details: Details) -> Text {
  claim if succeeds { added(old db, db, tx, result)?.details == details }

  add(edit db, edit tx, details, Sequence {})
}

// The copy belongs to whoever makes it. Returns its id.
export mutation duplicate(edit db: State, edit tx: Tx, id: Text) -> Text {
  claim if succeeds {
    draft_in(old db, tx, id) is some(original)
      and added(old db, db, tx, result) is some(copied)
      and copied.sequence == original.sequence
      and copied.details == Details { ..original.details, title: copied.details.title }
      and copied.details.title.starts_with(original.details.title)
  }

  draft = access.class_to_change(db, tx, id).draft
  title = Title.of("{draft.details.title} (copy)") else draft.details.title
  add(edit db, edit tx, Details { ..draft.details, title }, draft.sequence)
}

export mutation describe(edit db: State, edit tx: Tx, id: Text, details: Edit<Details>) -> Details {
  claim if succeeds {
    edit_of(old db, db, tx, id) is some((was, now))
      and details.over(was.details) returns asked
      and (now.details, result) == (asked, asked)
      and now.sequence == was.sequence
  }

  class = access.class_to_change(db, tx, id)
  edited = details.over(class.draft.details)
  save_edit(edit db, tx, class, Draft { ..class.draft, details: edited })
  edited
}

export mutation delete(edit db: State, edit tx: Tx, seen: Seen<Stamp>) {
  class = access.class_to_change(db, tx, seen.value.id)
  seen.check_unchanged(Stamp(db, class))
  if db.on_offer.has(class.id) {
    fail calls.invalid("Members can see this class. A lead teacher has to withdraw it first.")
  }

  db.drafts.remove(class.id)
  db.changes.remove(class.id)
}

pub fn add(edit db: State, edit tx: Tx, details: Details, sequence: Sequence) -> Text {
  access.check_teacher(tx.role)
  id = tx.new_id()
  db.drafts.insert(id, Private(tx.user_id, Draft { details, sequence, changed_at: tx.now }))
  id
}

spec fn draft_in(db: State, tx: Tx, id: Str) -> Draft? {
  access.open(try db.drafts.row(id), tx.user_id, tx.role)
}

// The new class that a change gave this user. It's none if that also touched another class.
spec fn added(before: State, after: State, tx: Tx, id: Str) -> Draft? {
  is_alone = before.drafts.row(id) is none and after.drafts.differs_only_at(before.drafts, id)
  if is_alone and after.drafts.row(id)?.owner == tx.user_id {
    draft_in(after, tx, id)
  } else {
    none
  }
}

// A class before and after an edit. It's none if that also touched another class or anyone's name,
// gave this class to another teacher, or changed its stage other than to take it out of review.
pub spec fn edit_of(before: State, after: State, tx: Tx, id: Str) -> (Draft, Draft)? {
  is_alone = after.drafts.differs_only_at(before.drafts, id)
    and identical(after.names, before.names)
    and after.drafts.row(id)?.owner == before.drafts.row(id)?.owner
  (was, now) = (try draft_in(before, tx, id), try draft_in(after, tx, id))
  keeps_stage = now.stage == was.stage or (was.stage is :in_review and now.stage is :drafting)
  if is_alone and keeps_stage { (was, now) } else { none }
}

// An edit takes a class out of review, so that nothing is released while it's half changed. Saving
// a form as it was isn't an edit.
pub fn save_edit(edit db: State, tx: Tx, class: Class, edited: Draft) {
  proved require class.is_saved_for(db, tx.user_id, tx.role)

  if edited == class.draft { return }
  stage: Stage = if edited.stage is :in_review { :drafting } else { edited.stage }
  save(edit db, tx, class, Draft { ..edited, stage })
  db.count_change(class.id, tx.user_id, :edited)
}

pub fn save(edit db: State, tx: Tx, class: Class, changed: Draft) {
  proved require class.is_saved_for(db, tx.user_id, tx.role)
  proved require if changed.stage is :in_review {
    identical(changed.details, class.draft.details)
      and identical(changed.sequence, class.draft.sequence)
  }

  claim (old db).drafts.row(class.id) is some(was)
    and db.drafts.row(class.id) is some(now)
    and state.is_revised(was, now, tx)

  draft = Draft { ..changed, revision: class.draft.revision + 1, changed_at: tx.now }
  db.drafts.put(class.id, Private(class.teacher_id, draft))
}
