// Teachers' classes: listing, opening, starting, describing, copying and deleting them.
import calls { Edit, Seen }
import server/backend { Tx, User }
import server/private_rows { Private }
import ../share/details { Details, Title }
import ../share/sequence { Sequence }
import ../share/stamps { Reviewed, Stamp }
import ../share/version { Length }
import ./access { Class }
import ./account
import ./dropping
import ./explaining { Plan }
import ./planner
import ./review
import ./state { Draft, Stage, State }
import ./status { Status }

pub data ListedClass {
  key id: Text,
  title: Text,
  teacher: Text,
  status: Status,
  on_offer: List<Length>,
  changed_at: Moment,
}

// The class that was changed last comes first.
export query list(user: User, db: State) -> List<ListedClass> {
  // There can be any number of classes, and one can take a while to plan.
  claim never uses dropping.choose

  listed = access.classes(db, user, class => some(ListedClass {
    id: class.id,
    title: class.draft.details.title,
    teacher: account.name_of(db, class.teacher_id),
    status: status.of(db, class),
    on_offer: db.release_on_offer(class.id)?.lengths() else [],
    changed_at: class.draft.changed_at,
  }))

  listed.sorted_by(class => class.changed_at).reversed()
}

pub data Fit { key id: Text, lengths: List<Length> }

// The lengths that these classes fit. It leaves out any that the user can't open.
export query fits(user: User, db: State, ids: List<Text>) -> List<Fit> {
  wanted = Set.of(ids)
  access.classes(db, user, class => if wanted.has(class.id) {
    some(Fit { id: class.id, lengths: planner.lengths_that_fit(class.draft.sequence) })
  } else {
    none
  })
}

pub data OpenClass {
  reviewed: Reviewed,
  details: Details,
  status: Status,
  sequence: Sequence,
  plans: List<Plan>,
}

export query one(user: User, db: State, id: Text) -> OpenClass {
  // It shows the saved class, under the revision that a decision will name.
  claim if succeeds {
    db.drafts.row(id) is some(stored)
      and access.open(stored, user.id, user.role) is some(draft)
      and (result.reviewed.stamp.id, result.reviewed.stamp.revision) == (id, draft.revision)
      and (result.details, result.sequence) == (draft.details, draft.sequence)
  }

  // It shows the planner's versions, which are the only ones that `State.rules` lets be released.
  claim if succeeds {
    every plan in result.plans {
      plan.version == planner.version_of(result.sequence, plan.length)
    }
  }

  class = access.class_to_read(db, user, id)
  plans = explaining.plans(class.draft.sequence)
  OpenClass {
    reviewed: review.as_shown(db, class, user.id, plans.filter_map(plan => plan.version)),
    details: class.draft.details,
    status: status.of(db, class),
    sequence: class.draft.sequence,
    plans,
  }
}

// Returns the new class's id.
export mutation create(edit db: State, edit tx: Tx, details: Details) -> Text {
  claim if succeeds { added(old db, db, tx, result)?.details == details }

  add(edit db, edit tx, details, Sequence {})
}

// The copy belongs to whoever makes it. Returns its id.
export mutation duplicate(edit db: State, edit tx: Tx, id: Text) -> Text {
  claim if succeeds {
    draft_in(old db, tx, id) is some(original)
      and added(old db, db, tx, result) is some(copied)
      and copied.sequence == original.sequence
      and copied.details == Details { ..original.details, title: copied.details.title }
      and copied.details.title.starts_with(original.details.title)
  }

  draft = access.class_to_change(db, tx, id).draft
  title = Title.of("{draft.details.title} (copy)") else draft.details.title
  add(edit db, edit tx, Details { ..draft.details, title }, draft.sequence)
}

export mutation describe(edit db: State, edit tx: Tx, id: Text, details: Edit<Details>) -> Details {
  claim if succeeds {
    edit_of(old db, db, tx, id) is some((was, now))
      and details.over(was.details) returns asked
      and (now.details, result) == (asked, asked)
      and now.sequence == was.sequence
  }

  class = access.class_to_change(db, tx, id)
  edited = details.over(class.draft.details)
  save_edit(edit db, tx, class, Draft { ..class.draft, details: edited })
  edited
}

export mutation delete(edit db: State, edit tx: Tx, seen: Seen<Stamp>) {
  class = review.class_as_seen(db, tx, seen)
  if db.on_offer.has(class.id) {
    fail calls.invalid("Members can see this class. A lead teacher has to withdraw it first.")
  }

  db.drafts.remove(class.id)
  db.changes.remove(class.id)
}

pub fn add(edit db: State, edit tx: Tx, details: Details, sequence: Sequence) -> Text {
  access.check_teacher(tx.role)
  id = tx.new_id()
  db.drafts.insert(id, Private(tx.user_id, Draft { details, sequence, changed_at: tx.now }))
  id
}

spec fn draft_in(db: State, tx: Tx, id: Str) -> Draft? {
  access.open(try db.drafts.row(id), tx.user_id, tx.role)
}

// The new class that a change gave this user. It's none if that also touched another class.
spec fn added(before: State, after: State, tx: Tx, id: Str) -> Draft? {
  is_alone = before.drafts.row(id) is none and after.drafts.differs_only_at(before.drafts, id)
  if is_alone and after.drafts.row(id)?.owner == tx.user_id {
    draft_in(after, tx, id)
  } else {
    none
  }
}

// A class before and after an edit. It's none if that also touched another class or anyone's name,
// gave this class to another teacher, or changed its stage other than to take it out of review.
pub spec fn edit_of(before: State, after: State, tx: Tx, id: Str) -> (Draft, Draft)? {
  is_alone = after.drafts.differs_only_at(before.drafts, id)
    and identical(after.names, before.names)
    and after.drafts.row(id)?.owner == before.drafts.row(id)?.owner
  (was, now) = (try draft_in(before, tx, id), try draft_in(after, tx, id))
  keeps_stage = now.stage == was.stage or (was.stage is :in_review and now.stage is :drafting)
  if is_alone and keeps_stage { (was, now) } else { none }
}

// An edit takes a class out of review, so that nothing is released while it's half changed. Saving
// a form as it was isn't an edit.
pub fn save_edit(edit db: State, tx: Tx, class: Class, edited: Draft) {
  proved require class.is_saved_for(db, tx.user_id, tx.role)

  if edited == class.draft { return }
  stage: Stage = if edited.stage is :in_review { :drafting } else { edited.stage }
  save(edit db, tx, class, Draft { ..edited, stage })
  db.count_change(class.id, tx.user_id, :edited)
}

pub fn save(edit db: State, tx: Tx, class: Class, changed: Draft) {
  proved require class.is_saved_for(db, tx.user_id, tx.role)
  proved require if changed.stage is :in_review {
    identical(changed.details, class.draft.details)
      and identical(changed.sequence, class.draft.sequence)
  }

  claim (old db).drafts.row(class.id) is some(was)
    and db.drafts.row(class.id) is some(now)
    and state.is_revised(was, now, tx)

  draft = Draft { ..changed, revision: class.draft.revision + 1, changed_at: tx.now }
  db.drafts.put(class.id, Private(class.teacher_id, draft))
}
