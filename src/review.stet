// A class's way to members: its teacher sends it for review, and a lead teacher sends it back or
// releases it. share/stamps.stet says when a decision is stopped because the class has changed.
import calls { Seen }
import server/backend { Staff, Tx }
import ../share/details { Remark }
import ../share/sequence { Sequence }
import ../share/stamps { Reviewed, Stamp }
import ../share/version { Length, Version }
import ./access { Class }
import ./account
import ./classes
import ./planner
import ./state { Draft, Release, State }

export mutation submit(edit db: State, edit tx: Tx, seen: Seen<Stamp>) {
  claim identical(db.on_offer, (old db).on_offer)

  // It ends up in review, which is why `State.rules` doesn't need this change to be counted.
  claim if succeeds {
    db.drafts.row(seen.value.id) is some(stored)
      and access.open(stored, tx.user_id, tx.role)?.stage is some(:in_review)
  }

  class = class_as_seen(db, tx, seen)
  if planner.lengths_that_fit(class.draft.sequence).is_empty() {
    fail calls.invalid("The class doesn't fit any length yet, so there's nothing to review.")
  }

  classes.save(edit db, tx, class, Draft { ..class.draft, stage: :in_review })
}

export mutation take_back(edit db: State, edit tx: Tx, seen: Seen<Stamp>) {
  claim identical(db.on_offer, (old db).on_offer)

  class = class_as_seen(db, tx, seen)
  check_in_review(class)
  classes.save(edit db, tx, class, Draft { ..class.draft, stage: :drafting })
  db.count_change(class.id, tx.user_id, :taken_back)
}

export mutation send_back(
  _: Staff,
  edit db: State,
  edit tx: Tx,
  seen: Seen<Reviewed>,
  note: Remark,
) {
  claim identical(db.on_offer, (old db).on_offer)
  claim if succeeds { knows_of_others(old db, tx, seen.value) }

  class = class_as_reviewed(db, tx, seen)
  if note.is_blank() {
    fail calls.invalid("Tell the teacher what to change.", field: "note")
  }

  classes.save(edit db, tx, class, Draft { ..class.draft, stage: :sent_back(note) })
  db.count_change(class.id, tx.user_id, :sent_back)
}

// The new release takes the place of the last, at every length.
export mutation release(
  _: Staff,
  edit db: State,
  edit tx: Tx,
  seen: Seen<Reviewed>,
  lengths: List<Length>,
) {
  // What goes on offer is the revision that the lead teacher saw, under the name and in the
  // versions that they saw, at just the lengths that they chose.
  claim if succeeds {
    (old db).drafts.row(seen.value.stamp.id) is some(stored)
      and access.open(stored, tx.user_id, tx.role) is some(reviewed)
      and reviewed.revision == seen.value.stamp.revision
      and db.release_on_offer(seen.value.stamp.id) is some(added)
      and added.sequence == reviewed.sequence
      and added.teacher == seen.value.stamp.teacher
      and (every version in added.versions {
        seen.value.stamp.outlines.has(stamps.outline(version))
      })
      and every length: Length { added.lengths().has(length) == lengths.has(length) }
  }

  claim leaves_other_offers(old db, db, seen.value.stamp.id)
  claim if succeeds { knows_of_others(old db, tx, seen.value) }

  class = class_as_reviewed(db, tx, seen)
  draft = class.draft
  number = db.releases.count_under(class.id) + 1
  db.releases.insert((class.id, number), Release {
    details: draft.details,
    sequence: draft.sequence,
    versions: versions_of(draft.sequence, lengths),
    teacher: account.name_of(db, class.teacher_id),
    released_by: account.name_of(db, tx.user_id),
    released_at: tx.now,
  })

  db.put_on_offer(class.id, number)
  classes.save(edit db, tx, class, Draft { ..draft, stage: :drafting })
  db.count_change(class.id, tx.user_id, :released)
}

// `number` is the release that the lead teacher saw on offer.
export mutation withdraw(_: Staff, edit db: State, edit tx: Tx, id: Text, number: Seen<Int>) {
  claim succeeds == ((old db).on_offer.row(id) == number.value)
  claim if succeeds { db.on_offer.row(id) is none }
  claim leaves_other_offers(old db, db, id)

  offered = db.on_offer.get(id) else fail calls.not_found("That class has already been withdrawn.")
  number.check_unchanged(offered)
  db.take_off_offer(id)
  db.count_change(id, tx.user_id, :withdrawn)
}

// A decision on one class never takes another from members, or changes which release they see.
spec fn leaves_other_offers(before: State, after: State, id: Str) -> Bool {
  every other: Text {
    other == id or after.on_offer.row(other) == before.on_offer.row(other)
  }
}

// Nobody else has changed the class since it was read.
spec fn knows_of_others(db: State, tx: Tx, reviewed: Reviewed) -> Bool {
  reviewed.by_others == db.changes_to(reviewed.stamp.id).by_others(tx.user_id)
}

fn versions_of(sequence: Sequence, lengths: [Length]) -> List<Version> {
  if lengths.is_empty() {
    fail calls.invalid("Choose a length to release.", field: "lengths")
  }

  Length.all.filter(length => lengths.has(length)).map(length => {
    planner.version_of(sequence, length)
      else fail calls.invalid("The class doesn't fit {length.minutes} minutes.")
  })
}

// This is the only place where a Reviewed or a Stamp is put together. It's given the class's
// versions, so that a caller who has them needn't plan it twice.
pub fn as_shown(db: State, class: Class, user_id: Str, versions: [Version]) -> Reviewed {
  Reviewed {
    stamp: Stamp {
      id: class.id,
      revision: class.draft.revision,
      teacher: account.name_of(db, class.teacher_id),
      outlines: versions.map(stamps.outline),
    },
    by_others: db.changes_to(class.id).by_others(user_id),
    is_own_class: class.teacher_id == user_id,
  }
}

fn as_it_stands(db: State, tx: Tx, class: Class) -> Reviewed {
  versions = Length.all.filter_map(length => planner.version_of(class.draft.sequence, length))
  as_shown(db, class, tx.user_id, versions)
}

pub fn class_as_seen(db: State, tx: Tx, seen: Seen<Stamp>) -> Class {
  class = access.class_to_change(db, tx, seen.value.id)
  seen.check_unchanged(as_it_stands(db, tx, class).stamp)
  class
}

fn class_as_reviewed(db: State, tx: Tx, seen: Seen<Reviewed>) -> Class {
  class = access.class_to_change(db, tx, seen.value.stamp.id)
  now = as_it_stands(db, tx, class)
  seen.check_unchanged(now, message: now.reason_to_stop(seen.value))
  check_in_review(class)
  class
}

fn check_in_review(class: Class) {
  if class.draft.stage is not :in_review {
    fail calls.invalid("That class isn't waiting for review.")
  }
}
