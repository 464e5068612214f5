// Who may do what. Queries and mutations get their rows from these functions, and don't test the
// user themselves.
import calls
import server/backend { Tx, User }
import server/private_rows { Private }
import ./roles { Role }
import ./state { Draft, State }

pub fn is_teacher(rank: Int) -> Bool { rank >= Role.teacher.rank() }
pub fn is_lead(rank: Int) -> Bool { rank >= Role.lead.rank() }

pub fn check_teacher(rank: Int) {
  if not is_teacher(rank) { fail calls.forbidden("Only teachers can plan classes.") }
}

// This is the only way to look inside a saved draft.
pub fn open(stored: Private<Draft>, user_id: Str, rank: Int) -> read Draft? {
  from stored

  claim (result is not none)
    == (rank >= Role.lead.rank() or (rank >= Role.teacher.rank() and stored.owner == user_id))

  if is_lead(rank) { return stored.read(private_rows.read_as(stored.owner)) }
  if is_teacher(rank) { stored.read(private_rows.read_as(user_id)) } else { none }
}

// A class's draft, in the hands of someone who may see it and change it.
pub data Class { id: Text, teacher_id: Text, draft: Draft }

// The class is just as it's saved, and this user may open it.
pub spec fn Class.is_saved_for(self, db: State, user_id: Str, rank: Int) -> Bool {
  db.drafts.row(@id) is some(stored)
    and stored.owner == @teacher_id
    and open(stored, user_id, rank) is some(draft)
    and identical(draft, @draft)
}

// What `pick` makes of each of a teacher's own classes, or for a lead teacher, of everyone's. Pick
// only a little, since a request has no room for all the drafts at once.
pub fn classes<T: Owned>(db: State, user: User, pick: fn(Class) -> T?) -> List<T> {
  check_teacher(user.role)
  var found = List<T>()
  for row in db.drafts.all() {
    stored = row.value()
    draft = open(stored, user.id, user.role) else continue
    if pick(Class { id: row.key(), teacher_id: stored.owner, draft }) is some(picked) {
      found.push(picked)
    }
  }

  found
}

pub fn count_to_review(db: State, user: User) -> Int {
  if not is_lead(user.role) { return 0 }
  classes(db, user, class => some(class.draft.stage is :in_review)).count(is_waiting => is_waiting)
}

pub fn class_to_read(db: State, user: User, id: Str) -> Class { class(db, user.id, user.role, id) }
pub fn class_to_change(db: State, tx: Tx, id: Str) -> Class { class(db, tx.user_id, tx.role, id) }

// Another teacher's class gets the same answer as one that isn't there.
fn class(db: State, user_id: Str, rank: Int, id: Str) -> Class {
  claim if succeeds { result.id == id and result.is_saved_for(db, user_id, rank) }

  check_teacher(rank)
  if db.drafts.get(id) is some(stored) and open(stored, user_id, rank) is some(draft) {
    return Class { id, teacher_id: stored.owner, draft }
  }

  fail calls.not_found("That class has been deleted, or isn't one of yours.")
}
