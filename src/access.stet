// Who may do what. Queries and mutations get their rows from these functions, and don't test the
// user themselves.
import calls
import server/backend { User }
import server/private_rows { Private }
import ./roles { Role }
import ./state { Draft, State }

pub fn is_teacher(rank: Int) -> Bool { rank >= Role.teacher.rank() }
pub fn is_lead(rank: Int) -> Bool { rank >= Role.lead.rank() }

pub fn check_teacher(rank: Int) {
  if not is_teacher(rank) { fail calls.forbidden("Only teachers can plan classes.") }
}

// This is the only way to look inside a saved draft.
pub fn open(stored: Private<Draft>, user_id: Str, rank: Int) -> read Draft? {
  from stored

  claim (result is not none)
    == (rank >= Role.lead.rank() or (rank >= Role.teacher.rank() and stored.owner == user_id))

  if is_lead(rank) { return stored.read(private_rows.read_as(stored.owner)) }
  if is_teacher(rank) { stored.read(private_rows.read_as(user_id)) } else { none }
}

// A class's draft, in the hands of someone who may see it and change it.
pub data Class { id: Text, teacher_id: Text, draft: Draft }

// A teacher gets their own classes, and a lead teacher gets everyone's.
pub fn classes(db: State, user: User) -> List<Class> {
  check_teacher(user.role)
  var found = List<Class>()
  for row in db.drafts.all() {
    stored = row.value()
    draft = open(stored, user.id, user.role) else continue
    found.push(Class { id: row.key(), teacher_id: stored.owner, draft })
  }

  found
}
