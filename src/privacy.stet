// Proves that a draft makes no difference to what someone who may not see it is sent, whether
// that's a reply or a refusal. Nothing calls this code.
import server/backend { User }
import server/private_rows { Private }
import ./classes
import ./history
import ./library
import ./roles { Role }
import ./state { Draft, State }

// Writing, changing or deleting any draft doesn't change a released class.
pub fn released_class_hides_drafts(
  edit db: State,
  user: User,
  asked_id: Text,
  id: Text,
  other: Private<Draft>?,
) -> ProofOnly<Bool> fails nothing {
  claim result

  before = outcome(() => library.one(user, db, asked_id))
  set_draft(edit db, id, other)
  after = outcome(() => library.one(user, db, asked_id))
  proof_only(identical(before, after))
}

// A member or another teacher who asks for a class can't even tell whether it exists.
pub fn class_screens_hide_draft(
  edit db: State,
  user: User,
  id: Text,
  other: Private<Draft>?,
) -> ProofOnly<Bool> fails nothing {
  claim result

  if may_see(user, db.drafts.get(id)) or may_see(user, other) { return proof_only(true) }
  before = (outcome(() => classes.one(user, db, id)), outcome(() => history.of_class(user, db, id)))
  set_draft(edit db, id, other)
  after = (outcome(() => classes.one(user, db, id)), outcome(() => history.of_class(user, db, id)))
  proof_only(identical(before, after))
}

// This doesn't call src/access.stet, or a mistake there would change the rule along with the code.
fn may_see(user: User, stored: Private<Draft>?) -> Bool {
  user.role >= Role.lead.rank() or (user.role >= Role.teacher.rank() and stored?.owner == user.id)
}

fn set_draft(edit db: State, id: Str, stored: Private<Draft>?) {
  if stored is some(row) { db.drafts.put(id, row) } else { db.drafts.remove(id) }
}

type Outcome<T, E> = replied(T) | refused(E)

fn outcome<T, E>(query: fn() -> T fails E) -> Outcome<T, E> {
  :replied(query() catch refusal { return :refused(refusal) })
}
