// Teachers' classes: listing them, and starting one.
import server/backend { Tx, User }
import server/private_rows { Private }
import ../share/details { Details }
import ./access
import ./account
import ./state { Draft, State }

pub data ListedClass { key id: Text, details: Details, teacher: Text, changed_at: Moment }

// The class that was changed last comes first.
export query list(user: User, db: State) -> List<ListedClass> {
  classes = access.classes(db, user).sorted_by(class => class.draft.changed_at).reversed()
  classes.map(class => ListedClass {
    id: class.id,
    details: class.draft.details,
    teacher: account.name_of(db, class.teacher_id),
    changed_at: class.draft.changed_at,
  })
}

// Returns the new class's id.
export mutation create(edit db: State, edit tx: Tx, details: Details) -> Text {
  access.check_teacher(tx.role)
  id = tx.new_id()
  db.drafts.insert(id, Private(tx.user_id, Draft { details, changed_at: tx.now }))
  id
}
