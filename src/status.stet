// Where a class stands, between its teacher, the lead teacher and the members.
import ./access { Class }
import ./state { State }

// A class is `:edited` if members see an earlier release of it.
pub type Status = draft | in_review | sent_back(note: Text) | released | edited

pub fn of(db: State, class: Class) -> Status {
  draft = class.draft
  if draft.stage is :in_review { return :in_review }
  if draft.stage is :sent_back(note) { return :sent_back(note) }

  release = db.release_on_offer(class.id) else return :draft
  if release.details == draft.details and release.sequence == draft.sequence {
    :released
  } else {
    :edited
  }
}
