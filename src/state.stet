// What the server saves, and the rules that it follows. Rows are held in memory, and each change is
// synced to a log on disk before the reply is sent.
import server/members
import server/private_rows { Private }
import server/saved_state
import server/store
import ../share/details { Details }
import ../share/sequence { Sequence }
import ./roles { Role }

pub type UserName = Text
  where not it.is_blank() and it.char_count() <= 100, "Enter a name of up to 100 characters."

// A teacher's working copy of a class. `revision` goes up with each change.
pub data Draft {
  details: Details,
  sequence: Sequence = Sequence {},
  revision: Int = 1,
  changed_at: Moment,
}

pub type State {
  // By user id. Show these to others, and not email addresses.
  pub names: store.Table<Text, UserName> = store.Table(),

  // By class id. Each belongs to its teacher.
  pub drafts: store.Table<Text, Private<Draft>> = store.Table(),
}

pub State is store.Tables

pub const database = saved_state.Database<State>.new()

// Users sign in with an email address that they've shown is theirs. Their session is in a cookie.
pub const store_options: saved_state.Options = saved_state.Options {
  members: members.Options {
    token_transport: :cookie,
    names: :confirmed_emails,
    top_role: Role.lead.rank(),  // so that a lead teacher who leaves can be removed by another
  },
}

pub State is saved_state.Stored {
  keeps_members = true
  keeps_jobs = true
  staff_role = Role.lead.rank()

  // This runs after every change, whichever mutation, job or sign-up made it. If a rule is broken,
  // nothing is saved.
  fn rules(before: State, after: State, edit tx: saved_state.Tx) {
    State { names, drafts } = after
    is_lead = tx.role >= Role.lead.rank()
    is_teacher = tx.role >= Role.teacher.rank()

    only_own_name = names.all_changes(before.names, (member_id, _, _) => member_id == tx.user_id)
    tx.guard_rule("only a lead teacher can set someone else's name", only_own_name or is_lead)

    only_own_drafts = drafts.all_changes(before.drafts, (_, old_row, new_row) => {
      is_teacher
        and (old_row?.owner else tx.user_id) == tx.user_id
        and (new_row?.owner else tx.user_id) == tx.user_id
    })

    tx.guard_rule(
      "only its teacher or a lead teacher can change a class",
      only_own_drafts or is_lead,
    )
  }
}
