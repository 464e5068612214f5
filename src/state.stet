// What the server saves, and the rules that it follows. Rows are held in memory, and each change is
// synced to a log on disk before the reply is sent.
import server/members
import server/private_rows { Private }
import server/saved_state
import server/store
import ../share/details { Details, Remark }
import ../share/sequence { Sequence }
import ../share/stamps { Change }
import ../share/version { Length, Version }
import ./access
import ./changes { Changes }
import ./planner
import ./roles { Role }

pub type UserName = Text
  where not it.is_blank() and it.char_count() <= 100, "Enter a name of up to 100 characters."

pub type Stage = drafting | in_review | sent_back(note: Remark)

// A teacher's working copy of a class. `revision` goes up with each change.
pub data Draft {
  details: Details,
  sequence: Sequence = Sequence {},
  stage: Stage = :drafting,
  revision: Int = 1,
  changed_at: Moment,
}

// What a lead teacher released. It has its own copy of everything, so no later edit can reach it.
pub data Release {
  details: Details,
  sequence: Sequence,
  versions: List<Version>,
  teacher: Text,
  released_by: Text,
  released_at: Moment,
} where not versions.is_empty(), versions.all(version => version.is_cut_from(sequence))

pub fn Release.lengths(self) -> List<Length> { @versions.map(version => version.length) }

pub type State {
  // By user id. Show these to others, and not email addresses.
  pub names: store.Table<Text, UserName> = store.Table(),

  // By class id. Each belongs to its teacher.
  pub drafts: store.Table<Text, Private<Draft>> = store.Table(),

  // By class id and number. A class's releases count from 1.
  pub releases: store.Table<(Text, Int), Release> = store.Table(),

  // The number of the release that members see, by class id. Only the two methods below can change
  // it, and main.stet claims who calls them.
  pub readonly on_offer: store.Table<Text, Int> = store.Table(),

  // By class id.
  pub changes: store.Table<Text, Changes> = store.Table(),
}

pub State is store.Tables

pub fn State.put_on_offer(edit self, class_id: Str, number: Int) { @on_offer.put(class_id, number) }
pub fn State.take_off_offer(edit self, class_id: Str) { @on_offer.remove(class_id) }

pub fn State.release_on_offer(self, class_id: Str) -> Release? {
  @releases.get((class_id, try @on_offer.get(class_id)))
}

pub fn State.changes_to(self, class_id: Str) -> Changes { @changes.get(class_id) else Changes {} }

pub fn State.count_change(edit self, class_id: Str, user_id: Str, change: Change) {
  var counted = @changes_to(class_id)
  counted.count(user_id, change)
  @changes.put(class_id, counted)
}

pub const database = saved_state.Database<State>.new()

// Users sign in with an email address that they've shown is theirs. Their session is in a cookie.
pub const store_options: saved_state.Options = saved_state.Options {
  members: members.Options {
    token_transport: :cookie,
    names: :confirmed_emails,
    top_role: Role.lead.rank(),  // so that a lead teacher who leaves can be removed by another
  },
}

pub State is saved_state.Stored {
  keeps_members = true
  keeps_jobs = true
  staff_role = Role.lead.rank()

  // This runs after every change, whichever mutation, job or sign-up made it. If a rule is broken,
  // nothing is saved.
  fn rules(before: State, after: State, edit tx: saved_state.Tx) {
    State { names, drafts, releases, on_offer, changes: _ } = after
    is_lead = tx.role >= Role.lead.rank()
    is_teacher = tx.role >= Role.teacher.rank()

    only_own_name = names.all_changes(before.names, (member_id, _, _) => member_id == tx.user_id)
    tx.guard_rule("only a lead teacher can set someone else's name", only_own_name or is_lead)

    only_own_drafts = drafts.all_changes(before.drafts, (_, old_row, new_row) => {
      is_teacher
        and (old_row?.owner else tx.user_id) == tx.user_id
        and (new_row?.owner else tx.user_id) == tx.user_id
    })

    kept_own_drafts = tx.keeps_rule(
      "only its teacher or a lead teacher can change a class",
      only_own_drafts or is_lead,
    )
    proved require kept_own_drafts

    are_revised = drafts.all_changes(before.drafts, (_, old_row, new_row) => {
      old_row is not some(was) or new_row is not some(now) or is_revised(was, now, tx)
    })

    kept_revised = tx.keeps_rule("an edit is a new revision, and isn't in review", are_revised)
    proved require kept_revised

    kept_releases =
      tx.keeps_rule("a release never changes", releases.all_old_rows(before.releases, _ => false))
    proved require kept_releases

    is_library_untouched = releases.all_changes(before.releases, (_, _, _) => false)
      and on_offer.all_changes(before.on_offer, (_, _, _) => false)
    kept_library = tx.keeps_rule(
      "only a lead teacher can release or withdraw a class",
      is_library_untouched or is_lead,
    )
    proved require kept_library

    are_reviewed = releases.all_changes(before.releases, (key, _, release) => {
      release is not some(added) or is_as_reviewed(before, tx, key.0, added)
    })

    kept_reviewed = tx.keeps_rule("what's released is the class that was in review", are_reviewed)
    proved require kept_reviewed

    are_planned = releases.all_changes(before.releases, (_, _, release) => {
      release is not some(added) or is_as_planned(added)
    })

    kept_planned = tx.keeps_rule("a release has the planner's versions, one a length", are_planned)
    proved require kept_planned

    are_new = on_offer.all_changes(before.on_offer, (id, _, offered) => {
      offered is not some(number) or not before.releases.has((id, number))
    })

    kept_new = tx.keeps_rule("a release that has gone off offer never comes back", are_new)
    proved require kept_new

    are_offered = releases.all_changes(before.releases, (key, _, _) => on_offer.get(key.0) == key.1)
    kept_offered = tx.keeps_rule("a new release takes the place of the last", are_offered)
    proved require kept_offered

    // A class that ends up in review was only sent there, since an edit takes it out.
    are_counted = drafts.all_changes(before.drafts, (id, old_row, new_row) => {
      old_row is none
        or new_row is not some(now)
        or access.open(now, tx.user_id, tx.role)?.stage is some(:in_review)
        or is_counted(before, after, tx, id)
    }) and on_offer.all_changes(before.on_offer, (id, _, _) => is_counted(before, after, tx, id))

    kept_counted = tx.keeps_rule("a change to a class is counted for whoever made it", are_counted)
    proved require kept_counted
  }

  fn invariants(before: State, after: State, edit checks: saved_state.Checks) {
    are_released = after.on_offer.all_changes(before.on_offer, (id, _, offered) => {
      offered is not some(number) or after.releases.has((id, number))
    })

    kept_released = checks.keeps_rule("only a release is on offer", are_released)
    proved require kept_released

    are_latest = after.on_offer.all_changes(before.on_offer, (id, _, offered) => {
      offered is not some(number) or number == after.releases.count_under(id)
    })

    kept_latest = checks.keeps_rule("what's on offer is a class's latest release", are_latest)
    proved require kept_latest

    // Either table can break this, by offering a class or by deleting one.
    have_classes = after.on_offer.all_changes(
      before.on_offer,
      (id, _, _) => after.has_class_if_offered(id),
    ) and after.drafts.all_changes(before.drafts, (id, _, _) => after.has_class_if_offered(id))
    kept_classes = checks.keeps_rule("a deleted class isn't on offer", have_classes)
    proved require kept_classes
  }
}

fn State.has_class_if_offered(self, id: Str) -> Bool { @drafts.has(id) or not @on_offer.has(id) }

// A decision names the revision that was seen, so that has to stand for just one state of the
// class.
pub fn is_revised(old_row: Private<Draft>, new_row: Private<Draft>, tx: saved_state.Tx) -> Bool {
  was = access.open(old_row, tx.user_id, tx.role) else return false
  now = access.open(new_row, tx.user_id, tx.role) else return false
  is_same_class = now.details == was.details and now.sequence == was.sequence
  now.revision > was.revision and (is_same_class or now.stage is not :in_review)
}

fn is_counted(before: State, after: State, tx: saved_state.Tx, id: Str) -> Bool {
  after.changes_to(id).times_by(tx.user_id) > before.changes_to(id).times_by(tx.user_id)
}

fn is_as_reviewed(before: State, tx: saved_state.Tx, id: Str, release: Release) -> Bool {
  stored = before.drafts.get(id) else return false
  draft = access.open(stored, tx.user_id, tx.role) else return false
  draft.stage is :in_review
    and draft.details == release.details
    and draft.sequence == release.sequence
}

// The review screen shows these same versions, as `classes.one` claims.
fn is_as_planned(release: Release) -> Bool {
  versions = release.versions
  versions.all(version => planner.version_of(release.sequence, version.length) == version)
    and Length.all.all(length => versions.count(version => version.length == length) <= 1)
}
