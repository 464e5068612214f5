// What scenes do by calling the server. They get their users from account.tests and people.tests.
import calls { Edit, Seen }
import server/scenarios { TestClient }
import ../share/class_helpers { series_of, slot_of, standing, warriors }
import ../share/details { Details, Title }
import ../share/pose { Pose, Range, Rest, Slot }
import ../share/sequence { Sequence }
import ../share/series { Series }
import ../share/stamps { Reviewed, Stamp }
import ../share/version { Length }
import ./account { signed_in }
import ./classes
import ./poses
import ./review
import ./samples

// ## Making a class

// Makes a class whose three versions are easy to work out by hand, and returns its id.
// - In 20 minutes it's Lunge 2:00 a side, Pigeon 5:00 a side and a rest of 6:00.
// - In 40 it also has Flow for 20:00, and in 60 everything is at its longest.
pub fn hip_class(teacher: TestClient, title: Title = "Hips") -> Text {
  id = teacher.send(Server.classes.create(Details { title }))
  teacher.send(Server.poses.add(id, none, slot_of("Flow", 20m, 25m).pose))
  teacher.send(Server.poses.add(id, none, slot_of("Lunge", 2m, 3m, :low, has_sides: true).pose))
  needs: List<Text> = [slots_of(teacher, id)[1].id]
  teacher.send(
    Server.poses.add(id, none, slot_of("Pigeon", 5m, 7m, :high, has_sides: true, needs: needs).pose)
  )
  teacher.send(Server.poses.add(id, none, slot_of("Twist", 4m, 7m, :low).pose))

  rest = sequence_of(teacher, id).rest
  _ = teacher.send(Server.poses.update_rest(id, Edit.of(rest, Rest {
    ..rest,
    time: Range.of(360, 480),
  })))

  id
}

pub fn ungrouped_warriors(teacher: TestClient) -> Text {
  id = teacher.send(Server.classes.create(Details { title: "Warriors" }))
  for slot in warriors().slots { teacher.send(Server.poses.add(id, none, slot.pose)) }
  id
}

// In 20 minutes it has two rounds of Standing, with every pose at its shortest.
pub fn warriors_class(teacher: TestClient) -> Text {
  id = ungrouped_warriors(teacher)
  slots = slots_of(teacher, id)
  _ = teacher.send(Server.poses.add_series(id, Series {
    ..standing,
    first: slots[1].id,
    last: slots[4].id,
  }))

  id
}

// Adds the samples to this teacher's classes, and returns the id of the one with this title.
pub fn sample(teacher: TestClient, title: Str) -> Text {
  teacher.send(Server.samples.load())
  teacher.send(Server.classes.list()).filter(it => it.title == title)[0].id
}

// ## Reading and editing it

pub fn sequence_of(teacher: TestClient, id: Str) -> Sequence {
  teacher.send(Server.classes.one(id)).sequence
}

pub fn slots_of(teacher: TestClient, id: Str) -> List<Slot> { sequence_of(teacher, id).slots }

pub fn rename(teacher: TestClient, id: Str, slot: Slot, name: Title) {
  _ = teacher.send(Server.poses.update(id, slot.id, Edit.of(slot.pose, Pose { ..slot.pose, name })))
}

// Changes the first series that was made.
pub fn edit_series(teacher: TestClient, id: Str, changed: fn(Series) -> Series) {
  group = sequence_of(teacher, id).groups[0]
  _ = teacher.send(
    Server.poses.update_series(id, group.id, Edit.of(group.series, changed(group.series)))
  )
}

// The saves that a teacher can make, apart from decisions.
pub type TeachersSave =
  | describe
  | add_pose
  | edit_pose
  | move_pose
  | remove_pose
  | edit_rest
  | add_series
  | own_name

pub fn make_save(teacher: TestClient, id: Str, save: TeachersSave) {
  class = teacher.send(Server.classes.one(id))
  (first, rest) = (class.sequence.slots[0], class.sequence.rest)
  match save {
    :describe => _ =
      teacher.send(Server.classes.describe(id, Edit.of(class.details, Details { title: "Unread" })))
    :add_pose => teacher.send(Server.poses.add(id, none, slot_of("Unread", 1m, 2m).pose))
    :edit_pose => rename(teacher, id, first, "Unread")
    :move_pose => teacher.send(Server.poses.move(id, first.id, none))
    :remove_pose => teacher.send(Server.poses.remove(id, Seen.of(first)))
    :edit_rest =>
      _ = teacher.send(Server.poses.update_rest(id, Edit.of(rest, Rest { ..rest, cue: "Unread" })))
    :add_series => _ = teacher.send(
      Server.poses.add_series(id, series_of(class.sequence.slots[1], class.sequence.slots[2], 1, 2))
    )
    :own_name => _ =
      teacher.send(Server.account.rename(Edit.of(teacher.send(Server.account.me()).name, "Unread")))
  }
}

// ## Reviewing it

pub fn seen_by(person: TestClient, id: Str) -> Seen<Stamp> {
  Seen.of(person.send(Server.classes.one(id)).reviewed.stamp)
}

pub fn reviewed_by(lead: TestClient, id: Str) -> Seen<Reviewed> {
  Seen.of(lead.send(Server.classes.one(id)).reviewed)
}

pub fn send_for_review(teacher: TestClient, id: Str) {
  teacher.send(Server.review.submit(seen_by(teacher, id)))
}

pub fn publish(teacher: TestClient, id: Str, lengths: List<Length> = [:short, :medium, :full]) {
  send_for_review(teacher, id)
  lead = signed_in("admin")
  lead.send(Server.review.release(reviewed_by(lead, id), lengths))
}
