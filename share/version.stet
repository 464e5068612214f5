// A class at one of its advertised lengths. A Version that breaks a rule can't be made, saved or
// read back, so the rules don't depend on the planner being right.
import json { Json }
import ./pose { Pose, Rest }
import ./sequence { Sequence }

pub table Length | minutes: Int {
  short          | 20
  medium         | 40
  full           | 60
}

pub fn Length.seconds(self) -> Int { @minutes * 60 }

// Such as "20, 40 min".
pub fn lengths_text(lengths: [Length]) -> Text {
  if lengths.is_empty() { return "None" }
  "{lengths.map(length => "{length.minutes}").join(", ")} min"
}

// A pose that's kept. There's just one time for it, so its two sides can't differ.
pub data Timed { id: Text, pose: Pose, seconds: Int } where pose.time.allows(seconds)

pub fn Timed.total(self) -> Int { @pose.total(@seconds) }

pub data Version { length: Length, poses: List<Timed>, rest: Rest, rest_seconds: Int }
  where rest.time.allows(rest_seconds),
    poses.sum(timed => timed.total()) + rest_seconds == length.seconds(),
    is_prepared(poses)

pub Version is Json

fn is_prepared(poses: [Timed]) -> Bool {
  claim result == every at in 0..poses.size {
    every id in poses[at].pose.prepared_by { comes_before(poses, id, at) }
  }

  for at, timed in poses {
    if not timed.pose.prepared_by.all(id => poses[..at].any(earlier => earlier.id == id)) {
      return false
    }
  }

  true
}

spec fn comes_before(poses: [Timed], id: Str, at: Int) -> Bool {
  any earlier in 0..min(at, poses.size) { poses[earlier].id == id }
}

// How long each side of a pose is held, or none if the pose was dropped.
pub fn Version.seconds_of(self, id: Str) -> Int? {
  @poses.first_where(timed => timed.id == id)?.seconds
}

// Whether this has the class's own poses and rest, unaltered and in order, and every essential one.
pub fn Version.is_cut_from(self, sequence: Sequence) -> Bool {
  var found = 0
  for slot in sequence.slots {
    if @poses.get(found) is some(next) and next.id == slot.id and next.pose == slot.pose {
      found += 1
    } else if slot.pose.priority is :essential {
      return false
    }
  }

  found == @poses.size and @rest == sequence.rest
}
