// A class at one of its advertised lengths. A Version that breaks a rule can't be made, saved or
// read back, so the rules don't depend on the planner being right.
import json { Json }
import ./pose { Pose, Rest, Slot }
import ./sequence { Sequence }
import ./series { Repeat, Series, times_done }

pub table Length | minutes: Int {
  short          | 20
  medium         | 40
  full           | 60
}

pub fn Length.seconds(self) -> Int { @minutes * 60 }

// Whether its teacher lets this pose be in a version of this length.
pub fn Length.admits(self, pose: Pose) -> Bool {
  claim if self is :short { result == (pose.lengths is :every_length) }
  claim if self is :medium { result == (pose.lengths is not :hour_only) }
  claim if self is :full { result }

  @minutes >= pose.lengths.least_minutes
}

// Such as "20, 40 min".
pub fn lengths_text(lengths: [Length]) -> Text {
  if lengths.is_empty() { return "None" }
  "{lengths.map(length => "{length.minutes}").join(", ")} min"
}

// A pose that's kept. There's just one time for it, so its sides and its rounds can't differ.
pub data Timed { id: Text, pose: Pose, seconds: Int, repeat: Repeat? = none }
  where pose.time.allows(seconds)

pub fn Timed.times(self) -> Int { times_done(@pose, @repeat) }
pub fn Timed.total(self) -> Int { @times() * @seconds }

pub data Version { length: Length, poses: List<Timed>, rest: Rest, rest_seconds: Int }
  where rest.time.allows(rest_seconds),
    poses.sum(timed => timed.total()) + rest_seconds == length.seconds(),
    is_prepared(poses),
    is_led_in(poses),
    poses.all(timed => length.admits(timed.pose))

pub Version is Json

fn is_prepared(poses: [Timed]) -> Bool {
  claim result == every at in 0..poses.size {
    every id in poses[at].pose.prepared_by { comes_before(poses, id, at) }
  }

  for at, timed in poses {
    if not timed.pose.prepared_by.all(id => poses[..at].any(earlier => earlier.id == id)) {
      return false
    }
  }

  true
}

spec fn comes_before(poses: [Timed], id: Str, at: Int) -> Bool {
  any earlier in 0..min(at, poses.size) { poses[earlier].id == id }
}

// Each series begins with its way in, and its other poses follow with the same number of rounds.
fn is_led_in(poses: [Timed]) -> Bool {
  claim result == every at in 0..poses.size {
    if poses[at].repeat is some(repeat) and poses[at].id != repeat.series.first {
      at > 0 and poses[at - 1].repeat == repeat
    }
  }

  for at, timed in poses {
    repeat = timed.repeat else continue
    if timed.id != repeat.series.first and poses.get(at - 1)?.repeat != repeat { return false }
  }

  true
}

// It's none if the version is without the series, whether that was dropped or left out.
pub fn Version.rounds_of(self, series: Series) -> Int? {
  @poses.first_where(timed => timed.repeat?.series == series)?.repeat?.rounds
}

// How long each side of a pose is held, or none if the pose was dropped or left out.
pub fn Version.seconds_of(self, id: Str) -> Int? {
  @poses.first_where(timed => timed.id == id)?.seconds
}

// Whether this has the class's own poses, series and rest, unaltered and in order, and every
// essential one.
pub fn Version.is_cut_from(self, sequence: Sequence) -> Bool {
  claim if result { @follows(sequence) }

  var found = 0
  for done, slot in sequence.slots {
    invariant 0 <= found <= @poses.size
    invariant are_among(@poses[..found], sequence, done)
    invariant have_essentials(@poses, sequence.slots[..done])
    invariant keep_order(@poses[..found].map(timed => timed.id), sequence.slots)

    if @poses.get(found) is some(next) and next.id == slot.id and next.pose == slot.pose {
      if next.repeat?.series != sequence.series_at(done) { return false }
      found += 1
    } else if slot.pose.priority is :essential {
      return false
    }
  }

  found == @poses.size and @rest == sequence.rest
}

spec fn Version.follows(self, sequence: Sequence) -> Bool {
  are_among(@poses, sequence, sequence.slots.size)
    and have_essentials(@poses, sequence.slots)
    and keep_order(@poses.map(timed => timed.id), sequence.slots)
    and @rest == sequence.rest
}

// Each is one of the class's first `count` poses, and is in the series that it's in there.
spec fn are_among(poses: [Timed], sequence: Sequence, count: Int) -> Bool {
  every timed in poses {
    any at in 0..min(count, sequence.slots.size) {
      sequence.slots[at] == Slot { id: timed.id, pose: timed.pose }
        and sequence.series_at(at) == timed.repeat?.series
    }
  }
}

spec fn have_essentials(poses: [Timed], slots: [Slot]) -> Bool {
  every slot in slots {
    if slot.pose.priority is :essential {
      any timed in poses { timed.id == slot.id }
    }
  }
}

// Of any two poses, the earlier is the one that the teacher put first. So none comes twice.
pub spec fn keep_order(ids: [Text], slots: [Slot]) -> Bool {
  every j in 0..ids.size {
    every i in 0..j {
      every a in 0..slots.size {
        every b in 0..slots.size {
          if slots[a].id == ids[i] and slots[b].id == ids[j] { a < b }
        }
      }
    }
  }
}
