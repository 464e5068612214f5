// A class as the planner sees it at one length, with a number of rounds for each series.
import ../share/pose { Pose, Rest, Slot }
import ../share/sequence { Sequence }
import ../share/series { Repeat, times_done }
import ../share/version { Length }

// The planner fits `entries`. The class's other poses are in `left_out`.
pub data Lineup { entries: List<Entry>, left_out: List<Entry>, rest: Rest }

// A pose is left out if its teacher saved it for a longer version, or if it needs one that's left
// out. Each series starts with its most rounds.
pub fn Lineup.new(sequence: Sequence, length: Length) -> Lineup {
  // A pose is never in a version that's shorter than its teacher chose.
  claim every entry in result.entries { length.admits(entry.pose) }

  // Nobody is taught a pose whose preparation or way in was left out.
  claim every entry in result.entries { not needs_any(entry, result.left_out) }

  // Nothing is left out for any other reason, and no pose is lost.
  claim every entry in result.left_out {
    not length.admits(entry.pose) or needs_any(entry, result.left_out)
  }

  claim every slot in sequence.slots {
    is_among(slot, result.entries) or is_among(slot, result.left_out)
  }

  // The way in that counts is that of the series which the class has the pose in.
  claim every entry in result.entries { is_in_its_series(entry, sequence) }
  claim every entry in result.left_out { is_in_its_series(entry, sequence) }

  // If every pose may be in this version, the planner is given the whole class, in order.
  claim if sequence.slots.all(slot => length.admits(slot.pose)) {
    result.left_out.is_empty()
      and result.entries.map(entry => Slot { id: entry.id, pose: entry.pose }) == sequence.slots
  }

  var entries = List<Entry>(), left_out = List<Entry>(), gone = Set<Text>()

  // All that a pose needs comes before it, so one pass is enough.
  for at, slot in sequence.slots {
    invariant every id: Text {
      gone.has(id) == any other in left_out { other.id == id }
    }

    invariant every kept in entries { not needs_any(kept, left_out) }
    invariant every kept in entries {
      every later in at..sequence.slots.size { not relies_on(kept, sequence.slots[later].id) }
    }

    invariant every other in left_out {
      not length.admits(other.pose) or needs_any(other, left_out)
    }

    repeat = sequence.series_at(at).map(series => Repeat { series, rounds: series.most })
    entry = Entry { id: slot.id, pose: slot.pose, repeat }
    prove every later in at..sequence.slots.size { not relies_on(entry, sequence.slots[later].id) }
    if length.admits(entry.pose) and not entry.needs().any(id => gone.has(id)) {
      entries.push(entry)
    } else {
      gone.add(entry.id)
      left_out.push(entry)
    }
  }

  Lineup { entries, left_out, rest: sequence.rest }
}

spec fn needs_any(entry: Entry, others: [Entry]) -> Bool {
  any other in others { relies_on(entry, other.id) }
}

spec fn relies_on(entry: Entry, id: Str) -> Bool {
  entry.pose.prepared_by.has(id) or (id != entry.id and entry.repeat?.series.first == id)
}

spec fn is_in_its_series(entry: Entry, sequence: Sequence) -> Bool {
  any at in 0..sequence.slots.size {
    sequence.slots[at].id == entry.id and sequence.series_at(at) == entry.repeat?.series
  }
}

spec fn is_among(slot: Slot, entries: [Entry]) -> Bool {
  any entry in entries { entry.id == slot.id and entry.pose == slot.pose }
}

pub data Entry { id: Text, pose: Pose, repeat: Repeat? = none }

pub fn Entry.times(self) -> Int { times_done(@pose, @repeat) }
pub fn Entry.shortest_total(self) -> Int { @times() * @pose.time.shortest.seconds }
pub fn Entry.longest_total(self) -> Int { @times() * @pose.time.longest.seconds }

// The ids of the poses that stay as long as this does: its preparations, and the way into its
// series.
pub fn Entry.needs(self) -> List<Text> {
  claim every id: Text { result.has(id) == relies_on(self, id) }

  var ids = copy @pose.prepared_by
  if @repeat is some(it) and it.series.first != @id { ids.push(it.series.first) }
  ids
}
