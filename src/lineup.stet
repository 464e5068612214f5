// A class as the planner sees it at one length, with a number of rounds for each series.
import ../share/pose { Pose, Rest }
import ../share/sequence { Sequence }
import ../share/series { Repeat, times_done }
import ../share/version { Length }

// The planner fits `entries`. The class's other poses are in `left_out`.
pub data Lineup { entries: List<Entry>, left_out: List<Entry>, rest: Rest }

// A pose is left out if its teacher saved it for a longer version, or if it needs one that's left
// out. Each series starts with its most rounds.
pub fn Lineup.new(sequence: Sequence, length: Length) -> Lineup {
  var entries = List<Entry>(), left_out = List<Entry>(), gone = Set<Text>()

  // All that a pose needs comes before it, so one pass is enough.
  for at, slot in sequence.slots {
    repeat = sequence.series_at(at).map(series => Repeat { series, rounds: series.most })
    entry = Entry { id: slot.id, pose: slot.pose, repeat }
    if length.admits(entry.pose) and not entry.needs().any(id => gone.has(id)) {
      entries.push(entry)
    } else {
      gone.add(entry.id)
      left_out.push(entry)
    }
  }

  Lineup { entries, left_out, rest: sequence.rest }
}

pub data Entry { id: Text, pose: Pose, repeat: Repeat? = none }

pub fn Entry.times(self) -> Int { times_done(@pose, @repeat) }
pub fn Entry.shortest_total(self) -> Int { @times() * @pose.time.shortest.seconds }
pub fn Entry.longest_total(self) -> Int { @times() * @pose.time.longest.seconds }

// The ids of the poses that stay as long as this does: its preparations, and the way into its
// series.
pub fn Entry.needs(self) -> List<Text> {
  var ids = copy @pose.prepared_by
  if @repeat is some(it) and it.series.first != @id { ids.push(it.series.first) }
  ids
}
