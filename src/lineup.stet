// A class as the planner sees it, with a number of rounds for each series.
import ../share/pose { Pose, Rest }
import ../share/sequence { Sequence }
import ../share/series { Repeat, times_done }

pub data Lineup { entries: List<Entry>, rest: Rest }

// Each series starts with its most rounds.
pub fn Lineup.new(sequence: Sequence) -> Lineup {
  entries = List.filled_by(sequence.slots.size, at => Entry {
    id: sequence.slots[at].id,
    pose: sequence.slots[at].pose,
    repeat: sequence.series_at(at).map(series => Repeat { series, rounds: series.most }),
  })

  Lineup { entries, rest: sequence.rest }
}

pub data Entry { id: Text, pose: Pose, repeat: Repeat? = none }

pub fn Entry.times(self) -> Int { times_done(@pose, @repeat) }
pub fn Entry.shortest_total(self) -> Int { @times() * @pose.time.shortest.seconds }
pub fn Entry.longest_total(self) -> Int { @times() * @pose.time.longest.seconds }

// The ids of the poses that stay as long as this does: its preparations, and the way into its
// series.
pub fn Entry.needs(self) -> List<Text> {
  var ids = copy @pose.prepared_by
  if @repeat is some(it) and it.series.first != @id { ids.push(it.series.first) }
  ids
}
