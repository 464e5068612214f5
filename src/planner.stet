// Derives a version of a class: it leaves out what's saved for a longer one, cuts the rounds and
// drops the poses that it must, and then shares out the time.
import ../share/sequence { Sequence }
import ../share/version { Length, Version }
import ./dropping
import ./lineup { Entry, Lineup }
import ./misfit { Misfit }
import ./reach { Reach }
import ./rounds { Trimmed, Turn }
import ./timing

// All that the planner decides about a class at one length, apart from the times. If there's a
// `misfit`, nothing is dropped, and the rest says how far it got.
pub data Cuts {
  length: Length,
  lineup: Lineup,
  turns: List<Turn>,
  dropped: List<Entry> = [],  // in the order that they went
  misfit: Misfit? = none,
}

// This is the only place that strings the steps together.
pub fn cut(sequence: Sequence, length: Length) -> Cuts {
  // No round goes if shortening is enough.
  spec full = Lineup(sequence, length)
  claim if Reach(full.entries, full.rest).least <= length.seconds() { result.lineup == full }

  // Cutting rounds brings back nothing that's left out.
  claim result.lineup.left_out == full.left_out
  claim every entry in result.lineup.entries { length.admits(entry.pose) }

  // There's no version if the search for poses to drop failed, or an essential pose is left out.
  claim if result.misfit is none { dropping.choose never failed }
  claim if result.misfit is none {
    every entry in full.left_out { entry.pose.priority is not :essential }
  }

  Trimmed { lineup, turns } = take rounds.trim(Lineup(sequence, length), length)
  var cuts = Cuts { length, lineup, turns }
  if cuts.lineup.left_out.first_where(it => it.pose.priority is :essential) is some(entry) {
    cuts.misfit = Misfit.essential_left_out(entry.pose.name)
    return cuts
  }

  cuts.dropped = dropping.choose(cuts.lineup, length.seconds()) catch misfit {
    return Cuts { ..cuts, misfit }
  }

  cuts
}

pub fn Cuts.kept(self) -> List<Entry> {
  gone = Set.of(@dropped.map(entry => entry.id))
  @lineup.entries.filter(entry => not gone.has(entry.id))
}

// Shares out the time among the poses that are kept.
pub fn Cuts.version(self) -> Version fails Misfit {
  claim succeeds == (@misfit is none)

  if @misfit is some(misfit) { fail misfit }
  timing.fill(@kept(), @lineup.rest, @length)
}

pub fn fit(sequence: Sequence, length: Length) -> Version fails Misfit {
  claim if succeeds { result.length == length }

  cut(sequence, length).version()
}

pub fn version_of(sequence: Sequence, length: Length) -> Version? {
  fit(sequence, length) catch _ { return none }
}

pub fn lengths_that_fit(sequence: Sequence) -> List<Length> {
  Length.all.filter(length => cut(sequence, length).misfit is none)
}
