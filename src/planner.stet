// Derives a version of a class: it leaves out what's saved for a longer one, cuts the rounds and
// drops the poses that it must, and then shares out the time.
import ../share/sequence { Sequence }
import ../share/version { Length, Version }
import ./dropping { Misfit }
import ./rounds
import ./timing

pub fn fit(sequence: Sequence, length: Length) -> Version fails Misfit {
  claim if succeeds { result.length == length }

  lineup = rounds.trim(sequence, length).lineup
  dropped = Set.of(dropping.choose(lineup, length.seconds()).map(entry => entry.id))
  timing.fill(lineup.entries.filter(entry => not dropped.has(entry.id)), lineup.rest, length)
}

pub fn version_of(sequence: Sequence, length: Length) -> Version? {
  fit(sequence, length) catch _ { return none }
}

pub fn lengths_that_fit(sequence: Sequence) -> List<Length> {
  Length.all.filter(length => {
    lineup = rounds.trim(sequence, length).lineup
    _ = dropping.choose(lineup, length.seconds()) catch _ { return false }
    true
  })
}
