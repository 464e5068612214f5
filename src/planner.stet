// Derives a version of a class: it drops what it must, and then shares out the time.
import ../share/sequence { Sequence }
import ../share/version { Length, Version }
import ./dropping { Misfit }
import ./timing

pub fn fit(sequence: Sequence, length: Length) -> Version fails Misfit {
  claim if succeeds { result.length == length }

  dropped = Set.of(dropping.choose(sequence, length.seconds()).map(slot => slot.id))
  timing.fill(sequence.slots.filter(slot => not dropped.has(slot.id)), sequence.rest, length)
}

pub fn version_of(sequence: Sequence, length: Length) -> Version? {
  fit(sequence, length) catch _ { return none }
}

pub fn lengths_that_fit(sequence: Sequence) -> List<Length> {
  Length.all.filter(length => {
    _ = dropping.choose(sequence, length.seconds()) catch _ { return false }
    true
  })
}
