// Chooses the poses to drop from a class that's too long even with every pose at its shortest.
import ../share/pose { Slot }
import ../share/sequence { Sequence }
import ./reach { Reach }

// Why a class can't be made to last a given time.
pub type Misfit =
  | too_short(longest: Int)  // with every pose at its longest
  | too_long(shortest: Int)  // with only what can't be dropped, at its shortest
  | inexact                  // No choice of poses adds up.
  | gave_up                  // There may be a choice that does.

// Finding poses that add up exactly can take for ever if their times hardly vary, so the search
// gives up after this many tries.
const max_tries = 100_000

// Returns the poses to drop, in the order that they go. It takes as few from the front of
// `drop_order` as it can, so a pose is never dropped if dropping less important ones would do.
pub fn choose(sequence: Sequence, seconds: Int, tries: Int = max_tries) -> List<Slot> fails Misfit {
  whole = Reach(sequence.slots, sequence.rest)
  if whole.most < seconds { fail Misfit.too_short(whole.most) }

  order = drop_order(sequence.slots)
  shortest = whole.least - order.sum(slot => slot.pose.shortest_total())
  if shortest > seconds { fail Misfit.too_long(shortest) }

  var search = Search { seconds, tries_left: tries }
  for count in 0..=order.size {
    if search.drop_among(order[..count], whole) { return search.dropped }
  }

  fail Misfit.inexact
}

// The least important pose goes first. Among equals it's the one that saves most time, and then the
// later one. A preparation waits until all that it prepares for have gone, so the essential poses
// and their preparations are never listed.
pub fn drop_order(slots: [Slot]) -> List<Slot> {
  var left = slots.reversed(), order = List<Slot>()
  loop {
    needed = Set.of(left.flat_map(slot => slot.pose.prepared_by))
    free = left.filter(slot => slot.pose.priority is not :essential and not needed.has(slot.id))
    next =
      free.min_by(slot => (Int(slot.pose.priority), -slot.pose.shortest_total())) else return order
    left.retain(slot => slot.id != next.id)
    order.push(next)
  }
}

type Search { seconds: Int, tries_left: Int, dropped: List<Slot> = [], spared: List<Slot> = [] }

// Drops the candidates in turn until the class fits, and returns whether it does. That's usually
// all, but if it leaves too little to fill the time, this goes back and spares some.
// Giving up is a failure, since on false the caller goes on to drop something more important.
// allow(deep-input): each call has one candidate fewer, and a class has at most `max_poses`.
fn Search.drop_among(edit self, candidates: [Slot], reach: Reach) -> Bool fails Misfit {
  claim terminates

  if reach.has(@seconds) { return true }

  most_saved = candidates.sum(slot => slot.pose.shortest_total())
  if reach.most < @seconds or reach.least - most_saved > @seconds { return false }
  next = candidates.first() else return false
  if @tries_left == 0 { fail Misfit.gave_up }
  @tries_left -= 1

  if not @spared.any(slot => slot.pose.prepared_by.has(next.id)) {
    @dropped.push(next)
    if @drop_among(candidates[1..], reach.without(next.pose)) { return true }
    _ = @dropped.pop()
  }

  @spared.push(next)
  if @drop_among(candidates[1..], reach) { return true }
  _ = @spared.pop()
  false
}
