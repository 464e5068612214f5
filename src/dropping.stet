// Chooses the poses to drop from a class that's too long even with every pose at its shortest.
import bitset { BitSet }
import ../share/pose { Slot }
import ../share/sequence { Sequence }
import ./reach { Reach }
import ./totals { Candidates }

// Why a class can't be made to last a given time.
pub type Misfit =
  | too_short(longest: Int)  // with every pose at its longest
  | too_long(shortest: Int)  // with only what can't be dropped, at its shortest
  | inexact                  // No choice of poses adds up.
  | gave_up                  // There may be a choice that does.

// Finding poses that add up exactly can take for ever, if their times hardly vary and their
// preparations are tangled. Once its `steps` are spent, the search stops ruling out choices by
// their totals, and once its `tries` are, it gives up.
pub data Effort { tries: Size = 100_000, steps: Size = 50_000 }

// Returns the poses to drop, in the order that they go. It takes as few from the front of
// `drop_order` as it can, so a pose is never dropped if dropping less important ones would do.
pub fn choose(sequence: Sequence, seconds: Size, effort: Effort = Effort {}) -> List<Slot>
    fails Misfit {
  // Once the search has given up, no poses are chosen.
  claim if succeeds { Search.drop_among never failed }

  // Nothing is dropped if shortening is enough, and an essential pose never is.
  claim if succeeds and Reach(sequence.slots, sequence.rest).has(seconds) { result.is_empty() }
  claim if succeeds {
    every slot in result { slot.pose.priority is not :essential }
  }

  whole = Reach(sequence.slots, sequence.rest)
  if whole.most < seconds { fail Misfit.too_short(whole.most) }

  order = drop_order(sequence.slots)
  shortest = whole.least - order.sum(slot => slot.pose.shortest_total())
  if shortest > seconds { fail Misfit.too_long(shortest) }

  var search = Search { candidates: Candidates(order), seconds, left: effort }
  for count in 0..=order.size {
    invariant Search.drop_among never failed

    dropped = search.drop_among(BitSet.of(List.filled_by(count, at => at)), whole) else continue
    return search.worth_dropping(dropped, whole).map(at => order[at])
  }

  fail Misfit.inexact
}

// The least important pose goes first. Among equals it's the one that saves most time, and then the
// later one. A preparation waits until all that it prepares for have gone, so the essential poses
// and their preparations are never listed.
pub fn drop_order(slots: [Slot]) -> List<Slot> {
  claim every slot in result { slot.pose.priority is not :essential }

  var left = slots.reversed(), order = List<Slot>()
  loop {
    needed = Set.of(left.flat_map(slot => slot.pose.prepared_by))
    free = left.filter(slot => slot.pose.priority is not :essential and not needed.has(slot.id))
    next =
      free.min_by(slot => (Int(slot.pose.priority), -slot.pose.shortest_total())) else return order
    left.retain(slot => slot.id != next.id)
    order.push(next)
  }
}

type Search { candidates: Candidates, seconds: Size, left: Effort, has_gone_back: Bool = false }

// Drops the candidates in `open` in turn until the class fits, and returns those. That's usually
// all, but if it leaves too little to fill the time, this goes back and spares some. It returns
// none only if no choice fits, since the caller then goes on to drop something more important.
// allow(deep-input): each call has a candidate fewer, and a class has at most `max_poses`.
fn Search.drop_among(edit self, open: BitSet, reach: Reach) -> BitSet? fails Misfit {
  claim terminates
  claim if reach.has(old @seconds) { succeeds and result is some(dropped) and dropped.is_empty() }
  claim if succeeds { Search.drop_among never failed }
  claim @left.tries <= old @left.tries
  decreases @left.tries

  if reach.has(@seconds) { return BitSet() }
  if @is_hopeless(open, reach) { return none }
  next = try open.first_from(0)
  if @left.tries == 0 { fail Misfit.gave_up }
  @left.tries -= 1

  var others = copy open
  others.remove(next)
  if @drop_among(others, reach.without(@candidates.slots[next].pose)) is some(found) {
    var dropped = copy found
    dropped.add(next)
    return dropped
  }

  @has_gone_back = true
  others.remove_all(@candidates.lineages[next])
  @drop_among(others, reach)
}

// Once a class is short enough, all that can stop it fitting is an odd 5 seconds, and the search
// ends at the first drop that mends those. So the poses that it passed on the way there can stay,
// unless they need that one.
fn Search.worth_dropping(self, dropped: BitSet, whole: Reach) -> List<Size> {
  last = dropped.last() else return []
  var reach = whole, found = List<Size>()
  for at in dropped.iter() {
    if reach.least > @seconds or @candidates.lineages[at].has(last) {
      found.push(at)
      reach = reach.without(@candidates.slots[at].pose)
    }
  }

  found
}

// Most classes fit without going back, so the totals are only worked out after that.
fn Search.is_hopeless(edit self, open: BitSet, reach: Reach) -> Bool {
  reach.most < @seconds
    or @candidates.without(open, reach).least > @seconds
    or (@has_gone_back and @candidates.rules_out(open, reach, @seconds, edit @left.steps))
}
