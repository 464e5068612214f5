// Chooses the poses to drop from a class that's too long even with every pose at its shortest.
import bitset { BitSet }
import ./lineup { Entry, Lineup }
import ./misfit { Misfit }
import ./reach { Reach }
import ./totals { Candidates }

// Finding poses that add up exactly can take for ever, if their times hardly vary and their
// preparations are tangled. Once its `steps` are spent, the search stops ruling out choices by
// their totals, and once its `tries` are, it gives up.
pub data Effort { tries: Size = 100_000, steps: Size = 50_000 }

// Returns the poses to drop, in the order that they go. It takes as few from the front of
// `drop_order` as it can, so a pose is never dropped if dropping less important ones would do.
pub fn choose(lineup: Lineup, seconds: Size, effort: Effort = Effort {}) -> List<Entry>
    fails Misfit {
  // Once the search has given up, no poses are chosen.
  claim if succeeds { Search.drop_among never failed }

  // Nothing is dropped if shortening is enough, and an essential pose never is.
  claim if succeeds and Reach(lineup.entries, lineup.rest).has(seconds) { result.is_empty() }
  claim if succeeds {
    every entry in result { entry.pose.priority is not :essential }
  }

  whole = Reach(lineup.entries, lineup.rest)
  if whole.most < seconds { fail Misfit.too_short(whole.most) }

  order = drop_order(lineup.entries)
  shortest = whole.least - order.sum(entry => entry.shortest_total())
  if shortest > seconds { fail Misfit.too_long(shortest) }

  var search = Search { candidates: Candidates(order), seconds, left: effort }
  var gone = BitSet(), reach = whole

  // Without a series this takes one pass. With one, it can take several poses to mend a gap.
  while not reach.has(seconds) {
    for at in search.worth_dropping(search.drop_earliest(gone, reach), reach) {
      gone.add(at)
      reach = reach.without(order[at])
    }
  }

  gone.list().map(at => order[at])
}

// The least important pose goes first. Among equals it's the one that saves most time, and then the
// later one. A preparation or a way in waits until all that need it have gone, so the essential
// poses and all that they need are never listed.
fn drop_order(entries: [Entry]) -> List<Entry> {
  claim every entry in result { entry.pose.priority is not :essential }

  var left = entries.reversed(), order = List<Entry>()
  loop {
    needed = Set.of(left.flat_map(entry => entry.needs()))
    free = left.filter(entry => entry.pose.priority is not :essential and not needed.has(entry.id))
    next =
      free.min_by(entry => (Int(entry.pose.priority), -entry.shortest_total())) else return order
    left.retain(entry => entry.id != next.id)
    order.push(next)
  }
}

type Search { candidates: Candidates, seconds: Size, left: Effort, has_gone_back: Bool = false }

// Finds more poses to drop, so that the class fits, going no further down the order than it must.
fn Search.drop_earliest(edit self, gone: BitSet, reach: Reach) -> BitSet fails Misfit {
  claim if succeeds { Search.drop_among never failed }

  var open = BitSet()
  for at in 0..@candidates.entries.size {
    if gone.has(at) { continue }
    open.add(at)
    if @drop_among(open, reach) is some(dropped) { return dropped }
  }

  fail Misfit.inexact
}

// Drops the candidates in `open` in turn until the class fits, and returns those. That's usually
// all, but if it leaves too little to fill the time, this goes back and spares some. It returns
// none only if no choice fits, since the caller then goes on to drop something more important.
// allow(deep-input): each call has a candidate fewer, and a class has at most `max_poses`.
fn Search.drop_among(edit self, open: BitSet, reach: Reach) -> BitSet? fails Misfit {
  claim terminates
  claim if reach.has(old @seconds) { succeeds and result is some(dropped) and dropped.is_empty() }
  claim if succeeds { Search.drop_among never failed }
  claim @left.tries <= old @left.tries
  decreases @left.tries

  if reach.has(@seconds) { return BitSet() }
  if @is_hopeless(open, reach) { return none }
  next = try open.first_from(0)
  if @left.tries == 0 { fail Misfit.gave_up }
  @left.tries -= 1

  var others = copy open
  others.remove(next)
  if @drop_among(others, reach.without(@candidates.entries[next])) is some(found) {
    var dropped = copy found
    dropped.add(next)
    return dropped
  }

  @has_gone_back = true
  others.remove_all(@candidates.lineages[next])
  @drop_among(others, reach)
}

// Once a class is short enough, all that can stop it fitting is some odd seconds, which can't be
// mended without the last drop. The poses that the search passed on the way there may be able to
// stay, unless they need that one.
fn Search.worth_dropping(self, dropped: BitSet, whole: Reach) -> List<Size> {
  last = dropped.last() else return []
  var reach = whole, found = List<Size>()
  for at in dropped.iter() {
    if reach.least > @seconds or @candidates.lineages[at].has(last) {
      found.push(at)
      reach = reach.without(@candidates.entries[at])
    }
  }

  found
}

// Most classes fit without going back, so the totals are only worked out after that.
fn Search.is_hopeless(edit self, open: BitSet, reach: Reach) -> Bool {
  reach.most < @seconds
    or @candidates.without(open, reach).least > @seconds
    or (@has_gone_back and @candidates.rules_out(open, reach, @seconds, edit @left.steps))
}
