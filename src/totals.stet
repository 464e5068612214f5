// Rules out a whole set of choices at once. Many choices of poses make the same total, and an hour
// has only 721 totals, so this works with those.
import bitset { BitSet }
import ../share/series { max_times_done }
import ./lineup { Entry }
import ./reach { Reach }

// The poses that may be dropped, each known by its position. A pose's lineage has its own position,
// and those of all that it needs, directly or not.
pub type Candidates { pub readonly entries: List<Entry>, pub readonly lineages: List<BitSet> }

// In `order`, a preparation comes after all the poses that need it.
pub fn Candidates.new(take order: List<Entry>) -> Candidates {
  var lineages = List.filled_by(order.size, at => BitSet.of([at]))
  for at, entry in reverse order {
    for id in entry.needs() {
      preparation = order.find_where(it => it.id == id) else continue
      inherited = copy lineages[preparation]
      lineages[at].add_all(inherited)
    }
  }

  Candidates { entries: order, lineages }
}

// What's left in reach if all of `open` are dropped.
pub fn Candidates.without(self, open: BitSet, reach: Reach) -> Reach {
  var left = reach
  for at in open.iter() { left = left.without(@entries[at]) }
  left
}

// Whether the class can't last `seconds`, whichever of `open` are dropped. It's also false if
// finding out would take more than `steps_left`.
pub fn Candidates.rules_out(
  self,
  open: BitSet,
  reach: Reach,
  seconds: Size,
  edit steps_left: Size,
) -> Bool {
  if steps_left == 0 { return false }
  kept = @without(open, reach)
  totals = List.filled_by(seconds / 5 + 1, i => kept.has(5 * i))
  found = @with_any_of(open, totals, edit steps_left) else return false
  not found[seconds / 5]
}

// Item i says whether poses can last exactly 5 × i seconds.
type Totals = List<Bool>

// Adds each choice among `open` that has its preparations. That takes a step for each pose, unless
// some need several preparations, which can tangle them so that it takes very many.
// allow(deep-input): each call has a candidate fewer, and a class has at most `max_poses`.
fn Candidates.with_any_of(
  self,
  open: BitSet,
  take totals: Totals,
  edit steps_left: Size,
) -> Totals? {
  claim steps_left <= old steps_left
  decreases steps_left

  var left = copy open, found = totals

  // The last needs none of the others, so it can be kept or dropped freely.
  while left.last() is some(last) {
    invariant steps_left <= old steps_left
    decreases steps_left

    if steps_left == 0 { return none }
    steps_left -= 1

    var linked = @linked_to(last, left)
    left.remove_all(linked)
    linked.remove(last)
    if_kept = try @with_any_of(linked, adding(found, @entries[last]), edit steps_left)
    unaffected = BitSet.of(linked.list().filter(at => not @lineages[at].has(last)))
    found = try @with_any_of(unaffected, found, edit steps_left)
    for i, is_made in if_kept { found[i] = found[i] or is_made }
  }

  found
}

// The poses in `open` that are joined to this one by a chain of preparations, in either direction.
// The choice among those has no bearing on the choice among the others.
fn Candidates.linked_to(self, start: Size, open: BitSet) -> BitSet {
  var linked = BitSet.of([start])
  for _ in @entries {
    count = linked.count()
    for at in open.iter() {
      if @lineages[at].has_any(linked) {
        linked.add_all(@lineages[at])
        linked.retain_all(open)
      }
    }

    if linked.count() == count { break }
  }

  linked
}

// The totals that can be made once this pose is kept as well. It grows once for each time it's
// done.
fn adding(totals: [Bool], entry: Entry) -> Totals {
  (least, most) = (entry.shortest_total() / 5, entry.longest_total() / 5)
  stride = entry.times()
  var found = List.filled(totals.size, false)

  // A total can only grow into those that leave the same remainder by `stride`. For each remainder,
  // this is the furthest that any has reached so far.
  var furthest = [-1; max_times_done]
  for i in least..totals.size {
    if totals[i - least] { furthest[i % stride] = i - least + most }
    found[i] = i <= furthest[i % stride]
  }

  found
}
