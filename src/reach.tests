import ./planner_helpers { entry_done }

test "a length is in reach just when some times add up to it" (choices: [u8; 5]) {
  slacks = choices.map(it => if it % 3 == 0 { 0 } else { Int(it) % 11 })
  var entries = List<Entry>(), totals = Set.of([5])
  for at, times in [1, 2, 4, 6, 8] {
    entries.push(entry_done(times, Range.of(5, 5 + 5 * slacks[at])))
    var next = Set<Int>()
    for total in totals {
      for hold in 5..=5 + 5 * slacks[at] by 5 { next.add(total + times * hold) }
    }

    totals = next
  }

  reach = Reach(entries, Rest { name: "Rest", time: Range.of(5, 5) })
  for seconds in 0..=1200 by 5 { expect reach.has(seconds) == totals.has(seconds) }
}
