import ../share/pose { Range }
import ./planner_helpers { entry_done }

test "a pose adds each time that it can be held for, as often as it's done" (
  totals: [Bool; 40],
  shortest: u8,
  slack: u8,
) {
  (least, times) = (1 + Int(shortest) % 10, each(1, 2, 4, 6, 8))
  most = least + Int(slack) % 10
  var expected = List.filled(40, false)
  for i, is_made in totals {
    for hold in least..=most {
      if is_made and i + hold * times < 40 { expected[i + hold * times] = true }
    }
  }

  time = Range.of(5 * least, 5 * most)
  expect adding(totals, entry_done(times, time)) == expected
}
