test "a pose adds each time that it can be held for, twice over if it has sides" (
  totals: [Bool; 40],
  shortest: u8,
  slack: u8,
  has_sides: Bool,
) {
  (least, sides) = (1 + Int(shortest) % 10, if has_sides { 2 } else { 1 })
  most = least + Int(slack) % 10
  var expected = List.filled(40, false)
  for i, is_made in totals {
    for hold in least..=most {
      if is_made and i + hold * sides < 40 { expected[i + hold * sides] = true }
    }
  }

  time = pose.Range.of(5 * least, 5 * most)
  expect adding(totals, Pose { name: "A", time, has_sides }) == expected
}
