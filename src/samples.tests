import ./explaining

test "each sample fits every length" {
  (_, slots) = each(evening_yin(), backbends(), morning_flow())
  expect explaining.plans(Sequence { slots }).map(plan => plan.problem) == ["", "", ""]
}
