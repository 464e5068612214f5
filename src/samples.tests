import server/scenarios { TestClient }
import ./explaining

test "each sample fits every length" {
  (_, sequence) = each(standing_strong(), evening_yin(), backbends(), morning_flow())
  expect explaining.plans(sequence).map(plan => plan.problem) == ["", "", ""]
}

test "the sample with a series loses rounds as it gets shorter" {
  (_, sequence) = standing_strong()
  series = sequence.groups[0].series
  expect explaining.plans(sequence).map(plan => plan.version?.rounds_of(series)) == [1, 3, 4]
}
