import server/scenarios { TestClient }
import ./explaining

test "each sample fits every length" {
  (_, sequence) = each(standing_strong(), evening_yin(), backbends(), morning_flow())
  expect explaining.plans(sequence).map(plan => plan.problem) == ["", "", ""]
}

test "the sample with a series loses rounds as it gets shorter" {
  (_, sequence) = standing_strong()
  series = sequence.groups[0].series
  expect explaining.plans(sequence).map(plan => plan.version?.rounds_of(series)) == [1, 3, 4]
}

// Adds the samples to this teacher's classes, and returns the id of the one with this title.
pub fn sample(teacher: TestClient, title: Str) -> Text {
  teacher.send(Server.samples.load())
  teacher.send(Server.classes.list()).filter(it => it.title == title)[0].id
}
