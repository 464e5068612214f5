import test_tabs { css }
import server/scenarios
import ./account { signed_in }
import ./explaining
import ./main { play }
import ./page_helpers { sequence_on }

test "each sample fits every length" {
  (_, sequence) = each(standing_strong(), evening_yin(), backbends(), morning_flow())
  expect explaining.plans(sequence).map(plan => plan.problem) == ["", "", ""]
}

test "the sample with a series loses rounds as it gets shorter" {
  (_, sequence) = standing_strong()
  series = sequence.groups[0].series
  expect explaining.plans(sequence).map(plan => plan.version?.rounds_of(series)) == [1, 3, 4]
}

test "README.md's example goes as it says" with scenarios, test_tabs {
  set_time_limit(2m)
  play(() => {
    tab = signed_in("admin").open_tab("/")
    for label in ["Studio", "Add four sample classes", "Morning flow"] { tab.click(label) }
    expect tab.texts(css(".figures dd")) == ["20:00", "12 of 18", "3:15"]
    dropped = tab.texts(css(".notes-dropped li"))
    expect dropped.size == 6
    expect dropped[0]
      == "Seated twist Low priority. Even with every pose at its shortest the class was 5:30 over, and this saves 1:30."

    for label in ["Send for review", "Review"] { tab.click(label) }
    rows =
      tab.texts(css(".comparison td b, .comparison td span")).chunks(4).map(it => it.join(" | "))
    expect rows.has("Triangle | Dropped | 2 × 1:00 | 2 × 1:30")
    expect rows.last() == "Total | 20:00 | 40:00 | 60:00"

    for label in ["Release to members", "Classes"] { tab.click(label) }
    expect tab.texts(css(".facts")) == ["20 min · 12 poses · 3:15 rest"]
    tab.click("Morning flow")
    steps = sequence_on(tab)
    expect steps[..6] == [
      "0:00 Seated breathing 1:00",
      "1:00 Cat and cow 0:45",
      "1:45 Downward dog 0:45",
      "2:30 Sun salutations 3:15",
      "5:45 Low lunge, right side 0:45",
      "6:30 Low lunge, left side 0:45",
    ]
    expect steps[6 + 12..] == ["16:45 Savasana 3:15"]
    expect tab.texts(css(".start")).last() == "20:00" and tab.is_visible("Start")
  })
}
