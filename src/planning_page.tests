// Scenes of the screen on which a teacher writes a class.
import test_tabs { css }
import server/scenarios
import ./main { play }
import ./people { invited }
import ./poses { hip_class }

with scenarios, test_tabs

test "a teacher reads each version's times, totals and reasons" {
  play(() => {
    (ann, _) = invited("ann", :teacher)
    tab = ann.open_tab("/studio/{hip_class(ann)}")
    expect tab.texts(css(".about small")) == [
      "20:00–25:00",
      "2:00–3:00 a side",
      "5:00–7:00 a side · after Lunge",
      "4:00–7:00",
      "6:00–8:00",
    ]
    expect tab.texts(css(".given")) == ["Dropped", "2 × 2:00", "2 × 5:00", "Dropped", "6:00"]
    expect tab.texts(css(".figures dd")) == ["20:00", "2 of 4", "6:00"]
    expect tab.texts(css(".notes-dropped b")) == ["Twist", "Flow"]
    expect tab.is_visible("Low priority, but it prepares for Pigeon.")
    expect tab.count(css(".ribbon span")) == 5
    expect (tab.attribute(css(".ribbon .part-rest"), "style") else "").contains("360")

    tab.click("40 min")
    expect tab.texts(css(".given")) == ["20:00", "2 × 2:00", "2 × 5:00", "Dropped", "6:00"]
    tab.click("60 min")
    expect tab.texts(css(".given")) == ["25:00", "2 × 3:00", "2 × 7:00", "7:00", "8:00"]
    expect tab.is_visible("Nothing had to be cut.")
  })
}

test "a teacher with no classes can add the samples" {
  play(() => {
    tab = invited("ann", :teacher).0.open_tab("/studio")
    tab.click("Add three sample classes")
    expect tab.texts(css(".row-link")) == ["Morning flow", "The way to Wheel", "Evening hips"]
  })
}
