import ../share/class_helpers { choosing, class, headstand_class, slot_of, standing, warriors }
import ../share/timeline
import ../share/version { Version }
import ./planner { fit, lengths_that_fit }
import ./planner_helpers { planned }
import ./samples

// What a member reads of a version.
fn steps_at(class: Sequence, length: Length) -> List<timeline.Step> {
  timeline.steps(fit(class, length))
}

fn names(version: Version) -> Text { version.poses.map(timed => timed.pose.name).join(" ") }

test "Crow is saved for the hour, though there's room for it in 40 minutes" {
  was = samples.backbends().1
  class = choosing(was, "crow", :hour_only)
  forty = fit(class, :medium)
  expect fit(was, :medium).seconds_of("crow") is not none
  expect forty.poses.size == 16 and forty.seconds_of("crow") is none
  expect (forty.seconds_of("sun"), forty.rest_seconds) == (375, 375)

  length: Length = each(:short, :full)
  expect steps_at(class, length) == steps_at(was, length)
}

test "a pose is left out before any round is cut" {
  class = choosing(warriors(), "Bridge", :from_forty)
  expect planned(class)
    == "Breathing 1×2:30, Lunge 4×0:30, Warrior 4×1:15, Triangle 4×1:00, Dog 4×0:30, rest 4:30"
  expect steps_at(class, :short).size == 18

  length: Length = each(:medium, :full)
  expect steps_at(class, length) == steps_at(warriors(), length)
}

test "a pose is left out of every round of its series, which can save a round" {
  class = choosing(warriors(), "Triangle", :hour_only)
  expect planned(class)
    == "Breathing 1×2:00, Lunge 6×0:30, Warrior 6×1:00, Dog 6×0:30, Bridge 1×3:00, rest 3:00"
  expect Length.all.map(length => steps_at(class, length).size) == [21, 27, 35]
  expect names(fit(class, :medium)) == "Breathing Lunge Warrior Dog Bridge"
  expect fit(class, :medium).rounds_of(standing) == 4
  expect fit(class, :full).seconds_of("Triangle") is not none
}

test "a pose that's left out doesn't come back to fill the time" {
  class = choosing(headstand_class(), "Headstand", :from_forty)
  expect lengths_that_fit(headstand_class()) == [:short]
  expect fit(class, :short) fails :too_short(1140)
  expect lengths_that_fit(class).is_empty()
}

// ## Where the choice meets the other rules

fn left_out_of(class: Sequence, length: Length) -> Text {
  Lineup(class, length).left_out.map(entry => entry.id).join(" ")
}

test "a pose goes with its preparation, however far back that is" {
  backbends = class([
    slot_of("Cat", 1m, 2m),
    slot_of("Cobra", 1m, 2m, needs: ["Cat"]),
    slot_of("Tree", 5m, 60m),
    slot_of("Camel", 1m, 2m, :high, needs: ["Tree", "Cobra"]),
  ])
  saved = choosing(backbends, "Cat", :from_forty)
  expect Length.all.map(length => names(fit(saved, length)))
    == ["Tree", "Cat Cobra Tree Camel", "Cat Cobra Tree Camel"]
  expect names(fit(choosing(backbends, "Camel", :from_forty), :short)) == "Cat Cobra Tree"
}

test "a series goes with its way in, and stays without any of its other poses" {
  expect left_out_of(choosing(warriors(), "Lunge", :hour_only), :medium)
    == "Lunge Warrior Triangle Dog"

  var class = warriors()
  for id in ["Warrior", "Triangle", "Dog"] { class = choosing(class, id, :from_forty) }
  expect names(fit(class, :short)) == "Breathing Lunge Bridge"
  expect fit(class, :short).rounds_of(standing) == 4
}

test "there's no version at a length that leaves out an essential pose, or what it needs" {
  class = choosing(samples.backbends().1, each("wheel", "bridge", "cobra"), :from_forty)
  expect fit(class, :short) fails :essential_left_out("Wheel")
  expect lengths_that_fit(class) == [:medium, :full]
}
