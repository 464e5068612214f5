import json
import ./pose { Priority, Range, Slot, usual_rest }
import ./timeline

fn timed(
  name: Text,
  seconds: Int,
  has_sides: Bool = false,
  prepared_by: List<Text> = [],
  priority: Priority = :medium,
) -> Timed {
  Timed {
    id: name,
    pose: Pose { name, has_sides, time: Range.of(60, 600), priority, prepared_by },
    seconds,
  }
}

// 5:00, then 4:30 a side, and a rest of 6:00.
fn hips() -> Version {
  poses = [timed("Lunge", 300), timed("Pigeon", 270, has_sides: true, prepared_by: ["Lunge"])]
  Version { length: :short, poses, rest: usual_rest, rest_seconds: 360 }
}

test "a member reads each side as a step, and then the rest" {
  steps = timeline.steps(hips())
  lines = List.filled_by(
    steps.size,
    at => "{timeline.start_of(steps, at)} {steps[at].name} {steps[at].part.name} {steps[at].seconds}",
  )
  expect lines
    == ["0 Lunge whole 300", "300 Pigeon right 270", "570 Pigeon left 270", "840 Savasana rest 360"]
}

test "a version that breaks a rule can't be read in" {
  text = json.encode(hips())
  expect json.try_decode<Version>(text) == hips()

  (sound, broken) = each(
    (`"rest_seconds":360`, `"rest_seconds":365`),
    (`"has_sides":true`, `"has_sides":false`),
    (`"id":"Lunge"`, `"id":"Squat"`),
    (`"shortest":"3:00"`, `"shortest":"7:00"`),
    (`"longest":"10:00"`, `"longest":"4:45"`),
  )
  expect text.contains(sound)
  expect json.try_decode<Version>(text.replace(sound, broken)) is none
}

fn class_of(poses: [Timed]) -> Sequence {
  Sequence { slots: poses.map(it => Slot { id: it.id, pose: it.pose }) }
}

test "a version is cut from a class only if it has that class's poses, and every essential one" {
  (lunge, pigeon) = (hips().poses[0], hips().poses[1])
  expect hips().is_cut_from(class_of([lunge, timed("Crow", 60), pigeon]))
  expect not hips().is_cut_from(class_of([lunge, timed("Crow", 60, priority: :essential), pigeon]))
  expect not hips().is_cut_from(class_of([lunge]))
  expect not hips().is_cut_from(class_of([timed("Pigeon", 270, has_sides: true), lunge]))

  needs_more = timed("Pigeon", 270, has_sides: true, prepared_by: ["Lunge", "Crow"])
  expect not hips().is_cut_from(class_of([lunge, timed("Crow", 60), needs_more]))
  expect not hips()
    .is_cut_from(Sequence { ..class_of([lunge, pigeon]), rest: Rest { ..usual_rest, name: "Nap" } })
}

test "a version isn't cut from a class that has its poses in another order" {
  (cat, tree) = (timed("Cat", 300), timed("Tree", 540))
  version = Version { ..hips(), poses: [cat, tree] }
  expect version.is_cut_from(class_of([cat, tree]))
  expect not version.is_cut_from(class_of([tree, cat]))
}

test "each step is under way from its first second to its last" {
  steps = timeline.steps(hips())
  expect [0, 299, 300, 1199, 1200].map(it => timeline.position_at(steps, it)) == [0, 0, 1, 3, none]
}
