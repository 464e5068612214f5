import json
import ./class_helpers { by_name, slot_of }
import ./pose { Slot, usual_rest }
import ./timeline

fn timed(slot: Slot, seconds: Int) -> Timed { Timed { id: slot.id, pose: slot.pose, seconds } }

// 5:00, then 4:30 a side, and a rest of 6:00.
fn hips() -> Version {
  poses = [
    timed(slot_of("Lunge"), 300),
    timed(slot_of("Pigeon", has_sides: true, needs: ["Lunge"]), 270),
  ]
  Version { length: :short, poses, rest: usual_rest, rest_seconds: 360 }
}

test "a member reads each side as a step, and then the rest" {
  steps = timeline.steps(hips())
  lines = List.filled_by(
    steps.size,
    at => "{timeline.start_of(steps, at)} {steps[at].name} {steps[at].part.name} {steps[at].seconds}",
  )
  expect lines
    == ["0 Lunge whole 300", "300 Pigeon right 270", "570 Pigeon left 270", "840 Savasana rest 360"]
}

test "a version that breaks a rule can't be read in" {
  text = json.encode(hips())
  expect json.try_decode<Version>(text) == hips()

  (sound, broken) = each(
    (`"rest_seconds":360`, `"rest_seconds":365`),
    (`"has_sides":true`, `"has_sides":false`),
    (`"id":"Lunge"`, `"id":"Squat"`),
    (`"shortest":"3:00"`, `"shortest":"7:00"`),
    (`"longest":"10:00"`, `"longest":"4:45"`),
    (`"lengths":"every_length"`, `"lengths":"from_forty"`),
  )
  expect text.contains(sound)
  expect json.try_decode<Version>(text.replace(sound, broken)) is none
}

fn class_of(poses: [Timed]) -> Sequence {
  Sequence { slots: poses.map(it => Slot { id: it.id, pose: it.pose }) }
}

test "a version is cut from a class only if it has that class's poses, and every essential one" {
  (lunge, pigeon) = (hips().poses[0], hips().poses[1])
  expect hips().is_cut_from(class_of([lunge, timed(slot_of("Crow"), 60), pigeon]))
  expect not hips()
    .is_cut_from(class_of([lunge, timed(slot_of("Crow", priority: :essential), 60), pigeon]))
  expect not hips().is_cut_from(class_of([lunge]))
  expect not hips().is_cut_from(class_of([timed(slot_of("Pigeon", has_sides: true), 270), lunge]))

  needs_more = timed(slot_of("Pigeon", has_sides: true, needs: ["Lunge", "Crow"]), 270)
  expect not hips().is_cut_from(class_of([lunge, timed(slot_of("Crow"), 60), needs_more]))
  expect not hips()
    .is_cut_from(Sequence { ..class_of([lunge, pigeon]), rest: Rest { ..usual_rest, name: "Nap" } })
}

test "a version isn't cut from a class that has its poses in another order" {
  (cat, tree) = (timed(slot_of("Cat"), 300), timed(slot_of("Tree"), 540))
  version = Version { ..hips(), poses: [cat, tree] }
  expect version.is_cut_from(class_of([cat, tree]))
  expect not version.is_cut_from(class_of([tree, cat]))
}

test "each step is under way from its first second to its last" {
  steps = timeline.steps(hips())
  expect [0, 299, 300, 1199, 1200].map(it => timeline.position_at(steps, it)) == [0, 0, 1, 3, none]
}

// ## With a series

const standing = Series { name: "Standing", first: "Lunge", last: "Dog", fewest: 2, most: 3 }

// Two rounds of 1:00 and 2:00 on each side, then 2:00, and a rest of 6:00.
fn in_two_rounds() -> Version {
  repeat = Repeat { series: standing, rounds: 2 }
  poses = [
    Timed { ..timed(slot_of("Lunge", has_sides: true), 60), repeat },
    Timed { ..timed(slot_of("Dog"), 120), repeat },
    timed(slot_of("Bridge"), 120),
  ]
  Version { length: :short, poses, rest: usual_rest, rest_seconds: 360 }
}

test "a series is read a side at a time, round by round, even where a pose has no sides" {
  lines = timeline.steps(in_two_rounds()).map(step => {
    round = step.round.map(it => " ({it.series}, {it.label()})") else ""
    "{step.title()} {step.seconds}{round}"
  })

  expect lines == [
    "Lunge, right side 60 (Standing, round 1 of 2)",
    "Dog, right side 120 (Standing, round 1 of 2)",
    "Lunge, left side 60 (Standing, round 1 of 2)",
    "Dog, left side 120 (Standing, round 1 of 2)",
    "Lunge, right side 60 (Standing, round 2 of 2)",
    "Dog, right side 120 (Standing, round 2 of 2)",
    "Lunge, left side 60 (Standing, round 2 of 2)",
    "Dog, left side 120 (Standing, round 2 of 2)",
    "Bridge 120",
    "Savasana 360",
  ]
}

test "a version can't be read in without a series' way in, or with rounds that aren't allowed" {
  text = json.encode(in_two_rounds())
  expect json.try_decode<Version>(text) == in_two_rounds()

  (sound, broken) = each(
    (`"fewest":2`, `"fewest":3`),
    (`"fewest":2,"most":3`, `"fewest":1,"most":1`),
    (`"rounds":2`, `"rounds":3`),
    (`"first":"Lunge"`, `"first":"Chair"`),
  )
  expect text.contains(sound)
  expect json.try_decode<Version>(text.replace(sound, broken)) is none
}

test "a version is cut from a class only if it has just that class's series" {
  (version, class) = (in_two_rounds(), class_of(in_two_rounds().poses))
  expect version.is_cut_from(Sequence { ..class, groups: by_name([standing]) })
  expect not version.is_cut_from(class)

  other = each(Series { ..standing, fewest: 3 }, Series { ..standing, last: "Bridge" })
  expect not version.is_cut_from(Sequence { ..class, groups: by_name([other]) })

  ungrouped = Version {
    ..hips(),
    poses: [timed(slot_of("Lunge", has_sides: true), 300), timed(slot_of("Dog"), 240)],
  }

  expect not ungrouped.is_cut_from(Sequence { ..class, groups: by_name([standing]) })
}
