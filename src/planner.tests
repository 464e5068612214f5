import ../share/class_helpers {
  class, class_with, class_with_minutes, series_of, slot_of, three_rounds, warriors,
}
import ../share/hold { clock }
import ../share/pose { Priority, Range, Rest, Slot }
import ./planner_helpers { Sketch, can_last, planned, sketched }

fn in_twenty(slots: List<Slot>) -> Text {
  fit(class(slots), :short).poses.map(timed => "{timed.id} {clock(timed.seconds)}").join(", ")
}

test "poses are shortened before any is dropped, and the less important give up more" {
  expect in_twenty([slot_of("A", 5m, 10m, :low), slot_of("B", 5m, 10m, :essential)])
    == "A 6:00, B 9:00"
  expect in_twenty([slot_of("A", 5m, 10m, :low), slot_of("B", 10m, 15m, :essential)])
    == "A 5:00, B 10:00"
}

test "spare time goes by each pose's range, and the final rest counts as essential" {
  expect in_twenty([slot_of("A", 5m, 15m), slot_of("B", 4m, 9m)]) == "A 9:00, B 6:00"

  rest = Rest { name: "Rest", time: Range.of(300, 900) }
  expect fit(Sequence { slots: [slot_of("A", 5m, 15m, :essential)], rest }, :short).rest_seconds
    == 600
}

test "a pose with sides counts twice" {
  expect in_twenty([slot_of("A", 1m, 9m, has_sides: true), slot_of("B", 4m, 4m)])
    == "A 5:30, B 4:00"
}

test "the least important pose is dropped, wherever it comes" {
  expect in_twenty([slot_of("A", 6m, 9m, :low), slot_of("B", 6m, 6m, :high), slot_of("C", 6m, 9m)])
    == "B 6:00, C 9:00"
}

test "among equals, the pose that saves most is dropped, and then the later one" {
  expect in_twenty([slot_of("A", 7m, 7m), slot_of("B", 6m, 9m), slot_of("C", 6m, 6m)])
    == "B 9:00, C 6:00"
  expect in_twenty([slot_of("A", 6m, 9m), slot_of("B", 6m, 6m), slot_of("C", 6m, 9m)])
    == "A 9:00, B 6:00"
}

test "a preparation of low priority stays for as long as the pose that needs it" {
  slots = [
    slot_of("A", 3m, 3m, :low),
    slot_of("B", 3m, 3m, :low, needs: ["A"]),
    slot_of("C", 6m, 9m),
    slot_of("D", 6m, 9m, :high, needs: ["B"]),
  ]
  expect in_twenty(slots) == "A 3:00, B 3:00, D 9:00"
}

test "a pose is spared if the class would be too short without it" {
  expect in_twenty([
    slot_of("A", 1m, 1m, :low),
    slot_of("B", 10m, 10m),
    slot_of("C", 14m, 14m, :high),
  ]) == "A 1:00, C 14:00"
}

test "a class that can't fit says why" {
  expect in_twenty([]) fails :too_short(300)
  expect in_twenty([slot_of("A", 1m, 7m, has_sides: true)]) fails :too_short(1140)
  expect in_twenty([
    slot_of("A", 8m, 9m, :low),
    slot_of("B", 8m, 9m, :essential, needs: ["A"]),
  ]) fails :too_long(1260)
  expect in_twenty([slot_of("A", 10m, 10m), slot_of("B", 10m, 10m)]) fails :inexact
}

test "an odd 5 seconds never go to just one side" {
  sided = slot_of("A", 1m, 9m, :essential, has_sides: true)
  fixed = slot_of("B", 65s, 65s, :essential)
  expect in_twenty([sided, fixed]) fails :inexact

  loose = slot_of("B", 60s, 65s, :essential)
  expect in_twenty([sided, loose]) == "A 7:00, B 1:00"
}

test "the only pose that could take an odd 5 seconds isn't used up, or counted on once it's dropped" {
  sided = slot_of("A", 60s, 70s, :low, has_sides: true)

  single = slot_of("B", 770s, 775s, :essential)

  expect in_twenty([sided, single]) == "A 1:05, B 12:50"

  fixed = slot_of("B", 65s, 65s, :essential)
  expect in_twenty([
    slot_of("A", 1m, 9m, :essential, has_sides: true),
    fixed,
    slot_of("C", 14m, 15m),
  ]) fails :inexact
}

test "an odd 5 seconds cost just the pose that has them, and any that it prepares for" {
  slots = [
    slot_of("Pigeon", 1m, 9m, :essential, has_sides: true),
    slot_of("Cat", 60s, 60s, :low),
    slot_of("Tree", 120s, 120s, :medium),
    slot_of("Bridge", 65s, 65s, :high),
    slot_of("Wheel", 60s, 60s, :medium, needs: ["Bridge"]),
  ]
  expect in_twenty(slots) == "Pigeon 6:00, Cat 1:00, Tree 2:00"
}

test "the largest class is planned, and one that can never add up is known not to" {
  tight = List.filled_by(120, i => slot_of("{i}", 35s, 35s))
  expect fit(class(tight), :short) fails :inexact
  expect fit(class(tight), :medium).poses.size == 60
}

test "a high pose isn't dropped because the way to keep it takes long to find" {
  expect in_twenty(class_with_minutes(each(14, 117)))
    == "Long 6:05, Minute 0 1:00, High 0:55, Peak 7:00"
}

// ## With a series

test "what a pose saves counts each time that it's done, and the way in stays though it's low" {
  expect planned(warriors(fewest: 4))
    == "Breathing 1×2:00, Lunge 8×0:30, Warrior 8×1:00, Bridge 1×3:00, rest 3:00"
}

test "a way in that's left alone keeps its rounds, and it goes if it has to" {
  (a, b) = (slot_of("A", 60s, 60s, :low, has_sides: true), slot_of("B", 60s, 60s, has_sides: true))
  series = [series_of(a, b, 3, 3)]
  expect planned(class_with([a, b], series, Range.of(600, 900))) == "A 6×1:00, rest 14:00"
  expect planned(class_with([a, b, slot_of("C", 5m, 5m, :high)], series, Range.of(600, 900)))
    == "C 1×5:00, rest 15:00"
}

test "three rounds grow 30 seconds at a time, and the rest has to make up the difference" {
  expect planned(three_rounds(Range.of(295, 310))) == "A 6×1:15, B 6×1:15, rest 5:00"
  expect planned(three_rounds(Range.of(305, 325))) fails :inexact
}

test "a gap that takes two poses to mend costs just those two" {
  class = three_rounds(Range.of(240, 240))
  others = [
    slot_of("Thirty", 30s, 30s, :low),
    slot_of("Ten", 10s, 10s, :low),
    slot_of("Five", 5s, 5s, :medium),
  ]
  expect planned(Sequence { ..class, slots: class.slots + others })
    == "A 6×1:20, B 6×1:15, Thirty 1×0:30, rest 4:00"
}

// ## Against a slow model, which tries every choice of poses

// Whether some version exists that keeps every pose of priority `least` or above.
fn has_version(slots: [Slot], least: Priority, seconds: Int) -> Bool {
  for choice in 0..1 << slots.size {
    kept = slots.filter(slot => (choice >> (slot.id.to_int() else never)) & 1 == 1)
    is_kept = Set.of(kept.map(slot => slot.id))
    keeps_important =
      slots.all(slot => Int(slot.pose.priority) < Int(least) or is_kept.has(slot.id))
    is_prepared = kept.all(slot => slot.pose.prepared_by.all(id => is_kept.has(id)))
    if keeps_important and is_prepared and can_last(kept, seconds) { return true }
  }

  false
}

test "a version is found whenever there is one, and drops nothing more important than it must" (
  sketches: [Sketch; 6],
  count: u8,
) {
  sequence = sketched(sketches[..6 - Int(count) % 3])
  version = fit(sequence, :short) catch _ {
    expect not has_version(sequence.slots, :essential, 1200)
    return
  }

  expect version.length is :short and version.is_cut_from(sequence)
  for slot in sequence.slots {
    if version.seconds_of(slot.id) is none {
      expect not has_version(sequence.slots, slot.pose.priority, 1200)
    }
  }
}
