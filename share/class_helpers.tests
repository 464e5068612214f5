// Poses, series and classes for any test, as plain values.
import ./pose { LengthChoice, Pose, Priority, Range, Rest, Slot }
import ./sequence { Sequence }
import ./series { Group, Rounds, Series }

// The pose's name is its id. A test that doesn't care about its times can leave them out.
pub fn slot_of(
  name: Text,
  shortest: Duration = 1m,
  longest: Duration = 10m,
  priority: Priority = :medium,
  has_sides: Bool = false,
  needs: List<Text> = [],
) -> Slot {
  time = Range.of(shortest.seconds(), longest.seconds())
  Slot { id: name, pose: Pose { name, time, priority, has_sides, prepared_by: needs } }
}

pub fn series_of(
  first: Slot,
  last: Slot,
  fewest: Rounds,
  most: Rounds,
  name: Text = "S",
) -> Series {
  Series { name, first: first.id, last: last.id, fewest, most }
}

// Each series' name is its id.
pub fn by_name(all: [Series]) -> List<Group> {
  all.map(series => Group { id: series.name, series })
}

// The final rest is just 5 minutes, which leaves 15 for the poses of a short version.
pub fn class(slots: List<Slot>) -> Sequence {
  Sequence { slots, rest: Rest { name: "Rest", time: Range.of(300, 300) } }
}

pub fn class_with(slots: List<Slot>, series: [Series], rest: Range) -> Sequence {
  Sequence { slots, groups: by_name(series), rest: Rest { name: "Rest", time: rest } }
}

// The class, with this choice for the pose that has this id.
pub fn choosing(class: Sequence, id: Str, lengths: LengthChoice) -> Sequence {
  class.replacing(id, Pose { ..class.pose(id), lengths })
}

// ## Classes that several files use

pub const standing = Series { name: "Standing", first: "Lunge", last: "Dog", fewest: 1, most: 4 }

pub fn warriors(fewest: Rounds = 1) -> Sequence {
  slots: List<Slot> = [
    slot_of("Breathing", 120s, 240s, :essential),
    slot_of("Lunge", 30s, 60s, :low, has_sides: true),
    slot_of("Warrior", 60s, 120s, :high, has_sides: true),
    slot_of("Triangle", 60s, 90s, has_sides: true),
    slot_of("Dog", 30s, 60s),
    slot_of("Bridge", 180s, 360s),
  ]
  Sequence { slots, groups: by_name([Series { ..standing, fewest }]) }
}

// It fits just 20 minutes, and needs Headstand for that.
pub fn headstand_class() -> Sequence {
  Sequence {
    slots: [slot_of("Breathing", 2m, 4m), slot_of("Headstand", 5m, 10m), slot_of("Child", 5m, 7m)],
  }
}

// Only 6:05 and one minute fill the time beside the high pose, and the 6:05 is first in line to go.
pub fn class_with_minutes(count: Int) -> List<Slot> {
  [slot_of("Long", 365s, 365s, :low)]
    + List.filled_by(count, i => slot_of("Minute {i}", 60s, 60s, :low))
    + [slot_of("High", 55s, 55s, :high), slot_of("Peak", 420s, 420s, :essential)]
}

pub fn three_rounds(rest: Range) -> Sequence {
  (a, b) = (
    slot_of("A", 60s, 120s, :essential, has_sides: true),
    slot_of("B", 60s, 120s, :essential, has_sides: true),
  )
  class_with([a, b], [series_of(a, b, 3, 3)], rest)
}

pub fn class_with_spared_round() -> Sequence {
  (a, b) = (
    slot_of("A", 120s, 120s, :high, has_sides: true),
    slot_of("B", 120s, 120s, :high, has_sides: true),
  )
  bridge = slot_of("Bridge", 180s, 180s, :low)
  class_with([a, b, bridge], [series_of(a, b, 1, 2)], Range.of(240, 360))
}
