// Poses, series and classes for any test, as plain values.
import ./pose { Pose, Priority, Range, Slot }

// The pose's name is its id. A test that doesn't care about its times can leave them out.
pub fn slot_of(
  name: Text,
  shortest: Duration = 1m,
  longest: Duration = 10m,
  priority: Priority = :medium,
  has_sides: Bool = false,
  needs: List<Text> = [],
) -> Slot {
  time = Range.of(shortest.seconds(), longest.seconds())
  Slot { id: name, pose: Pose { name, time, priority, has_sides, prepared_by: needs } }
}
