// The lengths of class that some poses can be stretched to, with the final rest.
import ../share/pose { Pose, Rest, Slot }

// `single_slack` is the part of the difference that's in poses with no sides, and in the rest.
pub data Reach { least: Int, most: Int, single_slack: Int }

pub fn Reach.new(slots: [Slot], rest: Rest) -> Reach {
  (shortest, longest) = (rest.time.shortest.seconds, rest.time.longest.seconds)
  Reach {
    least: shortest + slots.sum(slot => slot.pose.shortest_total()),
    most: longest + slots.sum(slot => slot.pose.longest_total()),
    single_slack: longest - shortest + slots.sum(slot => single_slack_of(slot.pose)),
  }
}

pub fn Reach.without(self, pose: Pose) -> Reach {
  Reach {
    least: @least - pose.shortest_total(),
    most: @most - pose.longest_total(),
    single_slack: @single_slack - single_slack_of(pose),
  }
}

// What's still in reach once a pose has been lengthened by 5 seconds, on each side if it has two.
pub fn Reach.lengthening(self, has_sides: Bool) -> Reach {
  if has_sides { return Reach { ..self, least: @least + 10 } }
  Reach { ..self, least: @least + 5, single_slack: @single_slack - 5 }
}

// A pose with sides grows 10 seconds at a time, so an odd 5 seconds need something that has none.
pub fn Reach.has(self, seconds: Int) -> Bool {
  @least <= seconds <= @most and (@single_slack > 0 or (seconds - @least) % 10 == 0)
}

fn single_slack_of(pose: Pose) -> Int {
  if pose.has_sides { 0 } else { pose.longest_total() - pose.shortest_total() }
}
