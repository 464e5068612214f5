// Three classes that a teacher can add to their own, to see how the planner works.
import server/backend { Tx }
import ../share/common_poses { CommonPose }
import ../share/details { Details }
import ../share/pose { Pose, Priority, Range, Slot }
import ../share/sequence { Sequence }
import ./classes
import ./state { State }

export mutation load(edit db: State, edit tx: Tx) {
  for (details, slots) in [evening_yin(), backbends(), morning_flow()] {
    _ = classes.add(edit db, edit tx, details, Sequence { slots })
  }
}

fn morning_flow() -> (Details, List<Slot>) {
  summary = "Sun salutations and steady standing poses, to wake the whole body."
  (
    Details { title: "Morning flow", summary, level: :moderate },
    [
      slot(:breathing, :essential),
      slot(:cat_cow, :medium),
      slot(:child, :low),
      slot(:down_dog, :medium, needs: [:cat_cow]),
      slot(:sun, :essential, needs: [:down_dog]),
      slot(:chair, :low),
      slot(:lunge, :low),
      slot(:warrior_one, :medium),
      slot(:warrior_two, :high, needs: [:lunge]),
      slot(:side_angle, :medium, needs: [:warrior_two]),
      slot(:triangle, :medium),
      slot(:half_moon, :low, needs: [:triangle]),
      slot(:tree, :high),
      slot(:cobra, :low),
      slot(:bridge, :high),
      slot(:seated_fold, :medium),
      slot(:twist, :low),
      slot(:lying_twist, :high),
    ],
  )
}

fn backbends() -> (Details, List<Slot>) {
  summary = "A patient climb to Wheel, opening the shoulders and the front of the hips on the way."
  (
    Details { title: "The way to Wheel", summary, level: :strong },
    [
      slot(:breathing, :high),
      slot(:cat_cow, :high),
      slot(:needle, :medium),
      slot(:sun, :essential, needs: [:cat_cow]),
      slot(:plank, :low),
      slot(:lunge, :low),
      slot(:warrior_one, :medium),
      slot(:warrior_three, :low, needs: [:warrior_one]),
      slot(:garland, :low),
      slot(:crow, :low, needs: [:plank, :garland]),
      slot(:cobra, :medium),
      slot(:camel, :medium, needs: [:cobra]),
      slot(:bridge, :medium, needs: [:cobra]),
      slot(:wheel, :essential, needs: [:needle, :lunge, :bridge]),
      slot(:knees_in, :essential),
      slot(:pigeon, :medium, needs: [:lunge]),
      slot(:lying_twist, :high),
    ],
  )
}

fn evening_yin() -> (Details, List<Slot>) {
  summary = "Long, quiet holds for tight hips, all of them close to the floor."
  (
    Details { title: "Evening hips", summary, level: :gentle },
    [
      slot(:breathing, :high, time: Range.of(120, 300)),
      slot(:child, :medium, time: Range.of(120, 240)),
      slot(:cat_cow, :low, time: Range.of(90, 150)),
      slot(:needle, :low, time: Range.of(120, 180)),
      slot(:lunge, :low, time: Range.of(90, 180)),
      slot(:garland, :low, time: Range.of(120, 180)),
      slot(:pigeon, :essential, needs: [:lunge], time: Range.of(150, 300)),
      slot(:butterfly, :medium, time: Range.of(180, 300)),
      slot(:seated_fold, :medium, needs: [:butterfly], time: Range.of(180, 300)),
      slot(:twist, :low, time: Range.of(90, 150)),
      slot(:lying_twist, :high, time: Range.of(120, 240)),
      slot(:legs_up, :medium, time: Range.of(240, 420)),
    ],
  )
}

fn slot(
  common: CommonPose,
  priority: Priority,
  needs: List<CommonPose> = [],
  time: Range? = none,
) -> Slot {
  usual = common.pose()
  prepared_by = needs.map(it => Text(it.name))
  Slot {
    id: common.name,
    pose: Pose { ..usual, priority, prepared_by, time: time else usual.time },
  }
}
