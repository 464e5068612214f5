// Four classes that a teacher can add to their own, to see how the planner works.
import server/backend { Tx }
import ../share/common_poses { CommonPose }
import ../share/details { Details }
import ../share/pose { Pose, Priority, Range, Slot }
import ../share/sequence { Sequence }
import ../share/series { Group, Series }
import ./classes
import ./state { State }

export mutation load(edit db: State, edit tx: Tx) {
  for (details, sequence) in [standing_strong(), evening_yin(), backbends(), morning_flow()] {
    _ = classes.add(edit db, edit tx, details, sequence)
  }
}

fn morning_flow() -> (Details, Sequence) {
  summary = "Sun salutations and steady standing poses, to wake the whole body."
  (
    Details { title: "Morning flow", summary, level: :moderate },
    Sequence {
      slots: [
        slot(:breathing, :essential),
        slot(:cat_cow, :medium),
        slot(:child, :low),
        slot(:down_dog, :medium, needs: [:cat_cow]),
        slot(:sun, :essential, needs: [:down_dog]),
        slot(:chair, :low),
        slot(:lunge, :low),
        slot(:warrior_one, :medium),
        slot(:warrior_two, :high, needs: [:lunge]),
        slot(:side_angle, :medium, needs: [:warrior_two]),
        slot(:triangle, :medium),
        slot(:half_moon, :low, needs: [:triangle]),
        slot(:tree, :high),
        slot(:cobra, :low),
        slot(:bridge, :high),
        slot(:seated_fold, :medium),
        slot(:twist, :low),
        slot(:lying_twist, :high),
      ],
    },
  )
}

pub fn backbends() -> (Details, Sequence) {
  summary = "A patient climb to Wheel, opening the shoulders and the front of the hips on the way."
  (
    Details { title: "The way to Wheel", summary, level: :strong },
    Sequence {
      slots: [
        slot(:breathing, :high),
        slot(:cat_cow, :high),
        slot(:needle, :medium),
        slot(:sun, :essential, needs: [:cat_cow]),
        slot(:plank, :low),
        slot(:lunge, :low),
        slot(:warrior_one, :medium),
        slot(:warrior_three, :low, needs: [:warrior_one]),
        slot(:garland, :low),
        slot(:crow, :low, needs: [:plank, :garland]),
        slot(:cobra, :medium),
        slot(:camel, :medium, needs: [:cobra]),
        slot(:bridge, :medium, needs: [:cobra]),
        slot(:wheel, :essential, needs: [:needle, :lunge, :bridge]),
        slot(:knees_in, :essential),
        slot(:pigeon, :medium, needs: [:lunge]),
        slot(:lying_twist, :high),
      ],
    },
  )
}

fn evening_yin() -> (Details, Sequence) {
  summary = "Long, quiet holds for tight hips, all of them close to the floor."
  (
    Details { title: "Evening hips", summary, level: :gentle },
    Sequence {
      slots: [
        slot(:breathing, :high, time: Range.of(120, 300)),
        slot(:child, :medium, time: Range.of(120, 240)),
        slot(:cat_cow, :low, time: Range.of(90, 150)),
        slot(:needle, :low, time: Range.of(120, 180)),
        slot(:lunge, :low, time: Range.of(90, 180)),
        slot(:garland, :low, time: Range.of(120, 180)),
        slot(:pigeon, :essential, needs: [:lunge], time: Range.of(150, 300)),
        slot(:butterfly, :medium, time: Range.of(180, 300)),
        slot(:seated_fold, :medium, needs: [:butterfly], time: Range.of(180, 300)),
        slot(:twist, :low, time: Range.of(90, 150)),
        slot(:lying_twist, :high, time: Range.of(120, 240)),
        slot(:legs_up, :medium, time: Range.of(240, 420)),
      ],
    },
  )
}

fn standing_strong() -> (Details, Sequence) {
  summary = "One standing series, all on the right and then all on the left, in as many rounds as you have time for."
  slots: List<Slot> = [
    slot(:breathing, :essential),
    slot(:cat_cow, :medium),
    slot(:sun, :essential, needs: [:cat_cow], time: Range.of(120, 360)),
    slot(:lunge, :low, time: Range.of(60, 90)),
    slot(:warrior_two, :high, time: Range.of(60, 90)),
    slot(:side_angle, :medium, needs: [:warrior_two]),
    slot(:triangle, :medium),
    slot(:down_dog, :medium, time: Range.of(30, 60)),
    slot(:child, :low),
    slot(:bridge, :high),
    slot(:lying_twist, :high),
  ]
  (first, last) = (CommonPose.lunge.name, CommonPose.down_dog.name)
  series = Series { name: "Warriors", first, last, fewest: 1, most: 4 }
  (
    Details { title: "Standing strong", summary, level: :moderate },
    Sequence { slots, groups: [Group { id: "warriors", series }] },
  )
}

fn slot(
  common: CommonPose,
  priority: Priority,
  needs: List<CommonPose> = [],
  time: Range? = none,
) -> Slot {
  usual = common.pose()
  prepared_by = needs.map(it => Text(it.name))
  Slot {
    id: common.name,
    pose: Pose { ..usual, priority, prepared_by, time: time else usual.time },
  }
}
