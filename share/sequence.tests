import ./class_helpers { slot_of }

fn backbends() -> Sequence {
  Sequence { slots: [slot_of("Cat"), slot_of("Bridge"), slot_of("Wheel", needs: ["Bridge"])] }
}

fn names(sequence: Sequence) -> Text { sequence.slots.map(it => it.pose.name).join(" ") }

expect names(backbends().adding(slot_of("Twist"), none)) == "Cat Bridge Wheel Twist"
expect names(backbends().adding(slot_of("Twist"), "Bridge")) == "Cat Twist Bridge Wheel"
expect names(backbends().moving("Cat", "Wheel")) == "Bridge Cat Wheel"
expect names(backbends().moving("Cat", none)) == "Bridge Wheel Cat"
expect names(backbends().moving("Cat", "Cat")) == "Cat Bridge Wheel"
expect names(backbends().removing("Wheel")) == "Cat Bridge"

test "no change puts a pose ahead of its preparation, or takes that away" {
  too_early = Refusal.too_early("Wheel", "Bridge")
  expect backbends().moving("Wheel", "Bridge") fails e and e == too_early
  expect backbends().moving("Bridge", none) fails e and e == too_early
  expect backbends().adding(slot_of("Bow", needs: ["Bridge"]), "Cat") fails :too_early(
    "Bow",
    "Bridge",
  )
  expect backbends().removing("Bridge") fails :still_needed("Bridge", "Wheel")
}

test "a pose can't be prepared by itself, a later pose or one that isn't there" {
  expect backbends()
    .replacing("Cat", slot_of("Cat", needs: [each("Cat", "Wheel")]).pose) fails :too_early("Cat", _)
  expect backbends().replacing("Cat", slot_of("Cat", needs: ["Crow"]).pose) fails :preparation_gone(
    "Cat"
  )
}

test "a pose that has gone can't be changed, moved or moved to" {
  expect backbends().replacing("Crow", slot_of("Crow").pose) fails :gone
  expect backbends().moving("Crow", none) fails :gone
  expect backbends().moving("Cat", "Crow") fails :gone
}

test "a full class takes no more poses" {
  full = Sequence { slots: List.filled_by(max_poses, i => slot_of("Pose {i}")) }
  expect full.adding(slot_of("Cat"), none) fails :full
}

expect not is_in_order([slot_of("Cat"), slot_of("Cat")])
expect not is_in_order([slot_of("Wheel", needs: ["Bridge"]), slot_of("Bridge")])
