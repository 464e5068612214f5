import ./pose { Range }

fn slot(name: Text, prepared_by: List<Text> = []) -> Slot {
  Slot { id: name, pose: Pose { name, time: Range.of(30, 60), prepared_by } }
}

fn backbends() -> Sequence {
  Sequence { slots: [slot("Cat"), slot("Bridge"), slot("Wheel", prepared_by: ["Bridge"])] }
}

fn names(sequence: Sequence) -> Text { sequence.slots.map(it => it.pose.name).join(" ") }

expect names(backbends().adding(slot("Twist"), none)) == "Cat Bridge Wheel Twist"
expect names(backbends().adding(slot("Twist"), "Bridge")) == "Cat Twist Bridge Wheel"
expect names(backbends().moving("Cat", "Wheel")) == "Bridge Cat Wheel"
expect names(backbends().moving("Cat", none)) == "Bridge Wheel Cat"
expect names(backbends().moving("Cat", "Cat")) == "Cat Bridge Wheel"
expect names(backbends().removing("Wheel")) == "Cat Bridge"

test "no change puts a pose ahead of its preparation, or takes that away" {
  too_early = Refusal.too_early("Wheel", "Bridge")
  expect backbends().moving("Wheel", "Bridge") fails e and e == too_early
  expect backbends().moving("Bridge", none) fails e and e == too_early
  expect backbends().adding(slot("Bow", prepared_by: ["Bridge"]), "Cat") fails :too_early(
    "Bow",
    "Bridge",
  )
  expect backbends().removing("Bridge") fails :still_needed("Bridge", "Wheel")
}

test "a pose can't be prepared by itself, a later pose or one that isn't there" {
  expect backbends()
    .replacing("Cat", slot("Cat", prepared_by: [each("Cat", "Wheel")]).pose) fails :too_early(
      "Cat",
      _,
    )
  expect backbends()
    .replacing("Cat", slot("Cat", prepared_by: ["Crow"]).pose) fails :preparation_gone("Cat")
}

test "a pose that has gone can't be changed, moved or moved to" {
  expect backbends().replacing("Crow", slot("Crow").pose) fails :gone
  expect backbends().moving("Crow", none) fails :gone
  expect backbends().moving("Cat", "Crow") fails :gone
}

test "a full class takes no more poses" {
  full = Sequence { slots: List.filled_by(max_poses, i => slot("Pose {i}")) }
  expect full.adding(slot("Cat"), none) fails :full
}

expect not is_in_order([slot("Cat"), slot("Cat")])
expect not is_in_order([slot("Wheel", prepared_by: ["Bridge"]), slot("Bridge")])
