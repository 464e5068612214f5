// What the tests of the planner's steps share.
import random
import ../share/class_helpers { class, class_with, series_of, slot_of, standing }
import ../share/hold { clock }
import ../share/pose { LengthChoice, Pose, Priority, Range, Slot }
import ../share/sequence { Sequence }
import ../share/series { Repeat, Series }
import ./lineup { Entry }
import ./planner { fit }

// The 20 minute version, with how often each pose is done.
pub fn planned(sequence: Sequence) -> Text {
  version = fit(sequence, :short)
  poses = version.poses.map(timed => "{timed.id} {timed.times()}×{clock(timed.seconds)}")
  "{poses.join(", ")}, rest {clock(version.rest_seconds)}"
}

pub fn entry_done(times: Int, time: Range) -> Entry {
  repeat = if times > 2 { Repeat { series: standing, rounds: times / 2 } } else { none }
  Entry { id: "A", pose: Pose { name: "A", time, has_sides: times > 1 }, repeat }
}

// ## Parts of the slow models, which mustn't call the planner

// What a pose outside a series takes at its shortest.
pub fn least_of(slot: Slot) -> Int {
  slot.pose.time.shortest.seconds * if slot.pose.has_sides { 2 } else { 1 }
}

// Whether these poses can last exactly `seconds`, found by listing every total that they can make.
pub fn can_last(slots: [Slot], seconds: Int) -> Bool {
  var totals = Set.of([300])
  for slot in slots {
    (time, sides) = (slot.pose.time, if slot.pose.has_sides { 2 } else { 1 })
    var next = Set<Int>()
    for total in totals {
      for hold in time.shortest.seconds..=time.longest.seconds by 5 {
        if total + hold * sides <= seconds { next.add(total + hold * sides) }
      }
    }

    totals = next
  }

  totals.has(seconds)
}

// ## Drawn classes

pub data Sketch { shortest: u8, slack: u8, priority: Priority, has_sides: Bool, needs: u8 }

// A third of the poses have a fixed time, since that's when a choice is hardest to find.
pub fn sketched(sketches: [Sketch]) -> Sequence {
  class(List.filled_by(sketches.size, i => {
    sketch = sketches[i]
    shortest = 5 + Int(sketch.shortest) * 37 % 90 * 5
    longest = shortest + if sketch.slack % 3 == 0 { 0 } else { Int(sketch.slack) * 53 % 120 * 5 }
    prepared_by: List<Text> = if sketch.needs % 10 < i { ["{sketch.needs % 10}"] } else { [] }
    pose = Pose {
      name: "{i}",
      time: Range.of(shortest, longest),
      priority: sketch.priority,
      has_sides: sketch.has_sides,
      prepared_by,
    }

    Slot { id: "{i}", pose }
  }))
}

// Only poses with sides can stretch, so an odd 5 seconds can't be made up.
pub fn stretching_in_tens(seed: u64) -> List<Slot> {
  var rng = random.new(seed), slots = List<Slot>()
  for at in 0..7 {
    (shortest, has_sides, other) = (5 + 5 * rng.below(30), rng.below(2) == 0, rng.below(20))
    pose = Pose {
      name: "{at}",
      time: Range.of(shortest, shortest + if has_sides { 5 * rng.below(80) } else { 0 }),
      priority: Priority.all[rng.below(4)],
      has_sides,
      prepared_by: if other < at { ["{other}"] } else { [] },
    }

    slots.push(Slot { id: "{at}", pose })
  }

  slots
}

// Has up to three series. Half of the classes have times that hardly vary, which leaves gaps.
pub fn drawn_class(seed: u64) -> Sequence {
  var rng = random.new(seed), slots = List<Slot>(), series = List<Series>()
  is_tight = rng.below(2) == 0
  for at in 0..9 {
    (shortest, other) = (5 + 5 * rng.below(14), rng.below(30))
    slack = if is_tight { 0 } else { 5 * rng.below(3) * rng.below(6) }
    priority = Priority.all[rng.below(7) / 2]
    var slot = slot_of(
      "{at}",
      1s * shortest,
      1s * (shortest + slack),
      priority,
      has_sides: rng.below(3) == 0,
    )
    if other < at { slot.pose.prepared_by = ["{other}"] }
    slots.push(slot)
  }

  var first = rng.below(4)
  while first < slots.size - 1 {
    (last, most) = (min(first + 1 + rng.below(2), slots.size - 1), 1 + rng.below(4))
    slots[first].pose.has_sides = true
    slots[first].pose.time.longest.seconds += 5 * rng.below(40)
    series.push(series_of(slots[first], slots[last], 1 + rng.below(most), most, name: "S{first}"))
    first = last + 1 + rng.below(6)
  }

  rest = 5 + 5 * rng.below(140)
  class_with(
    slots,
    series.reversed(),
    Range.of(rest, rest + if is_tight { 0 } else { 5 * rng.below(20) }),
  )
}

// The same, with a pose or two saved for the longer versions.
pub fn drawn_class_with_choices(seed: u64) -> Sequence {
  var class = drawn_class(seed), rng = random.stream(seed, 1)
  for _ in 0..=rng.below(2) {
    class.slots[rng.below(class.slots.size)].pose.lengths = LengthChoice.all[1 + rng.below(2)]
  }

  class
}
