import random
import ../share/pose { Pose, Priority, Range }
import ./planner { can_last, class, class_with_minutes }

// What becomes of a class in 20 minutes: the ids of the poses that are dropped, or else why not.
type Outcome = drops(List<Text>) | no_version | gave_up

fn outcome(slots: List<Slot>, tries: Int = max_tries) -> Outcome {
  dropped = choose(class(slots), 1200, tries: tries) catch misfit {
    return if misfit is :gave_up { :gave_up } else { :no_version }
  }

  :drops(dropped.map(slot => slot.id))
}

test "a search that runs out of tries says so, and doesn't drop a more important pose instead" {
  expect outcome(class_with_minutes(14), tries: each(0, 1, 20)) == :gave_up
}

// ## Classes whose times hardly vary, which make the search go back

// Most times are whole minutes, so that many choices make the same totals, and just a few poses can
// supply the odd seconds. A pose has up to `max_needs` preparations.
fn tight_slots(seed: u64, count: Size, max_needs: Size) -> List<Slot> {
  times = [60, 60, 120, 120, 180, 240, 300, 30, 5, 55, 125, 365]
  priorities: [Priority] = [:low, :low, :low, :medium, :medium, :medium, :high, :high, :essential]
  var rng = random.new(seed), slots = List<Slot>()
  for at in 0..count {
    shortest = times[rng.below(times.size)]
    longest = shortest + if rng.below(8) == 0 { rng.below(4) * 5 } else { 0 }
    var prepared_by = List<Text>()
    for _ in 0..max_needs {
      other = rng.below(3 * at + 1)
      if other < at and not prepared_by.has("{other}") { prepared_by.push("{other}") }
    }

    pose = Pose {
      name: "{at}",
      time: Range.of(shortest, longest),
      priority: priorities[rng.below(priorities.size)],
      has_sides: rng.below(4) == 0,
      prepared_by,
    }

    slots.push(Slot { id: "{at}", pose })
  }

  slots
}

// ## A slow model, written from NOTES.md, which tries every choice of poses

// The lowest priority goes first, then the one that saves most, then the later one. A preparation
// stays for as long as a pose that needs it.
fn model_order(slots: [Slot]) -> List<Text> {
  ranked = slots.reversed().sorted_by(slot => {
    pose = slot.pose
    (Int(pose.priority), -pose.time.shortest.seconds * if pose.has_sides { 2 } else { 1 })
  })

  var gone = List<Text>()
  loop {
    next = ranked.first_where(slot => {
      is_needed = slots.any(it => not gone.has(it.id) and it.pose.prepared_by.has(slot.id))
      not gone.has(slot.id) and not is_needed and slot.pose.priority is not :essential
    })

    gone.push(next?.id else return gone)
  }
}

// It goes no further down the order than it has to, and spares a pose only if it has to.
fn model_outcome(slots: [Slot]) -> Outcome {
  order = model_order(slots)
  for count in 0..=order.size {
    for spared in 0..1 << count {
      dropped = List.filled_by(count, i => i).filter(i => (spared >> (count - 1 - i)) & 1 == 0)
      ids = dropped.map(i => order[i])
      kept = slots.filter(slot => not ids.has(slot.id))
      is_prepared = kept.all(slot => not slot.pose.prepared_by.any(id => ids.has(id)))
      if is_prepared and can_last(kept, 1200) { return :drops(ids) }
    }
  }

  :no_version
}

test "it drops just what the model does, or if its tries run out, nothing" (seed: u64, tries: u8) {
  slots = tight_slots(seed, count: 12, max_needs: 2)
  expected = model_outcome(slots)
  expect outcome(slots) == expected

  hurried = outcome(slots, tries: Int(tries))
  expect hurried == expected or hurried is :gave_up
}
