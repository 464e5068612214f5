import random
import ../share/class_helpers { class, class_with_minutes, slot_of }
import ../share/pose { Pose, Priority, Range, Slot }
import ../share/sequence { max_poses }
import ./planner_helpers { can_last, least_of, stretching_in_tens }

// What becomes of a class in 20 minutes: the ids of the poses that are dropped, or else why not.
type Outcome = drops(List<Text>) | no_version | gave_up

fn outcome(slots: List<Slot>, effort: Effort = Effort {}) -> Outcome {
  dropped = choose(Lineup(class(slots), :short), 1200, effort: effort) catch misfit {
    return if misfit is :gave_up { :gave_up } else { :no_version }
  }

  :drops(dropped.map(slot => slot.id))
}

test "a search that runs out of tries says so, and doesn't drop a more important pose instead" {
  effort = Effort { tries: each(0, 1, 20, 2_000), steps: 0 }
  expect outcome(class_with_minutes(14), effort: effort) == :gave_up
}

// ## Classes whose times hardly vary, which make the search go back

// Most times are whole minutes, so that many choices make the same totals, and just a few poses can
// supply the odd seconds. A pose has up to `max_needs` preparations.
fn tight_slots(seed: u64, count: Size, max_needs: Size) -> List<Slot> {
  (round_times, odd_times) = ([60, 60, 60, 120, 120, 180, 240, 300], [5, 30, 55, 125, 365])
  priorities: [Priority] = [:low, :low, :low, :medium, :medium, :medium, :high, :high, :essential]
  var rng = random.new(seed), slots = List<Slot>()
  for at in 0..count {
    times: [Int] = if rng.below(count) < 4 { odd_times } else { round_times }
    shortest = times[rng.below(times.size)]
    longest = shortest + if rng.below(count) < 2 { rng.below(4) * 5 } else { 0 }
    var prepared_by = List<Text>()
    for _ in 0..max_needs {
      other = rng.below(3 * at + 1)
      if other < at and not prepared_by.has("{other}") { prepared_by.push("{other}") }
    }

    pose = Pose {
      name: "{at}",
      time: Range.of(shortest, longest),
      priority: priorities[rng.below(priorities.size)],
      has_sides: rng.below(4) == 0,
      prepared_by,
    }

    slots.push(Slot { id: "{at}", pose })
  }

  slots
}

// ## A slow model, written from NOTES.md, which tries every choice of poses

// The lowest priority goes first, then the one that saves most, then the later one. A preparation
// stays for as long as a pose that needs it.
fn model_order(slots: [Slot]) -> List<Text> {
  ranked = slots.reversed().sorted_by(slot => {
    pose = slot.pose
    (Int(pose.priority), -pose.time.shortest.seconds * if pose.has_sides { 2 } else { 1 })
  })

  var gone = List<Text>()
  loop {
    next = ranked.first_where(slot => {
      is_needed = slots.any(it => not gone.has(it.id) and it.pose.prepared_by.has(slot.id))
      not gone.has(slot.id) and not is_needed and slot.pose.priority is not :essential
    })

    gone.push(next?.id else return gone)
  }
}

// It goes no further down the order than it has to, and spares a pose only if it has to.
fn model_outcome(slots: [Slot]) -> Outcome {
  order = model_order(slots)
  for count in 0..=order.size {
    for spared in 0..1 << count {
      dropped = List.filled_by(count, i => i).filter(i => (spared >> (count - 1 - i)) & 1 == 0)
      ids = dropped.map(i => order[i])
      kept = slots.filter(slot => not ids.has(slot.id))
      is_prepared = kept.all(slot => not slot.pose.prepared_by.any(id => ids.has(id)))
      if is_prepared and can_last(kept, 1200) { return :drops(model_put_back(slots, ids)) }
    }
  }

  :no_version
}

// A pose whose turn comes when the class is already short enough stays, if it can.
fn model_put_back(slots: [Slot], ids: [Text]) -> List<Text> {
  var gone = List<Text>()
  for at, id in reverse ids {
    at_its_turn = slots.filter(slot => not ids[..at].has(slot.id))
    kept = at_its_turn.filter(slot => not gone.has(slot.id))
    is_prepared = kept.all(slot => not slot.pose.prepared_by.any(it => gone.has(it)))
    is_too_long = at_its_turn.sum(slot => least_of(slot)) > 900
    if is_too_long or not is_prepared or not can_last(kept, 1200) { gone.insert(0, id) }
  }

  gone
}

test "it drops just what the model does, or if its tries run out, nothing" (
  seed: u64,
  tries: u8,
  steps: u8,
) {
  slots = tight_slots(seed, count: 12, max_needs: 3)
  expected = model_outcome(slots)
  expect outcome(slots) == expected
  expect outcome(slots, effort: Effort { steps: Int(steps) }) == expected

  hurried = outcome(slots, effort: Effort { tries: Int(tries), steps: Int(steps) })
  expect hurried == expected or hurried is :gave_up
}

test "it drops just what the model does when an odd 5 seconds can't be made up" (seed: u64) {
  slots = stretching_in_tens(seed)
  expect outcome(slots) == model_outcome(slots)
}

// ## Classes that are too large for the model

// Makes a class around a version of 20 minutes, by lowering the priority of each pose that it
// leaves out to below `least`, and adding one for the seconds that are left over.
fn planted(seed: u64, count: Size, max_needs: Size, least: Priority) -> List<Slot> {
  var slots = tight_slots(seed, count - 1, max_needs), rng = random.stream(seed, 1)
  var kept = Set<Text>(), left = 900
  for edit slot in slots {
    seconds = least_of(slot)
    is_wanted = seconds % 60 != 0 or rng.below(count) < 6
    if is_wanted and seconds < left and slot.pose.prepared_by.all(id => kept.has(id)) {
      kept.add(slot.id)
      left -= seconds
    } else {
      slot.pose.priority = Priority.all[rng.below(Int(least))]
    }
  }

  slots + [slot_of("Last", 1s * left, 1s * left, least)]
}

test "a large class keeps its important poses whenever some version does" (seed: u64, extra: u8) {
  set_time_limit(2m)
  var rng = random.stream(seed, 2)
  (count, max_needs) = (max_poses - Int(extra) % 100, rng.below(4))
  least = Priority.all[1 + rng.below(3)]
  slots = planted(seed, count, max_needs, least)
  found = outcome(slots)
  if found is :gave_up and max_needs > 1 { return }
  expect found is :drops(ids)
    and slots.all(it => Int(it.pose.priority) < Int(least) or not ids.has(it.id))
}

test "ruling out choices by their totals doesn't change which is made" (seed: u64) {
  slots = tight_slots(seed, count: 24, max_needs: 2)
  plain = outcome(slots, effort: Effort { tries: 20_000, steps: 0 })
  if plain is not :gave_up { expect outcome(slots) == plain }
}
