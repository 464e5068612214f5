import ../share/pose { Pose, Rest, Slot }
import ./planner {
  Sketch, can_last, class, fixed_slot, least_of, sketched, slot_of, stretching_in_tens,
}

fn explained(slots: List<Slot>) -> List<Text> {
  plan(class(slots), :short).notes.map(note => "{note.change.name} {note.name}: {note.reason}")
}

test "each drop says how far over the class was, and each shortening what was given up" {
  slots = [
    slot_of("Lunge", 1, 2, :low, has_sides: true),
    slot_of("Bridge", 3, 3, :low),
    slot_of("Squat", 4, 4, :low),
    slot_of("Crow", 2, 2, needs: ["Squat"]),
    slot_of("Wheel", 8, 8, :high, needs: ["Bridge"]),
    slot_of("Twist", 1, 5, :essential, has_sides: true),
  ]
  expect explained(slots) == [
    "dropped Lunge: Low priority. Even with every pose at its shortest the class was 6:00 over, and this saves 2:00.",
    "dropped Crow: Medium priority. Even with every pose at its shortest the class was 4:00 over, and this saves 2:00.",
    "dropped Squat: Low priority, and no longer needed for Crow. Even with every pose at its shortest the class was 2:00 over, and this saves 4:00.",
    "spared Bridge: Low priority, but it prepares for Wheel.",
    "shortened Twist: From 5:00 to 2:00 a side. Essential, giving up 3:00 of the 4:00 that it can spare.",
  ]
}

test "a pose that outlasts a more important one says why" {
  needed = [slot_of("A", 1, 1, :low), slot_of("B", 10, 10), slot_of("C", 14, 14, :high)]
  expect explained(needed)[1]
    == "spared A: Low priority, but without it the other poses couldn't fill exactly 20:00."

  freed = [
    slot_of("A", 1, 1, :low),
    slot_of("B", 10, 10, needs: ["A"]),
    slot_of("C", 14, 15, :high),
  ]
  expect explained(freed)[1..] == [
    "spared A: Low priority, but there's room for it now.",
    "shortened C: From 15:00 to 14:00. High priority, giving up all that it can spare.",
  ]
}

test "a pose that's dropped to keep the sides equal says so" {
  odd = Slot { id: "B", pose: Pose { name: "B", time: Range.of(65, 65) } }
  expect explained([slot_of("A", 1, 9, :essential, has_sides: true), odd])[0]
    == "dropped B: Medium priority. With it, the class couldn't add up to exactly 20:00 with equal sides."
}

test "a shorter final rest is explained, and nothing is if nothing was cut" {
  expect explained([slot_of("A", 5, 15)]).is_empty()
  notes = plan(Sequence { slots: [slot_of("A", 15, 15)] }, :short).notes
  expect notes.map(note => note.reason)
    == ["From 8:00 to 5:00. The final rest, giving up 3:00 of the 5:00 that it can spare."]
}

test "a length that doesn't fit says by how much" {
  problems = plans(class([slot_of("A", 18, 50, :essential)])).map(it => it.problem)
  expect problems[0].contains("need at least 23:00, which is 3:00 too long")
  expect problems[1] == ""
  expect problems[2].contains("lasts 55:00, which is 5:00 too short")
}

test "a class that can't add up is told apart from one that has too many choices to try" {
  simple = [slot_of("A", 10, 10), slot_of("B", 10, 10)]
  expect plan(class(simple), :short).problem.starts_with("No choice of poses")

  tangled = List.filled_by(120, i => {
    needs: List<Text> = if i < 60 { [] } else { ["{i - 60}", "{(i - 59) % 60}", "{(i - 53) % 60}"] }
    fixed_slot("{i}", 35, :low, needs: needs)
  })

  expect plan(class(tangled), :short).problem.starts_with("There are too many choices")
}

test "a preparation that outlasts its equals says why" {
  slots = [
    slot_of("A", 9, 9, :low),
    slot_of("B", 2, 2, :low),
    slot_of("C", 6, 6, :high, needs: ["A"]),
  ]
  expect explained(slots)[1..] == ["spared A: Low priority, but it prepares for C."]
}

test "in a class of any shape, every cut is explained once, and nothing else is called a cut" (
  sketches: [Sketch; 30],
  rest: Range,
) {
  sequence = Sequence { slots: sketched(sketches).slots, rest: Rest { name: "Rest", time: rest } }
  for it in plans(sequence) {
    version = it.version else continue
    expect version.is_cut_from(sequence)
    for slot in sequence.slots {
      changes = it.notes
        .filter(note => note.name == slot.pose.name and note.change is not :spared)
        .map(note => note.change)
      match version.seconds_of(slot.id) {
        none => expect changes == [:dropped]
        some(seconds) if seconds < slot.pose.time.longest.seconds => expect changes == [:shortened]
        some(_) => expect changes.is_empty()
      }
    }
  }
}

test "a pose is dropped because the class is too long, or else because it couldn't be put back" (
  seed: u64,
) {
  slots = stretching_in_tens(seed)
  planned = plan(class(slots), :short)
  version = planned.version else return
  var over = slots.sum(slot => least_of(slot)) - 900
  for note in planned.notes.filter(it => it.change is :dropped) {
    dropped = slots.first_where(slot => slot.id == note.name) else panic("a pose's name is its id")
    if over > 0 {
      expect note.reason.contains("was {clock(over)} over")
    } else {
      var ids = Set.of(version.poses.map(timed => timed.id) + [dropped.id])
      for slot in slots.reversed() {
        if ids.has(slot.id) {
          for id in slot.pose.prepared_by { ids.add(id) }
        }
      }

      expect note.reason.contains("With it, the class couldn't add up")
      expect not can_last(slots.filter(slot => ids.has(slot.id)), 1200)
    }

    over -= least_of(dropped)
  }
}
