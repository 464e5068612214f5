import ../share/class_helpers {
  choosing, class, class_with, class_with_spared_round, headstand_class, series_of, slot_of,
  three_rounds, warriors,
}
import ../share/pose { Rest, Slot }
import ./planner_helpers {
  Sketch, can_last, drawn_class, drawn_class_with_choices, least_of, sketched, stretching_in_tens,
}
import ./samples

fn explained(slots: List<Slot>) -> List<Text> { notes_on(class(slots)) }

fn notes_on(sequence: Sequence) -> List<Text> {
  plan(sequence, :short).notes.map(note => "{note.change.name} {note.name}: {note.reason}")
}

test "each drop says how far over the class was, and each shortening what was given up" {
  slots = [
    slot_of("Lunge", 1m, 2m, :low, has_sides: true),
    slot_of("Bridge", 3m, 3m, :low),
    slot_of("Squat", 4m, 4m, :low),
    slot_of("Crow", 2m, 2m, needs: ["Squat"]),
    slot_of("Wheel", 8m, 8m, :high, needs: ["Bridge"]),
    slot_of("Twist", 1m, 5m, :essential, has_sides: true),
  ]
  expect explained(slots) == [
    "dropped Lunge: Low priority. Even with every pose at its shortest the class was 6:00 over, and this saves 2:00.",
    "dropped Crow: Medium priority. Even with every pose at its shortest the class was 4:00 over, and this saves 2:00.",
    "dropped Squat: Low priority, and no longer needed for Crow. Even with every pose at its shortest the class was 2:00 over, and this saves 4:00.",
    "spared Bridge: Low priority, but it prepares for Wheel.",
    "shortened Twist: From 5:00 to 2:00 a side. Essential, giving up 3:00 of the 4:00 that it can spare.",
  ]
}

test "a pose that outlasts a more important one says why" {
  needed = [slot_of("A", 1m, 1m, :low), slot_of("B", 10m, 10m), slot_of("C", 14m, 14m, :high)]
  expect explained(needed)[1]
    == "spared A: Low priority, but without it the other poses couldn't fill exactly 20:00."

  freed = [
    slot_of("A", 1m, 1m, :low),
    slot_of("B", 10m, 10m, needs: ["A"]),
    slot_of("C", 14m, 15m, :high),
  ]
  expect explained(freed)[1..] == [
    "spared A: Low priority, but there's room for it now.",
    "shortened C: From 15:00 to 14:00. High priority, giving up all that it can spare.",
  ]
}

test "a pose that's dropped to keep the sides equal says so" {
  odd = slot_of("B", 65s, 65s)
  expect explained([slot_of("A", 1m, 9m, :essential, has_sides: true), odd])[0]
    == "dropped B: Medium priority. With it, the class couldn't add up to exactly 20:00 with equal sides."
}

test "a shorter final rest is explained, and nothing is if nothing was cut" {
  expect explained([slot_of("A", 5m, 15m)]).is_empty()
  notes = plan(Sequence { slots: [slot_of("A", 15m, 15m)] }, :short).notes
  expect notes.map(note => note.reason)
    == ["From 8:00 to 5:00. The final rest, giving up 3:00 of the 5:00 that it can spare."]
}

test "a length that doesn't fit says by how much" {
  problems = plans(class([slot_of("A", 18m, 50m, :essential)])).map(it => it.problem)
  expect problems[0].contains("need at least 23:00, which is 3:00 too long")
  expect problems[1] == ""
  expect problems[2].contains("lasts 55:00, which is 5:00 too short")
}

test "a class that can't add up is told apart from one that has too many choices to try" {
  simple = [slot_of("A", 10m, 10m), slot_of("B", 10m, 10m)]
  expect plan(class(simple), :short).problem.starts_with("No choice of poses")

  tangled = List.filled_by(120, i => {
    needs: List<Text> = if i < 60 { [] } else { ["{i - 60}", "{(i - 59) % 60}", "{(i - 53) % 60}"] }
    slot_of("{i}", 35s, 35s, :low, needs: needs)
  })

  expect plan(class(tangled), :short).problem.starts_with("There are too many choices")
}

test "a preparation that outlasts its equals says why" {
  slots = [
    slot_of("A", 9m, 9m, :low),
    slot_of("B", 2m, 2m, :low),
    slot_of("C", 6m, 6m, :high, needs: ["A"]),
  ]
  expect explained(slots)[1..] == ["spared A: Low priority, but it prepares for C."]
}

test "in a class of any shape, every cut is explained once, and nothing else is called a cut" (
  sketches: [Sketch; 30],
  rest: Range,
) {
  sequence = Sequence { slots: sketched(sketches).slots, rest: Rest { name: "Rest", time: rest } }
  for it in plans(sequence) {
    version = it.version else continue
    expect version.is_cut_from(sequence)
    for slot in sequence.slots {
      changes = it.notes
        .filter(note => note.name == slot.pose.name and note.change is not :spared)
        .map(note => note.change)
      match version.seconds_of(slot.id) {
        none => expect changes == [:dropped]
        some(seconds) if seconds < slot.pose.time.longest.seconds => expect changes == [:shortened]
        some(_) => expect changes.is_empty()
      }
    }
  }
}

test "a pose is dropped because the class is too long, or else because it couldn't be put back" (
  seed: u64,
) {
  slots = stretching_in_tens(seed)
  planned = plan(class(slots), :short)
  version = planned.version else return
  var over = slots.sum(slot => least_of(slot)) - 900
  for note in planned.notes.filter(it => it.change is :dropped) {
    dropped = slots.first_where(slot => slot.id == note.name) else panic("a pose's name is its id")
    if over > 0 {
      expect note.reason.contains("was {clock(over)} over")
    } else {
      var ids = Set.of(version.poses.map(timed => timed.id) + [dropped.id])
      for slot in slots.reversed() {
        if ids.has(slot.id) {
          for id in slot.pose.prepared_by { ids.add(id) }
        }
      }

      expect note.reason.contains("With it, the class couldn't add up")
      expect not can_last(slots.filter(slot => ids.has(slot.id)), 1200)
    }

    over -= least_of(dropped)
  }
}

// ## With a series

fn cuts_of(sequence: Sequence) -> List<Text> {
  notes_on(sequence).filter(note => not note.starts_with("shortened"))
}

test "each round that's cut says how far over the class was, and what it saves" {
  expect cuts_of(warriors()) == [
    "round_cut Standing: Round 4 goes. Even with every pose at its shortest the class was 12:00 over, and this saves 6:00.",
    "round_cut Standing: Round 3 goes. Even with every pose at its shortest the class was 6:00 over, and this saves 6:00.",
  ]
  expect notes_on(warriors()).has(
    "shortened Dog: From 1:00 to 0:30 a side. Medium priority, giving up all that it can spare."
  )
}

test "a drop saves its time in every round, and the way in says why it stays" {
  expect cuts_of(warriors(fewest: 3))[1..] == [
    "dropped Triangle: Medium priority. Even with every pose at its shortest the class was 6:00 over, and this saves 6:00.",
    "spared Lunge: Low priority, but it's the way into Standing.",
  ]
  expect cuts_of(warriors(fewest: 4)) == [
    "dropped Triangle: Medium priority. Even with every pose at its shortest the class was 12:00 over, and this saves 8:00.",
    "dropped Dog: Medium priority. Even with every pose at its shortest the class was 4:00 over, and this saves 4:00.",
    "spared Lunge: Low priority, but it's the way into Standing.",
  ]
}

test "a way in that's a preparation too says both, and one that's left alone says neither" {
  var sequence = warriors(fewest: 3)
  sequence.slots[2].pose.prepared_by = ["Lunge"]
  expect cuts_of(sequence)[2]
    == "spared Lunge: Low priority, but it's the way into Standing, and prepares for Warrior."

  (a, b) = (slot_of("A", 60s, 60s, :low, has_sides: true), slot_of("B", 60s, 60s, has_sides: true))
  expect cuts_of(class_with([a, b], [series_of(a, b, 3, 3)], Range.of(600, 900)))[1]
    == "spared A: Low priority, but without it the other poses couldn't fill exactly 20:00."
}

test "a round that's spared says why, even if the class then doesn't fit" {
  var sequence = class_with_spared_round()
  spared = "round_spared S: Round 2 stays. Without it the class would last 17:00 at most, which is too short."
  expect cuts_of(sequence) == [
    spared,
    "dropped Bridge: Low priority. Even with every pose at its shortest the class was 3:00 over, and this saves 3:00.",
  ]

  for at in 0..3 { sequence.slots[at].pose.priority = :essential }
  expect cuts_of(sequence) == [spared]
  expect plan(sequence, :short).problem.starts_with("With the rounds that are left")
  expect plan(sequence, :short).problem.contains("need at least 23:00, which is 3:00 too long")
}

test "a series that can't add up has its teacher widen some times" {
  expect plan(three_rounds(Range.of(305, 325)), :short).problem.contains("Widen the times")
}

test "with series of any shape, each cut is explained once, and the savings add up" (seed: u64) {
  sequence = each(drawn_class(seed), drawn_class_with_choices(seed))
  planned = plan(sequence, :short)
  version = planned.version else return
  for series in sequence.groups.map(group => group.series) {
    rounds_left = version.rounds_of(series) else continue
    expect planned.notes.count(it => it.change is :round_cut and it.name == series.name)
      == series.most - rounds_left
  }

  gone = planned.notes.filter(it => it.change is :dropped | :left_out).map(it => it.name)
  expect Set.of(gone + version.poses.map(it => it.id)).size == sequence.slots.size
  expect gone.size + version.poses.size == sequence.slots.size
  expect planned.notes.any(it => it.change is :left_out)
    == sequence.slots.any(slot => slot.pose.lengths is not :every_length)

  // Each cut begins where the last left off, and they end as soon as the class is short enough.
  whole = Lineup(sequence, :short)
  var over = Reach(whole.entries, whole.rest).least - 1200
  for note in planned.notes {
    (_, some(saved)) = note.reason.cut_text("this saves ") else continue
    expect over > 0 and note.reason.contains("was {clock(over)} over")
    over -= hold.Hold.read(saved.replace(".", ""))?.seconds else panic("that's a time")
  }

  expect over <= 0
}

// ## With poses that are saved for the longer versions

test "a pose that's left out is its teacher's choice, and isn't called dropped" {
  class = choosing(samples.backbends().1, "crow", :hour_only)
  about_crow = plan(class, each(:short, :medium)).notes.filter(note => note.name == "Crow")
  reason = "Its teacher chose 60 minutes only for it."
  expect about_crow == [Note { change: :left_out, name: "Crow", reason }]
  expect plan(class, :full).notes.all(note => note.change is not :left_out)
}

test "how far over a class was doesn't count what's left out" {
  expect cuts_of(choosing(warriors(), "Bridge", :from_forty)) == [
    "left_out Bridge: Its teacher chose 40 and 60 minutes for it.",
    "round_cut Standing: Round 4 goes. Even with every pose at its shortest the class was 9:00 over, and this saves 6:00.",
    "round_cut Standing: Round 3 goes. Even with every pose at its shortest the class was 3:00 over, and this saves 6:00.",
  ]
  expect cuts_of(choosing(warriors(), "Triangle", :hour_only)) == [
    "left_out Triangle: Its teacher chose 60 minutes only for it.",
    "round_cut Standing: Round 4 goes. Even with every pose at its shortest the class was 4:00 over, and this saves 4:00.",
  ]
}

test "a class that can't fill the time says what was left out, and how long it then lasts" {
  class = choosing(headstand_class(), "Headstand", :from_forty)
  expect notes_on(class) == ["left_out Headstand: Its teacher chose 40 and 60 minutes for it."]
  expect plan(class, :short).problem
    .starts_with("With Headstand left out, the class lasts 19:00 at most, which is 1:00 too short.")
  expect plan(choosing(class, "Child", :hour_only), :short).problem
    .starts_with("With 2 poses left out, the class lasts 12:00 at most")
}

test "a pose that goes with another names it, and isn't called its teacher's choice" {
  var class = choosing(choosing(warriors(), "Lunge", :from_forty), "Dog", :hour_only)
  class.slots[5].pose.prepared_by = ["Breathing", "Warrior"]
  expect notes_on(class) == [
    "left_out Lunge: Its teacher chose 40 and 60 minutes for it.",
    "left_out Warrior: It goes with Lunge, which is the way into Standing.",
    "left_out Triangle: It goes with Lunge, which is the way into Standing.",
    "left_out Dog: Its teacher chose 60 minutes only for it.",
    "left_out Bridge: It goes with Warrior, which prepares for it.",
  ]

  var led_in = choosing(warriors(), "Breathing", :hour_only)
  led_in.slots[1].pose.prepared_by = ["Breathing"]
  expect notes_on(led_in)[1] == "left_out Lunge: It goes with Breathing, which prepares for it."
}

test "a length that leaves out an essential pose says so, and lists what led to that" {
  class = choosing(samples.backbends().1, "bridge", :from_forty)
  expect plan(class, :short).problem.starts_with("Wheel is essential")
  expect notes_on(class) == [
    "left_out Bridge: Its teacher chose 40 and 60 minutes for it.",
    "left_out Wheel: It goes with Bridge, which prepares for it.",
  ]
}
