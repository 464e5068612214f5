import random
import ../../share/figure { Figure }
import ../../share/pose { LengthChoice, Pose, Priority, Rest }
import ../../share/series { Group, Series }

// Makes a class in which names come more than once, with one number for each thing that a teacher
// can choose. Each is 0 or 1.
fn class_of(choices: [Int]) -> (Details, Sequence) {
  (names, cues): ([details.Title], [details.Remark]) = (["Lunge", "Cobra"], ["Breathe", "Soften"])
  slots = List.filled_by(4, at => {
    own = choices[10 * at..]
    pose = Pose {
      name: names[own[0]],
      cue: cues[own[1]],
      figure: Figure.all[own[2]],
      has_sides: own[3] == 1,
      time: Range.of(30 + 30 * own[4], 90 + 30 * own[5]),
      priority: Priority.all[own[6]],
      prepared_by: List.filled_by(at, i => i).filter(i => own[7 + i] == 1).map(i => "{i}"),
    }

    Slot { id: "{at}", pose }
  })

  own = choices[40..]
  time = Range.of(30 + 30 * own[0], 90 + 30 * own[1])
  (
    Details { title: names[own[2]], summary: cues[own[3]], level: details.Level.all[own[4]] },
    Sequence { slots, rest: Rest { name: names[own[5]], cue: cues[own[6]], time } },
  )
}

test "two classes that differ are never written out alike" (seed: u64) {
  var rng = random.new(seed)
  choices = List.filled_by(47, _ => rng.below(2))
  before = class_of(choices)
  for at in 0..choices.size - 1 {
    for count in 1..=2 {
      after = class_of(List.filled_by(47, i => if at <= i < at + count {
        1 - choices[i]
      } else {
        choices[i]
      }))

      expect after == before or written_out(after.0, after.1) != written_out(before.0, before.1)
    }
  }
}

test "two classes whose poses are for different lengths are never written out alike" {
  (about, plain) = class_of(List.filled(47, 0))
  var classes: List<Sequence> = [plain]
  for slot in plain.slots {
    for lengths in LengthChoice.all[1..] {
      classes.push(plain.replacing(slot.id, Pose { ..slot.pose, lengths }))
    }
  }

  written = classes.map(class => written_out(about, class))
  for at, one in written { expect not written[..at].has(one) }
}

test "two classes whose series differ are never written out alike" {
  (about, plain) = class_of(List.filled_by(47, i => if i % 10 == 3 { 1 } else { 0 }))
  var classes: List<Sequence> = [plain]
  for (first, last) in [("0", "1"), ("0", "2"), ("1", "2"), ("2", "3")] {
    for (fewest, most) in [(1, 1), (1, 2), (2, 2)] {
      for name in ["Legs", "Hips"] {
        series = Series { name: Text(name), first, last, fewest, most }
        classes.push(Sequence { ..plain, groups: [Group { id: "a", series }] })
      }
    }
  }

  written = classes.map(class => written_out(about, class))
  for at, one in written { expect not written[..at].has(one) }
}
