import json
import ./class_helpers { by_name, slot_of, standing, warriors }
import ./sequence { Sequence }

// Each series is in brackets.
fn written(class: Sequence) -> Text {
  words = List.filled_by(class.slots.size, at => {
    (id, series) = (class.slots[at].id, class.series_at(at))
    "{if series?.first == id { "[" } else { "" }}{id}{if series?.last == id { "]" } else { "" }}"
  })

  words.join(" ")
}

test "a pose that's put between two poses of a series joins it, and one beside it doesn't" {
  chair = slot_of("Chair", 30s, 60s)
  expect written(warriors().adding(chair, "Triangle"))
    == "Breathing [Lunge Warrior Chair Triangle Dog] Bridge"
  expect written(warriors().adding(chair, "Lunge"))
    == "Breathing Chair [Lunge Warrior Triangle Dog] Bridge"
  expect written(warriors().adding(chair, "Bridge"))
    == "Breathing [Lunge Warrior Triangle Dog] Chair Bridge"
  expect written(warriors().moving("Bridge", "Dog"))
    == "Breathing [Lunge Warrior Triangle Bridge Dog]"
}

test "a moved pose stays in its series while it's next to one of the others" {
  expect written(warriors().moving("Triangle", "Bridge"))
    == "Breathing [Lunge Warrior Dog Triangle] Bridge"
  expect written(warriors().moving("Triangle", "Lunge"))
    == "Breathing [Triangle Lunge Warrior Dog] Bridge"
  expect written(warriors().moving("Triangle", none))
    == "Breathing [Lunge Warrior Dog] Bridge Triangle"
}

test "a series outlasts its first pose, and is ungrouped when it's left with one" {
  expect warriors().removing("Lunge").groups == by_name([Series { ..standing, first: "Warrior" }])

  pair = warriors().removing("Warrior").removing("Triangle")
  expect written(pair.removing("Dog")) == "Breathing Lunge Bridge"
  expect written(pair.removing("Lunge")) == "Breathing Dog Bridge"
  expect written(pair.moving("Dog", none)) == "Breathing Lunge Bridge Dog"
  expect warriors().ungrouping("Standing") == Sequence { slots: warriors().slots }
}

test "no edit leaves a series beginning with a pose that has no sides" {
  expect warriors().moving("Dog", "Lunge") fails :no_sides("Standing", "Dog")
  expect warriors().replacing("Lunge", slot_of("Lunge", 30s, 60s).pose) fails :no_sides(
    "Standing",
    "Lunge",
  )
  expect warriors().moving("Dog", "Warrior").removing("Lunge") fails :no_sides("Standing", "Dog")
  expect warriors()
    .regrouping("Standing", Series { ..standing, first: "Breathing" }) fails :no_sides(
      "Standing",
      "Breathing",
    )
}

test "a series has two poses or more, all in the class and none in another series" {
  second = Series { ..standing, name: "Floor", first: "Triangle", last: "Bridge" }
  expect warriors().grouping(Group { id: "Floor", series: second }) fails :overlap(
    "Floor",
    "Standing",
  )
  expect warriors().regrouping("Standing", Series {
    ..standing,
    last: each("Lunge", "Breathing"),
  }) fails :too_few_poses("Standing")

  expect warriors().regrouping("Standing", Series { ..standing, last: "Savasana" }) fails :gone

  shorter = warriors().regrouping("Standing", Series { ..standing, last: "Warrior" })
  expect written(shorter.grouping(Group { id: "Floor", series: second }))
    == "Breathing [Lunge Warrior] [Triangle Dog Bridge]"
}

data Sent { class: Sequence }

Sent is json.Json

test "a class whose series breaks a rule can't be read in" {
  text = json.encode(Sent { class: warriors() })
  expect json.try_decode<Sent>(text)?.class == warriors()

  (sound, broken) = each(
    (`"fewest":1,"most":4`, `"fewest":0,"most":2`),
    (`"fewest":1,"most":4`, `"fewest":3,"most":2`),
    (`"fewest":1,"most":4`, `"fewest":1,"most":5`),
    (`"first":"Lunge"`, `"first":"Breathing"`),
    (`"last":"Dog"`, `"last":"Lunge"`),
    (`"last":"Dog"`, `"last":"Crow"`),
    (
      `"groups":[`,
      `"groups":[{"id":"B","series":{"name":"B","first":"Warrior","last":"Triangle","fewest":1,"most":1}},`,
    ),
  )
  expect text.contains(sound)
  expect json.try_decode<Sent>(text.replace(sound, broken)) is none
}

// ## Against a model, written from the ticket, in which each pose carries its series' name

data Labeled { id: Text, series: Text? }

fn labeled(class: Sequence) -> List<Labeled> {
  List.filled_by(class.slots.size, at => Labeled {
    id: class.slots[at].id,
    series: class.series_at(at).map(it => Text(it.name)),
  })
}

// Moves a pose to this position among the others, or else removes it.
fn model_move(poses: [Labeled], from: Int, to: Int?) -> List<Labeled> {
  var found = poses[..from] + poses[from + 1..]
  if to is some(at) {
    (ahead, behind, own) = (found.get(at - 1)?.series, found.get(at)?.series, poses[from].series)
    series = if ahead == behind {
      ahead
    } else if own == ahead or own == behind {
      own
    } else {
      none
    }

    found.insert(at, Labeled { id: poses[from].id, series })
  }

  found.map(pose => if found.count(it => it.series == pose.series) == 1 {
    Labeled { ..pose, series: none }
  } else {
    pose
  })
}

test "any moves and removals leave the series as the model does, or are refused as it says" (
  edits: [(u8, u8); 6],
) {
  set_time_limit(1m)
  var class = Sequence {
    slots: List.filled_by(10, i => slot_of("{i}", 30s, 60s, has_sides: i % 3 != 2)),
    groups: by_name([
      Series { ..standing, name: "A", first: "0", last: "2" },
      Series { ..standing, name: "B", first: "3", last: "4" },
      Series { ..standing, name: "C", first: "6", last: "8" },
    ]),
  }

  for (pick, place) in edits {
    (from, to) = (Int(pick) % class.slots.size, Int(place) % (class.slots.size + 1))
    (id, is_removed) = (class.slots[from].id, to == class.slots.size)
    expected = model_move(labeled(class), from, if is_removed { none } else { to })
    is_sound = expected.all(pose => {
      first = expected.first_where(it => it.series == pose.series) else panic("it has itself")
      pose.series is none or (first.id.to_int() else never) % 3 != 2
    })

    before = class.slots.filter(slot => slot.id != id).get(to)?.id
    class = (if is_removed { class.removing(id) } else { class.moving(id, before) }) catch refusal {
      expect refusal is :no_sides(_, _) and not is_sound
      continue
    }

    expect labeled(class) == expected and is_sound
  }
}
