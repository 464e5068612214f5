// Scenes of a series on the teacher's, the lead teacher's and the member's screens.
import calls { Edit, Seen }
import test_tabs { BoundingBox, BrowserTab, css, wait }
import server/scenarios
import ../share/class_helpers { series_of, slot_of }
import ../share/details { Details }
import ../share/pose { Pose }
import ../share/sequence { Sequence }
import ../share/series { Series }
import ./account { joined, signed_in }
import ./main { play }
import ./page_helpers { move_up, sequence_on }
import ./people { invited }
import ./poses
import ./server_helpers {
  edit_series, publish, sample, send_for_review, sequence_of, slots_of, ungrouped_warriors,
  warriors_class,
}
import ./classes

with scenarios, test_tabs

fn listed(tab: BrowserTab) -> Text { tab.texts(css(".about .name, .series-end")).join(", ") }

test "a teacher makes a series, and reads its rounds at each length" {
  set_time_limit(2m)
  play(() => {
    (ann, _) = invited("ann", :teacher)
    id = ungrouped_warriors(ann)
    (slots, tab) = (slots_of(ann, id), ann.open_tab("/studio/{id}"))
    tab.click("Make a series")
    tab.type("Name", "Standing")
    tab.type("First pose", "2. Lunge")
    tab.type("Last pose", "5. Dog")
    tab.type("Most rounds", "4")
    tab.click("Make it")
    expect sequence_of(ann, id).groups.map(group => group.series)
      == [Series { name: "Standing", first: slots[1].id, last: slots[4].id, fewest: 1, most: 4 }]

    expect listed(tab)
      == "Breathing, Standing, Lunge, Warrior, Triangle, Dog, End of Standing, Bridge, Savasana"
    expect tab.texts(css(".in-series .about small")) == [
      "Series · 1 to 4 rounds",
      "0:30–1:00 a side",
      "1:00–2:00 a side",
      "1:00–1:30 a side",
      "0:30–1:00 a side",
    ]
    expect tab.texts(css(".given")).join(", ")
      == "2:00, 2 rounds, 4 × 0:30, 4 × 1:00, 4 × 1:00, 4 × 0:30, 3:00, 3:00"
    expect tab.texts(css(".notes-round_cut b")) == ["Standing", "Standing"]
    expect tab.count(css(".notes-dropped")) == 0

    tab.click("40 min")
    expect tab.texts(css(".series .given")) == ["4 rounds"]
    tab.click("Edit Dog")
    expect tab.value("Shortest, each side") == "0:30"
  })
}

test "a teacher changes every part of a series, and then ungroups it" {
  set_time_limit(2m)
  play(() => {
    (ann, _) = invited("ann", :teacher)
    id = warriors_class(ann)
    (slots, tab) = (slots_of(ann, id), ann.open_tab("/studio/{id}"))
    tab.click("Edit the series Standing")
    tab.type("Name", "Legs")
    tab.type("First pose", "3. Warrior")
    tab.type("Last pose", "6. Bridge")
    tab.type("Fewest rounds", "2")
    tab.type("Most rounds", "3")
    tab.click("Save")
    expect sequence_of(ann, id).groups.map(group => group.series)
      == [Series { name: "Legs", first: slots[2].id, last: slots[5].id, fewest: 2, most: 3 }]

    tab.click("More for the series Legs")
    tab.click("Ungroup")
    expect sequence_of(ann, id) == Sequence { slots } and tab.count(css(".in-series")) == 0
  })
}

test "a series that breaks a rule is refused with the reason" {
  set_time_limit(2m)
  play(() => {
    (ann, _) = invited("ann", :teacher)
    id = warriors_class(ann)
    (before, tab) = (sequence_of(ann, id), ann.open_tab("/studio/{id}"))
    tab.click("Edit the series Standing")
    for (fewest, most, reason) in [
      ("0", "2", "A series can have 1 to 4 rounds."),
      ("3", "2", "The most rounds can't be less than the fewest."),
      ("1", "5", "A series can have 1 to 4 rounds."),
    ] {
      tab.type("Fewest rounds", fewest)
      tab.type("Most rounds", most)
      tab.click("Save")
      expect tab.has_text(css("dialog"), reason)
    }

    tab.click("Cancel")
    tab.click("Make a series")
    tab.type("Name", "Floor")
    tab.type("First pose", "4. Triangle")
    tab.type("Last pose", "6. Bridge")
    tab.click("Make it")
    expect tab.has_text(css("dialog"), "Floor would overlap Standing.")
    expect sequence_of(ann, id) == before
  })
}

test "a series' form closes, and says why, if someone else ungroups the series" {
  play(() => {
    (ann, _) = invited("ann", :teacher)
    id = sample(ann, "Standing strong")
    tab = ann.open_tab("/studio/{id}")
    tab.click("Edit the series Warriors")
    expect tab.texts(css("dialog h2")) == ["Edit a series"]
    signed_in("admin").send(Server.poses.ungroup(id, Seen.of(sequence_of(ann, id).groups[0])))
    wait(5s)
    expect tab.count(css("dialog[open]")) == 0
    expect tab.is_visible("Someone has ungrouped the series that you were editing.")
  })
}

test "the list shows where a series begins and ends as its poses are moved" {
  set_time_limit(2m)
  play(() => {
    (ann, _) = invited("ann", :teacher)
    tab = ann.open_tab("/studio/{warriors_class(ann)}")
    move_up(tab, "Warrior")
    move_up(tab, "Bridge")
    moved = "Breathing, Standing, Warrior, Lunge, Triangle, Bridge, Dog, End of Standing, Savasana"
    expect listed(tab) == moved

    for _ in 0..3 { move_up(tab, "Bridge") }
    wait(1s)
    expect tab.is_visible("Bridge would be the first pose of Standing, so it has to have sides.")
    expect listed(tab).starts_with("Breathing, Standing, Warrior, Bridge, Lunge")
  })
}

fn middle(box: BoundingBox) -> F64 { box.y + box.height / 2.0 }

test "every handle is level with its pose, and clear of a series' heading" {
  set_time_limit(2m)
  play(() => {
    (ann, _) = invited("ann", :teacher)
    id = warriors_class(ann)
    if each(false, true) {
      edit_series(ann, id, it => Series { ..it, name: "Standing ".repeat(8) })
    }

    tab = ann.open_tab("/studio/{id}")
    for width in [1280, 360] {
      tab.resize(width, 900)
      (rows, heading) = (tab.bounding_boxes(css("li .pose")), tab.bounding_box(css(".series")))
      for at, slot in slots_of(ann, id) {
        handle = tab.bounding_box("Move {slot.pose.name}")
        expect (middle(handle) - middle(rows[at])).abs() < 1.0
        expect handle.x + handle.width <= rows[at].x
        expect handle.y >= heading.y + heading.height or handle.y + handle.height <= heading.y
      }
    }
  })
}

// ## Review

test "the lead teacher sees each version's rounds, and a change to a series since its release" {
  set_time_limit(2m)
  play(() => {
    (ann, _) = invited("ann", :teacher)
    id = warriors_class(ann)
    publish(ann, id)
    edit_series(ann, id, series => Series { ..series, fewest: 3 })
    send_for_review(ann, id)

    tab = signed_in("admin").open_tab("/studio/{id}/review")
    expect tab.texts(css(".changes del")) == ["1"] and tab.texts(css(".changes ins")) == ["3"]
    expect tab.has_text(css(".changes"), "to 4 rounds, from Lunge to Dog.")
    expect tab.texts(css(".comparison tbody small"))[1] == "Series · 3 to 4 rounds · Lunge to Dog"
    rows = tab.texts(css(".comparison tbody td")).chunks(4).map(row => row[1..].join(" | "))
    expect rows[1] == "3 rounds | 4 rounds | 4 rounds"
    expect rows[2].starts_with("6 × 0:30 | 8 × ") and rows[4].starts_with("Dropped | 8 × ")
    expect tab.is_visible("Low priority, but it's the way into Standing.")

    edit_series(ann, id, series => Series { ..series, name: "Legs" })
    wait(5s)
    expect tab.texts(css("hgroup .badge")) == ["Edited since release"]
  })
}

test "the comparison has a row for everything in a class that's all series" {
  set_time_limit(3m)
  play(() => {
    lead = signed_in("admin")
    id = lead.send(Server.classes.create(Details { title: "Pairs" }))
    for _ in 0..120 {
      lead.send(Server.poses.add(id, none, slot_of("Pose", 5s, 5s, has_sides: true).pose))
    }

    for pair in slots_of(lead, id).chunks(2) {
      _ = lead.send(Server.poses.add_series(id, series_of(pair[0], pair[1], 1, 1)))
    }

    names = lead.open_tab("/studio/{id}/review").texts(css(".comparison tbody b"))
    expect names.size == 182 and names[181] == "Total"
  })
}

// ## For members

test "a member reads the series, round and side of each step in a series, on paper too" {
  set_time_limit(2m)
  play(() => {
    (ann, _) = invited("ann", :teacher)
    id = warriors_class(ann)
    (lunge, warrior) = (slots_of(ann, id)[1], slots_of(ann, id)[2])
    prepared = Pose { ..warrior.pose, prepared_by: [lunge.id] }
    _ = ann.send(Server.poses.update(id, warrior.id, Edit.of(warrior.pose, prepared)))
    publish(ann, id)

    tab = joined("mia").open_tab("/classes/{id}")
    tab.set_printing(each(false, true))
    steps = sequence_on(tab)
    expect steps[..10] == [
      "0:00 Breathing 2:00",
      "2:00 Lunge, right side 0:30",
      "2:30 Warrior, right side 1:00",
      "3:30 Triangle, right side 1:00",
      "4:30 Dog, right side 0:30",
      "5:00 Lunge, left side 0:30",
      "5:30 Warrior, left side 1:00",
      "6:30 Triangle, left side 1:00",
      "7:30 Dog, left side 0:30",
      "8:00 Lunge, right side 0:30",
    ]
    expect steps[16..] == ["13:30 Dog, left side 0:30", "14:00 Bridge 3:00", "17:00 Savasana 3:00"]
    expect tab.texts(css(".round")) == List.filled_by(16, i => "Standing, round {1 + i / 8} of 2")
    expect tab.texts(css(".prepares")) == ["Prepares you for Warrior", "Prepares you for Warrior"]
  })
}
