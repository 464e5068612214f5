// Scenes of the screen on which a teacher writes a class.
import calls { Seen }
import test_tabs { BrowserTab, css, wait }
import server/scenarios
import ../share/common_poses { CommonPose }
import ../share/details { Details }
import ../share/pose { Pose, Range, Rest }
import ./account { signed_in }
import ./main { play }
import ./page_helpers { move_up, pick_suggestion }
import ./people { invited }
import ./poses
import ./server_helpers { hip_class, publish, rename, sample, slots_of }
import ./library
import ./classes

with scenarios, test_tabs

test "a teacher reads each version's times, totals and reasons" {
  play(() => {
    (ann, _) = invited("ann", :teacher)
    tab = ann.open_tab("/studio/{hip_class(ann)}")
    expect tab.texts(css(".about small")) == [
      "20:00–25:00",
      "2:00–3:00 a side",
      "5:00–7:00 a side · after Lunge",
      "4:00–7:00",
      "6:00–8:00",
    ]
    expect tab.texts(css(".given")) == ["Dropped", "2 × 2:00", "2 × 5:00", "Dropped", "6:00"]
    expect tab.texts(css(".figures dd")) == ["20:00", "2 of 4", "6:00"]
    expect tab.texts(css(".notes-dropped b")) == ["Twist", "Flow"]
    expect tab.is_visible("Low priority, but it prepares for Pigeon.")
    expect tab.count(css(".ribbon span")) == 5
    expect (tab.attribute(css(".ribbon .part-rest"), "style") else "").contains("360")

    tab.click("40 min")
    expect tab.texts(css(".given")) == ["20:00", "2 × 2:00", "2 × 5:00", "Dropped", "6:00"]
    tab.click("60 min")
    expect tab.texts(css(".given")) == ["25:00", "2 × 3:00", "2 × 7:00", "7:00", "8:00"]
    expect tab.is_visible("Nothing had to be cut.")
  })
}

test "a teacher with no classes can add the samples" {
  play(() => {
    tab = invited("ann", :teacher).0.open_tab("/studio")
    tab.click("Add four sample classes")
    expect tab.texts(css(".row-link"))
      == ["Morning flow", "The way to Wheel", "Evening hips", "Standing strong"]
  })
}

fn names(tab: BrowserTab) -> Text { tab.texts(css(".about .name")).join(", ") }

test "a teacher builds a class from a suggested pose and one of their own" {
  play(() => {
    tab = invited("ann", :teacher).0.open_tab("/studio")
    tab.click("New class")
    tab.type("Name", "Hips")
    tab.click("Create")
    expect tab.has_text(css(".problem"), "lasts 8:00, which is 12:00 too short")

    tab.click("Add a pose")
    tab.type("Name", "lun")
    tab.click(css("[role=option]", text: "Low lunge"))
    expect tab.value("Longest, each side") == "2:00"
    tab.click("Add")

    tab.click("Add a pose")
    tab.type("Name", "Frog")
    tab.type("Shortest", "90s")
    tab.type("Longest", "8m")
    tab.click("High")
    tab.type("Prepared by", "low")
    tab.click(css("[role=option]", text: "1. Low lunge"))
    tab.click("Add")
    expect names(tab) == "Low lunge, Frog, Savasana"
    expect tab.texts(css(".priority")) == ["Medium", "High"]
    expect tab.is_visible("1:30–8:00 · after Low lunge")
    expect tab.texts(css(".given")) == ["2 × 2:00", "8:00", "8:00"]
  })
}

test "picking a suggested name keeps a cue that the teacher wrote" {
  play(() => {
    (ann, _) = invited("ann", :teacher)
    tab = ann.open_tab("/studio/{hip_class(ann)}")
    tab.click("Edit Twist")
    tab.type("Cue", "Skip this if you're pregnant.")
    pick_suggestion(tab, "Reclined twist")
    expect tab.value("Cue") == "Skip this if you're pregnant."
  })
}

test "a suggestion's cue takes the place of a blank or a suggested one, and of no other" {
  set_time_limit(2m)
  play(() => {
    (ann, _) = invited("ann", :teacher)
    id = hip_class(ann)
    tab = ann.open_tab("/studio/{id}")
    tab.click("Add a pose")
    pick_suggestion(tab, "Cobra")
    (cobra, camel) = (CommonPose.cobra.cue, CommonPose.camel.cue)
    (cue, expected): (Text, Text) = each(
      ("", camel),
      (cobra, camel),
      ("{cobra} Gently.", "{cobra} Gently."),
      ("My own.", "My own."),
    )

    tab.type("Cue", cue)
    is_saved_first = each(false, true)
    if is_saved_first {
      tab.click("Add")
      tab.click("Edit Cobra")
    }

    pick_suggestion(tab, "Camel")
    tab.click(if is_saved_first { "Save" } else { "Add" })
    expect (slots_of(ann, id)[4].pose.name, slots_of(ann, id)[4].pose.cue) == ("Camel", expected)
  })
}

test "a pose that's given sides is released for the right and then the left" {
  set_time_limit(2m)
  play(() => {
    (ann, _) = invited("ann", :teacher)
    id = hip_class(ann)
    tab = ann.open_tab("/studio/{id}")
    tab.click("Edit Twist")
    tab.click("Done on the right, then the left")
    tab.click("Save")
    publish(ann, id)

    steps = ann.send(Server.library.one(id)).routines[2].steps
    expect steps[5..].map(step => step.title())
      == ["Twist, right side", "Twist, left side", "Savasana"]
    expect steps[5].seconds == steps[6].seconds
  })
}

// Each record is written out in full, so that the form has to get every field right.
test "each form saves all of its fields, and nothing else" {
  set_time_limit(2m)
  play(() => {
    (ann, _) = invited("ann", :teacher)
    id = hip_class(ann)
    var slots = slots_of(ann, id)
    tab = ann.open_tab("/studio/{id}")
    tab.click("Edit Pigeon")
    tab.type("Name", "Fold over")
    tab.type("Picture", "fold")
    tab.click("Done on the right, then the left")
    tab.type("Shortest", "1:05")
    tab.type("Longest", "2:10")
    tab.click("Essential")
    tab.click("60 minutes only")
    tab.type("Prepared by", "flow")
    tab.click(css("[role=option]", text: "1. Flow"))
    tab.type("Cue", "Hang.")
    tab.click("Save")
    slots[2].pose = Pose {
      name: "Fold over",
      cue: "Hang.",
      figure: :fold,
      has_sides: false,
      time: Range.of(65, 130),
      priority: :essential,
      prepared_by: [slots[1].id, slots[0].id],
      lengths: :hour_only,
    }

    tab.click("Edit the final rest")
    tab.type("Name", "Stillness")
    tab.type("Shortest", "3:15")
    tab.type("Longest", "4:20")
    tab.type("Cue", "Sleep.")
    tab.click("Save")
    rest = Rest { name: "Stillness", cue: "Sleep.", time: Range.of(195, 260) }

    tab.click("More for this class")
    tab.click("Name and description")
    tab.type("Name", "Knees")
    tab.type("Level", "strong")
    tab.type("What members can expect", "Folds.")
    tab.click("Save")

    saved = ann.send(Server.classes.one(id))
    expect saved.details == Details { title: "Knees", summary: "Folds.", level: :strong }
    expect (saved.sequence.slots, saved.sequence.rest) == (slots, rest)
  })
}

test "a mistake in a pose's times is explained, and what was typed stays" {
  play(() => {
    (ann, _) = invited("ann", :teacher)
    tab = ann.open_tab("/studio/{hip_class(ann)}")
    tab.click("Edit Twist")
    tab.type("Shortest", "30")
    tab.click("Save")
    expect tab.has_text(css("dialog"), "a time such as 1:30")
    tab.type("Shortest", "9:00")
    tab.click("Save")
    expect tab.has_text(css("dialog"), "The longest time can't be less than the shortest.")
    tab.type("Longest", "9:00")
    tab.type("Name", " ")
    tab.click("Save")
    expect tab.has_text(css("dialog"), "Give it a name")
    tab.type("Name", "Long twist")
    tab.click("Save")
    expect tab.texts(css(".about small"))[3] == "9:00" and tab.is_visible("Long twist")
  })
}

test "poses are inserted, moved and removed, but never past their preparation" {
  play(() => {
    (ann, _) = invited("ann", :teacher)
    tab = ann.open_tab("/studio/{hip_class(ann)}")
    move_up(tab, "Twist")
    expect names(tab) == "Flow, Lunge, Twist, Pigeon, Savasana"
    move_up(tab, "Pigeon")
    move_up(tab, "Pigeon")
    expect tab.is_visible("Pigeon has to come after Lunge, which prepares for it.")

    tab.click("More for Flow")
    tab.click("Remove")
    tab.click("Remove it")
    tab.click("More for Lunge")
    tab.click("Add a pose before")
    tab.type("Name", "tree")
    tab.click(css("[role=option]", text: "Tree"))
    tab.click("Add")
    expect names(tab) == "Tree, Lunge, Pigeon, Twist, Savasana"
  })
}

test "the final rest's times can be changed, even over a bad line" {
  play(() => {
    (ann, _) = invited("ann", :teacher)
    tab = ann.open_tab("/studio/{hip_class(ann)}")
    tab.click("Edit the final rest")
    tab.type("Shortest", "7:00")
    tab.set_network(each(:lost_request(1), :lost_reply(1)))
    tab.click("Save")
    wait(45s)

    // Pigeon and its preparation no longer fit in 20 minutes, so Twist comes back to fill them.
    expect tab.is_visible("7:00–8:00")
    expect tab.texts(css(".given")) == ["Dropped", "2 × 2:45", "Dropped", "6:30", "8:00"]
  })
}

test "an edit doesn't overwrite someone else's until the teacher says so" {
  play(() => {
    (ann, _) = invited("ann", :teacher)
    id = hip_class(ann)
    tab = ann.open_tab("/studio/{id}")
    tab.click("Edit Twist")
    tab.type("Name", "Bind")
    rename(signed_in("admin"), id, slots_of(ann, id)[3], "Spiral")
    wait(5s)
    tab.click("Save")
    expect slots_of(ann, id)[3].pose.name == "Spiral"
    tab.click("Keep mine")
    tab.click("Save")
    expect slots_of(ann, id)[3].pose.name == "Bind"
  })
}

test "a class is renamed, copied and deleted from its menu" {
  play(() => {
    (ann, _) = invited("ann", :teacher)
    tab = ann.open_tab("/studio/{hip_class(ann)}")
    tab.click("More for this class")
    tab.click("Name and description")
    tab.type("Name", "Open hips")
    tab.type("Level", "gentle")
    tab.click("Save")
    expect tab.texts(css("h1")) == ["Open hips"] and tab.is_visible("Gentle · ann")

    tab.click("More for this class")
    tab.click("Make a copy")
    expect tab.texts(css("h1")) == ["Open hips (copy)"]
    tab.click("More for this class")
    tab.click("Delete")
    tab.click("Delete it")
    expect tab.texts(css(".row-link")) == ["Open hips"]
  })
}

test "a pose's form closes, and says why, if someone else removes the pose" {
  play(() => {
    (ann, _) = invited("ann", :teacher)
    id = sample(ann, "Morning flow")
    tab = ann.open_tab("/studio/{id}")
    tab.click("Edit Tree")
    expect tab.texts(css("dialog h2")) == ["Edit a pose"]
    signed_in("admin").send(Server.poses.remove(id, Seen.of(slots_of(ann, id)[12])))
    wait(5s)
    expect tab.count(css("dialog[open]")) == 0
    expect tab.is_visible("Someone has removed the pose that you were editing.")
  })
}
