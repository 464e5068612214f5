// Scenes of a pose that's saved for the longer versions.
import calls { Edit }
import test_tabs { BrowserTab, css }
import server/scenarios { kill, start }
import ../share/class_helpers { headstand_class }
import ../share/details { Details }
import ../share/hold { clock }
import ../share/pose { Pose }
import ./account { joined, signed_in }
import ./main { play }
import ./page_helpers { move_up, pick_suggestion }
import ./people { invited }
import ./poses
import ./server_helpers { publish, sample, send_for_review, sequence_of, slots_of, warriors_class }
import ./classes
import ./library

with scenarios, test_tabs

fn choose(tab: BrowserTab, name: Str, choice: Str) {
  tab.click("Edit {name}")
  tab.click(css("label", text: choice))
  tab.click("Save")
}

fn given(tab: BrowserTab) -> Text { tab.texts(css(".given")).join(", ") }

test "a teacher saves a pose for the longer versions, and then takes that back" {
  set_time_limit(2m)
  play(() => {
    (ann, _) = invited("ann", :teacher)
    id = warriors_class(ann)
    (at_first, tab) = (ann.send(Server.classes.one(id)).plans, ann.open_tab("/studio/{id}"))
    expect tab.count(css(".saved-for, .notes-left_out")) == 0

    choose(tab, "Bridge", "40 and 60 minutes")
    expect tab.texts(css(".saved-for")) == ["40 and 60 minutes"]
    expect given(tab) == "2:30, 2 rounds, 4 × 0:30, 4 × 1:15, 4 × 1:00, 4 × 0:30, Left out, 4:30"
    expect tab.texts(css(".notes-left_out summary")) == ["Left out (1)"]
    expect tab.texts(css(".notes-left_out li"))
      == ["Bridge Its teacher chose 40 and 60 minutes for it."]
    expect tab.count(css(".notes-dropped")) == 0

    tab.click("40 min")
    expect tab.texts(css(".saved-for")) == ["40 and 60 minutes"]
    expect tab.count(css(".left-out, .notes-left_out")) == 0

    choose(tab, "Bridge", "Every length")
    expect tab.count(css(".saved-for")) == 0 and ann.send(Server.classes.one(id)).plans == at_first
  })
}

test "a pose keeps its choice through other edits, and a new one starts at every length" {
  set_time_limit(2m)
  play(() => {
    (ann, _) = invited("ann", :teacher)
    id = warriors_class(ann)
    tab = ann.open_tab("/studio/{id}")
    choose(tab, "Bridge", "40 and 60 minutes")

    tab.click("Edit Bridge")
    tab.type("Longest", "5:00")
    tab.click("Save")
    tab.click("Edit Bridge")
    pick_suggestion(tab, "Camel")
    tab.click("Save")
    move_up(tab, "Camel")

    for (name, choice) in [("Crow", some("60 minutes only")), ("Boat", none)] {
      tab.click("Add a pose")
      expect tab.is_checked("Every length")
      if choice is some(label) { tab.click(label) }
      pick_suggestion(tab, name)
      tab.click("Add")
    }

    expect slots_of(ann, id)[4..].map(slot => "{slot.pose.name} {slot.pose.lengths.name}")
      == ["Camel from_forty", "Dog every_length", "Crow hour_only", "Boat every_length"]

    tab.click("Edit the final rest")
    expect not tab.has_text(css("dialog"), "Every length")
  })
}

test "a series whose way in is left out is shown as left out, and not as dropped" {
  set_time_limit(2m)
  play(() => {
    (ann, _) = invited("ann", :teacher)
    tab = ann.open_tab("/studio/{warriors_class(ann)}")
    tab.click("Edit Breathing")
    tab.type("Longest", "6:00")
    tab.click("Save")
    choose(tab, "Lunge", "60 minutes only")
    expect given(tab) == "6:00, Left out, Left out, Left out, Left out, Left out, 6:00, 8:00"
    expect tab.texts(css(".saved-for")) == ["60 minutes only"]
  })
}

test "a class that fits no length without its pose says why, and can't be sent for review" {
  set_time_limit(2m)
  play(() => {
    (ann, _) = invited("ann", :teacher)
    id = ann.send(Server.classes.create(Details { title: "Upside down" }))
    for slot in headstand_class().slots { ann.send(Server.poses.add(id, none, slot.pose)) }
    tab = ann.open_tab("/studio/{id}")
    expect tab.texts(css(".figures dd"))[0] == "20:00"

    choose(tab, "Headstand", "40 and 60 minutes")
    expect tab.has_text(css(".problem"), "With Headstand left out, the class lasts 19:00 at most")
    expect tab.texts(css(".notes-left_out b")) == ["Headstand"]
    expect tab.texts(css(".saved-for")) == ["40 and 60 minutes"]

    tab.click("Send for review")
    expect tab.is_visible("The class doesn't fit any length yet, so there's nothing to review.")
    expect ann.send(Server.classes.one(id)).status is :draft
  })
}

// ## Review and release

test "the lead teacher sees a pose's choice, and that it has changed since the release" {
  set_time_limit(2m)
  play(() => {
    (ann, _) = invited("ann", :teacher)
    id = warriors_class(ann)
    publish(ann, id)
    released = ann.send(Server.library.one(id)).routines.flat_map(routine => {
      routine.steps.filter(step => step.name == "Bridge").map(step => clock(step.seconds))
    })

    choose(ann.open_tab("/studio/{id}"), "Bridge", "40 and 60 minutes")
    send_for_review(ann, id)

    tab = signed_in("admin").open_tab("/studio/{id}/review")
    expect tab.texts(css(".changes ins")).join(" ").contains("40 and 60 minutes")
    expect tab.count(css(".changes del")) == 0
    expect tab.texts(css(".comparison tbody small"))[5..7]
      == ["Medium · 0:30–1:00 a side", "Medium · 40 and 60 minutes · 3:00–6:00"]
    bridge = tab.texts(css(".comparison tbody td")).chunks(4).list()[6]
    expect bridge[1..] == ["Left out", released[1], released[2]]
    expect tab.texts(css(".notes-left_out b")) == ["Bridge"]
  })
}

test "the review screen tells a pose that's left out from one that's dropped" {
  set_time_limit(2m)
  play(() => {
    (ann, _) = invited("ann", :teacher)
    tab = ann.open_tab("/studio/{sample(ann, "Morning flow")}")
    choose(tab, "Tree", "60 minutes only")
    tab.click("Review")
    expect tab.texts(css(".comparison tbody b"))[12..14] == ["Tree", "Cobra"]
    rows = tab.texts(css(".comparison td span")).chunks(3).map(row => row.join(" | "))
    expect rows[12..14] == ["Left out | Left out | 2 × 1:30", "Dropped | 0:45 | 1:00"]
  })
}

test "a choice is copied with its class, and reaches members only in the next release" {
  set_time_limit(2m)
  play(() => {
    ((ann, _), mia) = (invited("ann", :teacher), joined("mia"))
    id = warriors_class(ann)
    publish(ann, id)
    as_released = mia.send(Server.library.one(id))
    expect as_released.routines[0].steps.any(step => step.name == "Bridge")

    tab = ann.open_tab("/studio/{id}")
    choose(tab, "Bridge", "40 and 60 minutes")
    send_for_review(ann, id)
    copied = sequence_of(ann, ann.send(Server.classes.duplicate(id)))
    expect copied == sequence_of(ann, id) and copied.slots[5].pose.lengths is :from_forty

    choose(tab, "Bridge", "60 minutes only")
    expect ann.send(Server.classes.one(id)).status is :edited
    expect mia.send(Server.library.one(id)) == as_released
    kill()
    start([])
    expect mia.send(Server.library.one(id)) == as_released
    expect slots_of(ann, id)[5].pose.lengths is :hour_only

    publish(ann, id)
    routines = mia.send(Server.library.one(id)).routines
    expect routines.map(it => it.steps.any(step => step.name == "Bridge")) == [false, false, true]
  })
}

test "a member is told nothing of a pose that's left out, not even by its preparation" {
  set_time_limit(2m)
  play(() => {
    (ann, _) = invited("ann", :teacher)
    id = warriors_class(ann)
    (dog, bridge) = (slots_of(ann, id)[4], slots_of(ann, id)[5])
    saved = Pose { ..bridge.pose, prepared_by: [dog.id], lengths: :hour_only }
    _ = ann.send(Server.poses.update(id, bridge.id, Edit.of(bridge.pose, saved)))
    publish(ann, id, lengths: [:short, :medium])

    tab = joined("mia").open_tab("/")
    tab.visit("/classes/{id}")
    expect tab.received_text().contains("Triangle")
    for word in ["Bridge", bridge.id, `"lengths":"hour_only"`, `"left_out":[`] {
      expect not tab.received_text().contains(word)
    }
  })
}
