// Scenes of the field "Prepared by", where typing isn't a preparation until a pose is picked.
import random
import test_tabs { BrowserTab, css, wait }
import server/scenarios { TestClient }
import ./account { signed_in }
import ./main { play }
import ./people { invited }
import ./poses
import ./server_helpers { hip_class, publish, sample, slots_of }
import ./library

with scenarios, test_tabs

const advice = "Pick a pose from the list, or clear what you typed."

fn pick(tab: BrowserTab, label: Str) { tab.click(css("[role=option]", text: label)) }

test "Save is stopped until the preparation that was typed is picked" {
  set_time_limit(2m)
  play(() => {
    (ann, _) = invited("ann", :teacher)
    id = sample(ann, "Morning flow")
    before = slots_of(ann, id)
    tab = ann.open_tab("/studio/{id}")
    tab.click("Edit Bridge")
    tab.type("Prepared by", "Cobra")
    tab.type("Cue", "Lift slowly.")
    tab.click("Save")
    expect tab.is_visible(advice) and slots_of(ann, id) == before
    expect (tab.value("Prepared by"), tab.value("Cue")) == ("Cobra", "Lift slowly.")

    tab.press_in("Prepared by", "down")
    pick(tab, "14. Cobra")
    expect not tab.is_visible(advice)
    tab.click("Save")
    bridge = slots_of(ann, id)[14].pose
    expect bridge.cue == "Lift slowly." and bridge.prepared_by == [before[13].id]

    publish(ann, id)
    names = ann.send(Server.library.one(id)).routines[0].steps.map(step => step.name)
    expect names.join(", ").contains("Cobra, Bridge")
  })
}

test "Add is stopped by typing after a pick, and says so in view on a phone" {
  set_time_limit(2m)
  play(() => {
    (ann, _) = invited("ann", :teacher)
    id = hip_class(ann)
    tab = ann.open_tab("/studio/{id}")
    tab.resize(360, each(740, 560))
    tab.click("Add a pose")
    tab.type("Name", "Frog")
    tab.type("Shortest", "1:00")
    tab.type("Longest", "2:00")
    tab.type("Prepared by", "lun")
    pick(tab, "2. Lunge")
    tab.type("Prepared by", "zzz")
    if each(false, true) { tab.press("enter") } else { tab.click("Add") }
    expect tab.is_visible(advice) and slots_of(ann, id).size == 4

    // Pointing fails if the message is out of view or under something, such as the list.
    note = css(".field-error", text: advice)
    (message, form) = (tab.bounding_box(note), tab.bounding_box(css("dialog[open]")))
    expect form.y <= message.y and message.y + message.height <= form.y + form.height
    tab.point_at(note, 5.0, message.height / 2.0)

    tab.type("Prepared by", each("", " "))
    tab.click("Add")
    slots = slots_of(ann, id)
    expect slots[4].pose.name == "Frog" and slots[4].pose.prepared_by == [slots[1].id]
  })
}

test "a preparation that someone else moves later is shown as that, and Save is refused" {
  set_time_limit(2m)
  play(() => {
    (ann, _) = invited("ann", :teacher)
    id = sample(ann, "Morning flow")
    tab = ann.open_tab("/studio/{id}")
    tab.click("Edit Bridge")
    tab.type("Prepared by", "Cobra")
    pick(tab, "14. Cobra")
    signed_in("admin").send(Server.poses.move(id, "cobra", none))
    wait(5s)
    expect tab.has_text(css(".preparation"), "A pose that's no longer earlier")

    tab.click("Save")
    expect tab.has_text(
      css("dialog[open]"),
      "Bridge has to come after Cobra, which prepares for it.",
    )
    bridge = slots_of(ann, id)[13].pose
    expect bridge.name == "Bridge" and bridge.prepared_by.is_empty()
  })
}

// What can happen to the field while its form is open.
type Happening =
  | type_name
  | type_whole_label
  | type_nonsense
  | type_spaces
  | paste_name
  | clear
  | backspace
  | pick_first
  | remove_first
  | leave
  | pose_is_moved_first

fn chips(tab: BrowserTab) -> List<Text> {
  labels: List<Text> = ["1. Flow", "2. Lunge", "3. Pigeon"]
  labels.filter(label => tab.count("Remove: {label}") == 1)
}

test "a pose's form saves just the preparations that it shows, or else stays as it is" {
  set_time_limit(10m)
  play(() => {
    (ann, _) = invited("ann", :teacher)
    (tab, first) = (ann.open_tab("/studio"), each(Happening.all))
    var rng = random.new(u64(Int(first)))
    for second in Happening.all {
      more = List.filled_by(rng.below(3), _ => Happening.all[rng.below(Happening.all.size)])
      check_form(ann, tab, is_new: rng.below(2) == 0, [first, second] + more)
    }
  })
}

fn check_form(ann: TestClient, tab: BrowserTab, is_new: Bool, happenings: [Happening]) {
  id = hip_class(ann)
  twist = slots_of(ann, id)[3]
  tab.visit("/studio/{id}")
  if is_new {
    tab.click("More for Twist")
    tab.click("Add a pose before")
  } else {
    tab.click("Edit Twist")
  }

  for (field, text) in [("Name", "Frog"), ("Shortest", "1:00"), ("Longest", "2:00")] {
    tab.type(field, text)
  }

  var typed = ""
  for happening in happenings {
    // A pose that's first has no such field.
    if tab.count("Prepared by") == 0 { break }
    match happening {
      :type_name => tab.type("Prepared by", "Lunge")
      :type_whole_label => tab.type("Prepared by", "1. Flow")
      :type_nonsense => tab.type("Prepared by", " zzz")
      :type_spaces => tab.type("Prepared by", "  ")
      :paste_name => tab.paste("Prepared by", "Pigeon")
      :clear => tab.type("Prepared by", "")
      :backspace => tab.press_in("Prepared by", "backspace")
      :pick_first => {
        tab.press_in("Prepared by", "down")
        if tab.texts(css("[role=option]")).first() is some(label) { pick(tab, label) }
      }
      :remove_first => if chips(tab).first() is some(label) {
        tab.press_in("Remove: {label}", "enter")
      }
      :leave => tab.focus("Cue")
      :pose_is_moved_first => if chips(tab).is_empty() and slots_of(ann, id)[0] != twist {
        ann.send(Server.poses.move(id, twist.id, slots_of(ann, id)[0].id))
        wait(5s)
      }
    }

    // Only typing and picking may change what's typed.
    now = if tab.count("Prepared by") == 1 { tab.value("Prepared by") } else { "" }
    if happening is :remove_first | :leave | :pose_is_moved_first { expect now == typed }
    typed = now
  }

  (before, shown) = (slots_of(ann, id), chips(tab))
  tab.press_in(if is_new { "Add" } else { "Save" }, "enter")
  after = slots_of(ann, id)
  if typed.is_blank() {
    saved = after.filter(slot => slot.pose.name == "Frog")[0].pose.prepared_by
    expect saved.sorted() == shown.map(label => before[Int(label[0] - '1')].id).sorted()
    expect tab.count(css("dialog[open]")) == 0
  } else {
    expect after == before and tab.is_visible(advice)
    expect (tab.value("Name"), tab.value("Prepared by"), chips(tab)) == ("Frog", typed, shown)
  }
}
