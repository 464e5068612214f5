// Scenes of the field "Prepared by", where typing isn't a preparation until a pose is picked.
import test_tabs { BrowserTab, css }
import server/scenarios
import ./main { play }
import ./people { invited }
import ./poses { hip_class, slots_of }
import ./review { publish }
import ./samples { sample }
import ./library

with scenarios, test_tabs

const advice = "Pick a pose from the list, or clear what you typed."

fn pick(tab: BrowserTab, label: Str) { tab.click(css("[role=option]", text: label)) }

test "Save is stopped until the preparation that was typed is picked" {
  set_time_limit(2m)
  play(() => {
    (ann, _) = invited("ann", :teacher)
    id = sample(ann, "Morning flow")
    before = slots_of(ann, id)
    tab = ann.open_tab("/studio/{id}")
    tab.click("Edit Bridge")
    tab.type("Prepared by", "Cobra")
    tab.type("Cue", "Lift slowly.")
    tab.click("Save")
    expect tab.is_visible(advice) and slots_of(ann, id) == before
    expect (tab.value("Prepared by"), tab.value("Cue")) == ("Cobra", "Lift slowly.")

    tab.press_in("Prepared by", "down")
    pick(tab, "14. Cobra")
    expect not tab.is_visible(advice)
    tab.click("Save")
    bridge = slots_of(ann, id)[14].pose
    expect bridge.cue == "Lift slowly." and bridge.prepared_by == [before[13].id]

    publish(ann, id)
    names = ann.send(Server.library.one(id)).routines[0].steps.map(step => step.name)
    expect names.join(", ").contains("Cobra, Bridge")
  })
}

test "Add is stopped by typing after a pick, and says so in view on a phone" {
  set_time_limit(2m)
  play(() => {
    (ann, _) = invited("ann", :teacher)
    id = hip_class(ann)
    tab = ann.open_tab("/studio/{id}")
    tab.resize(360, each(740, 560))
    tab.click("Add a pose")
    tab.type("Name", "Frog")
    tab.type("Shortest", "1:00")
    tab.type("Longest", "2:00")
    tab.type("Prepared by", "lun")
    pick(tab, "2. Lunge")
    tab.type("Prepared by", "zzz")
    tab.click("Add")
    expect tab.is_visible(advice) and slots_of(ann, id).size == 4

    // Pointing fails if the message is out of view or under something, such as the list.
    (message, form) = (tab.bounding_box(advice), tab.bounding_box(css("dialog[open]")))
    expect form.y <= message.y and message.y + message.height <= form.y + form.height
    tab.point_at(advice, 5.0, message.height / 2.0)

    tab.type("Prepared by", each("", " "))
    tab.click("Add")
    slots = slots_of(ann, id)
    expect slots[4].pose.name == "Frog" and slots[4].pose.prepared_by == [slots[1].id]
  })
}
