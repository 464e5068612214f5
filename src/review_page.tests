// Scenes of a class's review, on the teacher's screens and the lead teacher's.
import test_tabs { css, wait }
import server/scenarios
import ../share/details { Details }
import ./account { signed_in }
import ./main { play }
import ./people { invited }
import ./planner { slot_of }
import ./poses { hip_class, rename, slots_of }
import ./review { publish }
import ./classes

with scenarios, test_tabs

test "a teacher sends a class for review and takes it back, and the lead teacher's count follows" {
  play(() => {
    (ann, _) = invited("ann", :teacher)
    _ = hip_class(ann, "Another")
    (tab, office) = (ann.open_tab("/studio/{hip_class(ann)}"), signed_in("admin").open_tab("/"))
    tab.click("Send for review")
    wait(5s)
    expect tab.texts(css("hgroup .badge")) == ["In review"]
    expect office.texts(css("nav .badge")) == ["1 to review"] and tab.count(css("nav .badge")) == 0

    tab.click("Take back")
    wait(5s)
    expect tab.texts(css("hgroup .badge")) == ["Draft"] and office.count(css("nav .badge")) == 0
  })
}

test "the studio lists each class's status, the lengths that it fits and those that members see" {
  play(() => {
    (ann, _) = invited("ann", :teacher)
    (edited, brief) =
      (hip_class(ann, "Edited"), ann.send(Server.classes.create(Details { title: "Brief" })))
    publish(ann, edited, lengths: [:full, :short])
    rename(ann, edited, slots_of(ann, edited)[0], "Dance")
    wait(1s)
    ann.send(Server.poses.add(brief, none, slot_of("Flow", 10, 20).pose))
    wait(1s)
    publish(ann, hip_class(ann, "Fresh"), lengths: [:medium])

    cells = ann.open_tab("/studio").texts(css("tbody td"))
    expect cells.chunks(6).map(row => row[..4].join(" | ")) == [
      "Fresh | Released | 20, 40, 60 min | 40 min",
      "Brief | Draft | 20 min | None",
      "Edited | Edited since release | 20, 40, 60 min | 20, 60 min",
    ]
  })
}
