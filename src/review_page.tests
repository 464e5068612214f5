// Scenes of a class's review, on the teacher's screens and the lead teacher's. Those of a
// decision that's stopped are in decision_page.tests.
import calls { Edit, Seen }
import test_tabs { css, role, wait }
import server/scenarios
import ../share/class_helpers { slot_of }
import ../share/details { Details }
import ../share/pose { Pose }
import ./account { signed_in }
import ./main { play }
import ./people { invited }
import ./poses
import ./server_helpers {
  TeachersSave, hip_class, make_save, publish, rename, reviewed_by, seen_by, send_for_review,
  slots_of,
}
import ./classes

with scenarios, test_tabs

test "a teacher sends a class for review and takes it back, and the lead teacher's count follows" {
  play(() => {
    (ann, _) = invited("ann", :teacher)
    _ = hip_class(ann, "Another")
    (tab, office) = (ann.open_tab("/studio/{hip_class(ann)}"), signed_in("admin").open_tab("/"))
    tab.click("Send for review")
    wait(5s)
    expect tab.texts(css("hgroup .badge")) == ["In review"]
    expect office.texts(css("nav .badge")) == ["1 to review"] and tab.count(css("nav .badge")) == 0

    tab.click("Take back")
    wait(5s)
    expect tab.texts(css("hgroup .badge")) == ["Draft"] and office.count(css("nav .badge")) == 0
  })
}

test "the studio lists each class's status, the lengths that it fits and those that members see" {
  play(() => {
    (ann, _) = invited("ann", :teacher)
    (edited, brief) =
      (hip_class(ann, "Edited"), ann.send(Server.classes.create(Details { title: "Brief" })))
    publish(ann, edited, lengths: [:full, :short])
    rename(ann, edited, slots_of(ann, edited)[0], "Dance")
    wait(1s)
    ann.send(Server.poses.add(brief, none, slot_of("Flow", 10m, 20m).pose))
    wait(1s)
    publish(ann, hip_class(ann, "Fresh"), lengths: [:medium])

    cells = ann.open_tab("/studio").texts(css("tbody td"))
    expect cells.chunks(6).map(row => row[..4].join(" | ")) == [
      "Fresh | Released | 20, 40, 60 min | 40 min",
      "Brief | Draft | 20 min | None",
      "Edited | Edited since release | 20, 40, 60 min | 20, 60 min",
    ]
  })
}

test "a class that a search brings from a later page is shown with the lengths that it fits" {
  play(() => {
    lead = signed_in("admin")
    _ = hip_class(lead)
    for _ in 0..30 {
      _ = lead.send(Server.classes.create(Details { title: "Empty" }))
    }

    tab = lead.open_tab("/studio")
    expect not tab.is_visible("Hips")
    tab.type("Search", "Hips")
    wait(5s)
    expect tab.texts(css("tbody td"))[..3] == ["Hips", "Draft", "20, 40, 60 min"]
  })
}

test "a lead teacher opens a class from the queue, compares its versions and releases two" {
  play(() => {
    (ann, _) = invited("ann", :teacher)
    id = hip_class(ann)
    send_for_review(ann, id)
    expect not ann.open_tab("/studio/{id}/review").is_visible("Release to members")

    tab = signed_in("admin").open_tab("/studio")
    tab.click("Review Hips")
    expect tab.texts(css(".comparison td b"))
      == ["Flow", "Lunge", "Pigeon", "Twist", "Savasana", "Total"]
    expect tab.texts(css(".comparison td span")).chunks(3).map(row => row.join(" | ")) == [
      "Dropped | 20:00 | 25:00",
      "2 × 2:00 | 2 × 2:00 | 2 × 3:00",
      "2 × 5:00 | 2 × 5:00 | 2 × 7:00",
      "Dropped | Dropped | 7:00",
      "6:00 | 6:00 | 8:00",
      "20:00 | 40:00 | 60:00",
    ]

    tab.click("40 minutes")
    tab.click("Release to members")
    expect tab.texts(css("hgroup .badge")) == ["Released"]
    expect ann.send(Server.classes.list())[0].on_offer == [:short, :full]
  })
}

test "a class is sent back with a note, which its teacher sees until they send it again" {
  play(() => {
    (ann, _) = invited("ann", :teacher)
    id = hip_class(ann)
    send_for_review(ann, id)
    office = signed_in("admin").open_tab("/studio/{id}/review")
    office.type("Or ask for changes", " ")
    office.click("Send back")
    expect office.is_visible("Tell the teacher what to change.")
    office.type("Or ask for changes", "Pigeon is too long.")
    office.click("Send back")

    rename(ann, id, slots_of(ann, id)[2], "Short pigeon")
    tab = ann.open_tab("/studio/{id}")
    expect tab.is_visible("Sent back: Pigeon is too long.")
    tab.click("Send for review")
    expect not tab.is_visible("Sent back: Pigeon is too long.")
  })
}

test "a length that doesn't fit isn't offered for release" {
  play(() => {
    lead = signed_in("admin")
    id = lead.send(Server.classes.create(Details { title: "Brief" }))
    lead.send(Server.poses.add(id, none, slot_of("Flow", 10m, 20m).pose))
    tab = lead.open_tab("/studio/{id}/review")
    tab.click("Send for review")
    expect tab.is_disabled("40 minutes (doesn't fit)")
    tab.click("Release to members")
    expect lead.send(Server.classes.list())[0].on_offer == [:short]
  })
}

test "a length that doesn't fit has no times, on the review screen or in the list of poses" {
  play(() => {
    lead = signed_in("admin")
    id = lead.send(Server.classes.create(Details { title: "Brief" }))
    lead.send(Server.poses.add(id, none, slot_of("Flow", 10m, 20m).pose))
    tab = lead.open_tab("/studio/{id}/review")
    expect tab.texts(css(".comparison td span")).chunks(3).map(row => row.join(" | "))
      == ["13:30 | – | –", "6:30 | – | –", "20:00 | – | –"]

    tab.click("Poses")
    expect tab.texts(css(".given")) == ["13:30", "6:30"]
    tab.click(role(:tab, "40 min doesn't fit"))
    expect tab.texts(css(".about .name")) == ["Flow", "Savasana"] and tab.count(css(".given")) == 0
  })
}

test "the lead teacher is told that a release replaces the last only while that's on offer" {
  play(() => {
    (ann, _) = invited("ann", :teacher)
    id = hip_class(ann)
    send_for_review(ann, id)
    office = signed_in("admin").open_tab("/studio/{id}/review")
    warning = "This replaces the last release, so a length that you leave out goes off the list."
    expect office.is_visible("Release to members") and not office.is_visible(warning)

    office.click("Release to members")
    send_for_review(ann, id)
    wait(5s)
    expect office.is_visible(warning)

    office.click("Withdraw")
    office.click("Withdraw it")
    expect office.is_visible("Release to members") and not office.is_visible(warning)
  })
}

test "the review marks what has changed since the last release" {
  play(() => {
    (ann, _) = invited("ann", :teacher)
    id = hip_class(ann)
    publish(ann, id)
    rename(ann, id, slots_of(ann, id)[0], "Dance")
    publish(ann, id)
    tab = signed_in("admin").open_tab("/studio/{id}/review")
    expect not tab.is_visible("Changed since the last release")

    rename(ann, id, slots_of(ann, id)[0], "Headstand")
    wait(5s)
    expect tab.is_visible("Changed since the last release")
    expect tab.texts(css(".changes del")) == ["Dance"]
      and tab.texts(css(".changes ins")) == ["Headstand"]
  })
}

test "the review marks a change of preparation between two poses that have one name" {
  play(() => {
    (ann, _) = invited("ann", :teacher)
    id = hip_class(ann)
    ann.send(Server.poses.add(id, slots_of(ann, id)[0].id, slot_of("Lunge", 1m, 1m).pose))
    publish(ann, id)
    (brief_lunge, pigeon) = (slots_of(ann, id)[0], slots_of(ann, id)[3])
    less_prepared = Pose { ..pigeon.pose, prepared_by: [brief_lunge.id] }
    _ = ann.send(Server.poses.update(id, pigeon.id, Edit.of(pigeon.pose, less_prepared)))

    tab = signed_in("admin").open_tab("/studio/{id}/review")
    expect tab.count(css(".changes del")) == 1 and tab.count(css(".changes ins")) == 1
    expect tab.is_visible("High · 5:00–7:00 a side · after Lunge (1 of 2)")
  })
}

test "releases are listed, and a lead teacher withdraws the one that members see" {
  play(() => {
    (ann, _) = invited("ann", :teacher)
    id = hip_class(ann)
    publish(ann, id)
    publish(ann, id, lengths: [:medium])
    tab = ann.open_tab("/studio/{id}/review")
    expect tab.texts(css(".releases span")) == ["Release 2: 40 min", "Release 1: 20, 40, 60 min"]
    expect not tab.is_visible("Withdraw")
    tab.click("What members see")
    expect tab.texts(css(".start")).last() == "40:00"

    office = signed_in("admin").open_tab("/studio/{id}/review")
    office.click("Withdraw")
    office.click("Withdraw it")
    wait(5s)
    expect office.texts(css("hgroup .badge")) == ["Draft"]
    expect tab.is_visible("That class isn't on offer at the moment.")
  })
}

test "the comparison has every pose of a long class" {
  set_time_limit(2m)
  play(() => {
    lead = signed_in("admin")
    id = lead.send(Server.classes.create(Details { title: "Long" }))
    for number in 1..=60 {
      lead.send(Server.poses.add(id, none, slot_of("Pose {number}", 1m, 1m).pose))
    }

    names = lead.open_tab("/studio/{id}/review").texts(css(".comparison td b"))
    expect names.size == 62 and names[59] == "Pose 60"
  })
}

test "the queue has just the classes in review, the longest wait first, and only for a lead teacher" {
  play(() => {
    (ann, _) = invited("ann", :teacher)
    (later, _, sooner) =
      (hip_class(ann, "Later"), hip_class(ann, "Unsent"), hip_class(ann, "Sooner"))
    send_for_review(ann, sooner)
    wait(1m)
    send_for_review(ann, later)
    queue = signed_in("admin").open_tab("/studio").texts(css(".queue li b"))
    expect queue == ["Sooner", "Later"]
    expect ann.open_tab("/studio", browser: "phone").count(css(".queue")) == 0
  })
}
