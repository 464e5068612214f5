import test_tabs { css }
import server/scenarios
import ../share/hold { clock }
import ../share/pose { Range }
import ../share/timeline
import ./account { joined, signed_in }
import ./main { play }
import ./people { invited }
import ./server_helpers { hip_class, rename, slots_of }

test "a teacher's list has their own classes, and a lead teacher's has everyone's"
    with scenarios, test_tabs {
  play(() => {
    ((ann, _), (bo, _)) = (invited("ann", :teacher), invited("bo", :teacher))
    _ = bo.send(Server.classes.create(Details { title: "Yin" }))
    tab = ann.open_tab("/studio")
    expect tab.is_visible("No classes yet")
    tab.click("New class")
    tab.type("Name", "Sunrise flow")
    tab.click("Create")
    tab.visit("/studio")
    expect tab.texts(css(".row-link")) == ["Sunrise flow"]
    expect signed_in("admin").open_tab("/studio").texts(css(".row-link")) == ["Sunrise flow", "Yin"]
  })
}

test "a member can't plan a class" with scenarios, test_tabs {
  play(() => {
    mia = joined("mia")
    expect mia.open_tab("/studio").is_visible("Only teachers can plan classes.")
    expect mia.send(Server.classes.create(Details { title: "Yin" })) fails e
      and e.kind is :forbidden
  })
}

test "another teacher can't open, copy, change or delete a class" with scenarios {
  play(() => {
    ((ann, _), (bo, _)) = (invited("ann", :teacher), invited("bo", :teacher))
    id = hip_class(ann)
    class = ann.send(Server.classes.one(id))
    expect bo.send(Server.classes.one(id)) fails e and e.kind is :not_found
    expect ann.send(Server.classes.fits([id, "gone"])) == [Fit { id, lengths: Length.all }]
    expect bo.send(Server.classes.fits([id])).is_empty()
    expect bo.send(Server.classes.duplicate(id)) fails e and e.kind is :not_found
    expect rename(bo, id, class.sequence.slots[0], "Mine") fails e and e.kind is :not_found
    expect bo.send(Server.classes.delete(Seen.of(class.reviewed.stamp))) fails e
      and e.kind is :not_found
  })
}

test "a teacher who is made a member loses their classes" with scenarios {
  play(() => {
    (ann, ann_id) = invited("ann", :teacher)
    id = hip_class(ann)
    signed_in("admin").send(Server.people.set_role(ann_id, :member))
    expect ann.send(Server.classes.one(id)) fails e and e.kind is :forbidden
  })
}

test "a class stays its teacher's when a lead teacher edits it, and a copy is its maker's"
    with scenarios {
  play(() => {
    ((ann, ann_id), lead) = (invited("ann", :teacher), signed_in("admin"))
    id = hip_class(ann)
    rename(lead, id, slots_of(lead, id)[0], "Dance")
    _ = lead.send(Server.classes.duplicate(id))
    expect ann.send(Server.classes.list()).map(it => it.id) == [id]

    lead.send(Server.people.set_disabled(ann_id, true))
    rename(lead, id, slots_of(lead, id)[0], "Sway")
    expect lead.send(Server.classes.one(id)).reviewed.stamp.teacher == "ann"
  })
}

test "a copy has all of its class" with scenarios {
  play(() => {
    (ann, _) = invited("ann", :teacher)
    id = hip_class(ann)
    details = Details { title: "Hips", summary: "Slow and low.", level: :gentle }
    _ = ann.send(Server.classes.describe(id, Edit.of(Details { title: "Hips" }, details)))
    copied = ann.send(Server.classes.one(ann.send(Server.classes.duplicate(id))))
    expect copied.details == Details { ..details, title: "Hips (copy)" }
    expect copied.sequence == ann.send(Server.classes.one(id)).sequence
    expect copied.sequence.rest.time == Range.of(360, 480)

    steps = timeline.steps(copied.plans[0].version else panic("it fits 20 minutes"))
    expect steps.map(step => "{step.title()} {clock(step.seconds)}") == [
      "Lunge, right side 2:00",
      "Lunge, left side 2:00",
      "Pigeon, right side 5:00",
      "Pigeon, left side 5:00",
      "Savasana 6:00",
    ]
  })
}

test "a copy's name says that it's a copy, unless that would make it too long" with scenarios {
  play(() => {
    (ann, _) = invited("ann", :teacher)
    (length, added) = each((73, " (copy)"), (74, ""))
    title = each("W", "🧘").repeat(length)
    copy_id = ann.send(Server.classes.duplicate(ann.send(Server.classes.create(Details { title }))))
    expect ann.send(Server.classes.one(copy_id)).details.title == title + added
  })
}

test "a copy goes its own way, and a class that has changed isn't deleted unseen" with scenarios {
  play(() => {
    (ann, _) = invited("ann", :teacher)
    id = hip_class(ann)
    (copy_id, stamp) =
      (ann.send(Server.classes.duplicate(id)), ann.send(Server.classes.one(id)).reviewed.stamp)
    rename(ann, id, slots_of(ann, id)[0], "Dance")
    expect slots_of(ann, copy_id)[0].pose.name == "Flow"
    expect ann.send(Server.classes.delete(Seen.of(stamp))) fails e and e.code == "changed_elsewhere"

    ann.send(Server.classes.delete(Seen.of(ann.send(Server.classes.one(id)).reviewed.stamp)))
    expect ann.send(Server.classes.list()).map(it => it.title) == ["Hips (copy)"]
  })
}
