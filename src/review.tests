import calls { Edit }
import tasks
import server/scenarios { TestClient }
import ../share/class_helpers { series_of, slot_of }
import ../share/details { Details }
import ../share/timeline
import ./account { signed_in }
import ./main { play }
import ./people { invited }
import ./poses
import ./server_helpers {
  TeachersSave, hip_class, make_save, publish, rename, reviewed_by, seen_by, send_for_review,
  slots_of,
}
import ./library

with scenarios

test "only a lead teacher decides, and only on a class that's in review" {
  play(() => {
    ((ann, _), lead) = (invited("ann", :teacher), signed_in("admin"))
    id = hip_class(ann)
    expect lead.send(Server.review.release(reviewed_by(lead, id), [:short])) fails e
      and e.message == "That class isn't waiting for review."

    send_for_review(ann, id)
    expect ann.send(Server.review.release(reviewed_by(ann, id), [:short])) fails e
      and e.kind is :forbidden
    expect ann.send(Server.review.send_back(reviewed_by(ann, id), "No")) fails e
      and e.kind is :forbidden
    lead.send(Server.review.release(reviewed_by(lead, id), [:short]))
    expect ann.send(Server.review.withdraw(id, Seen.of(1))) fails e and e.kind is :forbidden
  })
}

test "a class that's edited in review isn't released, even once it has been sent again" {
  play(() => {
    ((ann, _), lead) = (invited("ann", :teacher), signed_in("admin"))
    id = hip_class(ann)
    send_for_review(ann, id)
    as_reviewed = reviewed_by(lead, id)
    rename(ann, id, slots_of(ann, id)[0], "Headstand")
    expect lead.send(Server.review.release(reviewed_by(lead, id), [:short])) fails e
      and e.message == "That class isn't waiting for review."

    send_for_review(ann, id)
    expect lead.send(Server.review.release(as_reviewed, [:short])) fails e
      and e.code == "changed_elsewhere"
  })
}

test "versions that the lead teacher didn't see aren't released, though the class is the same" {
  play(() => {
    ((ann, _), lead) = (invited("ann", :teacher), signed_in("admin"))
    id = hip_class(ann)
    send_for_review(ann, id)

    (lunge, pigeon) = (slots_of(ann, id)[1].id, slots_of(ann, id)[2].id)
    var reviewed = reviewed_by(lead, id).value
    expect reviewed.stamp.outlines[0] == stamps.Outline {
      length: :short,
      holds: [(lunge, 120), (pigeon, 300)],
      rounds: [],
      rest_seconds: 360,
    }

    // This is how a screen would differ if an earlier planner had drawn it.
    reviewed.stamp.outlines[0].holds[0].1 += 5
    reviewed.stamp.outlines[0].rest_seconds -= 10
    expect lead.send(Server.review.release(Seen.of(reviewed), [:short])) fails e
      and e.code == "changed_elsewhere"
  })
}

test "a name that the lead teacher didn't see isn't released" {
  play(() => {
    ((ann, _), lead) = (invited("ann", :teacher), signed_in("admin"))
    id = hip_class(ann)
    send_for_review(ann, id)
    as_reviewed = reviewed_by(lead, id)
    _ = ann.send(Server.account.rename(Edit.of("ann", "Ann, who is cheaper at home")))
    expect lead.send(Server.review.release(as_reviewed, [:short])) fails e
      and e.code == "changed_elsewhere"
  })
}

test "a withdrawal that a screen hasn't heard of stops a decision, which says all that others did" {
  play(() => {
    ((ann, _), (lee, _), lead) =
      (invited("ann", :teacher), invited("lee", :lead), signed_in("admin"))
    id = hip_class(ann)
    publish(ann, id)
    send_for_review(ann, id)
    as_reviewed = reviewed_by(lead, id)
    lee.send(Server.review.withdraw(id, Seen.of(1)))
    expect lead.send(Server.review.release(as_reviewed, [:short])) fails e
      and e.message.contains("Someone else has withdrawn it.")

    rename(ann, id, slots_of(ann, id)[0], "Headstand")
    publish(ann, id)
    expect lead.send(Server.review.send_back(as_reviewed, "No")) fails e
      and e.message.contains("Someone else has edited it and withdrawn it.")
  })
}

test "whatever a teacher saves after the lead teacher has looked, none of it reaches members" {
  play(() => {
    ((ann, _), lead) = (invited("ann", :teacher), signed_in("admin"))
    id = hip_class(ann)
    publish(ann, id)
    send_for_review(ann, id)
    (as_reviewed, as_released) = (reviewed_by(lead, id), lead.send(Server.library.one(id)))
    make_save(ann, id, each(TeachersSave.all))
    if ann.send(Server.classes.one(id)).status is not :in_review { send_for_review(ann, id) }
    _ = lead.post_call(Server.review.release(as_reviewed, [:short, :medium, :full]))
    expect lead.send(Server.library.one(id)) == as_released
  })
}

test "members are sent the versions that were reviewed, and a length that's named twice once" {
  play(() => {
    ((ann, _), lead) = (invited("ann", :teacher), signed_in("admin"))
    id = hip_class(ann)
    send_for_review(ann, id)
    shown = lead.send(Server.classes.one(id))
    lead.send(Server.review.release(reviewed_by(lead, id), [:full, :short, :full]))
    expect ann.send(Server.library.one(id)).routines.map(it => it.steps)
      == [shown.plans[0], shown.plans[2]].filter_map(plan => plan.version.map(timeline.steps))
  })
}

test "saving a pose as it was leaves the class in review" {
  play(() => {
    ((ann, _), lead) = (invited("ann", :teacher), signed_in("admin"))
    id = hip_class(ann)
    send_for_review(ann, id)
    as_reviewed = reviewed_by(lead, id)
    rename(ann, id, slots_of(ann, id)[0], "Flow")
    lead.send(Server.review.release(as_reviewed, [:short]))
  })
}

test "a length that doesn't fit can't be released, and nor can none at all" {
  play(() => {
    (ann, _) = invited("ann", :teacher)
    id = ann.send(Server.classes.create(Details { title: "Brief" }))
    expect send_for_review(ann, id) fails e and e.message.contains("doesn't fit any length")
    ann.send(Server.poses.add(id, none, slot_of("Flow", 10m, 20m).pose))
    expect publish(ann, id, lengths: [:short, :medium]) fails e
      and e.message == "The class doesn't fit 40 minutes."
    expect publish(ann, id, lengths: []) fails e and e.message == "Choose a length to release."
  })
}

test "of several people who decide on a class at once, just one does" {
  play(() => {
    ((ann, _), (lee, _), lead) =
      (invited("ann", :teacher), invited("lee", :lead), signed_in("admin"))
    id = hip_class(ann)
    send_for_review(ann, id)
    (by_lead, by_lee, seen) = (reviewed_by(lead, id), reviewed_by(lee, id), seen_by(ann, id))
    simulate(only: [], () => {
      replies = tasks.map_index(4, i => match i {
        0 => lead.post_call(Server.review.release(by_lead, [:short]))
        1 => lee.post_call(Server.review.release(by_lee, [:full]))
        2 => lee.post_call(Server.review.send_back(by_lee, "Too hard"))
        else => ann.post_call(Server.review.take_back(seen))
      })

      expect replies.count(reply => reply.status() == 200) == 1
    })
  })
}

test "a class is withdrawn before it's deleted, and a newer release isn't withdrawn unseen" {
  play(() => {
    ((ann, _), lead) = (invited("ann", :teacher), signed_in("admin"))
    id = hip_class(ann)
    publish(ann, id)
    publish(ann, id)
    expect ann.send(Server.classes.delete(seen_by(ann, id))) fails e
      and e.message.contains("withdraw it first")
    expect lead.send(Server.review.withdraw(id, Seen.of(1))) fails e
      and e.code == "changed_elsewhere"
    before_withdrawal = seen_by(ann, id)
    lead.send(Server.review.withdraw(id, Seen.of(2)))
    ann.send(Server.classes.delete(before_withdrawal))
  })
}
