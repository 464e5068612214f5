// Scenes of a series on the server, from its making to its release.
import calls { Edit, Seen }
import tasks
import server/scenarios { TestClient, kill, start }
import ../share/class_helpers { series_of, slot_of, standing, warriors }
import ../share/pose { Pose }
import ../share/sequence { Sequence }
import ../share/series { Series }
import ./account { joined, signed_in }
import ./main { play }
import ./people { invited }
import ./poses
import ./review
import ./server_helpers {
  edit_series, publish, reviewed_by, send_for_review, sequence_of, slots_of, ungrouped_warriors,
  warriors_class,
}
import ./classes
import ./library

with scenarios

fn poses_in_series(teacher: TestClient, id: Str) -> Text {
  class = sequence_of(teacher, id)
  positions =
    List.filled_by(class.slots.size, at => at).filter(at => class.series_at(at) is not none)
  positions.map(at => class.slots[at].pose.name).join(" ")
}

test "a series follows the poses that are added, moved and removed" {
  play(() => {
    (ann, _) = invited("ann", :teacher)
    id = warriors_class(ann)
    [_, lunge, warrior, triangle, dog, bridge] = slots_of(ann, id) else panic("it has six poses")
    expected = match each(0..5) {
      0 => {
        ann.send(Server.poses.add(id, triangle.id, slot_of("Chair", 30s, 60s).pose))
        "Lunge Warrior Chair Triangle Dog"
      }
      1 => {
        ann.send(Server.poses.move(id, triangle.id, bridge.id))
        "Lunge Warrior Dog Triangle"
      }
      2 => {
        ann.send(Server.poses.move(id, triangle.id, none))
        "Lunge Warrior Dog"
      }
      3 => {
        ann.send(Server.poses.remove(id, Seen.of(lunge)))
        "Warrior Triangle Dog"
      }
      else => {
        for slot in [warrior, triangle, dog] { ann.send(Server.poses.remove(id, Seen.of(slot))) }
        ""
      }
    }

    expect poses_in_series(ann, id) == expected
  })
}

test "an edit that would break a series is refused with the reason, and changes nothing" {
  play(() => {
    (ann, _) = invited("ann", :teacher)
    id = warriors_class(ann)
    send_for_review(ann, id)
    before = ann.send(Server.classes.one(id))
    [_, lunge, _, triangle, dog, bridge] = slots_of(ann, id) else panic("it has six poses")
    expect ann.send(Server.poses.move(id, dog.id, lunge.id)) fails e
      and e.message == "Dog would be the first pose of Standing, so it has to have sides."

    one_sided = Edit.of(lunge.pose, Pose { ..lunge.pose, has_sides: false })
    expect ann.send(Server.poses.update(id, lunge.id, one_sided)) fails e
      and e.message.starts_with("Lunge would be the first pose")
    expect ann.send(Server.poses.add_series(id, series_of(triangle, bridge, 1, 2))) fails e
      and e.message == "S would overlap Standing. A pose can be in just one series."
    expect edit_series(ann, id, it => Series { ..it, last: lunge.id }) fails e
      and e.message.starts_with("Standing needs at least two poses")
    expect ann.send(Server.classes.one(id)) == before
  })
}

test "a screen that's behind can't overwrite, ungroup or bring back a series" {
  play(() => {
    ((ann, _), lead) = (invited("ann", :teacher), signed_in("admin"))
    id = warriors_class(ann)
    group = sequence_of(ann, id).groups[0]
    (series_id, was) = (group.id, group.series)
    renaming =
      Server.poses.update_series(id, series_id, Edit.of(was, Series { ..was, name: "Legs" }))
    edit_series(lead, id, it => Series { ..it, most: 3 })
    expect ann.send(renaming) fails e and e.code == "changed_elsewhere"
    expect ann.send(Server.poses.ungroup(id, Seen.of(group))) fails e
      and e.code == "changed_elsewhere"

    slots = slots_of(ann, id)
    lead.send(Server.poses.ungroup(id, Seen.of(sequence_of(lead, id).groups[0])))
    expect ann.send(renaming) fails e and e.message == "That series has been ungrouped."
    expect sequence_of(ann, id) == Sequence { slots }
  })
}

test "if people make overlapping series and take away a pose's sides at once, just one does" {
  play(() => {
    ((ann, _), lead) = (invited("ann", :teacher), signed_in("admin"))
    id = ungrouped_warriors(ann)
    [_, lunge, warrior, _, dog, _] = slots_of(ann, id) else panic("it has six poses")
    one_sided = Edit.of(lunge.pose, Pose { ..lunge.pose, has_sides: false })
    simulate(only: [], () => {
      replies = tasks.map_index(3, i => match i {
        0 => ann.post_call(Server.poses.add_series(id, series_of(lunge, dog, 1, 2)))
        1 => lead.post_call(Server.poses.add_series(id, series_of(lunge, warrior, 1, 2)))
        else => lead.post_call(Server.poses.update(id, lunge.id, one_sided))
      })

      expect replies.count(reply => reply.status() == 200) == 1
    })
  })
}

test "a series is copied with its class, and a change to it waits for the next release" {
  play(() => {
    ((ann, _), mia) = (invited("ann", :teacher), joined("mia"))
    id = warriors_class(ann)
    publish(ann, id)
    as_released = mia.send(Server.library.one(id))
    expect as_released.routines.map(it => it.steps.size) == [19, 35, 35]

    copied = sequence_of(ann, ann.send(Server.classes.duplicate(id)))
    expect copied == sequence_of(ann, id)
    expect copied.groups.map(group => group.series).map(it => "{it.name} {it.fewest} {it.most}")
      == ["Standing 1 4"]

    edit_series(ann, id, it => Series { ..it, fewest: 3 })
    send_for_review(ann, id)
    edit_series(ann, id, it => Series { ..it, name: "Legs" })
    expect ann.send(Server.classes.one(id)).status is :edited
    kill()
    start([])
    expect mia.send(Server.library.one(id)) == as_released

    publish(ann, id)
    steps = mia.send(Server.library.one(id)).routines[0].steps
    expect steps.size == 21 and steps[1].round?.series == "Legs"
  })
}

test "rounds that the lead teacher didn't see aren't released, though the class is the same" {
  play(() => {
    ((ann, _), lead) = (invited("ann", :teacher), signed_in("admin"))
    id = warriors_class(ann)
    send_for_review(ann, id)
    var reviewed = reviewed_by(lead, id).value
    expect reviewed.stamp.outlines[0].rounds.map(it => it.1) == [2, 2, 2, 2]

    // This is how a screen would differ if an earlier planner had drawn it.
    for edit it in reviewed.stamp.outlines[0].rounds { it.1 = 1 }
    expect lead.send(Server.review.release(Seen.of(reviewed), [:short])) fails e
      and e.code == "changed_elsewhere"
  })
}
