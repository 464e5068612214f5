import tasks
import server/scenarios { TestClient, kill, start }
import ../share/class_helpers { slot_of }
import ./account { signed_in }
import ./main { play }
import ./people { invited }
import ./server_helpers { hip_class, rename, slots_of }

with scenarios

fn names(teacher: TestClient, id: Str) -> Text {
  slots_of(teacher, id).map(it => it.pose.name).join(" ")
}

test "the server won't move or remove a preparation from under the pose that needs it" {
  play(() => {
    (ann, _) = invited("ann", :teacher)
    id = hip_class(ann)
    lunge = slots_of(ann, id)[1]
    expect ann.send(Server.poses.move(id, lunge.id, none)) fails e
      and e.message == "Pigeon has to come after Lunge, which prepares for it."
    expect ann.send(Server.poses.remove(id, Seen.of(lunge))) fails e
      and e.message == "Lunge prepares for Pigeon. Change or remove Pigeon first."
    expect names(ann, id) == "Flow Lunge Pigeon Twist"
  })
}

test "a screen that's behind can't overwrite or remove a pose that has changed" {
  play(() => {
    ((ann, _), lead) = (invited("ann", :teacher), signed_in("admin"))
    id = hip_class(ann)
    (flow, twist) = (slots_of(ann, id)[0], slots_of(ann, id)[3])
    rename(lead, id, twist, "Fold")
    expect rename(ann, id, twist, "Boat") fails e and e.code == "changed_elsewhere"
    expect ann.send(Server.poses.remove(id, Seen.of(twist))) fails e
      and e.code == "changed_elsewhere"

    rename(ann, id, flow, "Dance")
    expect names(ann, id) == "Dance Lunge Pigeon Fold"
  })
}

test "if one person removes a pose as another makes it a preparation, just one succeeds" {
  play(() => {
    ((ann, _), lead) = (invited("ann", :teacher), signed_in("admin"))
    id = hip_class(ann)
    twist = slots_of(ann, id)[3]
    simulate(only: [], () => {
      replies = tasks.map_index(2, i => if i == 0 {
        ann.post_call(Server.poses.remove(id, Seen.of(twist)))
      } else {
        lead.post_call(Server.poses.add(id, none, slot_of("Bind", 1m, 2m, needs: [twist.id]).pose))
      })

      expect replies.count(reply => reply.status() == 200) == 1
      expect names(ann, id) is "Flow Lunge Pigeon" | "Flow Lunge Pigeon Twist Bind"
    })
  })
}

test "a pose is added once, even if it's sent again after the server is killed" {
  play(() => {
    (ann, _) = invited("ann", :teacher)
    id = hip_class(ann)
    same_call = ann.with_header("idempotency-key", "k1")
    adding = Server.poses.add(id, slots_of(ann, id)[0].id, slot_of("Cat", 1m, 2m).pose)
    same_call.send(adding)
    kill()
    start([])
    same_call.send(adding)
    expect names(ann, id) == "Cat Flow Lunge Pigeon Twist"
  })
}
