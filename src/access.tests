import calls { Seen }
import server/access_test { Customer }
import server/request_search
import server/scenarios { TestClient, anonymous }
import server/two_worlds
import ../share/class_helpers { series_of, slot_of }
import ../share/series { Series }
import ./account { joined, signed_in }
import ./main { play }
import ./people { invited }
import ./poses
import ./review
import ./server_helpers {
  edit_series, hip_class, publish, rename, reviewed_by, seen_by, send_for_review, sequence_of,
  slots_of,
}
import ./classes

// This fails if a teacher can see or change another's class, or anyone can use what their role
// doesn't allow. It finds each export by itself.
test "each route keeps users apart" with scenarios {
  set_time_limit(5m)
  access_test.run(play, set_up_users, [
    :shared("/_calls/account/join"),
    :shared("/_calls/library/*"),
    :shared("/_calls/reset/*"),
  ])
}

// The test above lets a `:shared` route send anything. This one plays a scene twice, changing only
// a secret, and fails if any route then sends an outsider something different.
test "only a lead teacher can tell what a member's email address is" with scenarios {
  set_time_limit(5m)
  two_worlds.run(play, worlds => {
    (admin, (bo, _)) = (signed_in("admin"), invited("bo", :teacher))
    _ = worlds.secretly_either(
      owner: admin,
      outsiders: [bo, anonymous()],
      () => admin.post_call(Server.people.invite("Ann", "ann@example.com", :member)),
      () => admin.post_call(Server.people.invite("Ann", "amy@example.com", :member)),
    )
  })
}

test "a member or another teacher can't tell what has become of a class since its release"
    with scenarios {
  set_time_limit(5m)
  two_worlds.run(play, worlds => {
    ((ann, _), (bo, _), mia) = (invited("ann", :teacher), invited("bo", :teacher), joined("mia"))
    id = hip_class(ann)
    publish(ann, id)
    plan_class(bo, "bo")
    _ = worlds.secretly(owner: ann, outsiders: [bo, mia, anonymous()], () => {
      rename(ann, id, slots_of(ann, id)[0], "Headstand")
      ann.post_call(Server.review.submit(seen_by(ann, id)))
    })
  })
}

test "a member or another teacher can't tell that a class was written, reviewed or sent back"
    with scenarios {
  set_time_limit(5m)
  two_worlds.run(play, worlds => {
    ((ann, _), (bo, _), mia) = (invited("ann", :teacher), invited("bo", :teacher), joined("mia"))
    lead = signed_in("admin")
    plan_class(bo, "bo")
    _ = worlds.secretly(owner: ann, outsiders: [bo, mia, anonymous()], () => {
      send_for_review(ann, hip_class(ann, "Waiting"))
      id = hip_class(ann, "Headstands")
      send_for_review(ann, id)
      lead.post_call(Server.review.send_back(reviewed_by(lead, id), "Too risky"))
    })
  })
}

test "no request breaks a rule, or makes the server panic" (seed: request_search.Seed)
    with scenarios {
  set_time_limit(10m)
  request_search.run(play, seed, set_up_users)
}

// What a member may use comes after `except`, so that a route that's added later is refused too.
const not_for_members = """
  /_calls/* except /_calls/account/* /_calls/reset/* /_calls/session /_calls/sign_out
  /_calls/library/*
  """

// This is called for each of two teachers, on one server.
fn set_up_users(name: Str) -> Customer {
  (member, signed_out, lead) = (joined("pupil-{name}"), joined("old-{name}"), signed_in("admin"))
  expect signed_out.post("/_calls/sign_out", "").status() == 204
  ((teacher, _), (leaver, leaver_id)) = (invited(name, :teacher), invited("left-{name}", :lead))
  lead.send(Server.people.set_role(invited("helper-{name}", :member).1, :teacher))
  plan_class(teacher, name)
  Customer {
    people: [teacher, copy member],
    staff: [copy lead],
    staff_only: [
      "/_calls/people/*", "/_calls/review/release", "/_calls/review/send_back",
      "/_calls/review/withdraw",
    ],
    refused: [(signed_out, "/_calls/account/me"), (member, not_for_members)],
    leavers: [(leaver, lead.new_call(Server.people.set_disabled(leaver_id, true)))],
  }
}

// The test can't make up these calls, whose arguments have to agree with what's saved.
fn plan_class(teacher: TestClient, name: Str) {
  id = hip_class(teacher, "Hips by {name}")
  slots = slots_of(teacher, id)
  rename(teacher, id, slots[0], "Flow by {name}")
  teacher.send(Server.poses.move(id, slots[3].id, slots[2].id))
  teacher.send(
    Server.poses.add(id, none, slot_of("Bind", 1m, 2m, needs: [slots[0].id, slots[1].id]).pose)
  )

  _ = teacher.send(Server.classes.fits([id]))
  publish(teacher, id)
  spare = hip_class(teacher, "Draft by {name}")
  teacher.send(Server.poses.remove(spare, Seen.of(slots_of(teacher, spare)[0])))
  teacher.send(
    Server.classes.delete(seen_by(teacher, teacher.send(Server.classes.duplicate(spare))))
  )
  send_for_review(teacher, id)
  teacher.send(Server.review.take_back(seen_by(teacher, id)))
  send_for_review(teacher, id)
  lead = signed_in("admin")
  lead.send(Server.review.send_back(reviewed_by(lead, id), "Slower, {name}"))
  send_for_review(teacher, id)
  plan_series(teacher, name)
}

fn plan_series(teacher: TestClient, name: Str) {
  id = hip_class(teacher, "Rounds by {name}")
  slots = slots_of(teacher, id)
  _ = teacher.send(
    Server.poses.add_series(id, series_of(slots[1], slots[3], 1, 1, name: "Series by {name}"))
  )
  edit_series(teacher, id, series => Series { ..series, most: 2 })
  teacher.send(Server.poses.ungroup(id, Seen.of(sequence_of(teacher, id).groups[0])))
}
