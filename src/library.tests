import calls { Edit, Seen }
import test_tabs { BrowserTab, css, wait }
import server/scenarios { TestClient, anonymous, kill, start }
import ./account { joined, signed_in }
import ./main { play }
import ./page_helpers { sequence_on }
import ./people { id_of, invited }
import ./review
import ./server_helpers {
  TeachersSave, hip_class, make_save, publish, rename, reviewed_by, seen_by, send_for_review,
  slots_of,
}
import ./classes
import ./samples

with scenarios

fn first_pose(member: TestClient, id: Str) -> Text {
  member.send(Server.library.one(id)).routines.last()?.steps[0].name else ""
}

test "members see nothing until it's released, and no edit until it's released again" {
  play(() => {
    ((ann, _), mia) = (invited("ann", :teacher), joined("mia"))
    id = hip_class(ann)
    send_for_review(ann, id)
    expect mia.send(Server.library.list(:short)).is_empty()
    expect first_pose(mia, id) fails e and e.kind is :not_found

    publish(ann, id)
    as_released = mia.send(Server.library.one(id))
    rename(ann, id, slots_of(ann, id)[0], "Dance")
    _ = ann.send(
      Server.classes.describe(id, Edit.of(Details { title: "Hips" }, Details { title: "Knees" }))
    )
    send_for_review(ann, id)
    kill()
    start([])
    expect mia.send(Server.library.one(id)) == as_released and first_pose(mia, id) == "Flow"

    publish(ann, id)
    expect first_pose(mia, id) == "Dance"
    expect anonymous().send(Server.library.one(id)) fails e and e.kind is :signed_out
  })
}

test "a withdrawn class goes from members' sight, and no earlier release comes back" {
  play(() => {
    ((ann, _), mia) = (invited("ann", :teacher), joined("mia"))
    id = hip_class(ann)
    publish(ann, id)
    publish(ann, id, lengths: [:full])
    expect mia.send(Server.library.list(:short)).is_empty()
    signed_in("admin").send(Server.review.withdraw(id, Seen.of(2)))
    expect mia.send(Server.library.list(:full)).is_empty()
    expect first_pose(mia, id) fails e and e.kind is :not_found
  })
}

// All that a member is sent about the classes on offer.
fn library_of(member: TestClient) -> List<(Length, Offer, ReleasedClass)> {
  Length.all.flat_map(length => {
    member.send(Server.library.list(length))
      .map(offer => (length, offer, member.send(Server.library.one(offer.id))))
  })
}

test "members keep a class as it was released when its next draft is sent back" {
  play(() => {
    ((ann, _), lead, mia) = (invited("ann", :teacher), signed_in("admin"), joined("mia"))
    id = hip_class(ann)
    publish(ann, id)
    as_released = library_of(mia)
    expect as_released.map(it => (it.0.minutes, it.1.id)) == [(20, id), (40, id), (60, id)]

    rename(ann, id, slots_of(ann, id)[0], "Dance")
    send_for_review(ann, id)
    lead.send(Server.review.send_back(reviewed_by(lead, id), "Keep the old name"))
    expect library_of(mia) == as_released and first_pose(mia, id) == "Flow"
  })
}

test "none of a lead teacher's other saves changes what members are sent" {
  set_time_limit(2m)
  play(() => {
    ((ann, ann_id), lead, mia) = (invited("ann", :teacher), signed_in("admin"), joined("mia"))
    (id, own_id) = (hip_class(ann), hip_class(lead, "Knees"))
    publish(ann, id)
    publish(lead, own_id)
    as_released = library_of(mia)
    expect as_released.size == 6

    make_save(lead, id, each(TeachersSave.all))
    send_for_review(lead, id)
    lead.send(Server.review.take_back(seen_by(lead, id)))
    send_for_review(lead, id)
    lead.send(Server.review.send_back(reviewed_by(lead, id), "Slower"))
    lead.send(Server.classes.delete(seen_by(lead, lead.send(Server.classes.duplicate(id)))))
    _ = lead.send(Server.classes.create(Details { title: "Hips" }))
    lead.send(Server.samples.load())
    expect library_of(mia) == as_released

    lead.send(Server.people.invite("bo", "bo@example.com", :teacher))
    lead.send(Server.people.withdraw(id_of(lead, "bo")))
    lead.send(Server.people.set_role(ann_id, :member))
    lead.send(Server.people.set_disabled(ann_id, true))
    lead.send(Server.people.set_disabled(ann_id, false))
    lead.send(Server.account.change_password("a-password", "another-password"))
    expect library_of(mia) == as_released
  })
}

test "a release is made once and whole, even if the server crashes or its disk fails" {
  play(() => {
    ((ann, _), lead) = (invited("ann", :teacher), signed_in("admin"))
    id = hip_class(ann)
    send_for_review(ann, id)
    same_call = lead.with_header("idempotency-key", "k1")
    releasing = Server.review.release(reviewed_by(lead, id), [:short, :medium])
    _ = simulate(() => same_call.post_call(releasing))
    same_call.send(releasing)
    expect ann.send(Server.library.one(id)).routines.map(it => it.length) == [:short, :medium]
    lead.send(Server.review.withdraw(id, Seen.of(1)))
  })
}

// ## Through the page

test "a member picks a length and reads its timed sequence" with test_tabs {
  play(() => {
    (ann, _) = invited("ann", :teacher)
    publish(ann, hip_class(ann), lengths: [:short, :full])
    tab = joined("mia").open_tab("/")
    expect tab.texts(css(".facts")) == ["20 min · 2 poses · 6:00 rest"]
    tab.click("60 min")
    expect tab.texts(css(".facts")) == ["60 min · 4 poses · 8:00 rest"]
    tab.click("Hips")
    expect tab.texts(css(".lengths button")) == ["20 min", "60 min"]
    expect tab.texts(css(".start"))
      == ["0:00", "25:00", "28:00", "31:00", "38:00", "45:00", "52:00", "60:00"]

    tab.click("20 min")
    expect sequence_on(tab) == [
      "0:00 Lunge, right side 2:00",
      "2:00 Lunge, left side 2:00",
      "4:00 Pigeon, right side 5:00",
      "9:00 Pigeon, left side 5:00",
      "14:00 Savasana 6:00",
    ]
    expect tab.texts(css(".prepares")) == ["Prepares you for Pigeon"]
  })
}

test "the list has just the classes at the chosen length that match, newest first" with test_tabs {
  play(() => {
    ((ann, _), (bo, _)) = (invited("ann", :teacher), invited("bo", :teacher))
    tab = joined("mia").open_tab("/")
    expect tab.is_visible("No 20-minute classes have been released yet.")
    (older, newer) = (hip_class(ann, "Dawn"), hip_class(bo, "Dusk"))
    publish(bo, newer)
    wait(1s)
    publish(ann, older, lengths: [:short])
    wait(5s)
    expect tab.texts(css(".offer h2")) == ["Dawn", "Dusk"]
    tab.type("Search", "bo")
    expect tab.texts(css(".offer h2")) == ["Dusk"]
    tab.type("Level", "gentle")
    expect tab.is_visible("No 20-minute class matches. Try another search or level.")

    tab.visit("/?length=medium&level=moderate")
    expect tab.texts(css(".offer h2")) == ["Dusk"]
    tab.visit("/classes/{older}?length=medium")
    expect tab.is_visible("This class isn't offered in 40 minutes. Pick another length.")
  })
}

test "a teacher's new name reaches members with their next release" with test_tabs {
  play(() => {
    ((ann, _), mia) = (invited("ann", :teacher), joined("mia"))
    id = hip_class(ann)
    publish(ann, id)
    tab = ann.open_tab("/account")
    tab.type("Your name", "Ann Okafor")
    tab.click("Change name")
    expect mia.send(Server.library.one(id)).teacher == "ann"
    publish(ann, id)
    expect mia.open_tab("/").is_visible("Moderate · with Ann Okafor")
  })
}
