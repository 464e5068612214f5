// Whatever happens to a class under a lead teacher's review screen, Release and Send back are
// stopped just when someone else has changed it since they opened that or were last stopped.
import calls { Edit, Seen }
import random
import test_tabs { BrowserTab, css, wait }
import server/scenarios { TestClient }
import ./account { signed_in }
import ./main { play }
import ./people { invited }
import ./review
import ./server_helpers {
  TeachersSave, hip_class, make_save, publish, rename, reviewed_by, seen_by, send_for_review,
  slots_of,
}
import ./classes
import ./history
import ./library

with scenarios, test_tabs

// What someone can do to a class while its review screen is open.
type Deed = edit_pose | submit | take_back | send_back | release | withdraw

fn is_in_review(person: TestClient, id: Str) -> Bool {
  person.send(Server.classes.one(id)).status is :in_review
}

fn offered(person: TestClient, id: Str) -> Int? {
  person.send(Server.history.of_class(id)).releases.first_where(it => it.is_on_offer)?.number
}

// Returns false if that can't be done to the class as it stands.
fn do_by_call(person: TestClient, id: Str, deed: Deed) -> Bool {
  is_waiting = is_in_review(person, id)
  match deed {
    :edit_pose => {
      first = slots_of(person, id)[0]
      rename(person, id, first, if first.pose.name == "Flow" { "Headstand" } else { "Flow" })
    }
    :submit if not is_waiting => send_for_review(person, id)
    :take_back if is_waiting => person.send(Server.review.take_back(seen_by(person, id)))
    :send_back if is_waiting =>
      person.send(Server.review.send_back(reviewed_by(person, id), "Too hard"))
    :release if is_waiting => person.send(Server.review.release(reviewed_by(person, id), [:full]))
    :withdraw => {
      number = offered(person, id) else return false
      person.send(Server.review.withdraw(id, Seen.of(number)))
    }
    else => return false
  }

  true
}

// Presses Release or Send back on a class that's in review, and says whether that was stopped. If
// the tab is offline, the press goes once it's back.
fn is_stopped(office: BrowserTab, lead: TestClient, id: Str, is_release: Bool) -> Bool {
  before = lead.send(Server.history.of_class(id))
  if not is_release { office.type("Or ask for changes", "Slower") }
  office.click(if is_release { "Release to members" } else { "Send back" })
  office.set_network(:ok)
  wait(5s)
  if not is_in_review(lead, id) { return false }
  expect office.has_text(css("body"), "has changed since")
  expect lead.send(Server.history.of_class(id)) == before
  true
}

// ## Other people's changes

test "Release is stopped once if the class was changed while the screen was out of sight" {
  play(() => {
    (ann, _) = invited("ann", :teacher)
    id = hip_class(ann)
    send_for_review(ann, id)
    office = signed_in("admin").open_tab("/studio/{id}/review")
    office.hide()
    rename(ann, id, slots_of(ann, id)[0], "Headstand")
    send_for_review(ann, id)
    office.show()
    office.click("Release to members")
    expect office.has_text(css("body"), "has changed since")
    expect ann.send(Server.classes.list())[0].on_offer.is_empty()
    office.click("Release to members")
    expect office.texts(css("hgroup .badge")) == ["Released"]
  })
}

test "Release is stopped once if the class left review and came back, and a length stays left out" {
  play(() => {
    (ann, _) = invited("ann", :teacher)
    id = hip_class(ann)
    send_for_review(ann, id)
    office = signed_in("admin").open_tab("/studio/{id}/review")
    office.click("20 minutes")
    rename(ann, id, slots_of(ann, id)[0], "Headstand")
    wait(5s)
    send_for_review(ann, id)
    wait(5s)
    office.click("Release to members")
    expect ann.send(Server.classes.list())[0].on_offer.is_empty()
    expect office.has_text(css("body"), "has changed since")
    office.click("Release to members")
    expect ann.send(Server.classes.list())[0].on_offer == [:medium, :full]
  })
}

test "Release is stopped once after another lead teacher has withdrawn the class" {
  play(() => {
    ((ann, _), (lee, _)) = (invited("ann", :teacher), invited("lee", :lead))
    id = hip_class(ann)
    publish(ann, id)
    send_for_review(ann, id)
    office = signed_in("admin").open_tab("/studio/{id}/review")
    office.click("20 minutes")
    lee.send(Server.review.withdraw(id, Seen.of(1)))
    wait(5s)
    office.click("Release to members")
    expect ann.send(Server.classes.list())[0].on_offer.is_empty()
    expect office.has_text(css("body"), "Someone else has withdrawn it.")
    office.click("Release to members")
    expect ann.send(Server.classes.list())[0].on_offer == [:medium, :full]
  })
}

test "a decision is stopped once if the class was edited since its screen was opened as a draft" {
  play(() => {
    (ann, _) = invited("ann", :teacher)
    id = hip_class(ann)
    office = signed_in("admin").open_tab("/studio/{id}/review")
    (is_hidden, button) = (each(false, true), each("Release to members", "Send back"))
    if is_hidden { office.hide() }
    rename(ann, id, slots_of(ann, id)[0], "Headstand")
    send_for_review(ann, id)
    if is_hidden { office.show() }
    wait(5s)
    if button == "Send back" { office.type("Or ask for changes", "Slower") }
    office.click(button)
    expect ann.send(Server.classes.one(id)).status is :in_review
    expect office.has_text(css("body"), "Someone else has edited it.")
    office.click(button)
    expect office.texts(css("hgroup .badge"))
      == [if button == "Send back" { "Sent back" } else { "Released" }]
  })
}

test "whatever others do to a class, no first press decides on what the lead teacher didn't read" {
  set_time_limit(3m)
  play(() => {
    ((ann, _), (lee, _)) = (invited("ann", :teacher), invited("lee", :lead))
    id = hip_class(ann)
    publish(ann, id)
    send_for_review(ann, id)
    office = signed_in("admin").open_tab("/studio/{id}/review")
    (person, deeds): (TestClient, List<Deed>) = each(
      (ann, [:edit_pose]),
      (ann, [:take_back]),
      (lee, [:send_back]),
      (lee, [:release]),
      (lee, [:withdraw, :release]),
    )

    is_hidden = each(false, true)
    if is_hidden { office.hide() }
    for deed in deeds + [:submit] {
      expect do_by_call(person, id, deed)
      wait(5s)
    }

    if is_hidden { office.show() }

    // Withdraw decides on the release that's on offer, and the others on the draft.
    has_new_release = deeds.has(:release)
    button = if has_new_release {
      each("Release to members", "Send back", "Withdraw")
    } else {
      each("Release to members", "Send back")
    }

    before = ann.send(Server.classes.list())
    if button == "Send back" { office.type("Or ask for changes", "Slower") }
    office.click(button)
    if button == "Withdraw" { office.click("Withdraw it") }
    expect ann.send(Server.classes.list()) == before
    expect office.has_text(css("body"), "has changed since")
  })
}

test "every save of a teacher's stops a decision once, even if the screen hasn't heard of it" {
  set_time_limit(5m)
  play(() => {
    (lead, (ann, _)) = (signed_in("admin"), invited("ann", :teacher))
    id = hip_class(ann)
    is_behind = each(false, true)
    if is_behind { send_for_review(ann, id) }
    office = lead.open_tab("/studio/{id}/review")
    if is_behind { office.set_network(:offline) }
    make_save(ann, id, each(TeachersSave.all))
    _ = do_by_call(ann, id, :submit)
    wait(2s)
    if is_behind { expect not office.screen().contains("Unread") }
    expect is_stopped(office, lead, id, is_release: true)
    expect not is_stopped(office, lead, id, is_release: true)
  })
}

test "a change that overtakes a press stops that one, and not the next" {
  play(() => {
    (lead, (lee, _)) = (signed_in("admin"), invited("lee", :lead))
    id = hip_class(lee)
    for deed in [Deed.submit, :release, :submit] { _ = do_by_call(lee, id, deed) }
    office = lead.open_tab("/studio/{id}/review")
    office.set_network(:late_request(3s))
    office.click("Release to members")
    expect do_by_call(lee, id, :withdraw)
    wait(5s)
    expect offered(lead, id) is none and office.has_text(css("body"), "has withdrawn it")
    expect not is_stopped(office, lead, id, is_release: true)
  })
}

test "a stop names each kind of thing that others have done" {
  play(() => {
    (lead, (lee, _), (ann, _)) =
      (signed_in("admin"), invited("lee", :lead), invited("ann", :teacher))
    id = hip_class(ann)
    send_for_review(ann, id)
    office = lead.open_tab("/studio/{id}/review")
    for (person, deed) in [(lee, Deed.send_back), (ann, Deed.take_back), (lee, Deed.release)] {
      expect do_by_call(person, id, deed)
      send_for_review(ann, id)
    }

    wait(5s)
    expect is_stopped(office, lead, id, is_release: true)
    expect office.is_visible(
      "This class has changed since you opened it. Someone else has taken it out of review and sent it back and released it. Look it over, and press again to go ahead."
    )
  })
}

test "a teacher's new name stops the first press, and the second releases the class under it" {
  play(() => {
    (lead, (ann, _)) = (signed_in("admin"), invited("ann", :teacher))
    id = hip_class(ann)
    send_for_review(ann, id)
    office = lead.open_tab("/studio/{id}/review")
    _ = ann.send(Server.account.rename(Edit.of("ann", "Ann Okafor")))
    wait(5s)
    expect is_stopped(office, lead, id, is_release: true)
    expect office.is_visible(
      "This class has changed since you opened it. Someone else has changed its teacher's name. Look it over, and press again to go ahead."
    )
    expect not is_stopped(office, lead, id, is_release: true)
    expect ann.send(Server.library.one(id)).teacher == "Ann Okafor"
  })
}

// ## Changes that stop nothing

test "a lead teacher's own decisions stop nothing, and each release starts with every length" {
  play(() => {
    lead = signed_in("admin")
    tab = lead.open_tab("/studio/{hip_class(lead)}/review")
    tab.click("Send for review")
    for minutes in [20, 40, 60] { tab.click("{minutes} minutes") }
    tab.click("Release to members")
    expect tab.is_visible("Choose a length to release.")
    tab.click("40 minutes")
    tab.click("Release to members")
    tab.click("Send for review")
    tab.click("Release to members")
    expect tab.texts(css(".releases span")) == ["Release 2: 20, 40, 60 min", "Release 1: 40 min"]
    tab.click("Withdraw")
    tab.click("Withdraw it")
    expect lead.send(Server.classes.list())[0].on_offer.is_empty()
  })
}

test "a lead teacher's own edit and own new name stop nothing, even from another tab" {
  play(() => {
    lead = signed_in("admin")
    id = hip_class(lead)
    tab = lead.open_tab("/studio/{id}/review")
    make_save(lead, id, each(TeachersSave.all))
    wait(5s)
    send_for_review(lead, id)
    wait(5s)
    tab.click("Release to members")
    expect tab.texts(css("hgroup .badge")) == ["Released"]
  })
}

test "Withdraw isn't stopped by an edit, which leaves the release as it was" {
  play(() => {
    (ann, _) = invited("ann", :teacher)
    id = hip_class(ann)
    publish(ann, id)
    office = signed_in("admin").open_tab("/studio/{id}/review")
    rename(ann, id, slots_of(ann, id)[0], "Headstand")
    wait(5s)
    office.click("Withdraw")
    office.click("Withdraw it")
    expect ann.send(Server.classes.list())[0].on_offer.is_empty()
  })
}

test "a lead teacher's own new name, which the screen hasn't shown yet, isn't put down to others" {
  play(() => {
    lead = signed_in("admin")
    id = hip_class(lead)
    send_for_review(lead, id)
    as_reviewed = reviewed_by(lead, id)
    make_save(lead, id, :own_name)
    expect lead.send(Server.review.release(as_reviewed, [:short])) fails e
      and e.message
        == "This class has changed since you opened it. Look it over, and press again to go ahead."
  })
}

// ## Drawn runs of both

// These buttons have stops of their own, so each may take two presses.
fn do_on_screen(office: BrowserTab, lead: TestClient, id: Str, deed: Deed) {
  for _ in 0..2 {
    match deed {
      :submit if not is_in_review(lead, id) => office.click("Send for review")
      :take_back if is_in_review(lead, id) => office.click("Take back")
      :withdraw if offered(lead, id) is not none => {
        office.click("Withdraw")
        office.click("Withdraw it")
      }
      else => return
    }

    wait(1s)
  }
}

test "a decision is stopped once after someone else's change, and never after one's own" {
  set_time_limit(5m)
  play(() => {
    (lead, (lee, _), (ann, _)) =
      (signed_in("admin"), invited("lee", :lead), invited("ann", :teacher))
    var rng = random.new(u64(each(0..24)))
    id = hip_class(ann)
    for _ in 0..rng.below(10) { _ = do_by_call(lee, id, Deed.all[rng.below(Deed.all.size)]) }

    office = lead.open_tab("/studio/{id}/review")
    for _ in 0..5 {
      var is_unread = false
      for _ in 0..rng.below(5) {
        deed = Deed.all[rng.below(Deed.all.size)]
        is_hidden = rng.below(2) == 0
        if is_hidden { office.hide() }
        match rng.below(4) {
          0 if not is_hidden => do_on_screen(office, lead, id, deed)
          0 | 1 => _ = do_by_call(lead, id, deed)
          else => if do_by_call(lee, id, deed) and deed is not :submit { is_unread = true }
        }

        wait(if rng.below(8) == 0 { 11m } else { 2s })
        if is_hidden { office.show() }
        wait(2s)
      }

      // Sending a class for review changes nothing in it.
      if rng.below(2) == 0 { do_on_screen(office, lead, id, :submit) }
      _ = do_by_call(lee, id, :submit)
      wait(2s)
      expect is_stopped(office, lead, id, is_release: rng.below(2) == 0) == is_unread
      if is_unread {
        expect not is_stopped(office, lead, id, is_release: rng.below(2) == 0)
      }
    }
  })
}
