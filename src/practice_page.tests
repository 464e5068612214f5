// Scenes of a member practicing with the timer. Its layout is measured by test/timer*.py.
import calls { Edit, Seen }
import test_tabs { BrowserTab, css, wait }
import server/scenarios
import ../share/details { Details }
import ./account { joined, signed_in }
import ./main { play }
import ./people { invited }
import ./review
import ./server_helpers { hip_class, publish, rename, slots_of, warriors_class }
import ./classes

with scenarios, test_tabs

fn showing(tab: BrowserTab) -> Text {
  tab.texts(css(".stage h2, .countdown, .next, .remaining")).join(" | ")
}

fn begin_practice(id: Str) -> BrowserTab {
  tab = joined("mia").open_tab("/classes/{id}")
  tab.click("Start")
  wait(500ms)
  tab
}

test "the timer goes through each step, stands still while it's paused, and ends" {
  set_time_limit(2m)
  play(() => {
    (ann, _) = invited("ann", :teacher)
    id = hip_class(ann)
    publish(ann, id)
    tab = begin_practice(id)
    expect showing(tab) == "Lunge, right side | 2:00 | Next: Lunge, left side | 20:00 left"
    wait(130s)
    expect showing(tab) == "Lunge, left side | 1:50 | Next: Pigeon, right side | 17:50 left"

    tab.click("Pause")
    wait(1m)
    tab.click("Resume")
    wait(10s)
    expect showing(tab) == "Lunge, left side | 1:40 | Next: Pigeon, right side | 17:40 left"

    tab.click("Previous")
    tab.click("Previous")
    expect showing(tab) == "Lunge, right side | 2:00 | Next: Lunge, left side | 20:00 left"
    for _ in 0..4 { tab.click("Next") }
    expect showing(tab).starts_with("Savasana | 6:00")
    wait(361s)
    expect showing(tab) == "That's the class"
    tab.click("Done")
    expect showing(tab) == ""
  })
}

test "the timer goes on when the phone is turned" {
  set_time_limit(2m)
  play(() => {
    (ann, _) = invited("ann", :teacher)
    id = hip_class(ann)
    publish(ann, id)
    tab = begin_practice(id)
    tab.resize(390, 664)
    wait(130s)
    tab.resize(664, 390)
    expect showing(tab) == "Lunge, left side | 1:50 | Next: Pigeon, right side | 17:50 left"
    wait(10s)
    expect showing(tab) == "Lunge, left side | 1:40 | Next: Pigeon, right side | 17:40 left"
  })
}

test "the timer shows the series, the round and the side" {
  set_time_limit(2m)
  play(() => {
    (ann, _) = invited("ann", :teacher)
    id = warriors_class(ann)
    publish(ann, id)
    tab = begin_practice(id)
    expect tab.count(css(".player .round")) == 0
    wait(280s)
    expect showing(tab) == "Dog, right side | 0:20 | Next: Lunge, left side | 15:20 left"
    expect tab.texts(css(".player .round")) == ["Standing, round 1 of 2"]

    wait(210s)
    expect showing(tab) == "Lunge, right side | 0:20 | Next: Warrior, right side | 11:50 left"
    expect tab.texts(css(".player .round")) == ["Standing, round 2 of 2"]
  })
}

test "a new release doesn't change a practice that has begun" {
  play(() => {
    (ann, _) = invited("ann", :teacher)
    id = hip_class(ann)
    publish(ann, id)
    tab = begin_practice(id)
    tab.click("Pause")
    rename(ann, id, slots_of(ann, id)[1], "Lizard")
    _ = ann.send(
      Server.classes.describe(id, Edit.of(Details { title: "Hips" }, Details { title: "Knees" }))
    )
    publish(ann, id)
    wait(5s)
    expect showing(tab).starts_with("Lunge, right side")
    expect tab.texts(css(".player .top p")) == ["Hips"]
    tab.click("Close")
    expect tab.is_visible("Lizard, right side")
  })
}

test "a class that's withdrawn during a practice goes, and a new release doesn't resume it" {
  set_time_limit(2m)
  play(() => {
    ((ann, _), lead) = (invited("ann", :teacher), signed_in("admin"))
    id = hip_class(ann)
    publish(ann, id)
    tab = begin_practice(id)
    if each(false, true) { tab.click("Pause") }
    expect showing(tab).starts_with("Lunge, right side")

    lead.send(Server.review.withdraw(id, Seen.of(1)))
    wait(5s)
    expect tab.is_visible("That class isn't on offer at the moment.")
    expect tab.count(css(".player, .steps")) == 0

    publish(ann, id)
    wait(5s)
    expect tab.is_visible("Start") and showing(tab) == ""
  })
}

test "a member who is out of reach goes on practicing, and loses the class once they're back" {
  set_time_limit(2m)
  play(() => {
    ((ann, _), lead) = (invited("ann", :teacher), signed_in("admin"))
    id = hip_class(ann)
    publish(ann, id)
    tab = begin_practice(id)
    is_offline = each(false, true)
    if is_offline { tab.set_network(:offline) } else { tab.hide() }
    lead.send(Server.review.withdraw(id, Seen.of(1)))
    wait(1m)
    expect showing(tab).starts_with("Lunge, right side")

    if is_offline { tab.set_network(:ok) } else { tab.show() }
    wait(5s)
    expect tab.is_visible("That class isn't on offer at the moment.") and showing(tab) == ""
  })
}
