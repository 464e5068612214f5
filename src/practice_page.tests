// Scenes of a member practicing with the timer.
import test_tabs { BrowserTab, css, wait }
import server/scenarios
import ./account { joined }
import ./main { play }
import ./people { invited }
import ./poses { hip_class, rename, slots_of }
import ./review { publish }

with scenarios, test_tabs

fn showing(tab: BrowserTab) -> Text {
  tab.texts(css(".stage h2, .countdown, .next, .remaining")).join(" | ")
}

fn begin_practice(id: Str) -> BrowserTab {
  tab = joined("mia").open_tab("/classes/{id}")
  tab.click("Start")
  wait(500ms)
  tab
}

test "the timer goes through each step, stands still while it's paused, and ends" {
  set_time_limit(2m)
  play(() => {
    (ann, _) = invited("ann", :teacher)
    id = hip_class(ann)
    publish(ann, id)
    tab = begin_practice(id)
    expect showing(tab) == "Lunge, right side | 2:00 | Next: Lunge, left side | 20:00 left"
    wait(130s)
    expect showing(tab) == "Lunge, left side | 1:50 | Next: Pigeon, right side | 17:50 left"

    tab.click("Pause")
    wait(1m)
    tab.click("Resume")
    wait(10s)
    expect showing(tab) == "Lunge, left side | 1:40 | Next: Pigeon, right side | 17:40 left"

    tab.click("Previous")
    tab.click("Previous")
    expect showing(tab) == "Lunge, right side | 2:00 | Next: Lunge, left side | 20:00 left"
    for _ in 0..4 { tab.click("Next") }
    expect showing(tab).starts_with("Savasana | 6:00")
    wait(361s)
    expect showing(tab) == "That's the class"
    tab.click("Done")
    expect showing(tab) == ""
  })
}

test "a new release doesn't change a practice that has begun" {
  play(() => {
    (ann, _) = invited("ann", :teacher)
    id = hip_class(ann)
    publish(ann, id)
    tab = begin_practice(id)
    tab.click("Pause")
    rename(ann, id, slots_of(ann, id)[1], "Lizard")
    publish(ann, id)
    wait(5s)
    expect showing(tab).starts_with("Lunge, right side")
    tab.click("Close")
    expect tab.is_visible("Lizard, right side")
  })
}
