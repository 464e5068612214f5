// What has to be true of every screen.
import calls { Edit }
import test_tabs { css }
import server/scenarios
import ../share/details { Level }
import ../share/pose { Pose }
import ./account { joined, sign_in_by_form, signed_in }
import ./grouping { warriors_class }
import ./main { play }
import ./planner { series_of }
import ./poses { hip_class, rename, slots_of }
import ./review { publish, send_for_review }
import ./timer_layout { Screen, misplaced, open_on_phone }
import ./classes
import ./samples

with scenarios, test_tabs

test "the list of classes fits a touch screen, with any level chosen" {
  set_time_limit(2m)
  play(() => {
    (lead, _) = (signed_in("admin"), joined("mia"))
    lead.send(Server.samples.load())
    for class in lead.send(Server.classes.list()) { publish(lead, class.id) }

    screen = each(Screen { width: 360, height: 740 }, Screen { width: 375, height: 667 })
    tab = open_on_phone("/", screen)
    sign_in_by_form(tab, each("mia", "admin"), "a-password")
    expect tab.count(css(".offer")) == 4
    for level in [Text("")] + Level.all.map(it => Text(it.name)) {
      tab.type("Level", level)
      expect misplaced(tab, screen, ["Search", "Level", css(".shell nav")]) == []
      expect not tab.overflows_horizontally(css("html"))
    }
  })
}

test "each screen fits a phone, even with the longest names" {
  set_time_limit(2m)
  play(() => {
    lead = signed_in("admin")
    id = hip_class(lead, "W".repeat(80))
    rename(lead, id, slots_of(lead, id)[1], "M".repeat(80))
    if each(false, true) {
      slots = slots_of(lead, id)
      series = series_of(slots[1], slots[2], 1, 4, name: "S".repeat(80))
      _ = lead.send(Server.poses.add_series(id, series))
    }

    twist = slots_of(lead, id)[3]
    saved = Edit.of(twist.pose, Pose { ..twist.pose, lengths: :from_forty })
    _ = lead.send(Server.poses.update(id, twist.id, saved))

    publish(lead, id)
    rename(lead, id, slots_of(lead, id)[2], "H".repeat(80))
    send_for_review(lead, id)

    tab = lead.open_tab("/account")
    tab.resize(360, 740)
    paths: List<Text> = [
      "/",
      "/classes/{id}",
      "/studio",
      "/studio/{id}",
      "/studio/{id}/review",
      "/people",
    ]
    for path in paths {
      tab.visit(path)
      expect not tab.overflows_horizontally(css("html"))
    }
  })
}

test "pressing things at random breaks nothing" {
  set_time_limit(3m)
  play(() => {
    lead = signed_in("admin")
    id = if each(false, true) { warriors_class(lead) } else { hip_class(lead) }
    publish(lead, id)
    send_for_review(lead, id)
    lead.open_tab(each("/studio/{id}", "/studio/{id}/review", "/classes/{id}")).run_random_steps(40)
  })
}
