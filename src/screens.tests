// What has to be true of every screen.
import calls { Edit }
import test_tabs { BrowserTab, css, open_tab }
import server/scenarios
import ../share/class_helpers { series_of }
import ../share/details { Details, Level }
import ../share/pose { Pose }
import ./account { joined, sign_in_by_form, signed_in }
import ./main { play }
import ./page_helpers { Screen, misplaced, open_on_phone }
import ./poses
import ./server_helpers { hip_class, publish, rename, send_for_review, slots_of, warriors_class }
import ./classes
import ./samples
import ./people

with scenarios, test_tabs

test "the list of classes fits a touch screen, with any level chosen" {
  set_time_limit(2m)
  play(() => {
    (lead, _) = (signed_in("admin"), joined("mia"))
    lead.send(Server.samples.load())
    for class in lead.send(Server.classes.list()) { publish(lead, class.id) }

    screen = each(Screen { width: 360, height: 740 }, Screen { width: 375, height: 667 })
    tab = open_on_phone("/", screen)
    sign_in_by_form(tab, each("mia", "admin"), "a-password")
    expect tab.count(css(".offer")) == 4
    for level in [Text("")] + Level.all.map(it => Text(it.name)) {
      tab.type("Level", level)
      expect misplaced(tab, screen, ["Search", "Level", css(".shell nav")]) == []
      expect not tab.overflows_horizontally(css("html"))
    }
  })
}

// The narrowest phones, and each side of the widths at which a layout changes.
const widths = [360, 375, 390, 480, 481, 640, 641, 768, 769, 959, 960]

fn check_fits(tab: BrowserTab) {
  for width in widths {
    tab.resize(width, 740)
    expect (width, tab.overflows_horizontally(css("html, dialog[open]"))) == (width, false)

    // These have a fixed position, and so don't make the page any wider.
    for fixed in [css(".shell > header nav"), css("dialog[open]")] {
      if not tab.is_visible(fixed) { continue }
      expect misplaced(tab, Screen { width, height: 740 }, [fixed]) == []
    }
  }
}

test "each screen and form fits a phone, even with the longest names" {
  set_time_limit(5m)
  play(() => {
    lead = signed_in("admin")
    _ = lead.send(Server.account.rename(Edit.of("Lead teacher", "N".repeat(100))))
    lead.send(Server.people.invite("I".repeat(100), "{"m".repeat(60)}@example.com", :teacher))
    id = hip_class(lead, "W".repeat(80))
    details = lead.send(Server.classes.one(id)).details
    _ = lead.send(Server.classes.describe(id, Edit.of(details, Details {
      ..details,
      summary: "W".repeat(500),
    })))

    rename(lead, id, slots_of(lead, id)[1], "M".repeat(80))
    if each(false, true) {
      slots = slots_of(lead, id)
      series = series_of(slots[1], slots[2], 1, 4, name: "S".repeat(80))
      _ = lead.send(Server.poses.add_series(id, series))
    }

    twist = slots_of(lead, id)[3]
    saved = Edit.of(twist.pose, Pose { ..twist.pose, lengths: :from_forty })
    _ = lead.send(Server.poses.update(id, twist.id, saved))

    publish(lead, id)
    rename(lead, id, slots_of(lead, id)[2], "H".repeat(80))
    send_for_review(lead, id)

    has_touch = each(true, false)
    tab = if has_touch {
      open_on_phone("/", Screen { width: 360, height: 740 })
    } else {
      open_tab("/")
    }

    for path in ["/forgot-password", "/reset", "/"] {
      tab.visit(path)
      check_fits(tab)
    }

    tab.click("Create an account")
    check_fits(tab)
    tab.click("Back")
    sign_in_by_form(tab, "admin", "a-password")

    // Each has an address, and then the presses that open a form there.
    screens: List<(Text, List<Text>)> = [
      ("/", []),
      ("/classes/{id}", []),
      ("/studio", []),
      ("/studio/{id}", []),
      ("/studio/{id}/review", []),
      ("/account", []),
      ("/people", []),
      ("/nowhere", []),
      ("/studio", ["New class"]),
      ("/studio/{id}", ["Edit {"H".repeat(80)}"]),
      ("/studio/{id}", ["Add a pose"]),
      ("/studio/{id}", ["Make a series"]),
      ("/studio/{id}", ["Edit the final rest"]),
      ("/studio/{id}", ["More for this class", "Delete"]),
      ("/studio/{id}/review", ["More for this class", "Name and description"]),
    ]

    for (path, presses) in screens {
      tab.visit(path)
      for label in presses { tab.click(label) }
      check_fits(tab)
    }
  })
}

test "pressing things at random breaks nothing" {
  set_time_limit(3m)
  play(() => {
    lead = signed_in("admin")
    id = if each(false, true) { warriors_class(lead) } else { hip_class(lead) }
    publish(lead, id)
    send_for_review(lead, id)
    lead.open_tab(each("/studio/{id}", "/studio/{id}/review", "/classes/{id}")).run_random_steps(40)
  })
}
