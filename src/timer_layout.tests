// Scenes of the timer on a phone that's propped beside the mat, where nobody can scroll the page.
import calls { Edit }
import random
import test_tabs { BoundingBox, BrowserTab, css, open_blank_tab, wait }
import server/scenarios { TestClient }
import ../share/details { Details }
import ../share/pose { Pose, Range, Rest }
import ../share/series { Series }
import ../share/timeline { Step }
import ./account { joined, sign_in_by_form }
import ./main { play }
import ./page_helpers { Screen, is_inside, misplaced, open_on_phone }
import ./people { invited }
import ./poses
import ./practice_page { showing }
import ./server_helpers {
  edit_series, hip_class, publish, rename, sample, slots_of, warriors_class,
}
import ./classes
import ./library

with scenarios, test_tabs

fn begin_on_phone(id: Str, screen: Screen) -> BrowserTab {
  (_, tab) = (joined("mia"), open_on_phone("/classes/{id}", screen))
  sign_in_by_form(tab, "mia", "a-password")
  tab.click("Start")
  wait(500ms)
  tab
}

fn timer_parts() -> List<Text> {
  texts =
    [".stage h2", ".countdown", ".next", ".remaining", ".track"].map(selector => css(selector))
  texts + ["Previous", "Pause", "Next", "Bell", "Close"]
}

fn parts_in_series() -> List<Text> { timer_parts() + [css(".player .round")] }

fn cue_shows_first_line(tab: BrowserTab) -> Bool {
  (words, place) = (tab.bounding_box(css(".cue span")), tab.bounding_box(css(".cue")))
  is_inside(BoundingBox { ..words, height: 20.0 }, place)
}

fn cue_shows_last_line(tab: BrowserTab) -> Bool {
  (words, place) = (tab.bounding_box(css(".cue span")), tab.bounding_box(css(".cue")))
  is_inside(BoundingBox { ..words, y: words.y + words.height - 20.0, height: 20.0 }, place)
}

fn scroll_cue_to_end(tab: BrowserTab) {
  tab.scroll_by(css(".cue"), 0.0, 20_000.0)
  wait(1s)
}

test "Morning flow's timer is all on a phone that's on its side, and so is Done" {
  set_time_limit(2m)
  play(() => {
    (ann, _) = invited("ann", :teacher)
    id = sample(ann, "Morning flow")
    publish(ann, id)
    screen = each(Screen { width: 740, height: 300 }, Screen { width: 844, height: 390 })
    tab = begin_on_phone(id, screen)
    expect tab.texts(css(".stage h2, .next, .remaining"))
      == ["Seated breathing", "Next: Cat and cow", "20:00 left"]
    expect misplaced(tab, screen, timer_parts()) == []

    while tab.is_visible("Next") { tab.click("Next") }
    expect misplaced(tab, screen, ["Done", "Bell", "Close"]) == []
  })
}

test "a long name leaves room for its side, and a long cue scrolls from its first line" {
  set_time_limit(2m)
  play(() => {
    (ann, _) = invited("ann", :teacher)
    id = hip_class(ann)
    lunge = slots_of(ann, id)[1]
    (name, cue) = ("Low lunge ".repeat(8), "Let the hips sink forward".repeat(20))
    _ = ann.send(Server.poses.update(id, lunge.id, Edit.of(lunge.pose, Pose {
      ..lunge.pose,
      name,
      cue,
    })))

    publish(ann, id)

    screen = each(Screen { width: 360, height: 560 }, Screen { width: 640, height: 300 })
    tab = begin_on_phone(id, screen)
    for side in ["right side", "left side"] {
      expect misplaced(tab, screen, timer_parts()) == []
      expect is_inside(
        tab.bounding_box(css("h2 .side", text: side)),
        tab.bounding_box(css(".stage h2")),
      )
      expect cue_shows_first_line(tab) and not cue_shows_last_line(tab)

      // The countdown ticks while this waits, which mustn't send the cue back to its top.
      scroll_cue_to_end(tab)
      expect cue_shows_last_line(tab) and not cue_shows_first_line(tab)
      tab.click("Next")
    }
  })
}

test "the timer goes on when the phone is turned" {
  set_time_limit(2m)
  play(() => {
    (ann, _) = invited("ann", :teacher)
    id = hip_class(ann)
    publish(ann, id)
    tab = begin_on_phone(id, Screen { width: 390, height: 664 })
    wait(130s)
    tab.resize(664, 390)
    expect showing(tab) == "Lunge, left side | 1:50 | Next: Pigeon, right side | 17:50 left"
    expect misplaced(tab, Screen { width: 664, height: 390 }, timer_parts()) == []
    wait(10s)
    expect showing(tab) == "Lunge, left side | 1:40 | Next: Pigeon, right side | 17:40 left"
  })
}

// Has the shortest, the widest and the tallest names and cues, in every pairing. Each name comes
// with sides and without, and is followed by itself and by another.
fn class_of_extremes(teacher: TestClient, has_series: Bool) -> Text {
  id = teacher.send(Server.classes.create(Details { title: "W".repeat(80) }))
  names: List<Text> = ["A", "W".repeat(80), "🧘 ".repeat(40)]
  cues: List<Text> = ["", "W".repeat(500), "I\n".repeat(250)]
  for name in names {
    for cue in cues {
      pose = Pose { name, cue, has_sides: not cue.is_empty(), time: Range.of(60, 60) }
      teacher.send(Server.poses.add(id, none, pose))
    }
  }

  // Each begins at a name's first pose with sides, and the first two take in a pose without.
  if has_series {
    slots = slots_of(teacher, id)
    for at, name in names {
      (first, last) = (slots[3 * at + 1].id, slots[min(3 * at + 3, 8)].id)
      _ = teacher.send(Server.poses.add_series(id, Series {
        name,
        first,
        last,
        fewest: 1,
        most: 1,
      }))
    }
  }

  // This takes up the rest of the hour, which makes the widest countdown.
  rest = Rest { name: names[1], cue: cues[2], time: Range.of(2580, 2700) }
  was = teacher.send(Server.classes.one(id)).sequence.rest
  _ = teacher.send(Server.poses.update_rest(id, Edit.of(was, rest)))
  publish(teacher, id, lengths: [:full])
  id
}

// The smallest screens each way up, the narrowest and the lowest of the larger ones, and some
// that are drawn.
fn screens() -> List<Screen> {
  edges = [(360, 560), (640, 300), (360, 1400), (640, 559), (561, 560), (640, 561), (1920, 300)]
  var rng = random.new(1), found = edges.map(((width, height)) => Screen { width, height })
  for _ in 0..2 {
    found.push(Screen { width: 360 + rng.below(700), height: 560 + rng.below(700) })
    found.push(Screen { width: 640 + rng.below(700), height: 300 + rng.below(260) })
  }

  found
}

// At least the start of the step's name can be read in this place, and all of its side.
fn shows_name_and_side(tab: BrowserTab, place: Str, step: Step) -> Bool {
  (box, name) = (tab.bounding_box(css(place)), tab.bounding_box(css("{place} .name")))
  if not is_inside(name, box) or name.height < 16.0 or name.width < 12.0 { return false }
  if step.part is :whole | :rest { return tab.count(css("{place} .side")) == 0 }

  side = css("{place} .side", text: "{step.part.name} side")
  is_inside(tab.bounding_box(side), box)
    and not tab.bounding_box(side).overlaps(name)
    and not tab.overflows_horizontally(side)
}

// At least the start of the series' name can be read, and all of the round.
fn shows_series_and_round(tab: BrowserTab, label: Str) -> Bool {
  (box, name) = (tab.bounding_box(css(".player .round")), tab.bounding_box(css(".round .name")))
  count = css(".round .count", text: label)
  is_inside(name, box)
    and name.height >= 16.0
    and name.width >= 12.0
    and is_inside(tab.bounding_box(count), box)
    and not tab.bounding_box(count).overlaps(name)
    and not tab.overflows_horizontally(count)
}

test "the timer shows the series, the round and the side, however long the names are" {
  set_time_limit(5m)
  play(() => {
    (ann, _) = invited("ann", :teacher)
    id = warriors_class(ann)
    (series, dog): (Text, Text) = each(("Standing", "Dog"), ("S".repeat(80), "D".repeat(80)))
    edit_series(ann, id, it => Series { ..it, name: series })
    rename(ann, id, slots_of(ann, id)[4], dog)
    publish(ann, id)

    screen = each(Screen { width: 360, height: 560 }, Screen { width: 640, height: 300 })
    tab = begin_on_phone(id, screen)
    expect tab.count(css(".player .round")) == 0
    wait(280s)
    expect showing(tab) == "{dog}, right side | 0:20 | Next: Lunge, left side | 15:20 left"
    expect tab.texts(css(".player .round")) == ["{series}, round 1 of 2"]
    expect misplaced(tab, screen, parts_in_series()) == []
    expect shows_series_and_round(tab, "round 1 of 2")
    expect shows_name_and_side(
      tab,
      ".stage h2",
      ann.send(Server.library.one(id)).routines[0].steps[4],
    )

    wait(210s)
    expect showing(tab) == "Lunge, right side | 0:20 | Next: Warrior, right side | 11:50 left"
    expect misplaced(tab, screen, parts_in_series()) == []
    expect shows_series_and_round(tab, "round 2 of 2")
  })
}

test "whatever a teacher wrote, every step is all on any screen, and so is the closing one" {
  set_time_limit(10m)
  play(() => {
    (ann, _) = invited("ann", :teacher)
    id = class_of_extremes(ann, has_series: each(false, true))
    steps = ann.send(Server.library.one(id)).routines[0].steps
    all_screens = screens()
    tab = begin_on_phone("{id}?length=full", all_screens[0])
    for at, step in steps {
      var parts = if step.round is none { timer_parts() } else { parts_in_series() }
      if not step.cue.is_empty() { parts.push(css(".cue")) }
      if step.part is :rest { parts.retain(part => part != css(".next")) }
      for screen in all_screens {
        tab.resize(screen.width, screen.height)
        expect (screen, misplaced(tab, screen, parts)) == (screen, [])
        expect not tab.overflows_horizontally(css(".player, .countdown, .remaining, .cue"))
        expect shows_name_and_side(tab, ".stage h2", step)
        if step.round is some(round) { expect shows_series_and_round(tab, round.label()) }
        if steps.get(at + 1) is some(next) { expect shows_name_and_side(tab, ".next", next) }
        if not step.cue.is_empty() { expect cue_shows_first_line(tab) }
      }

      // The next step has to start from its first line, even if it has the same cue.
      if not step.cue.is_empty() {
        scroll_cue_to_end(tab)
        expect cue_shows_last_line(tab)
          and misplaced(tab, all_screens[all_screens.size - 1], parts) == []
      }

      tab.click("Next")
    }

    for screen in all_screens {
      tab.resize(screen.width, screen.height)
      expect misplaced(tab, screen, [css(".stage h2"), css(".cue"), "Done", "Bell", "Close"]) == []
    }
  })
}

test "the notice that a phone is offline covers no part of the timer" {
  set_time_limit(2m)
  play(() => {
    (ann, _) = invited("ann", :teacher)
    all_screens = screens()
    has_series = each(false, true)
    tab = begin_on_phone("{class_of_extremes(ann, has_series)}?length=full", all_screens[0])
    tab.set_network(:offline)

    // This goes to a pose that leaves the least room.
    for _ in 0..if has_series { 7 } else { 6 } { tab.click("Next") }
    parts = if has_series { parts_in_series() } else { timer_parts() }
    wait(45s)
    notice = css("[role=status], [role=alert]", showing: "couldn't be brought up to date")
    for screen in all_screens {
      tab.resize(screen.width, screen.height)
      expect (screen, misplaced(tab, screen, parts + [css(".cue"), notice])) == (screen, [])
      expect cue_shows_first_line(tab)
    }

    tab.click("Dismiss")
    expect not tab.is_visible(notice) and tab.is_visible(css(".top p"))
  })
}
