#!/usr/bin/env python3
"""Whatever a teacher wrote, every step of the timer is all on any screen, with text up to 150%."""
import random

from studio import call, pose_ids, release
from timer import Timer, open_phone

# The smallest screens each way up, and the narrowest and the lowest of the larger ones.
EDGES = [(360, 560), (640, 300), (360, 1400), (640, 559), (561, 560), (640, 561), (1920, 300)]
BETWEEN = [(852, 924), (1041, 401), (848, 660), (689, 399)]


def class_of_extremes(has_series):
    """Has the shortest, the widest and the tallest names and cues, in every pairing. Each name comes
    with sides and without, and is followed by itself and by another."""
    class_id = call("classes/create", details={"title": "W" * 80})
    names, cues = ["A", "W" * 80, "🧘 " * 40], ["", "W" * 500, "I\n" * 250]
    for name in names:
        for cue in cues:
            pose = {"name": name, "cue": cue, "has_sides": cue != "", "time": {"shortest": "1:00", "longest": "1:00"}}
            call("poses/add", class_id=class_id, before=None, pose=pose)

    # Each begins at a name's first pose with sides, and the first two take in a pose without.
    ids = pose_ids(class_id)
    for at, name in enumerate(names if has_series else []):
        series = {"name": name, "first": ids[3 * at + 1], "last": ids[min(3 * at + 3, 8)], "fewest": 1, "most": 1}
        call("poses/add_series", class_id=class_id, series=series)

    # This takes up the rest of the hour, which makes the widest countdown.
    was = call("classes/one", id=class_id)["sequence"]["rest"]
    rest = {"name": names[1], "cue": cues[2], "time": {"shortest": "43:00", "longest": "45:00"}}
    call("poses/update_rest", class_id=class_id, rest={"was": was, "now": rest})
    release(class_id, lengths=["full"])
    return class_id


def check_steps(timer, rng):
    for step in timer.each_step():
        upright = (rng.randrange(360, 1100), rng.randrange(560, 1300))
        sideways = (rng.randrange(640, 1400), rng.randrange(300, 560))
        timer.check([upright, sideways], larger=[rng.randrange(100, 150), 150])
        timer.check(EDGES, larger=[150])
        timer.check(BETWEEN)

        # The next step has to start from its first line, even if it has the same cue.
        if step and step["cue"]:
            timer.scroll_cue_to_end()
            timer.check(BETWEEN[-1:], cue_end="last")


def check_offline_notice(timer, rng):
    """It comes at the first of the poses that leave the least room, and stays until it's dismissed."""
    timer.skip(6)
    timer.set_offline(True)
    timer.tab.wait_until("listener.wait(1000), document.querySelector('.player .notices')")
    check_steps(timer, rng)
    assert "couldn't be brought up to date" in timer.text(".notices")
    timer.tab.click("Dismiss")
    assert not timer.text(".notices")
    timer.check(EDGES[:1])
    timer.set_offline(False)


with open_phone() as tab:
    for has_series in (False, True):
        class_id, rng = class_of_extremes(has_series), random.Random(has_series)
        check_steps(Timer(tab, class_id), rng)
        check_offline_notice(Timer(tab, class_id), rng)
