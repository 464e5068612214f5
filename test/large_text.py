#!/usr/bin/env python3
"""Measures the timer on touch screens in Chromium, with the browser's text made larger."""
import random
from pathlib import Path

import chromium
from studio import call, pose_ids, release, released_sample, running_server

# The smallest screens each way up, and the narrowest and the lowest of the larger ones.
EDGES = [(360, 560), (640, 300), (360, 1400), (640, 559), (561, 560), (640, 561), (1920, 300)]


def set_screen(tab, width, height, percent):
    tab.send("Emulation.setDeviceMetricsOverride", width=width, height=height, deviceScaleFactor=1,
             mobile=True)
    tab.send("Page.setFontSizes", fontSizes={"standard": round(0.16 * percent)})
    tab.send("Emulation.setPageScaleFactor", pageScaleFactor=1)
    tab.wait_until(f"getComputedStyle(document.documentElement).fontSize == '{round(0.16 * percent)}px'")


def check_step(tab, screens, percents=(125, 150)):
    title = tab.run("document.querySelector('.stage h2').textContent")
    for width, height in screens:
        for percent in (100, *percents):
            set_screen(tab, width, height, percent)
            faults = tab.run(f"timerFaults({width}, {height})")
            sizes = tab.run("textSizes()")
            if percent == 100:
                usual = sizes
            faults += [f"{part} is smaller than usual" for part in usual if sizes[part] < usual[part]]
            assert not faults, f"{title}, at {width} by {height} and {percent}%: {faults}"


def each_step(tab, path):
    """Stops at each step, and then at the closing screen."""
    tab.start_practice(path)
    while tab.run("document.querySelector('.controls') != null"):
        yield
        tab.click("Next")
    yield


def class_of_extremes(has_series):
    """Has the shortest, the widest and the tallest names and cues, as src/timer_layout.tests does."""
    class_id = call("classes/create", details={"title": "W" * 80})
    names, cues = ["A", "W" * 80, "🧘 " * 40], ["", "W" * 500, "I\n" * 250]
    for name in names:
        for cue in cues:
            pose = {"name": name, "cue": cue, "has_sides": cue != "", "time": {"shortest": "1:00", "longest": "1:00"}}
            call("poses/add", class_id=class_id, before=None, pose=pose)
    ids = pose_ids(class_id)
    for at, name in enumerate(names if has_series else []):
        series = {"name": name, "first": ids[3 * at + 1], "last": ids[min(3 * at + 3, 8)], "fewest": 1, "most": 1}
        call("poses/add_series", class_id=class_id, series=series)
    was = call("classes/one", id=class_id)["sequence"]["rest"]
    rest = {"name": names[1], "cue": cues[2], "time": {"shortest": "43:00", "longest": "45:00"}}
    call("poses/update_rest", class_id=class_id, rest={"was": was, "now": rest})
    release(class_id, lengths=["full"])
    return f"/classes/{class_id}?length=full"


def set_offline(tab, is_offline):
    tab.send("Network.enable")
    tab.send("Network.emulateNetworkConditions", offline=is_offline, latency=0, downloadThroughput=-1,
             uploadThroughput=-1)


def check_extremes(tab, has_series, rng):
    for at, _ in enumerate(each_step(tab, class_of_extremes(has_series))):
        upright = (rng.randrange(360, 1100), rng.randrange(560, 1300))
        sideways = (rng.randrange(640, 1400), rng.randrange(300, 560))
        check_step(tab, EDGES, [150])
        check_step(tab, [upright, sideways], [rng.randrange(100, 150), 150])

        # The notice of this comes at the poses that leave the least room, and stays.
        if at == 6:
            set_offline(tab, True)
            tab.wait_until("listener.wait(1000), document.querySelector('.player .notices')")
            check_step(tab, EDGES, [150])
    set_offline(tab, False)


with running_server(), chromium.open_tab() as tab:
    for script in ["fast_clock.js", "timer_faults.js"]:
        tab.add_script(Path(__file__).with_name(script))
    tab.send("Emulation.setTouchEmulationEnabled", enabled=True)
    for _ in each_step(tab, f"/classes/{released_sample('Standing strong')}"):
        check_step(tab, [(360, 560), (390, 664), (640, 300)])
    for has_series in (False, True):
        check_extremes(tab, has_series, random.Random(has_series))
