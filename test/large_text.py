#!/usr/bin/env python3
"""Measures the timer on touch screens in Chromium, with the browser's text made larger."""
from pathlib import Path

import chromium
from studio import released_sample, running_server


def set_screen(tab, width, height, percent):
    tab.send("Emulation.setDeviceMetricsOverride", width=width, height=height, deviceScaleFactor=1,
             mobile=True)
    tab.send("Page.setFontSizes", fontSizes={"standard": 16 * percent // 100})
    tab.wait_until(f"getComputedStyle(document.documentElement).fontSize == '{16 * percent // 100}px'")


def check_step(tab, screens):
    title = tab.run("document.querySelector('.stage h2').textContent")
    for width, height in screens:
        for percent in (100, 125, 150):
            set_screen(tab, width, height, percent)
            faults = tab.run(f"timerFaults({width}, {height})")
            sizes = tab.run("textSizes()")
            if percent == 100:
                usual = sizes
            faults += [f"{part} is smaller than usual" for part in usual if sizes[part] < usual[part]]
            assert not faults, f"{title}, at {width} by {height} and {percent}%: {faults}"


def check_practice(tab, path, screens):
    tab.start_practice(path)
    tab.click("Pause")
    while tab.run("document.querySelector('.controls') != null"):
        check_step(tab, screens)
        tab.click("Next")
    check_step(tab, screens)


with running_server(), chromium.open_tab() as tab:
    tab.add_script(Path(__file__).with_name("timer_faults.js"))
    tab.send("Emulation.setTouchEmulationEnabled", enabled=True)
    check_practice(tab, f"/classes/{released_sample('Standing strong')}",
                   [(360, 560), (390, 664), (640, 300)])
