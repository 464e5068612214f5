"""Steps through the timer on a touch screen in Chromium, and measures it by test/timer_faults.js."""
import contextlib
import json
from pathlib import Path

import chromium
from studio import call, running_server


@contextlib.contextmanager
def open_phone():
    with running_server(), chromium.open_tab() as tab:
        for script in ["fast_clock.js", "timer_faults.js"]:
            tab.add_script(Path(__file__).with_name(script))
        tab.send("Emulation.setTouchEmulationEnabled", enabled=True)
        yield tab


class Timer:
    """A practice of the shortest version that a class is released in. A screen is a width and a height."""

    def __init__(self, tab, class_id):
        routine = call("library/one", id=class_id)["routines"][0]
        self.tab, self.steps, self.at = tab, routine["steps"], 0
        tab.start_practice(f"/classes/{class_id}?length={routine['length']}")

    def step(self, ahead=0):
        """It's None past the last."""
        return next(iter(self.steps[self.at + ahead:]), None)

    def skip(self, count=1):
        for _ in range(count):
            self.tab.click("Next")
            self.at += 1

    def each_step(self):
        """Stops at each step from this one on, and then at the closing screen."""
        while self.step():
            yield self.step()
            self.skip()
        yield None

    def wait(self, seconds):
        self.tab.run(f"listener.wait({seconds * 1000})")

    def text(self, selector):
        return self.tab.run(f"document.querySelector({json.dumps(f'.player {selector}')})?.textContent")

    def set_text_size(self, percent):
        pixels = round(0.16 * percent)
        self.tab.send("Page.setFontSizes", fontSizes={"standard": pixels})
        self.tab.wait_until(f"getComputedStyle(document.documentElement).fontSize == '{pixels}px'")

    def check(self, screens, larger=(), cue_end="first"):
        """Measures each screen with the usual text, and then at each of the `larger` percents."""
        usual = {}
        for percent in (100, *larger):
            self.set_text_size(percent)
            for width, height in screens:
                self.tab.send("Emulation.setDeviceMetricsOverride", width=width, height=height,
                              deviceScaleFactor=1, mobile=True)
                self.tab.send("Emulation.setPageScaleFactor", pageScaleFactor=1)
                arguments = json.dumps([width, height, self.step(), self.step(1), cue_end])
                found = self.tab.run(f"measureTimer(...{arguments})")
                sizes = found["textSizes"]
                faults = found["faults"] + [f"{part} is smaller than usual" for part, size
                                            in usual.setdefault((width, height), sizes).items() if sizes[part] < size]
                assert not faults, f"{self.text('h2')}, at {width} by {height} and {percent}%: {faults}"

    def cue_shows(self, end):
        return self.tab.run(f"cueShows('{end}')")

    def scroll_cue_to_end(self):
        """The countdown then ticks, which mustn't send the cue back to its top."""
        box = self.tab.run("document.querySelector('.player .cue').getBoundingClientRect().toJSON()")
        self.tab.send("Input.dispatchMouseEvent", type="mouseWheel", deltaX=0, deltaY=20_000,
                      x=box["x"] + box["width"] / 2, y=box["y"] + box["height"] / 2)
        self.tab.wait_until("cueShows('last')")
        self.wait(1)

    def set_offline(self, is_offline):
        self.tab.send("Network.enable")
        self.tab.send("Network.emulateNetworkConditions", offline=is_offline, latency=0,
                      downloadThroughput=-1, uploadThroughput=-1)
