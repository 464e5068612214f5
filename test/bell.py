#!/usr/bin/env python3
"""Listens to the timer's bell in Chromium, on clocks that skip ahead."""
import functools
import itertools
import random
from pathlib import Path

import chromium
from studio import call, release, released_sample, running_server

# When each step of Morning flow begins, in seconds, and then when the class ends.
MORNING_FLOW = [0, 60, 105, 150, *range(345, 796, 45), 855, 915, 960, 1005, 1200]


class Practice:
    def __init__(self, tab, class_id):
        self.tab = tab
        tab.start_practice(f"/classes/{class_id}")
        self.began = tab.run("performance.now()")
        self.wait(0)

    def now(self):
        return (self.tab.run("performance.now()") - self.began) / 1000

    def wait(self, seconds):
        self.tab.run(f"listener.wait({seconds * 1000})")

    def press(self, label):
        """Gives the time of the press."""
        self.tab.click(label)
        self.wait(0)
        return self.now()

    def wait_until_closed(self, ms_a_look=0):
        self.tab.wait_until(f"listener.wait({ms_a_look}), !document.querySelector('.player')")

    def check_bells(self, due, story=""):
        """Each bell that's due has rung once, within a second, and no other has."""
        heard = [round((at - self.began) / 1000, 2) for at in self.tab.run("listener.bells")]
        is_right = len(heard) == len(due) and all(abs(a - b) < 1 for a, b in zip(heard, due))
        assert is_right, f"due {due}, heard {heard} {story}"


def check_hidden_class(start):
    practice = start(released_sample("Morning flow"))
    practice.wait(20)
    practice.tab.hide()
    practice.wait(1190)
    practice.tab.show()
    practice.wait(10)
    assert len(MORNING_FLOW) == 20
    practice.check_bells(MORNING_FLOW)


def check_buttons(start):
    practice = start(released_sample("Morning flow"))
    practice.wait(20)
    practice.tab.hide()
    practice.wait(360 - practice.now())
    practice.tab.show()
    practice.press("Pause")
    practice.wait(120)
    resumed = practice.press("Resume")
    practice.wait(40)
    skipped = practice.press("Next")
    assert practice.tab.run("document.querySelector('.stage h2').textContent") == "Warrior I, right side"
    practice.wait(50)
    practice.press("Bell")
    practice.tab.hide()
    practice.wait(100)
    practice.tab.show()
    practice.press("Bell")
    practice.press("Close")
    practice.wait(100)
    practice.check_bells(MORNING_FLOW[:5] + [resumed + 30, skipped, skipped + 45])


def check_withdrawal(start):
    class_id = released_sample("Morning flow")
    practice = start(class_id)
    practice.wait(5)
    call("review/withdraw", id=class_id, number=1)
    practice.wait_until_closed(ms_a_look=10)
    practice.wait(120)
    practice.check_bells([0])


class Model:
    """When the bells are due. Each is at a step's start, or the class's end, if it can be heard."""

    def __init__(self, starts):
        self.starts, self.due = starts, [0]
        self.now = self.place = 0
        self.is_paused = self.is_muted = False

    def step(self):
        return sum(start <= self.place for start in self.starts) - 1

    def wait(self, seconds, is_heard=True):
        end = self.place + (0 if self.is_paused else seconds)
        if is_heard and not self.is_muted:
            self.due += [self.now + at - self.place for at in self.starts if self.place < at <= end]
        self.now, self.place = self.now + seconds, end

    def press(self, label):
        if label in ("Pause", "Resume"):
            self.is_paused = not self.is_paused
        elif label == "Bell":
            self.is_muted = not self.is_muted
        else:
            self.place = self.starts[self.step() + 1 if label == "Next" else max(self.step() - 1, 0)]
            if not self.is_muted:
                self.due.append(self.now)


def drawn_class(rng):
    class_id = call("classes/create", details={"title": "Drawn"})
    for _ in range(8):
        hold = f"{rng.choice([5, 5, 10, 30, 45, 65])}s"
        pose = {"name": "Lunge", "has_sides": rng.random() < 0.7, "time": {"shortest": hold, "longest": hold}}
        call("poses/add", class_id=class_id, before=None, pose=pose)
    call("poses/add", class_id=class_id, before=None,
         pose={"name": "Flow", "time": {"shortest": "0:05", "longest": "60:00"}})
    release(class_id)
    steps = call("library/one", id=class_id)["routines"][0]["steps"]
    return class_id, [0, *itertools.accumulate(step["seconds"] for step in steps)]


def check_drawn_practice(start, rng):
    class_id, starts = drawn_class(rng)
    practice, model, story = start(class_id), Model(starts), []
    tab = practice.tab
    while len(story) < 25 and model.place < starts[-1]:
        seconds = rng.choice([2, 12, 150]) * rng.random()

        # Just after a step begins, a bell may still be in time, so either answer would do.
        while any(-0.01 < model.place + seconds - at < 1.01 for at in starts):
            seconds += 0.3

        event = rng.choice(["wait", "hide", "hide", "stop", "refuse sound", "Previous", "Next", "Bell",
                            "Resume" if model.is_paused else "Pause"])
        story.append((event, round(seconds, 2)))
        if event == "hide":
            tab.hide()
            practice.wait(seconds)
            tab.show()
        elif event == "stop":
            tab.run(f"listener.stopPage({seconds * 1000})")
        elif event == "refuse sound":
            tab.run("listener.setSound('refused')")
            practice.wait(seconds)
            tab.run("listener.setSound('asleep')")
        else:
            if event != "wait":
                practice.press(event)
                model.press(event)
                assert not (model.is_muted and tab.run("listener.isRinging()")), story
            practice.wait(seconds)
        model.wait(seconds, is_heard=event not in ("stop", "refuse sound"))

        # This leaves time for a bell that's due to ring, before anything is pressed.
        while True:
            practice.wait(1.01)
            model.wait(1.01)
            if not any(0 <= model.place - at < 1.01 for at in starts) or model.is_paused:
                break

    ending = rng.choice(["Close", "escape", "leave", "withdraw"])
    if ending == "Close":
        practice.press("Close")
    elif ending == "escape":
        tab.send("Input.dispatchKeyEvent", type="keyDown", key="Escape", windowsVirtualKeyCode=27)
    elif ending == "leave":
        tab.run("document.querySelector('a.brand').click()")
    else:
        # A tab that's shown asks at once, with no time passing.
        tab.hide()
        call("review/withdraw", id=class_id, number=1)
        tab.show()
    practice.wait_until_closed()
    assert not tab.run("listener.isRinging()"), story
    practice.wait(1300)
    practice.check_bells(model.due, story + [ending])


if __name__ == "__main__":
    with running_server(), chromium.open_tab() as tab:
        tab.add_script(Path(__file__).with_name("fast_clock.js"))
        start = functools.partial(Practice, tab)
        for check in [check_hidden_class, check_buttons, check_withdrawal]:
            check(start)
        for seed in range(20):
            check_drawn_practice(start, random.Random(seed))
