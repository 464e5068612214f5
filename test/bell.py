#!/usr/bin/env python3
"""Listens to the timer's bell in Chromium, on clocks that skip ahead."""
from pathlib import Path

import chromium
from studio import call, released_sample, running_server

# When each step of Morning flow begins, in seconds, and then when the class ends.
MORNING_FLOW = [0, 60, 105, 150, *range(345, 796, 45), 855, 915, 960, 1005, 1200]


class Practice:
    def __init__(self, tab, class_id):
        self.tab = tab
        tab.visit(f"/classes/{class_id}")
        tab.click("Start")
        tab.wait_until("document.querySelector('.player')")
        self.began = tab.run("performance.now()")

    def now(self):
        return (self.tab.run("performance.now()") - self.began) / 1000

    def wait(self, seconds):
        self.tab.run(f"listener.wait({seconds * 1000})")

    def press(self, label):
        """Gives the time of the press."""
        self.tab.click(label)
        self.wait(0)
        return self.now()

    def check_bells(self, due, story=""):
        """Each bell that's due has rung once, within a second, and no other has."""
        heard = [round((at - self.began) / 1000, 2) for at in self.tab.run("listener.bells")]
        is_right = len(heard) == len(due) and all(abs(a - b) < 1 for a, b in zip(heard, due))
        assert is_right, f"due {due}, heard {heard} {story}"


def check_hidden_class(start):
    practice = start(released_sample("Morning flow"))
    practice.wait(20)
    practice.tab.hide()
    practice.wait(1190)
    practice.tab.show()
    practice.wait(10)
    assert len(MORNING_FLOW) == 20
    practice.check_bells(MORNING_FLOW)


def check_buttons(start):
    practice = start(released_sample("Morning flow"))
    practice.wait(20)
    practice.tab.hide()
    practice.wait(360 - practice.now())
    practice.tab.show()
    practice.press("Pause")
    practice.wait(120)
    resumed = practice.press("Resume")
    practice.wait(40)
    skipped = practice.press("Next")
    assert practice.tab.run("document.querySelector('.stage h2').textContent") == "Warrior I, right side"
    practice.wait(50)
    practice.press("Bell")
    practice.tab.hide()
    practice.wait(100)
    practice.tab.show()
    practice.press("Bell")
    practice.press("Close")
    practice.wait(100)
    practice.check_bells(MORNING_FLOW[:5] + [resumed + 30, skipped, skipped + 45])


def check_withdrawal(start):
    class_id = released_sample("Morning flow")
    practice = start(class_id)
    practice.wait(5)
    call("review/withdraw", id=class_id, number=1)
    practice.tab.wait_until("listener.wait(20), !document.querySelector('.player')")
    practice.wait(120)
    practice.check_bells([0])


if __name__ == "__main__":
    with running_server(), chromium.open_tab() as tab:
        tab.add_script(Path(__file__).with_name("fast_clock.js"))
        for check in [check_hidden_class, check_buttons, check_withdrawal]:
            check(lambda class_id: Practice(tab, class_id))
