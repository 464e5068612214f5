#!/usr/bin/env python3
"""Runs test/bell.py's practices on Chromium's own clocks and sound, which takes 35 minutes.

    stet build && PROGRAM=$PWD/tmp/main PORT=8099 URL=http://127.0.0.1:8099 DATA=$(mktemp -d) \\
        slow/bell_in_real_time.py
"""
import sys
import time
from pathlib import Path

sys.path.insert(0, str(Path(__file__).parent.parent / "test"))
import bell
import chromium
from studio import running_server


class RealPractice(bell.Practice):
    def wait(self, seconds):
        time.sleep(seconds)


with running_server(), chromium.open_tab() as tab:
    tab.add_script(Path(__file__).with_name("real_ears.js"))
    for check in [bell.check_hidden_class, bell.check_buttons, bell.check_withdrawal]:
        check(lambda class_id: RealPractice(tab, class_id))
        print(check.__name__, "passed")
