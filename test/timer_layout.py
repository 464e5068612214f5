#!/usr/bin/env python3
"""Measures the timer with the sample classes, on a phone that's propped where nobody can scroll it."""
from studio import call, release, released_sample, sample, update_pose
from timer import Timer, open_phone

SMALLEST = [(360, 560), (640, 300)]


def check_phones_on_their_side(tab):
    timer = Timer(tab, released_sample("Morning flow"))
    assert [timer.text(it) for it in ["h2", ".next", ".remaining"]] == [
        "Seated breathing", "Next: Cat and cow", "20:00 left"]
    for _ in timer.each_step():
        timer.check([(740, 300), (844, 390)])


def check_large_text(tab):
    timer = Timer(tab, released_sample("Standing strong"))
    for _ in timer.each_step():
        timer.check([*SMALLEST, (390, 664)], larger=[125, 150])


def check_turning(tab):
    timer = Timer(tab, released_sample("Morning flow"))
    timer.skip(5)
    timer.check([(390, 664)])
    timer.wait(10.5)
    timer.check([(664, 390)])
    assert [timer.text(it) for it in ["h2", ".countdown", ".remaining"]] == [
        "Low lunge, left side", "0:35", "13:20 left"]
    timer.wait(10)
    assert [timer.text(it) for it in [".countdown", ".remaining"]] == ["0:25", "13:10 left"]


def check_long_name_and_cue(tab):
    """The left side has the same cue as the right, and still starts from its first line."""
    class_id = sample("Morning flow")
    update_pose(class_id, "lunge", name="Low lunge " * 8, cue="Let the hips sink forward" * 20)
    release(class_id)
    for screen in SMALLEST:
        timer = Timer(tab, class_id)
        timer.skip(4)
        for side in ["right", "left"]:
            assert (timer.step()["pose_id"], timer.step()["part"]) == ("lunge", side)
            timer.check([screen])
            assert not timer.cue_shows("last")
            timer.scroll_cue_to_end()
            assert timer.cue_shows("last") and not timer.cue_shows("first")
            timer.skip()


def check_long_names_in_rounds(tab):
    class_id = sample("Standing strong")
    update_pose(class_id, "down_dog", name="D" * 80)
    was = call("classes/one", id=class_id)["sequence"]["groups"][0]["series"]
    now = {**was, "name": "S" * 80, "most": 2}
    call("poses/update_series", class_id=class_id, id="warriors", series={"was": was, "now": now})
    release(class_id, lengths=["medium"])
    timer = Timer(tab, class_id)
    assert {step["round"]["number"] for step in timer.steps if "round" in step} == {1, 2}
    for _ in timer.each_step():
        timer.check(SMALLEST)


with open_phone() as tab:
    check_phones_on_their_side(tab)
    check_large_text(tab)
    check_turning(tab)
    check_long_name_and_cue(tab)
    check_long_names_in_rounds(tab)
