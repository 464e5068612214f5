#!/usr/bin/env python3
"""Runs the largest and the hardest classes through the built server, among 200 ordinary ones."""
import time

from studio import call, pose_ids, release, running_server

MAX_POSES = 120


def timed(name, **arguments):
    started = time.monotonic()
    result = call(name, **arguments)
    print(f"{name} took {time.monotonic() - started:.2f} s")
    return result


def add_poses(class_id, count, **fields):
    pose = {"name": "🧘" * 80, "cue": "🧘" * 500, **fields}
    for _ in range(count):
        call("poses/add", class_id=class_id, before=None, pose=pose)


def check_largest_class():
    class_id = call("classes/create", details={"title": "Largest"})
    add_poses(class_id, MAX_POSES, has_sides=True, time={"shortest": "0:20", "longest": "60:00"})
    release(class_id)
    routines = timed("library/one", id=class_id)["routines"]
    assert [sum(step["seconds"] for step in it["steps"]) for it in routines] == [1200, 2400, 3600]


def add_series(class_id, ids, size, fewest, most):
    for at in range(0, len(ids), size):
        series = {"name": "🧘" * 80, "first": ids[at], "last": ids[at + size - 1],
                  "fewest": fewest, "most": most}
        call("poses/add_series", class_id=class_id, series=series)


def check_largest_series():
    """Every step is 5 seconds, and each pose is prepared by all those before it."""
    for size, fewest in [(MAX_POSES, 4), (2, 1)]:
        class_id = call("classes/create", details={"title": "Largest series"})
        for _ in range(MAX_POSES):
            add_poses(class_id, 1, has_sides=True, time={"shortest": "0:05", "longest": "60:00"},
                      prepared_by=pose_ids(class_id))
        add_series(class_id, pose_ids(class_id), size, fewest, most=4)
        timed("classes/one", id=class_id)
        release(class_id)
        routines = timed("library/one", id=class_id)["routines"]
        assert [sum(step["seconds"] for step in it["steps"]) for it in routines] == [1200, 2400, 3600]
        assert len(routines[2]["steps"]) > 670


def problems_of_inexact_class(title, first_count, needs_of, has_series=False):
    """Every pose takes a multiple of 10 seconds but the rest, so no search can succeed."""
    class_id = call("classes/create", details={"title": title})
    rest = call("classes/one", id=class_id)["sequence"]["rest"]
    odd_rest = {**rest, "time": {"shortest": "3:05", "longest": "3:05"}}
    call("poses/update_rest", class_id=class_id, rest={"was": rest, "now": odd_rest})

    fixed = {"shortest": "0:40", "longest": "0:40"}
    if has_series:
        add_poses(class_id, first_count, has_sides=True, time={"shortest": "0:05", "longest": "0:20"})
        add_series(class_id, pose_ids(class_id), 2, fewest=3, most=4)
    else:
        add_poses(class_id, first_count, time=fixed)
    first = pose_ids(class_id)
    for at in range(MAX_POSES - first_count):
        add_poses(class_id, 1, time=fixed, prepared_by=needs_of(first, at))
    return [plan["problem"] for plan in timed("classes/one", id=class_id)["plans"]]


def check_hardest_classes():
    dense = problems_of_inexact_class("Dense", 20, lambda first, _: first)
    assert all("No choice of poses" in problem for problem in dense)
    for title, has_series in [("Tangled", False), ("Tangled series", True)]:
        tangled = problems_of_inexact_class(
            title, 60, lambda first, at: [first[(at + gap) % 60] for gap in (0, 1, 7)], has_series)
        assert all("too many choices" in problem for problem in tangled)


def check_lists():
    for _ in range(50):
        call("samples/load")
    for listed in call("classes/list")[:200]:
        release(listed["id"])
    assert len(timed("classes/list")) == 206
    assert len(timed("library/list", length="short")) == 203


def check_most_left_out():
    """Each pose is prepared by all those before it, so one choice takes all the later ones."""
    class_id = call("classes/create", details={"title": "Most left out"})
    for at in range(MAX_POSES):
        add_poses(class_id, 1, has_sides=True, time={"shortest": "0:05", "longest": "60:00"},
                  prepared_by=pose_ids(class_id),
                  lengths={1: "from_forty", 61: "hour_only"}.get(at, "every_length"))
    add_series(class_id, pose_ids(class_id), 2, fewest=1, most=4)
    plans = timed("classes/one", id=class_id)["plans"]
    assert [len(plan["left_out"]) for plan in plans] == [119, 59, 0]
    release(class_id)
    routines = timed("library/one", id=class_id)["routines"]
    assert [sum(step["seconds"] for step in it["steps"]) for it in routines] == [1200, 2400, 3600]
    assert [len({step["pose_id"] for step in it["steps"][:-1]}) for it in routines] == [1, 61, 120]


def check_list_of_hardest_classes():
    """Planning all of these would take minutes, and a request has no room to hold them all."""
    listed = call("classes/list")
    tangled = next(it["id"] for it in listed if it["title"] == "Tangled")
    for _ in range(1000):
        call("classes/duplicate", id=tangled)
    assert timed("account/me")["to_review"] == 0
    assert len(timed("classes/list")) == len(listed) + 1000


with running_server():
    check_largest_class()
    check_largest_series()
    check_hardest_classes()
    check_lists()
    check_most_left_out()
    check_list_of_hardest_classes()
