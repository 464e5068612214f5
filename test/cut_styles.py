#!/usr/bin/env python3
"""Reads in Chromium how a pose that's dropped or left out is styled, which a scene's tab can't."""
import json

import chromium
from studio import call, running_server, sample, update_pose


def style_of(tab, row, name, selector):
    """The text, color and line of each match in the row of the pose that has this name."""
    tab.wait_until(f"document.querySelector({json.dumps(row)})")
    return tab.run(f"""[...[...document.querySelectorAll({json.dumps(row)})]
        .find(it => it.querySelector("b, .name").textContent == {json.dumps(name)})
        .querySelectorAll({json.dumps(selector)})]
        .map(it => [it.textContent, getComputedStyle(it).color, getComputedStyle(it).textDecorationLine])""")


def color_of(tab, variable):
    return tab.run(f"""(() => {{
        const probe = document.body.appendChild(document.createElement("i"))
        probe.style.color = "var({variable})"
        return getComputedStyle(probe).color
    }})()""")


def check_morning_flow(tab):
    class_id = sample("Morning flow")
    update_pose(class_id, "tree", lengths="hour_only")

    tab.visit(f"/studio/{class_id}/review")
    clay, gray, plain = (color_of(tab, it) for it in ["--clay", "--muted-foreground", "--foreground"])
    assert len({clay, gray, plain}) == 3
    assert style_of(tab, ".comparison tbody tr", "Tree", "td span") == [
        ["Left out", gray, "none"], ["Left out", gray, "none"], ["2 × 1:30", plain, "none"]]
    assert style_of(tab, ".comparison tbody tr", "Cobra", "td span") == [
        ["Dropped", clay, "none"], ["0:45", plain, "none"], ["1:00", plain, "none"]]

    tab.visit(f"/studio/{class_id}")
    assert style_of(tab, ".pose", "Tree", ".name, .given") == [
        ["Tree", gray, "line-through"], ["Left out", gray, "none"]]
    assert style_of(tab, ".pose", "Cobra", ".name, .given") == [
        ["Cobra", gray, "line-through"], ["Dropped", clay, "none"]]
    assert style_of(tab, ".pose", "Bridge", ".name") == [["Bridge", plain, "none"]]


def check_length_without_version(tab):
    """Nothing is struck through there, even a pose that's saved for the hour."""
    class_id = call("classes/create", details={"title": "Brief"})
    for name, lengths in [("Flow", "every_length"), ("Crow", "hour_only")]:
        pose = {"name": name, "time": {"shortest": "10:00", "longest": "20:00"}, "lengths": lengths}
        call("poses/add", class_id=class_id, before=None, pose=pose)

    tab.visit(f"/studio/{class_id}?length=medium")
    for name in ["Flow", "Crow"]:
        assert style_of(tab, ".pose", name, ".name, .given") == [[name, color_of(tab, "--foreground"), "none"]]


with running_server(), chromium.open_tab() as tab:
    check_morning_flow(tab)
    check_length_without_version(tab)
