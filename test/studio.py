"""Runs the built server for a script, and calls it as a lead teacher."""
import contextlib
import json
import os
import subprocess
import time
import urllib.error
import urllib.request
import uuid

URL = os.environ["URL"]
LOGIN = {"email": "lead@example.com", "password": "a-long-password"}
cookie = ""


def call(name, **arguments):
    global cookie
    headers = {"content-type": "application/json", "origin": URL, "cookie": cookie,
               "idempotency-key": str(uuid.uuid4())}
    request = urllib.request.Request(f"{URL}/_calls/{name}", json.dumps(arguments).encode(), headers)
    with urllib.request.urlopen(request, timeout=30) as reply:
        cookie = reply.headers.get("set-cookie", cookie).split(";")[0]
        return json.load(reply)


def release(class_id, lengths=("short", "medium", "full")):
    call("review/submit", seen=call("classes/one", id=class_id)["reviewed"]["stamp"])
    call("review/release", seen=call("classes/one", id=class_id)["reviewed"], lengths=lengths)


def pose_ids(class_id):
    return [slot["id"] for slot in call("classes/one", id=class_id)["sequence"]["slots"]]


def update_pose(class_id, pose_id, **fields):
    slots = call("classes/one", id=class_id)["sequence"]["slots"]
    was = next(slot["pose"] for slot in slots if slot["id"] == pose_id)
    call("poses/update", class_id=class_id, id=pose_id, pose={"was": was, "now": {**was, **fields}})


def sample(title):
    call("samples/load")
    return next(it["id"] for it in call("classes/list") if it["title"] == title)


def released_sample(title):
    class_id = sample(title)
    release(class_id)
    return class_id


def wait_for_server():
    for _ in range(300):
        try:
            return urllib.request.urlopen(f"{URL}/healthz").close()
        except OSError:
            time.sleep(0.1)


@contextlib.contextmanager
def running_server():
    # The scripts all start at once, and this gives play.sh its second or two alone. On a busy machine
    # it can fail with ENOTEMPTY, as it removes its Chromium's profile.
    time.sleep(5)
    settings = {"ADMIN_EMAIL": LOGIN["email"], "ADMIN_PASSWORD": LOGIN["password"]}
    server = subprocess.Popen([os.environ["PROGRAM"]], env={**os.environ, **settings},
                              stderr=subprocess.DEVNULL)
    try:
        wait_for_server()
        call("account/sign_in", **LOGIN)
        yield
    except urllib.error.HTTPError as refusal:
        raise SystemExit(f"{refusal.url}: {refusal.code} {refusal.read().decode()}")
    finally:
        server.terminate()
        server.wait()
