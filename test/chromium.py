"""Drives Chromium, for what a scene's tab can't do: be slowed while hidden, or have large text."""
import contextlib
import fcntl
import json
import os
import shutil
import subprocess
import tempfile
import time

import studio


class Tab:
    def __init__(self, commands, replies):
        self.commands, self.replies, self.unread, self.sent = commands, replies, b"", 0
        self.session = None
        self.target = self.send("Target.createTarget", url="about:blank")["targetId"]
        self.session = self.send("Target.attachToTarget", targetId=self.target, flatten=True)["sessionId"]
        self.send("Page.enable")

    def send(self, method, **params):
        self.sent += 1
        command = {"id": self.sent, "method": method, "params": params}
        if self.session:
            command["sessionId"] = self.session
        self.commands.write(json.dumps(command).encode() + b"\0")
        while True:
            while b"\0" not in self.unread:
                more = self.replies.read(1 << 16)
                assert more, "Chromium has gone"
                self.unread += more
            line, self.unread = self.unread.split(b"\0", 1)
            reply = json.loads(line)
            if reply.get("id") == self.sent:
                assert "error" not in reply, (method, reply["error"])
                return reply["result"]

    def run(self, script):
        """Runs JavaScript as if the person had just pressed something, and gives its value."""
        reply = self.send("Runtime.evaluate", expression=script, awaitPromise=True,
                          returnByValue=True, userGesture=True)
        assert "exceptionDetails" not in reply, (script, reply["exceptionDetails"])
        return reply["result"].get("value")

    def wait_until(self, condition):
        deadline = time.monotonic() + 60
        while not self.run(f"Boolean(({condition}))"):
            assert time.monotonic() < deadline, f"never true: {condition}"
            time.sleep(0.02)

    def add_script(self, path):
        """Has each page begin by running this file."""
        self.send("Page.addScriptToEvaluateOnNewDocument", source=path.read_text())

    def visit(self, path):
        name, value = studio.cookie.split("=", 1)
        self.send("Network.setCookie", name=name, value=value, url=studio.URL,
                  secure=name.startswith("__"))
        self.send("Page.navigate", url=studio.URL + path)
        self.wait_until("document.readyState == 'complete' && document.querySelector('main')")

    def start_practice(self, path):
        self.visit(path)

        # A press can come before the page's script has.
        self.wait_until("""document.querySelector(".player")
            || document.querySelector(".toolbar .primary").click()""")

    def click(self, label):
        self.run(f"""[...document.querySelectorAll("button")]
            .find(it => (it.ariaLabel ?? it.textContent.trim()) == {json.dumps(label)}).click()""")

    def hide(self):
        self.cover = self.send("Target.createTarget", url="about:blank")["targetId"]
        self.wait_until("document.hidden")

    def show(self):
        self.send("Target.closeTarget", targetId=self.cover)
        self.send("Page.bringToFront")
        self.wait_until("!document.hidden")


@contextlib.contextmanager
def open_tab():
    program = os.environ.get("CHROME_PATH") or os.environ.get("CHROME") or shutil.which("chromium")
    assert program, "Put chromium on the PATH, or set CHROME_PATH."
    (their_commands, commands), (replies, their_replies) = os.pipe(), os.pipe()

    # Chromium reads its commands from descriptor 3, and replies on 4.
    def connect():
        ends = [fcntl.fcntl(end, fcntl.F_DUPFD, 5) for end in (their_commands, their_replies)]
        os.dup2(ends[0], 3)
        os.dup2(ends[1], 4)

    with tempfile.TemporaryDirectory(ignore_cleanup_errors=True) as profile:
        flags = ["--headless", "--remote-debugging-pipe", f"--user-data-dir={profile}",
                 "--disable-background-networking", "--mute-audio"]
        if os.getuid() == 0:
            flags.append("--no-sandbox")  # It won't start as root otherwise.
        browser = subprocess.Popen([program, *flags], preexec_fn=connect, close_fds=False,
                                   stderr=subprocess.DEVNULL)
        os.close(their_commands)
        os.close(their_replies)
        try:
            yield Tab(open(commands, "wb", buffering=0), open(replies, "rb", buffering=0))
        finally:
            browser.terminate()
            browser.wait()
