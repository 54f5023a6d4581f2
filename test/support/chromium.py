"""Drives the built page in a real Chromium, in real time, for what a page test can't do."""
import fcntl
import functools
import http.server
import json
import os
import select
import shutil
import signal
import subprocess
import tempfile
import threading
import time

PATIENCE = 120  # seconds


class Quiet(http.server.SimpleHTTPRequestHandler):
    def log_message(self, *_):
        pass


def serve():
    """Serves the built site until the script ends, and gives the address of oak tree 7."""
    handler = functools.partial(Quiet, directory=os.environ["SITE"])
    server = http.server.ThreadingHTTPServer(("127.0.0.1", 0), handler)
    threading.Thread(target=server.serve_forever, daemon=True).start()
    return f"http://127.0.0.1:{server.server_port}/?wood=oak&tree=7"


def new_profile():
    return tempfile.TemporaryDirectory(ignore_cleanup_errors=True)


def expect(seen, right):
    assert seen == right, f"expected {right!r}, but saw {seen!r}"


class Browser:
    """One tab of a Chromium that's killed, as in a crash, when its `with` block ends."""

    def __init__(self, profile, flags=()):
        program = os.environ.get("CHROME_PATH") or shutil.which("chromium")
        (commands, self.commands), (self.replies, replies) = os.pipe(), os.pipe()

        def connect_pipes():
            ends = [fcntl.fcntl(end, fcntl.F_DUPFD, 5) for end in (commands, replies)]
            os.dup2(ends[0], 3)
            os.dup2(ends[1], 4)

        self.process = subprocess.Popen(
            [program, "--headless", "--no-sandbox", "--remote-debugging-pipe",
             "--disable-background-networking", f"--user-data-dir={profile}", *flags],
            preexec_fn=connect_pipes, close_fds=False, start_new_session=True,
            stdout=subprocess.DEVNULL, stderr=subprocess.DEVNULL,
        )
        os.close(commands)
        os.close(replies)
        self.unread, self.last_id, self.session = b"", 0, None
        tab = self.send("Target.createTarget", url="about:blank")["targetId"]
        self.session = self.send("Target.attachToTarget", targetId=tab, flatten=True)["sessionId"]
        self.resize(1280, 800)

    def __enter__(self):
        return self

    def __exit__(self, *_):
        os.killpg(self.process.pid, signal.SIGKILL)
        self.process.wait()
        os.close(self.commands)
        os.close(self.replies)

    def send(self, method, **params):
        self.last_id += 1
        command = {"id": self.last_id, "method": method, "params": params}
        if not method.startswith(("Browser.", "Target.")):
            command["sessionId"] = self.session
        os.write(self.commands, json.dumps(command).encode() + b"\0")
        while True:
            while b"\0" not in self.unread:
                assert select.select([self.replies], [], [], PATIENCE)[0], f"{method} hung"
                more = os.read(self.replies, 1 << 20)
                assert more, "Chromium has gone"
                self.unread += more
            text, self.unread = self.unread.split(b"\0", 1)
            reply = json.loads(text)
            if reply.get("id") == self.last_id:
                assert "error" not in reply, reply
                return reply["result"]

    def run(self, script):
        reply = self.send("Runtime.evaluate", expression=script, returnByValue=True, awaitPromise=True)
        assert "exceptionDetails" not in reply, reply
        return reply["result"].get("value")

    def resize(self, width, height, is_phone=False):
        self.send("Emulation.setDeviceMetricsOverride",
                  width=width, height=height, deviceScaleFactor=1, mobile=is_phone)
        self.send("Emulation.setTouchEmulationEnabled", enabled=is_phone, maxTouchPoints=5)

    def visit(self, address):
        self.send("Page.navigate", url=address)
        self.wait_for_text("Start hunting")

    def save(self, season):
        self.run(f"localStorage.season = {json.dumps(json.dumps(season))}")

    def text(self):
        return self.run("document.body?.innerText ?? ''")

    def wait_until(self, condition, what, patience=PATIENCE):
        deadline = time.monotonic() + patience
        while not condition():
            assert time.monotonic() < deadline, f"never saw {what} in:\n{self.text()}"
            time.sleep(0.05)

    def wait_for_text(self, text, patience=PATIENCE):
        self.wait_until(lambda: text in self.text(), repr(text), patience)

    def middle_of(self, label):
        self.wait_for_text(label)
        return self.run(f"""{{
          const button = [...document.querySelectorAll("button")]
            .find(it => it.textContent.trim() == {json.dumps(label)})
          button.scrollIntoView({{block: "nearest"}})
          const box = button.getBoundingClientRect();
          [box.x + box.width / 2, box.y + box.height / 2]
        }}""")

    def click_at(self, x, y):
        for kind in "mousePressed", "mouseReleased":
            self.send("Input.dispatchMouseEvent", type=kind, x=x, y=y, button="left", clickCount=1)

    def click(self, label):
        self.click_at(*self.middle_of(label))

    def on_screen(self, x, y):
        return self.run(f"""{{
          const trunk = document.querySelector("#trunk"), box = trunk.getBoundingClientRect()
          const scale = 2 * box.width / trunk.width;
          [box.x + {x} * scale, box.y + {y} * scale]
        }}""")

    def peck(self, x, y):
        self.click_at(*self.on_screen(x, y))

    def time_left(self):
        return float(self.run("document.querySelector('[role=timer]').textContent").split()[0])

    def start_hunt(self, label):
        """Presses the button that leads to a hunt, and waits for its clock to run."""
        self.click(label)
        self.wait_until(lambda: self.run("!!document.querySelector('.phase-hunting')"), "a hunt")
        left = self.time_left()
        self.wait_until(lambda: self.time_left() < left, "the clock run")
