"""Drives the built site in a real Chromium, for the scripts beside this file.

They test what a page test can't: tabs that run at the same time, a browser that's killed, and the
browser's own font size and colors.
"""
import fcntl
import http.server
import itertools
import json
import os
import shutil
import signal
import subprocess
import sys
import tempfile
import threading
import time
from concurrent.futures import Future

PATIENCE = 20  # Seconds. Only a failing test waits this long.


def wait_until(read, is_right, what):
    deadline = time.monotonic() + PATIENCE
    while not is_right(value := read()):
        assert time.monotonic() < deadline, f"{what}, but got {value!r}"
        time.sleep(0.02)
    return value


class Files(http.server.SimpleHTTPRequestHandler):
    def __init__(self, *arguments):
        super().__init__(*arguments, directory=os.environ["SITE"])

    def log_message(self, *_):
        pass


class Server(http.server.ThreadingHTTPServer):
    def handle_error(self, *details):
        if not isinstance(sys.exc_info()[1], ConnectionError):
            super().handle_error(*details)


class Browser:
    def __init__(self):
        self.profile = tempfile.TemporaryDirectory(ignore_cleanup_errors=True)
        self.server = Server(("127.0.0.1", 0), Files)
        threading.Thread(target=self.server.serve_forever, daemon=True).start()
        self.ids = itertools.count(1)
        self.replies = {}
        self.events = set()
        self.sending = threading.Lock()
        self.tabs = []
        self.start()
        self.start_afresh()

    def __enter__(self):
        return self

    def __exit__(self, *_):
        self.kill()
        self.profile.cleanup()

    def start(self):
        program = os.environ.get("CHROME_PATH") or shutil.which("chromium")
        assert program, "Chromium has to be on PATH, or named by CHROME_PATH"
        flags = ["--headless", "--mute-audio", "--no-first-run", "--remote-debugging-pipe"]
        flags.append(f"--user-data-dir={self.profile.name}")
        if os.geteuid() == 0:
            flags.append("--no-sandbox")  # Chromium won't start as root otherwise.

        # Chromium reads commands from descriptor 3, and replies on 4.
        (its_input, commands), (replies, its_output) = os.pipe(), os.pipe()
        ends = [fcntl.fcntl(end, fcntl.F_DUPFD, 10) for end in (its_input, its_output)]
        self.process = subprocess.Popen(
            ["bash", "-c", f'exec "$@" 3<&{ends[0]} 4>&{ends[1]}', "bash", program, *flags],
            pass_fds=ends,
            stdout=subprocess.DEVNULL,
            stderr=subprocess.DEVNULL,
            start_new_session=True,
        )
        for end in [its_input, its_output, *ends]:
            os.close(end)
        self.commands = open(commands, "wb")
        threading.Thread(target=self.read_replies, args=[replies], daemon=True).start()

    def kill(self):
        os.killpg(self.process.pid, signal.SIGKILL)
        self.process.wait()
        self.commands.close()
        self.tabs = []

    def read_replies(self, pipe):
        unread = b""
        while chunk := os.read(pipe, 1 << 16):
            *messages, unread = (unread + chunk).split(b"\0")
            for message in map(json.loads, messages):
                if "id" in message:
                    self.replies.pop(message["id"]).set_result(message)
                else:
                    self.events.add((message.get("sessionId"), message["method"]))
        os.close(pipe)

    def call(self, method, session=None, **params):
        message = {"id": next(self.ids), "method": method, "params": params}
        if session:
            message["sessionId"] = session
        reply = self.replies[message["id"]] = Future()
        with self.sending:
            self.commands.write(json.dumps(message).encode() + b"\0")
            self.commands.flush()
        answer = reply.result(PATIENCE)
        assert "error" not in answer, f"{method}: {answer['error']}"
        return answer["result"]

    def start_afresh(self):
        """Closes every tab, and moves to an origin that has nothing saved."""
        for tab in list(self.tabs):
            tab.close()
        self.origin = f"http://case{next(self.ids)}.localhost:{self.server.server_port}"

    def open(self, query):
        tab = Tab(self)
        tab.visit(query)
        return tab


class Tab:
    def __init__(self, browser):
        self.browser = browser
        self.id = browser.call("Target.createTarget", url="about:blank", newWindow=True)["targetId"]
        attached = browser.call("Target.attachToTarget", targetId=self.id, flatten=True)
        self.session = attached["sessionId"]
        browser.tabs.append(self)

    def call(self, method, **params):
        return self.browser.call(method, self.session, **params)

    def has_heard(self, event):
        return (self.session, event) in self.browser.events

    def close(self):
        self.browser.call("Target.closeTarget", targetId=self.id)
        self.browser.tabs.remove(self)

    def run(self, script):
        answer = self.call(
            "Runtime.evaluate", expression=script, returnByValue=True, awaitPromise=True
        )
        assert "exceptionDetails" not in answer, f"{script}: {answer['result']}"
        return answer["result"].get("value")

    def start_visit(self, query):
        self.call("Page.navigate", url=f"{self.browser.origin}/{query}")

    def visit(self, query):
        may_leave = "dispatchEvent(new Event('beforeunload', { cancelable: true }))"
        wait_until(lambda: self.run(may_leave), bool, "wanted the last save to finish")
        self.start_visit(query)
        self.expect("Send up the pickers")

    def text(self, selector="body"):
        return self.run(f"document.querySelector({selector!r})?.innerText ?? ''")

    def expect(self, words, selector="body"):
        wait_until(lambda: self.text(selector), lambda shown: words in shown, f"wanted {words!r}")

    def standing_spots(self):
        """The letters under each picker's feet, or "" for one who's waiting."""
        return self.run("""[...document.querySelectorAll('.crew li')].map((_, i) =>
            [...document.querySelectorAll(`.spot.shirt-${i}`)].map(s => s.textContent).join(''))""")

    def expect_standing(self, wanted):
        wait_until(self.standing_spots, lambda seen: seen == wanted, f"wanted {wanted}")

    def choose(self, letters):
        for letter in letters.replace(" ", "").lower():
            for kind in ["keyDown", "keyUp"]:
                self.call("Input.dispatchKeyEvent", type=kind, key=letter)

    def press(self, label):
        self.run(f"{button(label)}.click()")

    def play(self, *steps):
        """A step in capitals, such as "BCD EGI", chooses those spots. Any other is a button."""
        for step in steps:
            if step.isupper():
                self.choose(step)
            else:
                self.press(step)

    def harvest(self):
        self.play("Send up the pickers", "Skip")


def button(label):
    """A script that finds the button with this label."""
    return f"""[...document.querySelectorAll('button')]
        .find(button => (button.ariaLabel ?? button.innerText.trim()) == {label!r})"""
