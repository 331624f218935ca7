#!/usr/bin/env python3
"""Checks what a page test can't, with the built site in a real Chromium."""
import contextlib
import fcntl
import functools
import http.server
import json
import os
import signal
import subprocess
import tempfile
import threading
import time
import unittest


class Tab:
    """A tab that's driven through Chromium's DevTools pipe."""

    def __init__(self, commands, replies):
        self.commands, self.replies = commands, replies
        self.unread, self.sent, self.session = b"", 0, {}
        target = self.call("Target.createTarget", url=address)
        self.session = self.call("Target.attachToTarget", flatten=True, **target)
        self.wait_for("document.querySelector('#map') != null")

    def call(self, method, **params):
        self.sent += 1
        command = {"id": self.sent, "method": method, "params": params, **self.session}
        os.write(self.commands, json.dumps(command).encode() + b"\0")
        while True:
            while b"\0" not in self.unread:
                more = os.read(self.replies, 65536)
                assert more, "Chromium has gone"
                self.unread += more
            text, self.unread = self.unread.split(b"\0", 1)
            reply = json.loads(text)
            if reply.get("id") == self.sent:
                return reply["result"]

    def run(self, script):
        reply = self.call("Runtime.evaluate", expression=script, returnByValue=True)
        assert "exceptionDetails" not in reply, reply
        return reply["result"].get("value")

    def wait_for(self, condition):
        deadline = time.monotonic() + 20
        while not self.run(condition):
            assert time.monotonic() < deadline, f"never true: {condition}"
            time.sleep(0.1)

    def click(self, selector):
        x, y = self.run(f"""{{
            const box = document.querySelector({json.dumps(selector)}).getBoundingClientRect();
            [box.x + box.width / 2, box.y + box.height / 2]
        }}""")
        for kind in ["mousePressed", "mouseReleased"]:
            self.call("Input.dispatchMouseEvent", type=kind, x=x, y=y, button="left", clickCount=1)
        time.sleep(1.5)

    def press(self, key, **details):
        self.call("Input.dispatchKeyEvent", type="keyDown", key=key, **details)
        self.call("Input.dispatchKeyEvent", type="keyUp", key=key)


@contextlib.contextmanager
def open_tab(profile):
    """Starts a browser, and kills it afterward."""
    (its_commands, commands), (replies, its_replies) = os.pipe(), os.pipe()

    def pass_pipes():
        ends = [fcntl.fcntl(end, fcntl.F_DUPFD, 5) for end in (its_commands, its_replies)]
        os.dup2(ends[0], 3)
        os.dup2(ends[1], 4)

    browser = subprocess.Popen(
        [os.environ.get("CHROME_PATH", "chromium"), "--headless=new", "--no-sandbox",
         "--disable-background-networking", "--window-size=1400,1000", "--remote-debugging-pipe",
         f"--user-data-dir={profile}"],
        preexec_fn=pass_pipes, close_fds=False, start_new_session=True, stderr=subprocess.DEVNULL)
    os.close(its_commands)
    os.close(its_replies)
    try:
        yield Tab(commands, replies)
    finally:
        os.killpg(browser.pid, signal.SIGKILL)
        browser.wait()


class QuietHandler(http.server.SimpleHTTPRequestHandler):
    def log_message(self, *_):
        pass


def temporary_folder():
    return unittest.enterModuleContext(tempfile.TemporaryDirectory(ignore_cleanup_errors=True))


def setUpModule():
    global address
    handler = functools.partial(QuietHandler, directory=os.environ["SITE"])
    server = http.server.ThreadingHTTPServer(("127.0.0.1", 0), handler)
    threading.Thread(target=server.serve_forever, daemon=True).start()
    address = f"http://127.0.0.1:{server.server_port}/"


class RealBrowser(unittest.TestCase):
    # A page test can't look at the page while print() is holding it still.
    def test_the_print_button_prints_the_finished_map_even_part_way_through(self):
        broken = "document.querySelectorAll('#map .tone-broken').length"
        with open_tab(temporary_folder()) as tab:
            tab.click(".toolbar .primary")
            tab.click("[role=tab][aria-selected=false]")
            tab.click("[aria-label='Show move 3']")
            self.assertEqual(tab.run(broken), 28)
            tab.run(f"addEventListener('beforeprint', () => window.printed = {broken})")
            tab.click(".move-sheet header button:last-child")
            tab.wait_for("'printed' in window")
            self.assertEqual(tab.run("printed"), 0)

    # A page test can't reach the Edit menu, whose Undo puts old text in whichever field had it.
    def test_the_browsers_own_undo_corrects_nothing(self):
        count = "document.querySelector('#pallet-count').value"
        with open_tab(temporary_folder()) as tab:
            tab.click("[role=tab]:last-of-type")
            for field, typed in [("#pallet-count", "40"), ("#pallet-rating", "450")]:
                tab.click(field)
                tab.run("document.activeElement.select()")
                tab.call("Input.insertText", text=typed)
                tab.press("Enter", text="\r", windowsVirtualKeyCode=13)

            for command in ["undo", "undo", "redo"]:
                tab.press("Undo", commands=[command])
                self.assertEqual(tab.run(count), "40")

            tab.click("[role=tab]")
            tab.click("[role=tab]:last-of-type")
            self.assertEqual(tab.run(count), "40")
            self.assertEqual(tab.run("document.querySelector('#pallet-rating').value"), "450")

    def test_the_latest_edits_outlast_a_browser_that_is_killed(self):
        names = ["1A", "1B", "1C", "2A", "2B", "2C"]
        profile = temporary_folder()
        with open_tab(profile) as tab:
            for name in names:
                tab.click(f"[aria-label='Strip {name}']")
            time.sleep(5)

        ticked = "document.querySelector('.guide small').textContent"
        with open_tab(profile) as tab:
            tab.wait_for(f"{ticked} == '{', '.join(names)}'")


if __name__ == "__main__":
    unittest.main()
