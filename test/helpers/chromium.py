"""Just enough of Chromium's DevTools protocol to open tabs and read them."""
import json
import os
import select
import shutil
import subprocess
import tempfile
import time


class Chromium:
    def __enter__(self):
        self.profile, self.unread, self.last_id = tempfile.mkdtemp(), b"", 0

        # Chromium reads commands from descriptor 3, and replies on 4. It only visits our own server.
        command = 'exec chromium "$@" 3<&0 4>&1 </dev/null >/dev/null 2>&1'
        flags = ["--headless", "--no-sandbox", "--remote-debugging-pipe", f"--user-data-dir={self.profile}"]
        self.process = subprocess.Popen(["sh", "-c", command, "sh", *flags], stdin=subprocess.PIPE, stdout=subprocess.PIPE, bufsize=0)
        return self

    def __exit__(self, *_):
        self.process.terminate()
        self.process.wait()
        shutil.rmtree(self.profile, ignore_errors=True)

    def send(self, method, session=None, **params):
        self.last_id += 1
        command = {"id": self.last_id, "method": method, "params": params}
        self.process.stdin.write(json.dumps(command | ({"sessionId": session} if session else {})).encode() + b"\0")
        while (reply := self.next_message()).get("id") != self.last_id:
            pass
        assert "result" in reply, (method, reply)
        return reply["result"]

    def next_message(self):
        while b"\0" not in self.unread:
            assert select.select([self.process.stdout], [], [], 120)[0], "Chromium didn't reply"
            more = os.read(self.process.stdout.fileno(), 1 << 20)
            assert more, "Chromium has stopped"
            self.unread += more
        message, self.unread = self.unread.split(b"\0", 1)
        return json.loads(message)

    def new_tab(self):
        """Each tab has a window and connections of its own, as another visitor's would."""
        context = self.send("Target.createBrowserContext")["browserContextId"]
        target = self.send("Target.createTarget", url="about:blank", browserContextId=context)["targetId"]
        return Tab(self, self.send("Target.attachToTarget", targetId=target, flatten=True)["sessionId"])


class Tab:
    def __init__(self, browser, session):
        self.browser, self.session = browser, session

    def send(self, method, **params):
        return self.browser.send(method, self.session, **params)

    def open(self, url):
        self.send("Page.navigate", url=url)

    def evaluate(self, expression):
        return self.send("Runtime.evaluate", expression=expression, returnByValue=True)["result"].get("value")

    def text(self):
        """What can be seen."""
        return self.evaluate("document.body?.innerText") or ""

    def wait_for(self, words, seconds=60):
        deadline = time.monotonic() + seconds
        while words not in self.text():
            assert time.monotonic() < deadline, (words, self.text())
            time.sleep(0.1)
