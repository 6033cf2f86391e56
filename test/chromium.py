"""Drives the built site in Chromium, for what a page test can't do to a browser."""
import contextlib
import functools
import http.server
import json
import os
import shutil
import subprocess
import tempfile
import threading
import time


class Files(http.server.SimpleHTTPRequestHandler):
    def log_message(self, *_):
        pass


class Tab:
    def __init__(self, commands, replies, downloads):
        self.commands, self.replies, self.downloads = commands, replies, downloads
        self.unread, self.last_id, self.session = b"", 0, None
        self.call("Browser.setDownloadBehavior", behavior="allow", downloadPath=downloads)
        target = self.call("Target.createTarget", url="about:blank")["targetId"]
        self.session = self.call("Target.attachToTarget", targetId=target, flatten=True)["sessionId"]

    def call(self, method, **params):
        """Sends a DevTools command, and gives its result."""
        self.last_id += 1
        command = {"id": self.last_id, "method": method, "params": params}
        if self.session and not method.startswith("Browser."):
            command["sessionId"] = self.session
        self.commands.write(json.dumps(command).encode() + b"\0")
        while True:
            while b"\0" not in self.unread:
                more = self.replies.read(1 << 20)
                assert more, "Chromium has gone"
                self.unread += more
            text, self.unread = self.unread.split(b"\0", 1)
            reply = json.loads(text)
            if reply.get("id") == self.last_id:
                assert "error" not in reply, reply
                return reply["result"]

    def run(self, script):
        """Gives the value of some JavaScript, in which `all(selector)` lists elements."""
        script = "{ const all = selector => [...document.querySelectorAll(selector)]; %s }" % script
        reply = self.call("Runtime.evaluate", expression=script, returnByValue=True, awaitPromise=True)
        assert "exceptionDetails" not in reply, reply
        return reply["result"].get("value")

    def wait_until(self, what, condition):
        deadline = time.monotonic() + 30
        while not condition():
            assert time.monotonic() < deadline, f"gave up waiting until {what}"
            time.sleep(0.1)

    def reload(self):
        self.run("window.isOld = true")
        self.call("Page.reload")
        self.wait_until("the page reloads", lambda: self.run("!window.isOld && all('canvas').length"))

    def click(self, label):
        self.run(f"all('button').find(it => it.textContent.trim().startsWith({json.dumps(label)})).click()")

    def set(self, label, value):
        self.run(f"""
            const field = all('[aria-label={json.dumps(label)}]')[0];
            field.value = {json.dumps(value)};
            for (const kind of ['input', 'change']) field.dispatchEvent(new Event(kind, {{bubbles: true}}))""")

    def send(self, label):
        """Sends a sheet or a strip, and waits while she circles it."""
        self.click(label)
        self.wait_until("she has circled it", lambda: not self.run("all('[aria-busy=true]').length"))

    def take_portrait(self):
        self.click("Take the portrait")

        def is_taken():
            self.click("Press the shutter")
            return self.run("all('#verdict').length")

        self.wait_until("the portrait is taken", is_taken)


@contextlib.contextmanager
def open_sitting(number, *flags):
    """Opens the sitting in a new browser, with the faces holding still."""
    program = os.environ.get("CHROME_PATH") or shutil.which("chromium") or "google-chrome"
    handler = functools.partial(Files, directory=os.environ["SITE"])
    server = http.server.ThreadingHTTPServer(("127.0.0.1", 0), handler)
    threading.Thread(target=server.serve_forever, daemon=True).start()
    with tempfile.TemporaryDirectory(ignore_cleanup_errors=True) as folder:
        # Chromium reads commands from file 3, and replies on file 4. Root can't have its sandbox.
        browser = subprocess.Popen(
            ["sh", "-c", 'exec "$@" 3<&0 4>&1 </dev/null >/dev/null 2>&1', "sh", program, "--headless",
             "--remote-debugging-pipe", f"--user-data-dir={folder}/profile", "--window-size=1280,1500",
             "--force-prefers-reduced-motion", *flags, *(["--no-sandbox"] if os.getuid() == 0 else [])],
            stdin=subprocess.PIPE, stdout=subprocess.PIPE, bufsize=0)
        try:
            os.mkdir(f"{folder}/downloads")
            tab = Tab(browser.stdin, browser.stdout, f"{folder}/downloads")
            tab.call("Page.navigate", url=f"http://127.0.0.1:{server.server_port}/?sitting={number}")
            heading = f"Sitting {number},"
            tab.wait_until("the page opens", lambda: heading in (tab.run("document.body?.innerText") or ""))
            yield tab
        finally:
            browser.terminate()
            browser.wait()
            server.shutdown()
