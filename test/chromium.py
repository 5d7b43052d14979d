"""Drives one tab of Chromium, for the scripts that have to know where a character is drawn."""
import contextlib
import json
import os
import shutil
import subprocess
import time

PROGRAM = shutil.which("chromium") or shutil.which("chromium-browser")


class Tab:
    def __init__(self, browser):
        self.browser, self.session, self.number, self.unread = browser, {}, 0, b""
        target = self.send("Target.createTarget", url="about:blank")
        self.session = self.send("Target.attachToTarget", **target, flatten=True)

    def send(self, method, **params):
        self.number += 1
        request = {"id": self.number, "method": method, "params": params, **self.session}
        self.browser.stdin.write(json.dumps(request).encode() + b"\0")
        self.browser.stdin.flush()
        while True:
            while b"\0" not in self.unread:
                more = self.browser.stdout.read1()
                assert more, "Chromium has stopped"
                self.unread += more
            line, self.unread = self.unread.split(b"\0", 1)
            message = json.loads(line)
            if message.get("id") == self.number:
                assert "result" in message, message
                return message["result"]

    def evaluate(self, script):
        answer = self.send("Runtime.evaluate", expression=script, returnByValue=True)
        assert "exceptionDetails" not in answer, answer
        return answer["result"].get("value")

    def wait_for(self, script):
        for _ in range(600):
            if self.evaluate(script):
                return
            time.sleep(0.1)
        raise SystemExit(f"this never came true: {script}")

    def visit(self, address):
        self.evaluate("window.isLeft = true")
        self.send("Page.navigate", url=os.environ["URL"].rstrip("/") + address)
        self.wait_for("!window.isLeft && document.readyState == 'complete'")


@contextlib.contextmanager
def open_tab():
    # Chromium reads its commands from descriptor 3, and answers on 4.
    command = ["sh", "-c", 'exec "$@" 3<&0 4>&1 >/dev/null 2>&1', "sh", PROGRAM]
    flags = ["--headless", "--no-sandbox", "--remote-debugging-pipe", "--user-data-dir=profile"]
    browser = subprocess.Popen(command + flags, stdin=subprocess.PIPE, stdout=subprocess.PIPE)
    try:
        yield Tab(browser)
    finally:
        browser.stdin.close()  # It then exits, along with its own processes.
        browser.wait()
