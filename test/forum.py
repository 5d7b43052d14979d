"""Runs the built forum and calls it, and measures how a tab of Chromium draws its posts."""
import bisect
import contextlib
import http.client
import json
import os
import re
import subprocess
import time

import chromium

PASSWORD = "a-long-password"

# Gives an element's text, and the left, top and right of each character that takes up any room.
MEASURE = """element => {
  const places = [], texts = document.createTreeWalker(element, NodeFilter.SHOW_TEXT)
  while (texts.nextNode()) {
    for (let at = 0; at < texts.currentNode.length; at++) {
      const range = new Range()
      range.setStart(texts.currentNode, at)
      range.setEnd(texts.currentNode, at + 1)
      const box = [...range.getClientRects()].findLast(box => box.width > 0)
      places.push(box && [box.left, box.top, box.right])
    }
  }
  return [element.textContent, places]
}"""


class Member:
    cookie = ""

    def post(self, export, **arguments):
        """Gives the reply's status and its answer."""
        connection = http.client.HTTPConnection("127.0.0.1", int(os.environ["PORT"]), timeout=60)
        headers = {"content-type": "application/json", "origin": os.environ["URL"], "cookie": self.cookie}
        with contextlib.closing(connection):
            connection.request("POST", f"/_calls/{export}", json.dumps(arguments, ensure_ascii=False).encode(), headers)
            reply = connection.getresponse()
            self.cookie = reply.getheader("set-cookie", self.cookie).split(";")[0]
            return reply.status, json.loads(reply.read())

    def call(self, export, expected_status=200, **arguments):
        status, answer = self.post(export, **arguments)
        assert status == expected_status, f"{export} got {status}: {str(answer)[:200]}"
        return answer

    def start_topic(self, body, title="Hi"):
        return self.call("posting/start_topic", board="general", title=title, body=body)

    def quote(self, topic_id):
        self.call("posting/reply", topic_id=topic_id, quoting={"post_id": topic_id, "edits": 0}, body="Why?")

    def take_over(self, tab):
        name, value = self.cookie.split("=", 1)
        tab.send("Network.setCookie", name=name, value=value, url=os.environ["URL"])


def eventually(attempt):
    for _ in range(300):
        try:
            return attempt()
        except (ConnectionRefusedError, IndexError):
            time.sleep(0.1)
    return attempt()


def mailed_codes():
    with open("server.log") as log:
        return re.findall(r"\b\w{4}-\w{4}-\w{4}\b", log.read())


def joined(name):
    number = len(mailed_codes())
    member, details = Member(), {"name": name, "email": f"member{number}@example.com", "password": PASSWORD}
    member.post("account/join", **details)
    member.call("account/join", **details, code=eventually(lambda: mailed_codes()[number]))
    return member


def wait_for_all(tab, selector, count):
    """Waits until there are that many, and returns a script for the list of them."""
    elements = f"[...document.querySelectorAll({json.dumps(selector)})]"
    tab.wait_for(f"{elements}.length == {count}")
    return elements


def measure(tab, selector, count):
    return tab.evaluate(f"{wait_for_all(tab, selector, count)}.map({MEASURE})")


def lines_of(places):
    """Gives the number of the line that each character is on."""
    tops = sorted({place[1] for place in places if place})
    line_starts = [lower for upper, lower in zip(tops, tops[1:]) if lower - upper > 8]
    return [place and bisect.bisect(line_starts, place[1]) for place in places]


def as_drawn(text, places):
    """Puts the characters in the order that a reader meets them, going from left to right."""
    placed = [(line, place[0], it) for it, line, place in zip(text, lines_of(places), places) if place]
    return "".join(character for _, _, character in sorted(placed))


@contextlib.contextmanager
def serving(data, admin_email="admin@example.com"):
    """Starts the server on that folder, and gives that admin, who is added if they're new."""
    settings = {"DATA": data, "ADMIN_EMAIL": admin_email, "ADMIN_PASSWORD": PASSWORD, "SMTP": "log"}
    with open("server.log", "w") as log:
        server = subprocess.Popen([os.environ["PROGRAM"]], env=os.environ | settings, stdout=log, stderr=log)
    try:
        admin = Member()
        eventually(lambda: admin.call("account/sign_in", email=admin_email, password=PASSWORD))
        yield admin
    finally:
        server.terminate()
        server.wait()


@contextlib.contextmanager
def running(width):
    """Starts a forum with no posts, and gives its admin and a tab in which they're signed in."""
    if not chromium.PROGRAM:
        with open(os.environ["SKIP_FILE"], "w") as reason:
            reason.write("Chromium isn't installed")
        raise SystemExit

    with serving(f"data-{time.time_ns()}") as admin, chromium.open_tab() as tab:
        tab.send("Emulation.setDeviceMetricsOverride", width=width, height=800, deviceScaleFactor=1, mobile=False)
        tab.send("Emulation.setScrollbarsHidden", hidden=True)
        admin.take_over(tab)
        yield admin, tab
