#!/usr/bin/env python3
"""Fails unless each link is drawn from left to right, as the address that it leads to."""
import bisect
import http.client
import json
import os
import re
import subprocess
import time

import chromium

PASSWORD = "a-long-password"

# Each is a post, as the text before its address, the address, and the text after.
POSTS = [
    ("\u202e", "https://evil.example/#/moc.elpmaxe//:sptth", ""),
    ("ראו את ", "https://example.com/rye", " בבקשה"),
]

# For each element, gives its text and the left and top of each character.
MEASURE = """[...document.querySelectorAll(%s)].map(element => {
  const places = [], texts = document.createTreeWalker(element, NodeFilter.SHOW_TEXT)
  while (texts.nextNode()) {
    for (let at = 0; at < texts.currentNode.length; at++) {
      const range = new Range()
      range.setStart(texts.currentNode, at)
      range.setEnd(texts.currentNode, at + 1)
      const box = [...range.getClientRects()].findLast(box => box.width > 0)
      places.push(box && [box.left, box.top])
    }
  }
  return [element.textContent, places]
})"""


class Member:
    cookie = ""

    def call(self, export, **arguments):
        connection = http.client.HTTPConnection("127.0.0.1", int(os.environ["PORT"]), timeout=60)
        headers = {"content-type": "application/json", "origin": os.environ["URL"]}
        connection.request("POST", f"/_calls/{export}", json.dumps(arguments), headers | {"cookie": self.cookie})
        reply = connection.getresponse()
        answer = json.loads(reply.read())
        assert reply.status == 200 or export == "account/join", f"{export} got {reply.status}: {answer}"
        self.cookie = reply.getheader("set-cookie", self.cookie).split(";")[0]
        return answer


def eventually(attempt):
    for _ in range(300):
        try:
            return attempt()
        except (ConnectionRefusedError, IndexError):
            time.sleep(0.1)
    return attempt()


def joined(name):
    member, details = Member(), {"name": name, "email": f"{name}@example.com", "password": PASSWORD}
    member.call("account/join", **details)
    code = eventually(lambda: re.findall(r"\b\w{4}-\w{4}-\w{4}\b", open("server.log").read())[0])
    member.call("account/join", **details, code=code)
    return member


def as_drawn(text, places):
    """Puts the characters in the order that a reader meets them, going from left to right."""
    tops = sorted({top for _, top in places})
    line_starts = [lower for upper, lower in zip(tops, tops[1:]) if lower - upper > 8]
    placed = [(bisect.bisect(line_starts, top), left, it) for it, (left, top) in zip(text, places)]
    return "".join(character for _, _, character in sorted(placed))


def check(tab, screen, selector):
    tab.wait_for(f"document.querySelectorAll({json.dumps(selector)}).length == {len(POSTS)}")
    for text, places in tab.evaluate(MEASURE % json.dumps(selector)):
        address = next(address for _, address, _ in POSTS if address in text)
        drawn = as_drawn(address, places[text.index(address) :][: len(address)])
        assert drawn == address, f"in {screen}, {address} reads {drawn}"


def check_posts(tab, screen):
    """Checks the newcomer's posts, in which each address also has to be a link."""
    tab.visit(screen)
    check(tab, screen, ".post:has(.standing) .body")
    links = tab.evaluate("[...document.querySelectorAll('.body a')].map(a => a.getAttribute('href'))")
    assert sorted(links) == sorted(address for _, address, _ in POSTS), links


def check_every_screen(tab):
    admin = Member()
    eventually(lambda: admin.call("account/sign_in", email="admin@example.com", password=PASSWORD))
    name, value = admin.cookie.split("=", 1)
    tab.send("Network.setCookie", name=name, value=value, url=os.environ["URL"])
    nia = joined("nia")
    topic = admin.call("posting/start_topic", board="general", title="Bread", body="About bread")
    for post in POSTS:
        nia.call("posting/reply", topic_id=topic, body="".join(post))

    check_posts(tab, "/queue")
    for post in admin.call("moderating/queue")["waiting"]:
        admin.call("moderating/approve", seen=post["version"])
    check_posts(tab, f"/topics/{topic}")


if not chromium.PROGRAM:
    with open(os.environ["SKIP_FILE"], "w") as reason:
        reason.write("Chromium isn't installed")
    raise SystemExit

settings = {"ADMIN_EMAIL": "admin@example.com", "ADMIN_PASSWORD": PASSWORD, "SMTP": "log"}
with open("server.log", "w") as log:
    server = subprocess.Popen([os.environ["PROGRAM"]], env=os.environ | settings, stdout=log, stderr=log)
try:
    with chromium.open_tab() as tab:
        check_every_screen(tab)
finally:
    server.terminate()
    server.wait()
