#!/usr/bin/env python3
"""Fails unless each link is drawn as the address that it leads to, wherever its post is shown."""
import bisect
import http.client
import json
import os
import re
import subprocess
import time

import chromium

PASSWORD = "a-long-password"

DISGUISED = "https://evil.example/#/moc.elpmaxe//:sptth"

# Each is a post, as the text before its address, the address, and the text after. A newcomer can
# have ten waiting.
POSTS = [
    ("\u202e", DISGUISED, ""),
    ("ראו את ", "https://example.com/rye", " בבקשה"),
    ("\u202e" * 63, DISGUISED, ""),  # So many leave a browser no room to isolate anything.
    ("\u2069\u202c\u2067\u202e", DISGUISED, "\u202c\u2069 after"),
    ("\u2068\u200f", "https://example.com/#/", "\u200f\u202eelpmaxe.live"),
    ("", "https://example.co", "\u200bm/rye"),
    ("", "https://אב.גד/" + "הו/12/" * 150, ""),  # This has too many parts for an element each.
    ("", "https://אב.גד/הו.זח/1/2", ""),
    ("\u202b", "https://evil.example/אב/https://example.com", ""),
    ("\u202e", DISGUISED + "/rye" * 30, " long enough to wrap"),
]

# For each element, gives its text and the left, top and right of each character.
MEASURE = """[...document.querySelectorAll(%s)].map(element => {
  const places = [], texts = document.createTreeWalker(element, NodeFilter.SHOW_TEXT)
  while (texts.nextNode()) {
    for (let at = 0; at < texts.currentNode.length; at++) {
      const range = new Range()
      range.setStart(texts.currentNode, at)
      range.setEnd(texts.currentNode, at + 1)
      const box = [...range.getClientRects()].findLast(box => box.width > 0)
      places.push(box && [box.left, box.top, box.right])
    }
  }
  return [element.textContent, places]
})"""

# A press does nothing until the page's script has come, so this is tried until it works.
OPEN_VOUCH_DIALOG = """document.querySelector('dialog') ? true
  : [...document.querySelectorAll('button')].find(it => it.textContent == 'Vouch for them')?.click()"""


class Member:
    cookie = ""

    def call(self, export, **arguments):
        connection = http.client.HTTPConnection("127.0.0.1", int(os.environ["PORT"]), timeout=60)
        headers = {"content-type": "application/json", "origin": os.environ["URL"]}
        connection.request("POST", f"/_calls/{export}", json.dumps(arguments), headers | {"cookie": self.cookie})
        reply = connection.getresponse()
        answer = json.loads(reply.read())
        assert reply.status == 200 or export == "account/join", f"{export} got {reply.status}: {answer}"
        self.cookie = reply.getheader("set-cookie", self.cookie).split(";")[0]
        return answer


def eventually(attempt):
    for _ in range(300):
        try:
            return attempt()
        except (ConnectionRefusedError, IndexError):
            time.sleep(0.1)
    return attempt()


def joined(name):
    member, details = Member(), {"name": name, "email": f"{name}@example.com", "password": PASSWORD}
    member.call("account/join", **details)
    code = eventually(lambda: re.findall(r"\b\w{4}-\w{4}-\w{4}\b", open("server.log").read())[0])
    member.call("account/join", **details, code=code)
    return member


def as_drawn(text, places):
    """Puts the characters in the order that a reader meets them, going from left to right."""
    tops = sorted({top for _, top, _ in places})
    line_starts = [lower for upper, lower in zip(tops, tops[1:]) if lower - upper > 8]
    placed = [(bisect.bisect(line_starts, top), left, it) for it, (left, top, _) in zip(text, places)]
    return "".join(character for _, _, character in sorted(placed))


def check(tab, screen, selector, count=len(POSTS)):
    tab.wait_for(f"document.querySelectorAll({json.dumps(selector)}).length == {count}")
    for text, places in tab.evaluate(MEASURE % json.dumps(selector)):
        # The page may put marks of its own between an address's parts.
        places = [place for it, place in zip(text, places) if it != "\u200e"]
        text = text.replace("\u200e", "")

        # A quote or an excerpt may have just the start of its address.
        start = text.index("https://")
        address = max((os.path.commonprefix([text[start:], it]) for _, it, _ in POSTS), key=len)

        # A Hebrew word runs from right to left, but has to stay in its own part of the address.
        expected = re.sub("[א-ת]+", lambda word: word[0][::-1], address)
        drawn = as_drawn(address, places[start : start + len(address)])
        assert drawn == expected, f"in {screen}, {expected} reads {drawn}"

        # What follows an invisible character mustn't look like more of the address.
        end = start + len(address)
        if text[end:].startswith("\u200b"):
            gap = max(places[end + 1][0] - places[end - 1][2], places[start][0] - places[end + 1][2])
            assert gap >= 4, f"in {screen}, {address} runs on into {text[end + 1 :]}"


def check_posts(tab, screen, posts):
    """Checks whole posts, in which each address also has to be a link."""
    tab.visit(screen)
    check(tab, screen, ".post .body", len(posts))
    links = tab.evaluate("[...document.querySelectorAll('.body a')].map(a => a.getAttribute('href'))")
    assert sorted(links) == sorted(address for _, address, _ in posts), links


def check_every_screen(tab):
    admin = Member()
    eventually(lambda: admin.call("account/sign_in", email="admin@example.com", password=PASSWORD))
    name, value = admin.cookie.split("=", 1)
    tab.send("Network.setCookie", name=name, value=value, url=os.environ["URL"])
    nia = joined("nia")
    admin_id, nia_id = admin.call("home/me")["id"], nia.call("home/me")["id"]
    ids = [nia.call("posting/start_topic", board="general", title="Hi", body="".join(it)) for it in POSTS]

    check_posts(tab, "/queue", POSTS)
    check_posts(tab, f"/members/{nia_id}", POSTS)
    tab.wait_for(OPEN_VOUCH_DIALOG)
    check(tab, "the vouch dialog", "dialog .quoted p")

    waiting = admin.call("moderating/queue")["waiting"]
    for post in waiting:
        admin.call("moderating/approve", seen=post["version"])
    for id, post in zip(ids, POSTS):
        check_posts(tab, f"/topics/{id}", [post])
    tab.visit("/")
    check(tab, "the list of topics", ".excerpt")

    for id in ids:
        admin.call("posting/reply", topic_id=id, quoting={"post_id": id, "edits": 0}, body="Why?")
        admin.call("reporting/report", id=id, edits=0, reason="Spam")
    tab.visit(f"/members/{admin_id}")
    check(tab, "a quote", ".quote blockquote")

    # Once a post is withdrawn, its report has the words.
    admin.call("people/name_regular", id=nia_id)
    for reply in admin.call("profiles/one", id=admin_id, after="")["posts"]:
        admin.call("revising/withdraw", seen=reply["version"])
    for post in waiting:
        nia.call("revising/withdraw", seen=post["version"])
    tab.visit("/queue?tray=reported")
    check(tab, "a report", ".reports blockquote")


if not chromium.PROGRAM:
    with open(os.environ["SKIP_FILE"], "w") as reason:
        reason.write("Chromium isn't installed")
    raise SystemExit

settings = {"ADMIN_EMAIL": "admin@example.com", "ADMIN_PASSWORD": PASSWORD, "SMTP": "log"}
with open("server.log", "w") as log:
    server = subprocess.Popen([os.environ["PROGRAM"]], env=os.environ | settings, stdout=log, stderr=log)
try:
    with chromium.open_tab() as tab:
        check_every_screen(tab)
finally:
    server.terminate()
    server.wait()
