#!/usr/bin/env python3
"""Fails unless each link is drawn as the address that it leads to, wherever its post is shown."""
import os
import re

import forum

DISGUISED = "https://evil.example/#/moc.elpmaxe//:sptth"

# Each is a post, as the text before its address, the address, and the text after. A newcomer can
# have ten waiting.
POSTS = [
    ("\u202e", DISGUISED, ""),
    ("ראו את ", "https://example.com/rye", " בבקשה"),
    ("\u202e" * 63, DISGUISED, ""),  # So many leave a browser no room to isolate anything.
    ("\u2069\u202c\u2067\u202e", DISGUISED, "\u202c\u2069 after"),
    ("\u2068\u200f", "https://example.com/#/", "\u200f\u202eelpmaxe.live"),
    ("", "https://example.co", "\u200bm/rye"),
    ("", "https://אב.גד/" + "הו/12/" * 150, ""),  # This has too many parts for an element each.
    ("", "https://אב.גד/הו.זח/1/2", ""),
    ("\u202b", "https://evil.example/אב/https://example.com", ""),
    ("\u202e", DISGUISED + "/rye" * 30, " long enough to wrap"),
]

# A press does nothing until the page's script has come, so this is tried until it works.
OPEN_VOUCH_DIALOG = """document.querySelector('dialog') ? true
  : [...document.querySelectorAll('button')].find(it => it.textContent == 'Vouch for them')?.click()"""


def check(tab, screen, selector, count=len(POSTS)):
    for text, places in forum.measure(tab, selector, count):
        # The page may put marks of its own between an address's parts.
        places = [place for it, place in zip(text, places) if it != "\u200e"]
        text = text.replace("\u200e", "")

        # A quote or an excerpt may have just the start of its address.
        start = text.index("https://")
        address = max((os.path.commonprefix([text[start:], it]) for _, it, _ in POSTS), key=len)

        # A Hebrew word runs from right to left, but has to stay in its own part of the address.
        expected = re.sub("[א-ת]+", lambda word: word[0][::-1], address)
        drawn = forum.as_drawn(address, places[start : start + len(address)])
        assert drawn == expected, f"in {screen}, {expected} reads {drawn}"

        # What follows an invisible character mustn't look like more of the address.
        end = start + len(address)
        if text[end:].startswith("\u200b"):
            gap = max(places[end + 1][0] - places[end - 1][2], places[start][0] - places[end + 1][2])
            assert gap >= 4, f"in {screen}, {address} runs on into {text[end + 1 :]}"


def check_posts(tab, screen, posts):
    """Checks whole posts, in which each address also has to be a link."""
    tab.visit(screen)
    check(tab, screen, ".post .body", len(posts))
    links = tab.evaluate("[...document.querySelectorAll('.body a')].map(a => a.getAttribute('href'))")
    assert sorted(links) == sorted(address for _, address, _ in posts), links


def check_every_screen(admin, tab):
    nia = forum.joined("nia")
    admin_id, nia_id = admin.call("home/me")["id"], nia.call("home/me")["id"]
    ids = [nia.start_topic("".join(it)) for it in POSTS]

    check_posts(tab, "/queue", POSTS)
    check_posts(tab, f"/members/{nia_id}", POSTS)
    tab.wait_for(OPEN_VOUCH_DIALOG)
    check(tab, "the vouch dialog", "dialog .quoted p")

    waiting = admin.call("moderating/queue")["waiting"]
    for post in waiting:
        admin.call("moderating/approve", seen=post["version"])
    for id, post in zip(ids, POSTS):
        check_posts(tab, f"/topics/{id}", [post])
    tab.visit("/")
    check(tab, "the list of topics", ".excerpt")

    for id in ids:
        admin.quote(id)
        admin.call("reporting/report", id=id, edits=0, reason="Spam")
    tab.visit(f"/members/{admin_id}")
    check(tab, "a quote", ".quote blockquote")

    # Once a post is withdrawn, its report has the words.
    admin.call("people/name_regular", id=nia_id)
    for reply in admin.call("profiles/one", id=admin_id, after="")["posts"]:
        admin.call("revising/withdraw", seen=reply["version"])
    for post in waiting:
        nia.call("revising/withdraw", seen=post["version"])
    tab.visit("/queue?tray=reported")
    check(tab, "a report", ".reports blockquote")


with forum.running(width=780) as (admin, tab):
    check_every_screen(admin, tab)
