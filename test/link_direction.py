#!/usr/bin/env python3
"""Fails unless each link is drawn as the address that it leads to, wherever its post is shown."""
import os
import re

import forum
import tour

DISGUISED = "https://evil.example/#/moc.elpmaxe//:sptth"

# Each is a post, as the text before its address, the address, and the text after.
POSTS = [
    ("\u202e", DISGUISED, ""),
    ("ראו את ", "https://example.com/rye", " בבקשה"),
    ("\u202e" * 63, DISGUISED, ""),  # So many leave a browser no room to isolate anything.
    ("\u2069\u202c\u2067\u202e", DISGUISED, "\u202c\u2069 after"),
    ("\u2068\u200f", "https://example.com/#/", "\u200f\u202eelpmaxe.live"),
    ("", "https://example.co", "\u200bm/rye"),
    ("", "https://אב.גד/" + "הו/12/" * 150, ""),  # This has too many parts for an element each.
    ("", "https://אב.גד/הו.זח/1/2", ""),
    ("\u202b", "https://evil.example/אב/https://example.com", ""),
    ("\u202e", DISGUISED + "/rye" * 30, " long enough to wrap"),
    ("\u202eeyr/m", "https://example.co", ""),  # What's before this is drawn after it.
    ("אב1", "https://10.0.0.1", '"גד'),
    ("", "https://example.co", "\u200b\nm/rye"),  # A heading draws nothing for these two.
    ("\u202e" + "." * 180, "https://example.com.evil.example", ""),  # This is cut short at "com".
]

# A tab's label can't be measured, so this draws the same text where it can be.
DRAW_LABEL = """document.body.append(Object.assign(window.label ??= document.createElement("p"), {
  textContent: document.title,
}))"""


def check_address(screen, text, places, start, address):
    end, lines = start + len(address), forum.lines_of(places)

    # A Hebrew word runs from right to left, but has to stay in its own part of the address.
    expected = re.sub("[א-ת]+", lambda word: word[0][::-1], address)
    drawn = forum.as_drawn(address, places[start:end])
    assert drawn == expected, f"in {screen}, {expected} reads {drawn}"

    # What follows an invisible character mustn't look like more of the address.
    if text[end:].startswith("\u200bm"):
        gap = max(places[end + 1][0] - places[end - 1][2], places[start][0] - places[end + 1][2])
        assert gap >= 4, f"in {screen}, {address} runs on into {text[end + 1 :]}"

    # Nor may anything else. Only the character that ends an address may touch its end.
    last_line = [at for at, line in enumerate(lines) if line == lines[end - 1] and not text[at].isspace()]
    right = max(places[at][2] for at in last_line if start <= at < end)
    touching = [at for at in last_line if abs(places[at][0] - right) < 3 and not start <= at < end]
    assert touching in ([], [end]), f"in {screen}, {address} runs on into {text[touching[0]]}"

    # A quote or an excerpt may have just the start of a long post, and has to show that it's cut.
    if address not in [it for _, it, _ in POSTS]:
        assert "\u202e" * 63 not in text, f"in {screen}, invisible characters leave room for only {address}"
        assert touching == [end] and text[end] == "…", f"in {screen}, {address} looks like a whole address"


def check_block(screen, text, places):
    # The page may put marks of its own between an address's parts.
    places = [place for it, place in zip(text, places) if it != "\u200e"]
    text = text.replace("\u200e", "")

    end = 0
    while (start := text.find("https://", end)) >= 0:
        address = max((os.path.commonprefix([text[start:], it]) for _, it, _ in POSTS), key=len)
        check_address(screen, text, places, start, address)
        end = start + len(address)


def check_links(tab, screen):
    """In a whole post each address is a link, and nowhere else."""
    links = tab.evaluate("[...document.querySelectorAll('a[href^=https]')].map(a => a.getAttribute('href'))")
    bodies = tab.evaluate("[...document.querySelectorAll('.post .body')].map(it => it.textContent)")
    addresses = {"".join(post).replace("\u200e", ""): post[1] for post in POSTS}
    expected = [addresses[it.replace("\u200e", "")] for it in bodies if "https://" in it]
    assert links == expected, f"in {screen}, the links are {links}"


# Each is the title too, if it's short enough.
posts = [(text if len(text) <= 120 else "Hi", text) for text in map("".join, POSTS)]
with forum.running(width=780) as (admin, tab):
    for screen in tour.screens(admin, tab, posts):
        check_links(tab, screen)
        tab.evaluate(DRAW_LABEL)
        for text, places in tab.evaluate(f"{tour.BLOCKS}.map({forum.MEASURE})"):
            check_block(screen, text, places)
