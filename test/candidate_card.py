#!/usr/bin/env python3
"""Fails unless an address on a candidate's card reads as where it leads, on a phone."""
import forum

DISGUISED = "https://evil.example/#/moc.elpmaxe//:sptth"
WORDS = ".candidates blockquote"


def on_card(tab):
    tab.visit("/vouches")
    return forum.measure(tab, WORDS, 1)[0]


def check_reads_truly(tab):
    text, places = on_card(tab)
    drawn = forum.as_drawn(text, places)
    assert drawn == DISGUISED, f"the card reads {drawn}"
    assert not tab.evaluate(f"!!document.querySelector('{WORDS} a')"), "the card has a link"


for overrides in [1, 63]:
    with forum.running(width=390) as (ann, tab):
        forum.joined("nia").start_topic("\u202e" * overrides + DISGUISED)
        check_reads_truly(tab)
        ann.call("moderating/approve", seen=ann.call("moderating/queue")["waiting"][0]["version"])
        check_reads_truly(tab)

with forum.running(width=390) as (ann, tab):
    forum.joined("ola").start_topic("https://example.co\u200bm/rye")
    text, places = on_card(tab)
    hidden = text.index("\u200b")
    assert places[hidden + 1][0] - places[hidden - 1][2] >= 4, "the card reads https://example.com/rye"

for start in ["", "\u202e"]:
    with forum.running(width=390) as (ann, tab):
        forum.joined("nia").start_topic(start + "https://example.com/" + "a" * 300)
        text, places = on_card(tab)
        assert forum.as_drawn(text, places).endswith("a…"), f"the card reads {forum.as_drawn(text, places)}"
        assert max(place[2] for place in places if place) <= 390, "the words run off the screen"
        assert tab.evaluate("document.documentElement.scrollWidth") <= 390, "the card is too wide"
