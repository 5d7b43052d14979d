#!/usr/bin/env python3
"""Fails unless an address in an ordinary post wraps, and is cut short, like any other text."""
import re

import forum
import tour

RYE = "https://example.com/rye"
LOOK = "Look at https://example.com/recipes/2026/10/sourdough-rye-with-caraway."
BRACKETED = f"I keep going back to this ({RYE}), as you know."
QUOTED = f"The one that I like best is “{RYE}” by far."

# Each is used as both a title and a body.
SENTENCES = [LOOK, BRACKETED, QUOTED, f"\u2764\ufe0f «{RYE}», \u200d\xad ライ麦 [{RYE}]; '{RYE}'!"]

# A line may end beside these marks in other text, but not where they touch a link. Some can't be
# parted from a word of their own, which then needs room too.
STRETCHES = [f"—{RYE}—", f"that-{RYE}…", f"て。{RYE}「麦」", f"or?{RYE}–"]
DASHED = ["See this{}or {}".format(*STRETCHES[:2]), "見{} {}so".format(*STRETCHES[2:])]

WITH_ITS_MARKS = "|".join([*map(re.escape, STRETCHES), f"\\S{RYE}[^\\s\u200b]?"])

# What follows an invisible character is set apart, and what's before the link isn't.
ENDED_UNSEEN = f"I like ({RYE}\u200b) best"

# For each width, measures a block as it's drawn, and with its addresses as bare text. That's tried a
# shade narrower and wider too, since a browser rounds each element's width.
AT_EACH_WIDTH = f"""block => {{
  const bare = block.cloneNode(true)
  for (const it of bare.querySelectorAll("*")) if (/^https:\\S*$/.test(it.textContent)) it.replaceWith(it.textContent)
  const measured = (element, width) => {{
    element.style.cssText = `width: ${{width}}px; box-sizing: content-box; max-width: none; flex: none; font-kerning: none`
    return ({forum.MEASURE})(element)[1]
  }}
  const widths = [170, 210, 250, 290, 330, 370, 410, 450], drawn = widths.map(it => measured(block, it))
  block.style.cssText = ""
  block.replaceWith(bare)
  const models = widths.map(it => [measured(bare, it - 0.1), measured(bare, it + 0.1)])
  bare.replaceWith(block)
  return [block.textContent, widths.map((it, at) => [it, drawn[at], models[at]])]
}}"""

# Gives the characters of a line that aren't cut off.
UNCUT = f"""element => {{
  element.scrollIntoView({{ block: "center" }})
  const [text, places] = ({forum.MEASURE})(element)
  const owners = [], texts = document.createTreeWalker(element, NodeFilter.SHOW_TEXT)
  while (texts.nextNode()) owners.push(...Array(texts.currentNode.length).fill(texts.currentNode.parentElement))
  const isShown = (place, at) => !place || document.elementsFromPoint(place[0] + 1, place[1] + 8).includes(owners[at])
  return text.split("").filter((_, at) => isShown(places[at], at)).join("")
}}"""


def check_is_on_one_line(screen, measured, pair):
    text, places = measured
    start = text.index(pair)
    first, second = forum.lines_of(places)[start : start + 2]
    assert first == second, f"in {screen}, {pair} is parted in {text}"


def check_everyday_posts(ann, tab):
    for opening in [LOOK, "\u2764\ufe0f " + LOOK]:
        id = ann.start_topic(opening)
        for reply in [BRACKETED, QUOTED]:
            ann.call("posting/reply", topic_id=id, body=reply)
        ann.quote(id)

        tab.visit(f"/topics/{id}")
        for measured, pair in zip(forum.measure(tab, ".post .body", 4), ["y.", "(h", "“h"]):
            check_is_on_one_line("a topic", measured, pair)
        check_is_on_one_line("a quote", forum.measure(tab, ".quote blockquote", 1)[0], "y.")
        links = tab.evaluate("[...document.querySelectorAll('.body a')].map(a => a.href)")
        assert links == [LOOK[len("Look at ") : -1], RYE, RYE], links

    tab.visit("/")
    for shown in tab.evaluate(f"{forum.wait_for_all(tab, '.excerpt', 2)}.map({UNCUT})"):
        assert "Look at https://example.com/" in shown, f"an excerpt is just {shown}"


def check_block(screen, text, width, places, models):
    where = f"in {screen}, {width} pixels wide"
    lines = forum.lines_of(places)
    if not any(it in text for it in DASHED + [ENDED_UNSEEN]):
        assert lines in map(forum.lines_of, models), f"{where}, {text} doesn't wrap like other text"

    for match in re.finditer(WITH_ITS_MARKS, text):
        start, end, link = *match.span(), text.index(RYE, match.start())
        room_needed = sum(right - left for left, _, right in places[start:end])
        if text[end:].startswith("\u200b") and lines[end + 1] == lines[end - 1]:
            room_needed += places[end + 1][0] - places[end - 1][2]  # Its gap takes room too.
        assert places[link][0] - places[link - 1][2] < 1, f"{where}, there's a gap before {match[0]}"
        assert lines[start] == lines[end - 1] or room_needed > width, f"{where}, {match[0]} is parted"


def check_every_screen(admin, tab):
    posts = [(it, it) for it in SENTENCES + DASHED + [ENDED_UNSEEN]]
    for screen in tour.screens(admin, tab, posts):
        for text, layouts in tab.evaluate(f"{tour.BLOCKS}.map({AT_EACH_WIDTH})"):
            for width, places, models in layouts:
                check_block(screen, text, width, places, models)


for check in [check_everyday_posts, check_every_screen]:
    with forum.running(width=390) as (admin, tab):
        check(admin, tab)
