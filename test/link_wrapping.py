#!/usr/bin/env python3
"""Fails unless an address in an ordinary post wraps, and is cut short, like any other text."""
import forum

RYE = "https://example.com/rye"
LOOK = "Look at https://example.com/recipes/2026/10/sourdough-rye-with-caraway."
BRACKETED = f"I keep going back to this ({RYE}), as you know."
QUOTED = f"The one that I like best is “{RYE}” by far."

# Gives the characters of a line that aren't cut off.
UNCUT = f"""element => {{
  element.scrollIntoView({{ block: "center" }})
  const [text, places] = ({forum.MEASURE})(element)
  const owners = [], texts = document.createTreeWalker(element, NodeFilter.SHOW_TEXT)
  while (texts.nextNode()) owners.push(...Array(texts.currentNode.length).fill(texts.currentNode.parentElement))
  const isShown = (place, at) => !place || document.elementsFromPoint(place[0] + 1, place[1] + 8).includes(owners[at])
  return text.split("").filter((_, at) => isShown(places[at], at)).join("")
}}"""


def check_is_on_one_line(screen, measured, pair):
    text, places = measured
    start = text.index(pair)
    first, second = forum.lines_of(places)[start : start + 2]
    assert first == second, f"in {screen}, {pair} is parted in {text}"


def check_everyday_posts(ann, tab):
    for opening in [LOOK, "\u2764\ufe0f " + LOOK]:
        id = ann.start_topic(opening)
        for reply in [BRACKETED, QUOTED]:
            ann.call("posting/reply", topic_id=id, body=reply)
        ann.quote(id)

        tab.visit(f"/topics/{id}")
        for measured, pair in zip(forum.measure(tab, ".post .body", 4), ["y.", "(h", "“h"]):
            check_is_on_one_line("a topic", measured, pair)
        check_is_on_one_line("a quote", forum.measure(tab, ".quote blockquote", 1)[0], "y.")
        links = tab.evaluate("[...document.querySelectorAll('.body a')].map(a => a.href)")
        assert links == [LOOK[len("Look at ") : -1], RYE, RYE], links

    tab.visit("/")
    for shown in tab.evaluate(f"{forum.wait_for_all(tab, '.excerpt', 2)}.map({UNCUT})"):
        assert "Look at https://example.com/" in shown, f"an excerpt is just {shown}"


with forum.running(width=390) as (admin, tab):
    check_everyday_posts(admin, tab)
