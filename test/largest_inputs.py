#!/usr/bin/env python3
"""Sends the built server the longest text that fits in a request, and fails if a call is slow."""
import json
import time

import forum

POSTS = 2000
LONGEST = "é" * 900_000

# Each read takes some 50 ms. One that went through the text again for each post would take 25 s.
SECONDS_ALLOWED = 5


def check_is_quick(member, export, status=200, **arguments):
    started = time.monotonic()
    member.call(export, status, **arguments)
    seconds = time.monotonic() - started
    assert seconds < SECONDS_ALLOWED, f"{export} took {seconds:.0f} s"


# Each author writes all that one may in a day. A start with another ADMIN_EMAIL adds one with no mail.
for number in range(POSTS // 100):
    with forum.serving("data", f"author{number}@example.com") as author:
        author_id = author.call("home/me")["id"]
        topic = author.start_topic("About bread", title="Bread")
        for _ in range(99):
            author.call("posting/reply", topic_id=topic, body="Rye")

with forum.serving("data", "reader@example.com") as reader:
    # These are all the texts that a query takes.
    check_is_quick(reader, "profiles/one", 404, id=LONGEST, after="")
    check_is_quick(reader, "profiles/one", id=author_id, after=LONGEST)
    check_is_quick(reader, "reading/thread", 404, id=LONGEST, at="")
    check_is_quick(reader, "reading/thread", id=topic, at=LONGEST)
    check_is_quick(reader, "reading/thread", id=topic, at="", held=[LONGEST])
    check_is_quick(reader, "reading/thread", id=topic, at="", held=[f"{number}" for number in range(100_000)])
    check_is_quick(reader, "vouching/offer", newcomer_id=LONGEST)
    check_is_quick(reader, "reading/topics", board=None, search="", after=LONGEST)
    check_is_quick(reader, "reading/topics", board=None, search=LONGEST, after="")

    # A quote is named by a post's id. The longest reply can quote the longest post.
    longest = {"topic_id": topic, "body": "😀" * 10_000}
    quoted = reader.call("posting/reply", **longest)
    check_is_quick(reader, "posting/reply", 400, **longest, quoting={"post_id": LONGEST, "edits": 0})
    check_is_quick(reader, "posting/reply", 400, **longest, quoting={"post_id": quoted, "edits": 2**53 - 1})
    for _ in range(59):
        last = reader.call("posting/reply", **longest, quoting={"post_id": quoted, "edits": 0})
    check_is_quick(reader, "reading/thread", id=topic, at=quoted)
    page = reader.call("reading/thread", id=topic, at=last)
    assert f'"{"😀" * 200}…"' in json.dumps(page["posts"][-1]["quote"], ensure_ascii=False)

    # A report names a post by its id, and a version by its count of edits.
    check_is_quick(reader, "reporting/report", 400, id=LONGEST, edits=0, reason="Rude")
    check_is_quick(reader, "reporting/report", 400, id=topic, edits=0, reason=LONGEST)
    check_is_quick(reader, "reporting/report", id=topic, edits=2**53 - 1, reason="é" * 300)

    # A removal is named by a post's id, and an appeal or its rejection has a reason.
    unknown, real = {"post_id": LONGEST, "number": 0}, {"post_id": topic, "number": 0}
    check_is_quick(reader, "appealing/appeal", 403, seen=unknown, reason="Why?")
    check_is_quick(reader, "appealing/reject", 404, seen=unknown, reason="No")
    check_is_quick(reader, "overturning/overturn", 404, seen=unknown)
    reader.call("moderating/remove", id=topic, reason="é" * 300)
    check_is_quick(reader, "appealing/appeal", 400, seen=real, reason=LONGEST)
    check_is_quick(reader, "appealing/reject", 400, seen=real, reason=LONGEST)
    check_is_quick(reader, "overturning/overturn", seen=real)
