#!/usr/bin/env python3
"""Sends the built server the longest text that fits in a request, and fails if a call is slow."""
import contextlib
import http.client
import json
import os
import subprocess
import time

POSTS = 2000
LONGEST = "é" * 900_000

# Each read takes some 50 ms. One that went through the text again for each post would take 25 s.
SECONDS_ALLOWED = 5

PASSWORD = "a-long-password"
connection = http.client.HTTPConnection("127.0.0.1", int(os.environ["PORT"]), timeout=60)
headers = {"content-type": "application/json", "origin": os.environ["URL"]}


def call(export, status=200, **arguments):
    body = json.dumps(arguments, ensure_ascii=False).encode()
    connection.request("POST", f"/_calls/{export}", body, headers)
    reply = connection.getresponse()
    answer = reply.read()
    assert reply.status == status, f"{export} got {reply.status}: {answer[:200]}"
    if cookie := reply.getheader("set-cookie"):
        headers["cookie"] = cookie.split(";")[0]
    return json.loads(answer)


def wait_for_server():
    for _ in range(300):
        try:
            return connection.connect()
        except ConnectionRefusedError:
            time.sleep(0.1)
    raise SystemExit("the server didn't start")


def check_is_quick(export, status=200, **arguments):
    started = time.monotonic()
    call(export, status, **arguments)
    seconds = time.monotonic() - started
    assert seconds < SECONDS_ALLOWED, f"{export} took {seconds:.0f} s"


@contextlib.contextmanager
def signed_in_as_new_admin(name):
    """Starts the server with another ADMIN_EMAIL, which adds a member without any mail."""
    email = f"{name}@example.com"
    settings = {"ADMIN_EMAIL": email, "ADMIN_PASSWORD": PASSWORD}
    with open("server.log", "a") as log:
        server = subprocess.Popen([os.environ["PROGRAM"]], env=os.environ | settings, stderr=log)
    try:
        wait_for_server()
        call("account/sign_in", email=email, password=PASSWORD)
        yield
    finally:
        connection.close()
        server.terminate()
        server.wait()


# Each author writes all that one may in a day.
for number in range(POSTS // 100):
    with signed_in_as_new_admin(f"author{number}"):
        author = call("home/me")["id"]
        topic = call("posting/start_topic", board="general", title="Bread", body="About bread")
        for _ in range(99):
            call("posting/reply", topic_id=topic, body="Rye")

with signed_in_as_new_admin("reader"):
    # These are all the texts that a query takes.
    check_is_quick("profiles/one", 404, id=LONGEST, after="")
    check_is_quick("profiles/one", id=author, after=LONGEST)
    check_is_quick("reading/thread", 404, id=LONGEST, at="")
    check_is_quick("reading/thread", id=topic, at=LONGEST)
    check_is_quick("reading/thread", id=topic, at="", held=[LONGEST])
    check_is_quick("reading/thread", id=topic, at="", held=[f"{number}" for number in range(100_000)])
    check_is_quick("vouching/offer", newcomer_id=LONGEST)
    check_is_quick("reading/topics", board=None, search="", after=LONGEST)
    check_is_quick("reading/topics", board=None, search=LONGEST, after="")

    # A quote is named by a post's id. The longest reply can quote the longest post.
    longest = {"topic_id": topic, "body": "😀" * 10_000}
    quoted = call("posting/reply", **longest)
    check_is_quick("posting/reply", 400, **longest, quoting={"post_id": LONGEST, "edits": 0})
    check_is_quick("posting/reply", 400, **longest, quoting={"post_id": quoted, "edits": 2**53 - 1})
    for _ in range(59):
        last = call("posting/reply", **longest, quoting={"post_id": quoted, "edits": 0})
    check_is_quick("reading/thread", id=topic, at=quoted)
    page = call("reading/thread", id=topic, at=last)
    assert f'"{"😀" * 200}…"' in json.dumps(page["posts"][-1]["quote"], ensure_ascii=False)

    # A report names a post by its id, and a version by its count of edits.
    check_is_quick("reporting/report", 400, id=LONGEST, edits=0, reason="Rude")
    check_is_quick("reporting/report", 400, id=topic, edits=0, reason=LONGEST)
    check_is_quick("reporting/report", id=topic, edits=2**53 - 1, reason="é" * 300)

    # A removal is named by a post's id, and an appeal or its rejection has a reason.
    unknown, real = {"post_id": LONGEST, "number": 0}, {"post_id": topic, "number": 0}
    check_is_quick("appealing/appeal", 403, seen=unknown, reason="Why?")
    check_is_quick("appealing/reject", 404, seen=unknown, reason="No")
    check_is_quick("overturning/overturn", 404, seen=unknown)
    call("moderating/remove", id=topic, reason="é" * 300)
    check_is_quick("appealing/appeal", 400, seen=real, reason=LONGEST)
    check_is_quick("appealing/reject", 400, seen=real, reason=LONGEST)
    check_is_quick("overturning/overturn", seen=real)
