"""Takes posts through every screen, so that a script can check each address wherever it turns up."""
import pathlib
import re

import forum

# Every paragraph, heading or the like that has an address in it.
BLOCKS = """(() => {
  const blocks = new Set(), texts = document.createTreeWalker(document.body, NodeFilter.SHOW_TEXT)
  while (texts.nextNode()) {
    let block = texts.currentNode.parentElement
    if (!texts.currentNode.data.includes("https://") || !block.checkVisibility()) continue
    while (getComputedStyle(block).display.startsWith("inline")) block = block.parentElement
    blocks.add(block)
  }
  return [...blocks]
})()"""

# A press does nothing until the page's script has come, so this is tried until it works.
PRESS = """document.querySelector('%s') ? true
  : [...document.querySelectorAll('button')].find(it => it.textContent == '%s')?.click()"""


def fixed_addresses():
    """These are read from the source, so that a screen that's added later is visited too."""
    sources = (pathlib.Path(__file__).parent.parent / "site" / "src").glob("*.stet")
    return sorted(it for path in sources for it in re.findall(r'\) at "([^"{]*)" in Shell', path.read_text("utf-8")))


def screens(admin, tab, posts):
    """Has a newcomer of its own start a topic with each (title, body), and yields each screen's name."""

    def visit(address, selector, count=len(posts)):
        tab.visit(address)
        forum.wait_for_all(tab, selector, count)
        return address

    authors = [forum.joined(f"nia{number}") for number, _ in enumerate(posts)]
    author_ids = [author.call("home/me")["id"] for author in authors]
    ids = [author.start_topic(body, title) for author, (title, body) in zip(authors, posts)]

    yield visit("/queue", ".post .body")
    yield visit("/vouches", ".candidates blockquote")
    for author_id in author_ids:
        yield visit(f"/members/{author_id}", ".post .body", 1)
        tab.wait_for(PRESS % ("dialog", "Vouch for them"))
        forum.wait_for_all(tab, "dialog .quoted p", 1)
        yield "the vouch dialog"

    waiting = admin.call("moderating/queue")["waiting"]
    for post in waiting:
        admin.call("moderating/approve", seen=post["version"])
    yield visit("/", ".excerpt")
    for id in ids:
        yield visit(f"/topics/{id}", ".post .body", 1)
        tab.wait_for(PRESS % ("form .quote", "Quote"))
        yield "the reply form"

    # Her name is in a right-to-left script, which is no part of the posts that she replies to.
    sara = forum.joined("שרה")
    sara_id = sara.call("home/me")["id"]
    admin.call("people/name_regular", id=sara_id)
    for id in ids:
        sara.quote(id)
        admin.call("reporting/report", id=id, edits=0, reason="Spam")
    yield visit(f"/members/{sara_id}", ".quote blockquote")
    for address in fixed_addresses():
        yield visit(address, "main h1", 1)

    for author, id, (title, _) in zip(authors, ids, posts):
        author.start_topic("More", title)
        author.call("posting/reply", topic_id=id, body="More")
        author.take_over(tab)
        yield visit("/", ".my-waiting li", 2)
        yield visit("/inbox", ".notice", 2)
    admin.take_over(tab)

    # Once a post is withdrawn, its report has the words.
    for reply in sara.call("profiles/one", id=sara_id, after="")["posts"]:
        sara.call("revising/withdraw", seen=reply["version"])
    for author, author_id, post in zip(authors, author_ids, waiting):
        for later in author.call("reading/my_waiting_posts"):
            author.call("revising/withdraw", seen=later["version"])
        admin.call("people/name_regular", id=author_id)
        author.call("revising/withdraw", seen=post["version"])
    yield visit("/queue?tray=reported", ".reports blockquote")
