// A removal restarts a newcomer's count of five posts.
import test_tabs { css }
import server/scenarios { wait }
import ../account { joined, signed_in }
import ../cast {
  approve, is_regular, regular, remove, seen, set_body, start_topic, start_topics, stood, titles,
  vouch_for, wallet,
}
import ../main { play }
import ../moderating
import ../reading

with scenarios

test "only what's published after a removal makes a regular, or earns the next vouch back" {
  play(() => {
    (mo, ann, bo, nia) = (signed_in("admin"), regular("ann"), regular("bo"), joined("nia"))
    vouch_for(bo, nia)
    first = start_topics(nia, 8)
    wait(167h)
    remove(mo, first[0])
    _ = start_topic(nia, "Another")
    wait(2h)  // hour 169
    expect stood(nia) == 0 and titles(ann).size == 7
    expect nia.send(Server.reading.my_waiting_posts()).size == 1 and wallet(bo) == (1, 0, 1)

    wait(1h)
    vouch_for(ann, nia)
    expect titles(ann)[0] == "Another"
    _ = start_topics(nia, 3)
    set_body(nia, first[1], "Changed")
    wait(1h)
    _ = start_topic(nia, "One more")
    wait(167h + 10s)  // hour 338
    expect stood(nia) == 4 and wallet(ann) == (1, 1, 0)
    wait(1h)
    expect is_regular(nia) and wallet(ann) == (2, 0, 0)

    wait(548h - 1m)  // just before hour 887
    bo_again = signed_in("bo")
    expect wallet(bo_again) == (1, 0, 1)
    wait(2m)
    expect wallet(bo_again) == (2, 0, 0)
  })
}

test "each removal restarts the count, even with no sponsor and of a post that no longer counted" {
  play(() => {
    (mo, ola) = (signed_in("admin"), joined("ola"))
    first = start_topics(ola, 6)
    for id in first { approve(mo, id) }
    wait(100h)
    remove(mo, first[0])
    wait(1h)
    for id in start_topics(ola, 5) { approve(mo, id) }
    wait(99h)
    remove(mo, first[1])
    wait(200h)
    expect stood(ola) == 0 and titles(mo).size == 9
  })
}

test "a decline restarts nothing" {
  play(() => {
    (mo, ola) = (signed_in("admin"), joined("ola"))
    ids = start_topics(ola, 6)
    for id in ids[..5] { approve(mo, id) }
    wait(167h)
    mo.send(Server.moderating.decline(seen(mo, ids[5]), "No"))
    wait(1h + 1m)
    expect is_regular(ola)
  })
}

test "the moderator is warned of a restart, and the newcomer is told when and why" with test_tabs {
  play(() => {
    (mo, ola) = (signed_in("admin"), joined("ola"))
    ids = start_topics(ola, 3)
    for id in ids { approve(mo, id) }
    remove(mo, ids[0])
    wait(48h)
    (moderator, newcomer) = (mo.open_tab("/topics/{ids[1]}"), ola.open_tab("/"))
    moderator.click("Remove")
    expect moderator.is_visible("Their count of five posts will restart.")
    moderator.type("Reason", "No adverts.")
    moderator.click("Remove post")
    wait(5s)
    expect newcomer.texts(css(".restart")) == [
      "Your count restarted on Mar 3, 2027, when a moderator removed one of your posts. Only those published since then count.",
    ]
    expect newcomer.is_visible("5 more posts needed to become a regular")
    expect joined("nia").open_tab("/").count(css(".restart")) == 0
  })
}
