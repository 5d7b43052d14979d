import test_tabs { css }
import server/scenarios { day, wait }
import ./account { joined, signed_in }
import ./cast { approve, news, regular, remove, reply, start_topic, start_topics, vouch_for }
import ./main { play }

with scenarios

test "a newcomer and their sponsors are told of each turn, and of a freeze only once" {
  play(() => {
    (mo, ann, bo, nia) = (signed_in("admin"), regular("ann"), regular("bo"), joined("nia"))
    approve(mo, start_topic(nia, "Hello"))
    vouch_for(ann, nia)
    for id in start_topics(nia, 6)[..2] { remove(mo, id) }
    vouch_for(bo, nia)
    _ = start_topics(nia, 5)
    wait(day * 31)
    expect news(signed_in("nia")) == [
      "Your post in “Hello” was approved.",
      "ann vouched for you. Your posts now skip the queue.",
      "Your post in “Topic 1” was removed, so your count of five posts restarted.",
      "ann is no longer your sponsor, so your posts wait for a moderator again.",
      "Your post in “Topic 2” was removed, so your count of five posts restarted.",
      "bo vouched for you. Your posts now skip the queue.",
      "You're now a regular, with two vouches of your own.",
    ]
    expect news(signed_in("ann"))[1..] == [
      "A post by nia was removed, so your vouch is frozen for 30 days.",
      "The vouch that you lent to nia has thawed.",
    ]
    expect news(signed_in("bo"))[1..] == ["nia is now a regular, and your vouch is back."]
  })
}

test "a regular has no count, so they're only told that their post was removed" {
  play(() => {
    ann = regular("ann")
    remove(signed_in("admin"), start_topic(ann, "Spam"))
    expect news(ann)[1..] == ["Your post in “Spam” was removed."]
  })
}

test "a reply is news only while it's published, and stays unread until it's marked"
    with test_tabs {
  play(() => {
    (mo, bo) = (signed_in("admin"), regular("bo"))
    bread = start_topic(mo, "Bread")
    _ = (reply(joined("nia"), bread, "Waiting"), reply(bo, bread, "Rye"), reply(mo, bread, "Yes"))
    remove(mo, reply(bo, bread, "Spam"))
    tab = mo.open_tab("/inbox")
    expect tab.texts(css(".unread a")) == ["bo replied to “Bread”."]
    expect tab.texts(css("a[href='/inbox'] .count")) == ["1"]

    tab.set_network(:late_request(2s))
    tab.click("Mark all as read")
    _ = reply(regular("cy"), bread, "Spelt")
    wait(20s)
    expect tab.texts(css(".unread a")) == ["cy replied to “Bread”."]
      and tab.count(css(".notice")) == 2
  })
}

test "only the latest hundred notices are kept" {
  play(() => {
    (mo, bo) = (signed_in("admin"), regular("bo"))
    bread = start_topic(mo, "Bread")
    for author in [bo, regular("cy")] {
      for _ in 0..51 { _ = reply(author, bread, "Rye") }
    }

    kept = mo.send(Server.inbox.list())
    expect kept.size == 100 and kept[0].number == 102
  })
}
