import test_tabs { css }
import server/scenarios { TestClient, day, move_clock, wait }
import ./account { joined, signed_in }
import ./cast {
  approve, bodies, is_regular, regular, reply, seen, set_body, start_topic, start_topics, titles,
  vouch_for,
}
import ./main { play }
import ./moderating
import ./posting

with scenarios

test "a newcomer can't slip other words past a moderator, before an approval or after it" {
  play(() => {
    (mo, nia) = (signed_in("admin"), joined("nia"))
    hello = start_topic(nia, "Hello")
    approval = Server.moderating.approve(seen(mo, hello))
    set_body(nia, hello, "Spam")
    expect mo.send(approval) fails e and e.code == "changed_elsewhere"
    expect titles(mo) == []
    approve(mo, hello)
    expect set_body(nia, hello, "More spam") fails e
      and e.message == "Without a sponsor, you can't edit a post that's been published."
  })
}

test "an edit restarts a post's week, but saving it unchanged doesn't" {
  play(() => {
    (ann, nia) = (regular("ann"), joined("nia"))
    vouch_for(ann, nia)
    ids = start_topics(nia, 5)
    wait(day * 2)
    set_body(nia, ids[0], "Changed")
    wait(day * 7 - 1m)
    set_body(nia, ids[1], "About Topic 2")
    expect not is_regular(nia)
    wait(2m)
    expect is_regular(nia)
  })
}

test "an edit just after the fifth post's week costs nothing, even if the job is late" {
  play(() => {
    (ann, nia) = (regular("ann"), joined("nia"))
    vouch_for(ann, nia)
    ids = start_topics(nia, 5)
    move_clock(day * 7)
    set_body(nia, ids[0], "Changed")
    wait(1m)
    expect is_regular(nia)
    for name in ["ola", "pip"] { vouch_for(ann, joined(name)) }
  })
}

test "a published post is withdrawn only by a regular who wrote it, if nobody has replied" {
  play(() => {
    (mo, ann, nia) = (signed_in("admin"), regular("ann"), joined("nia"))
    vouch_for(ann, nia)
    (spam, bread) = (start_topic(nia, "Spam"), start_topic(ann, "Bread"))
    withdrawal = Server.revising.withdraw(seen(ann, bread))
    expect nia.send(Server.revising.withdraw(seen(nia, spam))) fails e and e.kind is :forbidden
    expect mo.send(withdrawal) fails e and e.message == "That isn't a post of yours."
    expect set_body(mo, bread, "Forged") fails e and e.message == "That isn't a post of yours."
    _ = reply(nia, bread, "Rye")
    expect ann.send(withdrawal) fails e
      and e.message == "A topic that has replies can't be withdrawn."
  })
}

test "an author edits a post, and then withdraws it" with test_tabs {
  play(() => {
    ann = regular("ann")
    bread = start_topic(ann, "Bread")
    tab = ann.open_tab("/topics/{bread}")
    tab.click("Edit")
    tab.type("Title", "Rye")
    tab.type("Your post", "It sank.")
    tab.click("Save")
    expect tab.texts(css("h1")) == ["Rye"]
      and tab.texts(css(".body")) == ["It sank."]
      and tab.is_visible("(edited)")
    tab.click("Withdraw")
    tab.click("Withdraw post")
    expect tab.is_visible("Withdrawn") and not tab.is_visible("Edit") and titles(ann) == []
    expect set_body(ann, bread, "Back") fails e and e.message == "That post has been taken down."
  })
}

test "the longest body is saved just as it was sent, and so is the longest edit" {
  play(() => {
    (ann, bo) = (regular("ann"), regular("bo"))
    (first, second) = ("é".repeat(9_999) + "!", "🍞".repeat(9_999) + "?")
    id = ann.send(Server.posting.start_topic(:general, "Bread", first))
    expect bodies(bo, id) == [first]
    set_body(ann, id, second)
    expect bodies(bo, id) == [second]
  })
}
