import server/scenarios { wait }
import ./account { joined, signed_in }
import ./cast { bodies, regular, reply, seen, start_topic, titles }
import ./main { play }
import ./reading

with scenarios

test "only a moderator sees the queue or judges a post" {
  play(() => {
    (ann, nia) = (regular("ann"), joined("nia"))
    (hello, bread) = (seen(nia, start_topic(nia, "Hello")), seen(ann, start_topic(ann, "Bread")))
    for member in [ann, nia] {
      expect member.send(Server.moderating.queue()) fails e and e.kind is :forbidden
      expect member.send(Server.moderating.approve(hello)) fails e and e.kind is :forbidden
      expect member.send(Server.moderating.decline(hello, "No")) fails e and e.kind is :forbidden
      expect member.send(Server.moderating.remove(bread.value.id, "No")) fails e
        and e.kind is :forbidden
    }
  })
}

test "a second decision on the same post is told about the first" {
  play(() => {
    (mo, nia) = (signed_in("admin"), joined("nia"))
    (hello, spam) = (seen(mo, start_topic(nia, "Hello")), seen(mo, start_topic(nia, "Spam")))
    mo.send(Server.moderating.approve(hello))
    mo.send(Server.moderating.decline(spam, "No"))
    expect mo.send(Server.moderating.decline(hello, "No")) fails e
      and e.message == "That post has already been published."
    expect mo.send(Server.moderating.approve(spam)) fails e
      and e.message == "A moderator has already declined that post."
    expect titles(nia) == ["Hello"]
  })
}

test "removing a reply lets its topic sink, and removing a topic leaves the replies" {
  play(() => {
    (mo, ann, bo) = (signed_in("admin"), regular("ann"), regular("bo"))
    (bread, jam) = (start_topic(ann, "Bread"), start_topic(ann, "Jam"))
    _ = reply(bo, jam, "Plum")
    wait(1m)
    spam = reply(ann, bread, "Spam")
    mo.send(Server.moderating.remove(spam, "No"))
    expect titles(bo) == ["Jam", "Bread"] and bodies(bo, bread) == ["About Bread"]

    cast.remove(mo, jam)
    expect titles(bo) == ["Bread"] and bodies(bo, jam) == ["Plum"]
    expect bo.send(Server.reading.thread(jam, "")).title == "A topic that was taken down"
    expect reply(bo, jam, "Fig") fails e and e.message == "This topic isn't open for replies."
  })
}
