import tasks
import test_tabs { css }
import server/scenarios { day, kill, move_clock, start, wait }
import ./account { joined, signed_in }
import ./cast {
  can_read, holds, is_regular, regular, remove, start_topic, start_topics, titles, vouch_for,
}
import ./main { play }
import ./moderating

with scenarios

test "a removal puts the newcomer back in the queue, until someone else vouches" {
  play(() => {
    (mo, ann, bo, nia) = (signed_in("admin"), regular("ann"), regular("bo"), joined("nia"))
    vouch_for(ann, nia)
    remove(mo, start_topics(nia, 2)[0])
    _ = start_topic(nia, "Sorry")
    expect titles(bo) == ["Topic 2"]
    vouch_for(bo, nia)
    expect titles(bo) == ["Sorry", "Topic 2"]
  })
}

test "a vouch thaws 30 days after the first removal, through later ones and a restart" {
  play(() => {
    (mo, ann, nia) = (signed_in("admin"), regular("ann"), joined("nia"))
    vouch_for(ann, nia)
    ids = start_topics(nia, 2)
    remove(mo, ids[0])
    wait(day * 10)
    remove(mo, ids[1])
    vouch_for(ann, joined("ola"))
    kill()
    start([])
    wait(day * 20 - 1m)

    // A session lasts 30 days too.
    (ann_again, pip) = (signed_in("ann"), joined("pip"))
    expect vouch_for(ann_again, pip) fails e and e.message == "Both of your vouches are in use."
    wait(2m)
    vouch_for(ann_again, pip)
  })
}

test "three removals at the same moment freeze one vouch" {
  play(() => {
    (mo, ann, nia, ola, pip) =
      (signed_in("admin"), regular("ann"), joined("nia"), joined("ola"), joined("pip"))
    vouch_for(ann, nia)
    removals = start_topics(nia, 3).map(id => Server.moderating.remove(id, "Spam"))
    simulate(only: [], () => {
      replies = tasks.map_index(removals.size, i => mo.post_call(removals[i]))
      expect replies.all(reply => reply.status() == 200)
    })

    vouch_for(ann, ola)
    expect vouch_for(ann, pip) fails e and e.message == "Both of your vouches are in use."
  })
}

test "a removal just after the fifth post's week costs nothing, even if the job is late" {
  play(() => {
    (mo, ann, nia) = (signed_in("admin"), regular("ann"), joined("nia"))
    vouch_for(ann, nia)
    removal = Server.moderating.remove(start_topics(nia, 5)[0], "Spam")
    move_clock(day * 7)
    mo.send(removal)
    expect is_regular(nia)
    for name in ["ola", "pip"] { vouch_for(ann, joined(name)) }
  })
}

test "a sponsor reads just the removed posts that hold their vouch, and only until it thaws" {
  play(() => {
    (mo, ann, bo, nia) = (signed_in("admin"), regular("ann"), regular("bo"), joined("nia"))
    earlier = start_topic(nia, "Before the vouch")
    cast.approve(mo, earlier)
    remove(mo, earlier, reason: "Earlier")
    vouch_for(bo, nia)
    ids = start_topics(nia, 3)
    remove(mo, ids[0], reason: "First")
    later = start_topic(nia, "After the freeze")
    remove(mo, ids[1], reason: "Second")
    wait(day)
    vouch_for(ann, nia)
    remove(mo, later, reason: "Later")
    remove(mo, ids[2], reason: "Third")

    expect holds(bo) == [["First", "Second", "Third"]] and holds(ann) == [["Third", "Later"]]
    all: List<Text> = [earlier, ids[0], ids[1], ids[2], later]
    expect all.map(id => can_read(bo, id)) == [false, true, true, true, false]
    expect all.map(id => can_read(ann, id)) == [false, false, false, true, true]
    wait(day * 29 + 1m)
    (bo_again, ann_again) = (signed_in("bo"), signed_in("ann"))
    expect not all.any(id => can_read(bo_again, id)) and can_read(ann_again, ids[2])
  })
}

test "a frozen vouch leads to each post that holds it, with its reason" with test_tabs {
  play(() => {
    (mo, bo, nia) = (signed_in("admin"), regular("bo"), joined("nia"))
    vouch_for(bo, nia)
    ids = start_topics(nia, 2)
    remove(mo, ids[0], reason: "An advert")
    remove(mo, ids[1], reason: "Rude")
    tab = bo.open_tab("/vouches")
    expect tab.texts(css(".why")) == [
      "A moderator removed a post by nia: “An advert”",
      "A moderator removed a post by nia: “Rude”",
    ]
    tab.click(css(".hold:last-child a"))
    expect tab.texts(css(".post .body, .post .alert")) == ["About Topic 2", "A moderator: Rude"]
  })
}
