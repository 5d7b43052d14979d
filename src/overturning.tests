import time
import server/scenarios { TestClient, day, wait }
import ./account { joined, signed_in }
import ./cast {
  approve, bodies, can_read, holds, id_of, is_regular, new_moderator, news, regular, remove, reply,
  start_topic, start_topics, stood, titles, vouch_for, wallet,
}
import ./main { play }
import ./moderating
import ./profiles { Setbacks }
import ./reporting
import ./sponsors

with scenarios

test "an overturned post's week starts afresh, and the others count again" {
  play(() => {
    (mo, bo, nia) = (new_moderator("mo"), regular("bo"), joined("nia"))
    vouch_for(bo, nia)
    ids = start_topics(nia, 5)
    wait(100h)
    remove(mo, ids[0])
    wait(20h)
    cast.overturn(mo, ids[0])
    wait(48h - 1m)
    expect stood(nia) == 0
    wait(2m)  // hour 168
    expect stood(nia) == 4
    wait(120h - 2m)
    expect stood(nia) == 4
    wait(2m)  // hour 288
    expect is_regular(nia)
  })
}

test "a vouch keeps its thaw date until the last removal that holds it is overturned" {
  play(() => {
    (mo, max, bo, nia) = (new_moderator("mo"), new_moderator("max"), regular("bo"), joined("nia"))
    vouch_for(bo, nia)
    ids = start_topics(nia, 3)
    wait(10h)
    remove(mo, ids[0], reason: "First")
    thaws = thaw_date(bo)
    expect time.date(thaws) == time.Date.parse("2027-03-31")  // hour 730
    wait(10h)
    remove(mo, ids[1], reason: "Second")
    expect can_read(bo, ids[0]) and can_read(bo, ids[1])
    wait(10h)
    cast.overturn(max, ids[0])
    expect thaw_date(bo) == thaws and holds(bo) == [["Second"]]
    expect news(bo).last() == "A moderator overturned the removal of a post by nia."
    wait(170h)  // hour 200
    expect stood(nia) == 1
    cast.overturn(max, ids[1])
    expect wallet(bo) == (2, 0, 0) and stood(nia) == 2
    expect bo.send(Server.sponsors.mine()).past.map(it => it.outcome is :cleared(_)) == [true]
    expect bo.send(Server.profiles.one(id_of(bo), "")).vouched_for.is_empty()
    expect bo.send(Server.profiles.one(id_of(nia), "")).sponsor is none
  })
}

fn thaw_date(sponsor: TestClient) -> Moment {
  :frozen(until, _) =
    sponsor.send(Server.sponsors.mine()).current[0].outcome else panic("it's frozen")
  until
}

test "if five posts have stood, overturning makes a regular at once, and returns the next vouch" {
  play(() => {
    (mo, max) = (new_moderator("mo"), new_moderator("max"))
    (ann, bo, nia, ola) = (regular("ann"), regular("bo"), joined("nia"), joined("ola"))
    vouch_for(bo, nia)
    ids = start_topics(nia, 6)
    wait(100h)
    remove(mo, ids[0])
    wait(10h)
    vouch_for(ann, nia)
    expect not can_read(ann, ids[0])
    wait(90h)
    profile = Server.profiles.one(id_of(nia), "")
    expect stood(nia) == 0 and ola.send(profile).setbacks is none
    expect ann.send(profile).setbacks == Setbacks { taken_down: 1, has_restarted: true }
    cast.overturn(max, ids[0])
    expect is_regular(nia) and wallet(ann) == (2, 0, 0) and wallet(bo) == (2, 0, 0)
    expect news(ann)[1..] == ["nia is now a regular, and your vouch is back."]
  })
}

test "an overturned post is in its old place, isn't news, and reopens its topic" {
  play(() => {
    (mo, ann, bo) = (new_moderator("mo"), regular("ann"), regular("bo"))
    bread = start_topic(ann, "Bread")
    one = reply(bo, bread, "one")
    wait(1h)
    _ = reply(ann, bread, "two")
    remove(mo, one)
    wait(day)
    cast.overturn(mo, one)
    expect bodies(ann, bread) == ["About Bread", "one", "two"]
    expect news(ann)[1..] == ["bo replied to “Bread”."]
    expect news(bo)[2..] == [
      "Your post in “Bread” was removed.",
      "A moderator overturned the removal of your post in “Bread”.",
    ]

    remove(mo, bread)
    expect titles(bo) == []
    cast.overturn(mo, bread)
    expect titles(bo) == ["Bread"] and titles(bo, search: "Bread") == ["Bread"]
    _ = reply(bo, bread, "three")
    expect bodies(ann, bread) == ["About Bread", "one", "two", "three"]
  })
}

test "a reply that comes back lifts its topic, as approving it would" {
  play(() => {
    (mo, ann) = (new_moderator("mo"), regular("ann"))
    rye = reply(ann, start_topic(ann, "Bread"), "Rye")
    remove(mo, rye)
    _ = start_topic(ann, "Jam")
    wait(1m)
    cast.overturn(mo, rye)
    expect titles(ann) == ["Bread", "Jam"]
  })
}

test "a reply that had waited keeps the place where it was published, through two removals" {
  play(() => {
    (mo, ann, nia) = (new_moderator("mo"), regular("ann"), joined("nia"))
    bread = start_topic(ann, "Bread")
    two = reply(nia, bread, "two")
    _ = reply(ann, bread, "one")
    wait(1h)
    mo.send(
      Server.moderating.approve(Seen.of(mo.send(Server.moderating.queue()).waiting[0].version))
    )
    for number in 0..2 {
      wait(1h)
      _ = reply(ann, bread, "later")
      remove(mo, two)
      cast.overturn(mo, two, number: number)
    }

    expect bodies(ann, bread) == ["About Bread", "one", "two", "later", "later"]
  })
}

test "a post that comes back has no reports, isn't a setback, and didn't skip the queue" {
  play(() => {
    (mo, ann, nia) = (new_moderator("mo"), regular("ann"), joined("nia"))
    hello = start_topic(nia, "Hello")
    approve(mo, hello)
    _ = ann.send(Server.reporting.report(hello, 0, "Rude"))
    remove(mo, hello)
    wait(1h)
    vouch_for(ann, nia)
    cast.overturn(mo, hello)
    expect mo.send(Server.reporting.open()).is_empty()
    expect mo.send(Server.moderating.queue()).vouched.is_empty()
    expect ann.send(Server.profiles.one(id_of(nia), "")).setbacks
      == Setbacks { taken_down: 0, has_restarted: false }
  })
}

test "a removal that holds both of a sponsor's vouches frees both, and tells them once" {
  play(() => {
    (mo, bo, nia) = (new_moderator("mo"), regular("bo"), joined("nia"))
    vouch_for(bo, nia)
    ids = start_topics(nia, 2)
    remove(mo, ids[0])
    vouch_for(bo, nia)
    remove(mo, ids[1])
    cast.overturn(mo, ids[0])
    expect wallet(bo) == (0, 0, 2)
    told = news(bo).size
    cast.overturn(mo, ids[1])
    expect wallet(bo) == (2, 0, 0)
    expect news(bo)[told..]
      == ["A moderator overturned the removal of a post by nia, so your vouch is free again."]
  })
}

test "not even an admin overturns for their own post, or for their own vouch until it thaws" {
  play(() => {
    (admin, mo, nia) = (signed_in("admin"), new_moderator("mo"), joined("nia"))
    vouch_for(admin, nia)
    ids = start_topics(nia, 2) + [start_topic(admin, "Mine")]
    for id in ids { remove(mo, id) }
    for id in ids {
      expect cast.overturn(admin, id) fails e and e.kind is :forbidden
    }

    wait(day * 30 + 1m)
    again = signed_in("admin")
    cast.overturn(again, ids[0])
    expect cast.overturn(again, ids[2]) fails e and e.kind is :forbidden
  })
}

test "only a removal can be overturned" {
  play(() => {
    (mo, ann, nia) = (new_moderator("mo"), regular("ann"), joined("nia"))
    (waiting, declined) = (start_topic(nia, "Hello"), start_topic(nia, "Spam"))
    mo.send(Server.moderating.decline(cast.seen(mo, declined), "No"))
    for id in [waiting, declined, start_topic(ann, "Bread")] {
      expect cast.overturn(mo, id) fails e and e.message == "That post hasn't been removed."
    }
  })
}
