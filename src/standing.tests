import server/saved_state
import server/scenarios { day, kill, start, wait }
import ./account { joined, signed_in }
import ./cast { approve, id_of, is_regular, regular, remove, start_topic, start_topics, titles }
import ./inbox
import ./main { play }
import ./people { invited }
import ./rows/post { Post, PostStatus, Verdict }

with scenarios

test "everyone starts as a newcomer, unless they're a moderator" {
  play(() => {
    expect not is_regular(joined("ann")) and not is_regular(invited("bo").0)
    expect is_regular(signed_in("admin")) and is_regular(invited("cy", :moderator).0)
  })
}

test "only a moderator can name a regular" {
  play(() => {
    (ann, nia) = (regular("ann"), joined("nia"))
    expect is_regular(ann)
    for member in [copy ann, copy nia] {
      expect member.send(Server.people.name_regular(id_of(nia))) fails e and e.kind is :forbidden
    }
  })
}

test "a newcomer is a regular a week after five approvals, and what was waiting is published" {
  play(() => {
    (mo, nia) = (signed_in("admin"), joined("nia"))
    ids = start_topics(nia, 5)
    wait(day * 2)
    for id in ids { approve(mo, id) }
    _ = start_topic(nia, "Sixth")
    wait(day * 7 - 1m)
    expect not is_regular(nia) and not titles(mo).has("Sixth")
    wait(2m)
    expect is_regular(nia) and titles(mo).has("Sixth")
  })
}

test "a removed post doesn't count, and a week that ends while the server is down does" {
  play(() => {
    (mo, nia) = (signed_in("admin"), joined("nia"))
    ids = start_topics(nia, 6)
    approve(mo, ids[0])
    remove(mo, ids[0])
    for id in ids[1..5] { approve(mo, id) }
    wait(day * 8)
    expect not is_regular(nia)
    approve(mo, ids[5])
    kill()
    wait(day * 8)
    start([])
    wait(1m)
    expect is_regular(nia)
  })
}

test "a job that was set before removals restarted the count makes no regular, and is set again" {
  (posts_since, began) = (each(4, 5), Moment.epoch())
  removal = Verdict { moderator_id: "mo", reason: "Spam", at: began + 100h }
  statuses = List.filled(5, PostStatus.published(began))
    + [PostStatus.removed(removal)]
    + List.filled(posts_since, PostStatus.published(began + 101h))
  var db = State {}, tx = saved_state.fake_tx("", began + 168h)
  db.people.put("nia", Person { name: "Nia", joined_at: began })
  for at, status in statuses {
    db.posts.put("{at}", Post { topic_id: "0", author_id: "nia", written_at: began, status })
  }

  db.graduations.put("nia", began + 168h)
  graduate_or_reschedule(edit db, edit tx, "nia")
  expect db.is_newcomer("nia")
  expect db.graduations.get("nia") == if posts_since == 5 { some(began + 269h) } else { none }
}

test "what a disabled newcomer left waiting isn't published when their week is up" {
  play(() => {
    (mo, nia) = (signed_in("admin"), joined("nia"))
    for id in start_topics(nia, 5) { approve(mo, id) }
    _ = start_topic(nia, "Abuse")
    mo.send(Server.people.set_disabled(id_of(nia), true))
    wait(day * 8)
    expect not titles(mo).has("Abuse")
  })
}

test "someone who became a regular while disabled can post, though ten of their posts still wait" {
  play(() => {
    (mo, nia) = (signed_in("admin"), joined("nia"))
    for id in start_topics(nia, 5) { approve(mo, id) }
    (waiting, nia_id) = (start_topics(nia, 10), id_of(nia))
    mo.send(Server.people.set_disabled(nia_id, true))
    wait(day * 8)
    mo.send(Server.people.set_disabled(nia_id, false))

    back = signed_in("nia")
    _ = start_topic(back, "I'm back")
    expect is_regular(back) and titles(mo)[0] == "I'm back"
    approve(mo, waiting[9])
    expect back.send(Server.inbox.list())[0].text == "Your post in “Topic 10” was approved."
  })
}
