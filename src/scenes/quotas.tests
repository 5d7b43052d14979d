// What one member can have the server keep.
import tasks
import server/scenarios { TestClient, hour, wait }
import ../account { joined, signed_in }
import ../cast { approve, dismissal, regular, reply, seen, start_topic, start_topics, vouch_for }
import ../main { play }
import ../posting
import ../reporting
import ../revising

with scenarios

const too_many_posts =
  "You've written 100 posts today, which is the limit. Try again after midnight UTC."

const too_many_reports =
  "You have 30 reports open, which is the limit. Give the moderators time to read them."

// A scene starts just after 09:00 UTC.
test "a regular writes 100 posts on a day, though one was withdrawn, and more after midnight" {
  play(() => {
    ann = regular("ann")
    ids = start_topics(ann, 100)
    ann.send(Server.revising.withdraw(seen(ann, ids[0])))
    wait(hour * 15 - 1m)
    expect start_topic(ann, "More") fails e and e.message == too_many_posts
    expect reply(ann, ids[1], "More") fails e and e.message == too_many_posts
    _ = reply(regular("bo"), ids[1], "Someone else's")
    wait(1m)
    _ = start_topic(ann, "More")
  })
}

test "a newcomer has the same limit, with a sponsor or with every post approved" {
  has_sponsor = each(false, true)
  play(() => {
    (mo, nia) = (signed_in("admin"), joined("nia"))
    if has_sponsor { vouch_for(mo, nia) }
    for _ in 0..100 {
      id = start_topic(nia, "Hello")
      if not has_sponsor { approve(mo, id) }
    }

    expect start_topic(nia, "More") fails e and e.message == too_many_posts
  })
}

fn report(reporter: TestClient, id: Str) {
  _ = reporter.send(Server.reporting.report(id, 0, "Rude"))
}

test "a member has 30 reports open at most, and can always replace one" {
  play(() => {
    (mo, ann) = (signed_in("admin"), regular("ann"))
    ids = start_topics(regular("bo"), 31)
    for id in ids[..30] { report(ann, id) }
    expect report(ann, ids[30]) fails e and e.message == too_many_reports
    _ = ann.send(Server.reporting.report(ids[0], 0, "Worse than I thought"))
    expect mo.send(Server.reporting.open())[0].reports.map(it => it.reason)
      == ["Worse than I thought"]
    report(joined("nia"), ids[30])
    mo.send(dismissal(mo))
    report(ann, ids[30])
    expect report(ann, ids[0]) fails e and e.message == too_many_reports
  })
}

test "of three posts and three reports at the same moment, just one of each takes the last place" {
  play(() => {
    ann = regular("ann")
    ids = start_topics(regular("bo"), 32)
    for id in ids[..29] { report(ann, id) }
    _ = start_topics(ann, 99)
    simulate(only: [], () => {
      replies = tasks.map_index(6, i => {
        if i < 3 {
          return ann.post_call(Server.reporting.report(ids[29 + i], 0, "Rude"))
        }

        ann.post_call(Server.posting.start_topic(:general, "Last", "Number {i}"))
      })

      expect replies.count(it => it.status() == 200) == 2
      expect replies.count(it => it.contains(too_many_posts)) == 2
      expect replies.count(it => it.contains(too_many_reports)) == 2
    })
  })
}
