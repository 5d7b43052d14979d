import tasks
import server/scenarios { day, kill, move_clock, start, wait }
import ./account { joined, signed_in }
import ./cast { is_regular, regular, remove, start_topic, start_topics, titles, vouch_for }
import ./main { play }
import ./moderating

with scenarios

test "a removal puts the newcomer back in the queue, until someone else vouches" {
  play(() => {
    (mo, ann, bo, nia) = (signed_in("admin"), regular("ann"), regular("bo"), joined("nia"))
    vouch_for(ann, nia)
    remove(mo, start_topics(nia, 2)[0])
    _ = start_topic(nia, "Sorry")
    expect titles(bo) == ["Topic 2"]
    vouch_for(bo, nia)
    expect titles(bo) == ["Sorry", "Topic 2"]
  })
}

test "a vouch thaws 30 days after the first removal, through later ones and a restart" {
  play(() => {
    (mo, ann, nia) = (signed_in("admin"), regular("ann"), joined("nia"))
    vouch_for(ann, nia)
    ids = start_topics(nia, 2)
    remove(mo, ids[0])
    wait(day * 10)
    remove(mo, ids[1])
    vouch_for(ann, joined("ola"))
    kill()
    start([])
    wait(day * 20 - 1m)

    // A session lasts 30 days too.
    (ann_again, pip) = (signed_in("ann"), joined("pip"))
    expect vouch_for(ann_again, pip) fails e and e.message == "Both of your vouches are in use."
    wait(2m)
    vouch_for(ann_again, pip)
  })
}

test "three removals at the same moment freeze one vouch" {
  play(() => {
    (mo, ann, nia, ola, pip) =
      (signed_in("admin"), regular("ann"), joined("nia"), joined("ola"), joined("pip"))
    vouch_for(ann, nia)
    removals = start_topics(nia, 3).map(id => Server.moderating.remove(id, "Spam"))
    simulate(only: [], () => {
      replies = tasks.map_index(removals.size, i => mo.post_call(removals[i]))
      expect replies.all(reply => reply.status() == 200)
    })

    vouch_for(ann, ola)
    expect vouch_for(ann, pip) fails e and e.message == "Both of your vouches are in use."
  })
}

test "a removal just after the fifth post's week costs nothing, even if the job is late" {
  play(() => {
    (mo, ann, nia) = (signed_in("admin"), regular("ann"), joined("nia"))
    vouch_for(ann, nia)
    removal = Server.moderating.remove(start_topics(nia, 5)[0], "Spam")
    move_clock(day * 7)
    mo.send(removal)
    expect is_regular(nia)
    for name in ["ola", "pip"] { vouch_for(ann, joined(name)) }
  })
}
