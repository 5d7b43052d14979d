import tasks
import server/scenarios { TestClient, day, wait }
import ./account { joined, signed_in }
import ./cast {
  can_read, is_regular, new_moderator, news, overturn, regular, removal, remove, shown_removal,
  start_topic, start_topics, titles, vouch_for, wallet,
}
import ./home
import ./main { play }
import ./moderating
import ./reading
import ./shown { ShownPlea }
import ./overturning

with scenarios

test "a sponsor appeals, the removal is overturned, and the newcomer is a regular on time" {
  play(() => {
    (mo, max) = (new_moderator("mo"), new_moderator("max"))
    (ann, bo, nia) = (regular("ann"), regular("bo"), joined("nia"))
    vouch_for(bo, nia)
    id = start_topics(nia, 6)[0]
    wait(100h)
    remove(mo, id)
    _ = start_topic(nia, "Seventh")
    expect can_read(bo, id) and not can_read(ann, id)
    expect cast.appeal(ann, id) fails e and e.kind is :forbidden
    cast.appeal(bo, id, reason: "It's her own bakery")
    expect cast.appeal(nia, id) fails e and e.message == "That removal has already been appealed."
    expect shown_removal(nia, id).appeal is some(it) and it.plea is none
    for reader in [copy bo, copy max] {
      expect shown_removal(reader, id).appeal?.plea
        == ShownPlea { appellant: "bo", reason: "It's her own bakery" }
    }

    wait(20h)
    (nia_told, bo_told) = (news(nia).size, news(bo).size)
    overturn(max, id)
    expect news(nia)[nia_told..]
      == ["A moderator overturned the removal of your post in “Topic 1”."]
    expect news(bo)[bo_told..]
      == ["A moderator overturned the removal of a post by nia, so your vouch is free again."]
    expect wallet(bo) == (2, 0, 0) and nia.send(Server.home.me()).sponsor is none
    expect titles(ann).size == 6 and nia.send(Server.reading.my_waiting_posts()).size == 1
    wait(48h - 1m)
    expect not is_regular(nia)
    wait(2m)  // hour 168
    expect is_regular(nia) and titles(ann).size == 7
  })
}

test "an author and a sponsor who appeal at the same moment make one appeal" {
  play(() => {
    (mo, bo, nia) = (new_moderator("mo"), regular("bo"), joined("nia"))
    vouch_for(bo, nia)
    id = start_topic(nia, "Hello")
    remove(mo, id)
    (parties, call) = ([bo, nia], Server.appealing.appeal(removal(id), "It's fine"))
    simulate(only: [], () => {
      statuses = tasks.map_index(2, i => parties[i].post_call(call).status())
      expect statuses.sorted() == [200, 400]
    })
  })
}

test "a decline can't be appealed, and a stranger's refusal says nothing of the post" {
  play(() => {
    (mo, nia, ola) = (new_moderator("mo"), joined("nia"), joined("ola"))
    ids = start_topics(nia, 3)
    mo.send(Server.moderating.decline(cast.seen(mo, ids[0]), "No"))
    expect cast.appeal(nia, ids[0]) fails e and e.message == "That post hasn't been removed."
    cast.approve(mo, ids[1])
    remove(mo, ids[1])
    for id in ids + ["no such post"] {
      for stranger in [copy ola, copy mo] {
        expect cast.appeal(stranger, id) fails e and e.kind is :forbidden
      }
    }
  })
}

test "of the sponsors whose vouches have thawed, only the appellant is told of a decision" {
  play(() => {
    (mo, ann, bo, nia) = (new_moderator("mo"), regular("ann"), regular("bo"), joined("nia"))
    vouch_for(ann, nia)
    ids = start_topics(nia, 2)
    remove(mo, ids[0])
    vouch_for(bo, nia)
    remove(mo, ids[1])
    cast.appeal(ann, ids[1])
    wait(day * 31)
    overturn(signed_in("mo"), ids[1])
    expect news(signed_in("ann")).last() == "A moderator overturned the removal of a post by nia."
    expect news(signed_in("bo")).last() == "The vouch that you lent to nia has thawed."
  })
}

test "a removal is sent under the names that open tabs know, and leaves its deadline to the page" {
  play(() => {
    id = start_topic(regular("ann"), "Bread")
    remove(signed_in("admin"), id)
    wait(day * each(0, 15))
    reading = Server.reading.thread(id, "")
    expect signed_in("ann").post_call(reading).body.contains(`"may_appeal":true`)
    expect signed_in("admin").post_call(reading).body.contains(`"may_appeal":false`)
  })
}

fn tray(moderator: TestClient) -> List<Text> {
  moderator.send(Server.moderating.queue()).appealed.map(post => copy post.id)
}

test "an appeal is made once and within 14 days, and stays open until another moderator decides" {
  play(() => {
    (mo, max, ann) = (new_moderator("mo"), new_moderator("max"), regular("ann"))
    ids = start_topics(ann, 3)
    for id in ids { remove(mo, id) }
    cast.appeal(ann, ids[0])
    expect cast.reject(mo, ids[0]) fails e and e.kind is :forbidden
    expect cast.reject(max, ids[1]) fails e and e.message == "That removal hasn't been appealed."
    cast.reject(max, ids[0], reason: "It was an advert")
    told =
      "The appeal against the removal of your post in “Topic 1” was rejected: “It was an advert”"
    expect news(ann)[4..] == [told] and titles(ann) == []
    expect cast.appeal(ann, ids[0]) fails e
      and e.message == "That removal has already been appealed."
    expect cast.reject(max, ids[0]) fails e
      and e.message == "That appeal has already been rejected."
    wait(335h)
    cast.appeal(ann, ids[1])
    wait(1h)
    expect cast.appeal(ann, ids[2]) fails e
      and e.message == "A removal can only be appealed for 14 days."
    wait(664h)  // hour 1000
    later = signed_in("max")
    expect tray(later) == [ids[1]]
    overturn(later, ids[2])

    // A rejection doesn't stop an overturning, and the news of it stays as it was.
    overturn(later, ids[0])
    expect titles(later) == ["Topic 1", "Topic 3"] and news(signed_in("ann"))[4] == told
  })
}

test "a moderator can appeal for their own vouch but not overturn, and an admin can always reject" {
  play(() => {
    (admin, mo, max) = (signed_in("admin"), new_moderator("mo"), new_moderator("max"))
    (ann, nia) = (regular("ann"), joined("nia"))
    vouch_for(max, nia)
    (nias, maxs, anns) =
      (start_topic(nia, "Hello"), start_topic(max, "Jam"), start_topic(ann, "Bread"))
    for id in [copy nias, copy maxs] { remove(mo, id) }
    cast.appeal(max, nias)
    expect overturn(max, nias) fails e
      and e.message == "You can't overturn a removal that holds your own vouch."
    expect overturn(ann, nias) fails e and e.kind is :forbidden
    expect cast.reject(ann, nias) fails e and e.kind is :forbidden
    expect overturn(max, maxs) fails e
      and e.message == "You can't overturn the removal of your own post."
    remove(admin, anns)
    cast.appeal(ann, anns)
    cast.reject(admin, anns)

    cast.reject(admin, nias, reason: "It was rude")
    expect news(max).last()
      == "The appeal against the removal of a post by nia was rejected: “It was rude”"
    for party in [max, nia] {
      expect news(party).count(text => text.contains("rejected")) == 1
    }
  })
}

test "of two who overturn at once just one succeeds, and the next removal is a new one" {
  play(() => {
    (mo, max, bo, nia) = (new_moderator("mo"), new_moderator("max"), regular("bo"), joined("nia"))
    vouch_for(bo, nia)
    id = start_topic(nia, "Hello")
    remove(mo, id)
    cast.appeal(nia, id)
    (judges, call) = ([copy mo, copy max], Server.overturning.overturn(removal(id)))
    simulate(only: [], () => {
      statuses = tasks.map_index(2, i => judges[i].post_call(call).status())
      expect statuses.sorted() == [200, 400]
    })

    expect tray(mo) == [] and wallet(bo) == (2, 0, 0)
    remove(mo, id)
    expect wallet(bo) == (2, 0, 0) and not can_read(bo, id)
    expect cast.appeal(bo, id, number: 1) fails e and e.kind is :forbidden
    stale = "That removal has already been overturned."
    expect cast.appeal(nia, id) fails e and e.message == stale
    cast.appeal(nia, id, number: 1)
    expect overturn(max, id) fails e and e.message == stale
    expect cast.reject(max, id) fails e and e.message == stale
    expect overturn(max, id, number: 2) fails e and e.code == "changed_elsewhere"
    expect tray(mo) == [id]
  })
}
