import tasks
import server/scenarios { day, wait }
import ./account { joined, signed_in }
import ./cast {
  can_read, is_regular, new_moderator, news, overturn, regular, removal, remove, shown_removal,
  start_topic, start_topics, titles, vouch_for, wallet,
}
import ./home
import ./main { play }
import ./moderating
import ./reading
import ./shown { ShownPlea }

with scenarios

test "a sponsor appeals, the removal is overturned, and the newcomer is a regular on time" {
  play(() => {
    (mo, max) = (new_moderator("mo"), new_moderator("max"))
    (ann, bo, nia) = (regular("ann"), regular("bo"), joined("nia"))
    vouch_for(bo, nia)
    id = start_topics(nia, 6)[0]
    wait(100h)
    remove(mo, id)
    _ = start_topic(nia, "Seventh")
    expect can_read(bo, id) and not can_read(ann, id)
    expect cast.appeal(ann, id) fails e and e.kind is :forbidden
    cast.appeal(bo, id, reason: "It's her own bakery")
    expect cast.appeal(nia, id) fails e and e.message == "That removal has already been appealed."
    expect shown_removal(nia, id).appeal is some(it) and it.plea is none
    for reader in [copy bo, copy max] {
      expect shown_removal(reader, id).appeal?.plea
        == ShownPlea { appellant: "bo", reason: "It's her own bakery" }
    }

    wait(20h)
    (nia_told, bo_told) = (news(nia).size, news(bo).size)
    overturn(max, id)
    expect news(nia)[nia_told..]
      == ["A moderator overturned the removal of your post in “Topic 1”."]
    expect news(bo)[bo_told..]
      == ["A moderator overturned the removal of a post by nia, so your vouch is free again."]
    expect wallet(bo) == (2, 0, 0) and nia.send(Server.home.me()).sponsor is none
    expect titles(ann).size == 6 and nia.send(Server.reading.my_waiting_posts()).size == 1
    wait(48h - 1m)
    expect not is_regular(nia)
    wait(2m)  // hour 168
    expect is_regular(nia) and titles(ann).size == 7
  })
}

test "an author and a sponsor who appeal at the same moment make one appeal" {
  play(() => {
    (mo, bo, nia) = (new_moderator("mo"), regular("bo"), joined("nia"))
    vouch_for(bo, nia)
    id = start_topic(nia, "Hello")
    remove(mo, id)
    (parties, call) = ([bo, nia], Server.appealing.appeal(removal(id), "It's fine"))
    simulate(only: [], () => {
      statuses = tasks.map_index(2, i => parties[i].post_call(call).status())
      expect statuses.sorted() == [200, 400]
    })
  })
}

test "a decline can't be appealed, and a stranger's refusal says nothing of the post" {
  play(() => {
    (mo, nia, ola) = (new_moderator("mo"), joined("nia"), joined("ola"))
    ids = start_topics(nia, 3)
    mo.send(Server.moderating.decline(cast.seen(mo, ids[0]), "No"))
    expect cast.appeal(nia, ids[0]) fails e and e.message == "That post hasn't been removed."
    cast.approve(mo, ids[1])
    remove(mo, ids[1])
    for id in ids + ["no such post"] {
      for stranger in [copy ola, copy mo] {
        expect cast.appeal(stranger, id) fails e and e.kind is :forbidden
      }
    }
  })
}

test "of the sponsors whose vouches have thawed, only the appellant is told of a decision" {
  play(() => {
    (mo, ann, bo, nia) = (new_moderator("mo"), regular("ann"), regular("bo"), joined("nia"))
    vouch_for(ann, nia)
    ids = start_topics(nia, 2)
    remove(mo, ids[0])
    vouch_for(bo, nia)
    remove(mo, ids[1])
    cast.appeal(ann, ids[1])
    wait(day * 31)
    overturn(signed_in("mo"), ids[1])
    expect news(signed_in("ann")).last() == "A moderator overturned the removal of a post by nia."
    expect news(signed_in("bo")).last() == "The vouch that you lent to nia has thawed."
  })
}
