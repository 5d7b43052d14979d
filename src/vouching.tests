import tasks
import server/scenarios { day, wait }
import ./account { joined, signed_in }
import ./cast {
  id_of, is_regular, lending, news, regular, remove, reply, start_topic, start_topics, stood,
  titles, vouch_for, wallet,
}
import ./main { play }
import ./people
import ./reading
import ./reporting
import ./sponsors

with scenarios

test "a vouch publishes what was waiting, and what comes after, for that newcomer alone" {
  play(() => {
    (ann, nia, ola) = (regular("ann"), joined("nia"), joined("ola"))
    _ = (start_topic(nia, "Before"), start_topic(ola, "Other"))
    vouch_for(ann, nia)
    _ = start_topic(nia, "After")
    expect titles(ann) == ["After", "Before"]
  })
}

test "a vouch publishes a reply whose topic has come down, and that reply counts" {
  play(() => {
    (ann, bo, nia) = (regular("ann"), regular("bo"), joined("nia"))
    bread = start_topic(bo, "Bread")
    _ = reply(nia, bread, "Rye")
    remove(signed_in("admin"), bread)
    vouch_for(ann, nia)
    expect nia.send(Server.reading.my_waiting_posts()) == [] and titles(ann) == []
    wait(167h)
    expect stood(nia) == 0
    wait(1h)
    expect stood(nia) == 1
  })
}

test "a regular has two vouches, and gets one back a week after the fifth post" {
  play(() => {
    (ann, nia, ola, pip) = (regular("ann"), joined("nia"), joined("ola"), joined("pip"))
    vouch_for(ann, nia)
    vouch_for(ann, ola)
    _ = start_topics(nia, 4)
    wait(day * 3)
    _ = start_topic(nia, "Fifth")
    wait(day * 7 - 1m)
    expect vouch_for(ann, pip) fails e and e.message == "Both of your vouches are in use."
    wait(2m)
    vouch_for(ann, pip)
    expect is_regular(nia)
    vouch_for(nia, joined("quin"))
  })
}

test "only a regular can vouch, and only for a newcomer who is here and has no sponsor" {
  play(() => {
    (ann, bo, nia, ola) = (regular("ann"), regular("bo"), joined("nia"), joined("ola"))
    nobody = Stake { newcomer_id: "nobody", waiting: [] }
    expect ann.send(Server.vouching.lend(Seen.of(nobody))) fails e
      and e.message == "There's no such member."
    expect vouch_for(ann, ann) fails e and e.message == "ann is already a regular."
    vouch_for(ann, nia)
    expect vouch_for(bo, nia) fails e and e.message == "ann has already vouched for nia."
    expect nia.send(lending(ann, ola)) fails e and e.kind is :forbidden
    expect ola.send(lending(ann, ola)) fails e and e.kind is :forbidden

    for_ola = lending(ann, ola)
    signed_in("admin").send(Server.people.set_disabled(id_of(ola), true))
    expect ann.send(for_ola) fails e and e.message == "ola is no longer a member."
  })
}

test "a vouch is refused if it would publish a post that the sponsor hasn't seen" {
  play(() => {
    (ann, nia) = (regular("ann"), joined("nia"))
    out_of_date = lending(ann, nia)
    _ = start_topic(nia, "Spam")
    expect ann.send(out_of_date) fails e
      and e.message.starts_with("Their waiting posts have changed.")
    expect titles(ann) == []
  })
}

test "a moderator can't get a vouch back early by naming its newcomer a regular" {
  play(() => {
    (mo, nia) = (signed_in("admin"), joined("nia"))
    vouch_for(mo, nia)
    for call in [
      Server.people.name_regular(id_of(nia)),
      Server.people.set_role(id_of(nia), :moderator),
    ] {
      expect mo.send(call) fails e and e.message.starts_with("nia has a sponsor")
    }
  })
}

test "of four regulars who offer at the same moment, just one becomes the sponsor" {
  play(() => {
    nia = joined("nia")
    sponsors = ["ann", "bo", "cy", "di"].map(name => regular(name))
    call = lending(sponsors[0], nia)
    simulate(only: [], () => {
      replies = tasks.map_index(sponsors.size, i => sponsors[i].post_call(call))
      expect replies.count(reply => reply.status() == 200) == 1
      expect replies.count(reply => reply.contains("has already vouched for nia")) == 3
    })
  })
}

test "a regular who offers four vouches at the same moment lends just two" {
  play(() => {
    ann = regular("ann")
    offers = ["nia", "ola", "pip", "quin"].map(name => lending(ann, joined(name)))
    simulate(only: [], () => {
      replies = tasks.map_index(offers.size, i => ann.post_call(offers[i]))
      expect replies.count(reply => reply.status() == 200) == 2
      expect replies.count(reply => reply.contains("Both of your vouches are in use.")) == 2
    })
  })
}

test "a vouch is lent once, even if the server crashes or its disk fails" {
  play(() => {
    (ann, nia, ola) = (regular("ann"), joined("nia"), joined("ola"))
    _ = start_topic(nia, "Hello")
    (same_caller, call) = (ann.with_header("idempotency-key", "k1"), lending(ann, nia))
    _ = simulate(() => same_caller.post_call(call))
    same_caller.send(call)
    expect titles(ola) == ["Hello"]
    vouch_for(ann, ola)
  })
}

test "only its sponsor can take a vouch back, and only after a month of silence" {
  play(() => {
    (ann, _, nia) = (regular("ann"), regular("bo"), joined("nia"))
    vouch_for(ann, nia)
    call = Server.vouching.take_back(ann.send(Server.sponsors.mine()).current[0].id)
    expect ann.send(call) fails e and e.message.ends_with("silent for 30 days.")
    wait(day * 5)
    _ = start_topic(nia, "Hello")
    wait(day * 30 - 1m)
    expect signed_in("ann").send(call) fails e and e.message.ends_with("silent for 30 days.")
    wait(2m)
    expect signed_in("bo").send(call) fails e and e.message == "That isn't a vouch of yours."
    signed_in("ann").send(call)
    expect signed_in("ann").send(call) fails e and e.message == "That vouch is no longer lent."
    _ = start_topic(signed_in("nia"), "I'm back")
    expect titles(signed_in("bo")) == ["Hello"]
  })
}

test "an open report doesn't keep a vouch from being taken back, and its removal freezes nothing" {
  play(() => {
    (ann, bo, nia) = (regular("ann"), regular("bo"), joined("nia"))
    vouch_for(ann, nia)
    hello = start_topic(nia, "Hello")
    _ = bo.send(Server.reporting.report(hello, 0, "Spam"))
    wait(day * 30)
    (mo, sponsor) = (signed_in("admin"), signed_in("ann"))
    sponsor.send(Server.vouching.take_back(sponsor.send(Server.sponsors.mine()).current[0].id))
    expect mo.send(Server.reporting.open()).map(it => it.complaint.post_id) == [hello]
    remove(mo, hello)
    expect wallet(sponsor) == (2, 0, 0)
    expect news(sponsor) == ["You're now a regular, with two vouches of your own."]
  })
}
