import server/scenarios { TestClient, day, kill, start, wait }
import ./account { joined, signed_in }
import ./cast { approve, regular, seen, start_topics, titles, vouch_for }
import ./main { play }
import ./revising

with scenarios

test "a topic is started once, even if it's sent again after the server is killed" {
  play(() => {
    ann = regular("ann")
    same_call = ann.with_header("idempotency-key", "k1")
    id = cast.start_topic(same_call, "Bread")
    kill()
    start([])
    expect cast.start_topic(same_call, "Bread") == id and titles(ann) == ["Bread"]
  })
}

test "only a published topic takes replies" {
  play(() => {
    (ann, nia) = (regular("ann"), joined("nia"))
    hello = cast.start_topic(nia, "Hello")
    expect cast.reply(nia, hello, "Anyone?") fails e
      and e.message == "This topic isn't open for replies."
    expect cast.reply(joined("ola"), hello, "Hi") fails e and e.kind is :not_found
    not_a_topic = cast.reply(ann, cast.start_topic(ann, "Bread"), "Rye")
    expect cast.reply(ann, not_a_topic, "Spelt") fails e and e.kind is :not_found
  })
}

test "a newcomer can have ten posts waiting, and no more" {
  play(() => {
    nia = joined("nia")
    for number in 1..=10 { _ = cast.start_topic(nia, "{number}") }
    expect cast.start_topic(nia, "11") fails e
      and e.message.starts_with("You already have 10 posts waiting.")
  })
}

fn write_and_withdraw(author: TestClient, count: Int) {
  for _ in 0..count {
    author.send(Server.revising.withdraw(seen(author, cast.start_topic(author, "Filler"))))
  }
}

test "a newcomer can't go on saving posts by withdrawing each one" {
  play(() => {
    (nia, bread) = (joined("nia"), cast.start_topic(signed_in("admin"), "Bread"))
    write_and_withdraw(nia, 30)
    expect cast.start_topic(nia, "More") fails e and e.message.contains("30 posts today")
    expect cast.reply(nia, bread, "More") fails e and e.message.contains("30 posts today")
  })
}

test "the day's limit leaves out approved posts, and ends with the day or with a vouch" {
  play(() => {
    (mo, nia) = (signed_in("admin"), joined("nia"))
    for _ in 0..4 {
      for id in start_topics(nia, 10) { approve(mo, id) }
    }

    write_and_withdraw(nia, 30)
    _ = cast.start_topic(joined("ola"), "Someone else's")
    if each(false, true) { wait(day) } else { vouch_for(mo, nia) }
    _ = start_topics(nia, 10)
  })
}
