import server/scenarios { kill, start }
import ./account { joined }
import ./cast { regular, titles }
import ./main { play }

with scenarios

test "a topic is started once, even if it's sent again after the server is killed" {
  play(() => {
    ann = regular("ann")
    same_call = ann.with_header("idempotency-key", "k1")
    id = cast.start_topic(same_call, "Bread")
    kill()
    start([])
    expect cast.start_topic(same_call, "Bread") == id and titles(ann) == ["Bread"]
  })
}

test "only a published topic takes replies" {
  play(() => {
    (ann, nia) = (regular("ann"), joined("nia"))
    hello = cast.start_topic(nia, "Hello")
    expect cast.reply(nia, hello, "Anyone?") fails e
      and e.message == "This topic isn't open for replies."
    expect cast.reply(joined("ola"), hello, "Hi") fails e and e.kind is :not_found
    not_a_topic = cast.reply(ann, cast.start_topic(ann, "Bread"), "Rye")
    expect cast.reply(ann, not_a_topic, "Spelt") fails e and e.kind is :not_found
  })
}

test "a newcomer can have ten posts waiting, and no more" {
  play(() => {
    nia = joined("nia")
    for number in 1..=10 { _ = cast.start_topic(nia, "{number}") }
    expect cast.start_topic(nia, "11") fails e
      and e.message.starts_with("You already have 10 posts waiting.")
  })
}
