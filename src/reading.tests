import test_tabs { css }
import server/scenarios { anonymous, wait }
import ./account { joined, signed_in }
import ./cast { bodies, news, regular, reply, start_topic, titles }
import ./main { play }

with scenarios

test "a regular's topic is published, and a newcomer's waits out of sight" {
  play(() => {
    (ann, nia, ola) = (regular("ann"), joined("nia"), joined("ola"))
    (_, hello) = (start_topic(ann, "Bread"), start_topic(nia, "Hello"))
    expect titles(ola) == ["Bread"] and titles(nia) == ["Bread"]
    expect bodies(nia, hello) == ["About Hello"]
      and bodies(signed_in("admin"), hello) == ["About Hello"]
    expect bodies(ola, hello) fails e and e.kind is :not_found
    expect titles(anonymous()) fails e and e.kind is :signed_out
  })
}

test "a waiting reply isn't shown, counted or searched, and doesn't lift its topic" {
  play(() => {
    (ann, nia) = (regular("ann"), joined("nia"))
    (bread, _) = (start_topic(ann, "Bread"), start_topic(ann, "Jam"))
    wait(1m)
    _ = reply(nia, bread, "Rye")
    expect bodies(ann, bread) == ["About Bread"] and bodies(nia, bread) == ["About Bread", "Rye"]
    expect titles(ann) == ["Jam", "Bread"] and titles(ann, search: "rye") == []

    _ = reply(ann, bread, "Épeautre")
    expect titles(nia) == ["Bread", "Jam"] and titles(nia, search: " epeautre ") == ["Bread"]
    expect nia.send(Server.reading.topics(none, "", "")).topics.map(it => it.replies) == [1, 0]
  })
}

test "each page of topics starts where the last one ended" {
  play(() => {
    ann = regular("ann")
    for number in 1..=22 { _ = start_topic(ann, "{number}") }
    first = ann.send(Server.reading.topics(none, "", ""))
    second = ann.send(Server.reading.topics(none, "", first.next else ""))
    expect first.topics.size == 20 and first.topics[19].title == "3"
    expect second.topics.map(it => it.title) == ["2", "1"] and second.next is none
  })
}

test "a long topic opens at the page that has the post asked for" {
  play(() => {
    ann = regular("ann")
    bread = start_topic(ann, "Bread")
    for number in 1..=31 { _ = reply(ann, bread, "{number}") }
    first = ann.send(Server.reading.thread(bread, ""))
    second = ann.send(Server.reading.thread(bread, first.later else ""))
    expect first.posts.size == 30 and first.earlier is none
    expect second.posts.map(it => it.version.words.body) == ["30", "31"] and second.later is none
    expect ann.send(Server.reading.thread(bread, second.earlier else "?")) == first
  })
}

test "a line break in a title is a space in the list, the heading and the inbox" with test_tabs {
  play(() => {
    ann = regular("ann")
    id = start_topic(ann, "Rye\nbread")
    _ = reply(regular("bo"), id, "Why?")
    expect titles(ann) == ["Rye bread"]
    expect ann.send(Server.reading.thread(id, "")).title == "Rye bread"
    expect news(ann).last() == "bo replied to “Rye bread”."

    tab = ann.open_tab("/")
    expect tab.texts(css(".topics h2")) == ["Rye bread"]
    tab.click("Rye bread")
    expect tab.texts(css("h1")) == ["Rye bread"]
  })
}
