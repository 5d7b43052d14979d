// Reading and posting, through the page.
import calls { Edit }
import test_tabs { css, open_tab }
import server/scenarios { wait }
import ../account { join_by_form, joined }
import ../cast { bodies, regular, reply, start_topic, start_topics, vouch_for }
import ../main { play }
import ../posting
import ../profiles

with scenarios, test_tabs

test "someone joins, starts a topic, and is told that it's waiting" {
  play(() => {
    tab = open_tab("/")
    join_by_form(tab, "nia")
    expect tab.is_visible("There are no topics here yet. Start the first one.")
    tab.click("Start a topic")
    expect tab.is_visible("A moderator will read this before it appears.")
    tab.type("Title", "Hello")
    tab.type("Your post", " ")
    tab.click("Post topic")
    expect tab.is_visible("Write something, in up to 10,000 characters.")
    tab.type("Your post", "I bake.")
    tab.click("Post topic")
    expect tab.texts(css(".post .body")) == ["I bake."]
      and tab.is_visible("Waiting for a moderator")
    tab.visit("/")
    expect tab.texts(css(".my-waiting a")) == ["Hello"] and tab.count(css(".topics li")) == 0
  })
}

test "the list counts published replies, and narrows by board and by search" {
  play(() => {
    (ann, bo) = (regular("ann"), regular("bo"))
    bread = start_topic(ann, "Bread")
    _ = bo.send(Server.posting.start_topic(:questions, "Jam", "Why won't it set?"))
    wait(1h)
    for author in [copy ann, bo, joined("nia")] { _ = reply(author, bread, "Rye") }
    wait(2h)

    tab = ann.open_tab("/")
    expect tab.texts(css(".topics h2")) == ["Bread", "Jam"]
    expect tab.texts(css(".details > span"))
      == ["General", "ann · 2 replies · 2 hours ago", "Questions", "bo · 0 replies · 3 hours ago"]
    tab.click("Questions")
    expect tab.texts(css(".topics h2")) == ["Jam"]
    tab.type("Search", "rye")
    wait(1s)
    expect tab.is_visible("No post has those words.")
    tab.click("All")
    expect tab.texts(css(".topics h2")) == ["Bread"]
  })
}

test "a reply is posted once whatever the network does, and appears for other readers" {
  play(() => {
    ann = regular("ann")
    bread = start_topic(ann, "Bread")
    (tab, other) = (ann.open_tab("/topics/{bread}"), joined("nia").open_tab("/topics/{bread}"))
    tab.type("Your reply", "Rye")
    tab.set_network(each(:lost_request(1), :lost_reply(1), :repeat(5s)))
    tab.click("Post reply")
    wait(45s)
    expect bodies(ann, bread) == ["About Bread", "Rye"] and tab.value("Your reply") == ""
    expect other.texts(css(".post .body")) == ["About Bread", "Rye"]
  })
}

test "an address in a post is a link, and markup is only text" {
  play(() => {
    ann = regular("ann")
    bread = start_topic(ann, "Bread")
    _ = reply(ann, bread, "<b>See</b> https://example.com/rye.")
    tab = ann.open_tab("/topics/{bread}")
    expect tab.texts(css(".post .body")) == ["About Bread", "<b>See</b> https://example.com/rye."]
    expect tab.attribute(css(".body a"), "href") == "https://example.com/rye"
  })
}

test "each link leads to just its address, and the post's words are as they were written" {
  addresses: List<Text> = [
    "https://example.com/wiki/Rye_(grain)",
    "https://example.com/?a[0]=1",
    "https://example.com/wiki/ライ麦",
    "https://example.com/wiki/Bose%E2%80%93Einstein",
  ]

  play(() => {
    ann = regular("ann")
    bread = start_topic(ann, "Bread")
    for address in addresses {
      body = "Try rye (see “{address}”, or {address})."
      id = reply(ann, bread, body)
      tab = ann.open_tab("/topics/{bread}")
      expect tab.texts(css("#post-{id} .body")) == [body]
      expect tab.texts(css("#post-{id} .body a[href='{address}']")) == [address, address]
    }
  })
}

test "a reply that had to wait appears at the end of its topic" {
  play(() => {
    (ann, nia) = (regular("ann"), joined("nia"))
    bread = start_topic(ann, "Bread")
    _ = (reply(nia, bread, "Written first"), reply(ann, bread, "Written second"))
    wait(1h)
    vouch_for(ann, nia)
    expect ann.open_tab("/topics/{bread}").texts(css(".post .body"))
      == ["About Bread", "Written second", "Written first"]
  })
}

test "the links lead through a long list and a long topic" {
  play(() => {
    ann = regular("ann")
    latest = start_topics(ann, 21)[20]
    for number in 1..=30 { _ = reply(ann, latest, "{number}") }
    tab = ann.open_tab("/")
    tab.click("Older topics")
    expect tab.texts(css(".topics h2")) == ["Topic 1"]
    tab.click("Latest topics")
    tab.click("Topic 21")
    tab.type("Your reply", "31")
    tab.click("Post reply")
    expect tab.texts(css(".post .body")) == ["30", "31"]
    tab.click("Earlier posts")
    expect tab.count(css(".post")) == 30 and tab.is_visible("Later posts")
  })
}

test "someone whose name is taken can pick another, with the same code" {
  play(() => {
    _ = joined("ann").send(Server.profiles.rename(Edit.of("ann", "Nia")))
    tab = open_tab("/")
    join_by_form(tab, "nia")
    expect tab.is_visible("Someone here already has that name.")
    tab.type("Name", "Nia O.")
    tab.click("Join")
    expect tab.is_visible("You have no sponsor")
  })
}
