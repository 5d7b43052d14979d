// Vouching, through the page. A scene starts on March 1, 2027.
import test_tabs { css }
import server/scenarios { day, wait }
import ../account { joined, signed_in }
import ../cast { approve, id_of, regular, remove, start_topic, start_topics, titles, vouch_for }
import ../main { play }
import ../people
import ../posting

with scenarios, test_tabs

test "a regular sees who needs a sponsor, reads what's waiting, and vouches" {
  play(() => {
    (mo, ann, nia, ola) = (signed_in("admin"), regular("ann"), joined("nia"), joined("ola"))
    _ = (joined("pip"), joined("quin"))
    vouch_for(mo, joined("rex"))
    mo.send(Server.people.set_disabled(id_of(joined("sid")), true))
    ids = start_topics(nia, 6)
    for id in ids[..4] { approve(mo, id) }
    remove(mo, ids[0])
    _ = start_topic(ola, "Hello")

    tab = ann.open_tab("/vouches")
    expect tab.texts(css(".candidates h3")) == ["nia", "ola", "quin", "pip"]
    expect tab.texts(css(".candidates blockquote")) == ["About Topic 6", "About Hello"]
    expect tab.texts(css(".tally span"))
      == ["2 waiting", "3 published", "1 declined or removed", "1 waiting"]
    expect tab.is_visible("2 free · 0 lent · 0 frozen")
    tab.click("Vouch for nia")
    expect tab.texts(css("dialog blockquote p")) == ["About Topic 5", "About Topic 6"]
    expect tab.texts(css(".terms li"))[3..] == [
      "If a moderator removes any of their posts first, it's frozen for 30 days.",
      "You can't take it back, unless they're silent for 30 days.",
    ]
    tab.click("Lend my vouch")
    expect tab.is_visible("1 free · 1 lent · 0 frozen") and titles(ola).size == 5
    expect tab.texts(css(".vouch h3")) == ["nia", "Ready to lend"] and tab.count(css("dialog")) == 0
    expect tab.texts(css(".candidates h3")) == ["ola", "quin", "pip"]
  })
}

test "thirty who need a sponsor get a card, with any whose post waits and then the latest to join" {
  set_time_limit(2m)
  play(() => {
    ann = regular("ann")
    var latest_first = List<Text>()
    for number in 1..=31 {
      _ = joined("n{number}")
      latest_first.insert(0, "n{number}")
      wait(1h)
    }

    tab = ann.open_tab("/vouches")
    expect tab.texts(css(".candidates h3")) == latest_first[..30]
    _ = start_topic(signed_in("n1"), "Hello")
    wait(5s)
    expect tab.texts(css(".candidates h3")) == ["n1"] + latest_first[..29]
    expect tab.texts(css(".candidates + a")) == ["Find 1 more among the members"]
  })
}

test "the Vouch buttons line up in each row, however much is above them" {
  play(() => {
    (ann, nia, ola, _) = (regular("ann"), joined("nia"), joined("ola"), joined("pip"))
    _ = nia.send(Server.posting.start_topic(:general, "Hello", "I bake a lot of bread. ".repeat(9)))
    _ = start_topic(ola, "Hi")
    tab = ann.open_tab("/vouches")
    tab.resize(1200, 900)
    (cards, buttons) =
      (tab.bounding_boxes(css(".candidates li")), tab.bounding_boxes(css(".candidates button")))
    expect cards.map(box => box.y) == List.filled(3, cards[0].y)
    expect buttons.map(box => box.y) == List.filled(3, buttons[0].y)
  })
}

test "of two regulars who press at once, the slower is told who got there first" {
  play(() => {
    (ann, bo, _) = (regular("ann"), regular("bo"), joined("nia"))
    (quick, slow) = (ann.open_tab("/vouches"), bo.open_tab("/vouches"))
    quick.click("Vouch for nia")
    slow.click("Vouch for nia")
    slow.set_network(:late_request(2s))
    slow.click("Lend my vouch")
    quick.click("Lend my vouch")
    wait(10s)
    expect slow.has_text(css("dialog"), "ann has already vouched for nia.")
    slow.click("Not now")
    expect slow.is_visible("2 free · 0 lent · 0 frozen")
      and quick.is_visible("1 free · 1 lent · 0 frozen")
  })
}

test "a sponsor watches one vouch come back, and the other freeze and thaw" {
  play(() => {
    (mo, ann, nia, ola) = (signed_in("admin"), regular("ann"), joined("nia"), joined("ola"))
    vouch_for(ann, nia)
    vouch_for(ann, ola)
    (_, spam) = (start_topics(nia, 2), start_topics(ola, 2))
    wait(day * 5)
    _ = start_topic(nia, "Third")
    remove(mo, spam[0])
    wait(day * 3 + 1h)
    remove(mo, spam[1])

    tab = ann.open_tab("/vouches")
    expect tab.is_visible("0 free · 1 lent · 1 frozen") and tab.is_disabled("Vouch for ola")
    expect tab.texts(css(".vouch .state")) == ["Lent on Mar 1, 2027", "Frozen"]
    expect tab.texts(css(".vouch h3")) == ["nia", "Thaws on Apr 5, 2027"]
    expect tab.is_visible("A moderator removed a post by ola: “Spam”")
    expect tab.texts(css(".meter li"))
      == ["A whole week", "A whole week", "3d", "Still to come", "Still to come"]
    expect tab.attribute(css(".meter li:nth-child(3) .arc"), "stroke-dasharray") == "3 7"
    expect tab.texts(css(".meter p"))
      == ["2 of 5 posts have stood for a week", "2 more posts needed to become a regular"]
    _ = start_topics(nia, 3)
    wait(5s)
    expect tab.is_visible("On course to be a regular on Mar 16, 2027")
    tab.close()

    wait(day * 27)
    later = signed_in("ann").open_tab("/vouches")
    expect later.is_visible("2 free · 0 lent · 0 frozen")
    expect later.texts(css(".past .status"))
      == ["Was frozen until Apr 5, 2027", "Became a regular on Mar 16, 2027"]
  })
}

test "everyone is told what's at stake, before a removal and after it" {
  play(() => {
    (ann, nia, _) = (regular("ann"), joined("nia"), joined("ola"))
    (sponsor, newcomer) = (ann.open_tab("/"), nia.open_tab("/"))
    vouch_for(ann, nia)
    moderator = signed_in("admin").open_tab("/topics/{start_topic(nia, "Spam")}")
    wait(5s)
    expect newcomer.is_visible("ann has vouched for you")
      and newcomer.is_visible("4 more posts needed to become a regular")
    expect sponsor.is_visible("1 free · 1 lent · 0 frozen")
      and sponsor.is_visible("1 newcomer needs a sponsor")
    expect moderator.texts(css(".standing")) == ["Vouched for by ann"]
    expect newcomer.has_text(css("aside"), "ann's vouch is frozen for 30 days")

    moderator.click("Remove")
    expect moderator.is_visible("They'll be told why, and can appeal for 14 days.")
    expect moderator.is_visible(
      "ann's vouch will be frozen for 30 days, and nia will return to the queue."
    )
    moderator.type("Reason", "No adverts.")
    moderator.click("Remove post")
    wait(5s)
    expect newcomer.is_visible("You have no sponsor")
      and newcomer.is_visible("5 more posts needed to become a regular")
    expect sponsor.is_visible("1 free · 0 lent · 1 frozen")
      and sponsor.is_visible("2 newcomers need a sponsor")
    expect sponsor.count(css(".token")) == 2 and sponsor.count(css(".token.frozen")) == 1
    expect moderator.texts(css(".standing")) == ["Newcomer"]
  })
}

test "a sponsor is offered their vouch back once the newcomer has been silent for a month" {
  play(() => {
    ann = regular("ann")
    vouch_for(ann, joined("nia"))
    early = ann.open_tab("/vouches")
    expect not early.is_visible("Take back my vouch")
    early.close()
    wait(day * 31)
    tab = signed_in("ann").open_tab("/vouches")
    tab.click("Take back my vouch")
    tab.click("Take it back")
    expect tab.is_visible("2 free · 0 lent · 0 frozen")
      and tab.is_visible("Taken back on Apr 1, 2027")
  })
}
