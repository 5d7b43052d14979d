import test_tabs { css }
import server/scenarios { day, wait }
import ./account { joined, signed_in }
import ./cast { approve, id_of, is_regular, regular, remove, start_topic, start_topics, vouch_for }
import ./main { play }
import ./moderating
import ./people

with scenarios, test_tabs

test "the list has each member's standing, sponsor and published posts" {
  play(() => {
    (mo, ann, nia, ola, pip) =
      (signed_in("admin"), regular("ann"), joined("nia"), joined("ola"), joined("pip"))
    vouch_for(ann, nia)
    vouch_for(ann, ola)
    _ = start_topics(nia, 5)
    remove(mo, start_topics(ola, 3)[0])
    _ = start_topic(ola, "Waiting")
    wait(day * 8)
    vouch_for(nia, pip)

    tab = pip.open_tab("/members")
    expect tab.texts(css("tbody a")) == ["Admin", "ann", "nia", "ola", "pip"]
    expect tab.texts(css("tbody .badge"))
      == ["Regular", "Regular", "Regular", "Needs a sponsor", "Has a sponsor"]
    expect tab.texts(css("tbody tr > :nth-child(3)")) == ["", "", "ann", "", "nia"]
    expect tab.texts(css("tbody tr > :nth-child(4)")) == ["0", "0", "5", "2", "0"]
    tab.click(css("a", text: "nia"))
    expect tab.is_visible("A regular since Mar 8, 2027")
    expect tab.texts(css("aside h2, aside a"))
      == ["Vouched for by", "ann", "Has vouched for", "pip"]
  })
}

test "a profile shows each kind of person what they may read and do" {
  play(() => {
    (mo, ann, nia) = (signed_in("admin"), regular("ann"), joined("nia"))
    ids = start_topics(nia, 3)
    for id in ids[..2] { approve(mo, id) }
    remove(mo, ids[1])
    address = "/members/{id_of(nia)}"
    (newcomer, sponsor, moderator) =
      (joined("ola").open_tab(address), ann.open_tab(address), mo.open_tab(address))
    expect newcomer.texts(css(".post h3")) == ["Topic 1"] and newcomer.count(css(".meter")) == 0
    expect sponsor.texts(css(".post h3")) == ["Topic 3", "Topic 1"]
      and sponsor.is_visible("5 more posts needed to become a regular")
    expect moderator.texts(css(".post h3")) == ["Topic 3", "Topic 2", "Topic 1"]
    expect sponsor.is_visible("Vouch for them") and not newcomer.is_visible("Vouch for them")
    expect not sponsor.is_visible("Make a regular")
    moderator.click("Make a regular")
    moderator.click("Make them a regular")
    expect is_regular(nia)
  })
}

test "a newcomer's profile tells regulars what was taken down, and whether the count restarted" {
  play(() => {
    (mo, ann, nia, ola) = (signed_in("admin"), regular("ann"), joined("nia"), joined("ola"))
    (ids, address) = (start_topics(nia, 3), "/members/{id_of(nia)}")
    tab = ann.open_tab(address)
    expect tab.count(css(".setback")) == 0
    mo.send(Server.moderating.decline(cast.seen(mo, ids[0]), "No"))
    wait(5s)
    expect tab.texts(css(".setback")) == ["1 post was declined or removed."]
    approve(mo, ids[1])
    remove(mo, ids[1])
    wait(5s)
    expect tab.texts(css(".setback")) == [
      "2 posts were declined or removed.",
      "Their count restarted at the latest removal, so only posts published since then count.",
    ]
    for newcomer in [copy nia, ola] {
      expect newcomer.send(Server.profiles.one(id_of(nia), "")).setbacks is none
    }

    mo.send(Server.people.name_regular(id_of(nia)))
    expect ann.send(Server.profiles.one(id_of(nia), "")).setbacks is none
  })
}
