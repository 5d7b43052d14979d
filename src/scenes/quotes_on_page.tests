// Quoting, through the page.
import calls { Edit, Seen }
import test_tabs { BrowserTab, css }
import server/scenarios { wait }
import ../account { joined, signed_in }
import ../cast {
  bodies, id_of, quote, quotes_in, regular, remove, reply, set_body, start_bread, start_topic,
  stood, vouch_for,
}
import ../main { play }
import ../profiles
import ../reporting
import ../revising
import ../shown { PostVersion, Wording }

with scenarios, test_tabs

fn press_quote(tab: BrowserTab, post_id: Str) {
  tab.click(css("#post-{post_id} button", text: "Quote"))
}

fn send(tab: BrowserTab, body: Str) {
  tab.type("Your reply", body)
  tab.click("Post reply")
}

// What a quote says, with who wrote it and its marks, and the posts' own words, from the top down.
fn lines(tab: BrowserTab, within: Str = ".post") -> List<Text> {
  tab.texts(css("{within} :is(.quote :is(a, small, blockquote, p), .body)"))
}

test "Quote keeps what's typed, and the quote is shown above the reply, in its author's name" {
  play(() => {
    (ann, bo, nia) = (regular("ann"), regular("bo"), joined("nia"))
    bread = start_bread(ann)
    tab = bo.open_tab("/topics/{bread}")
    tab.type("Your reply", "Why?")
    press_quote(tab, bread)
    expect lines(tab, within: "form") == ["ann wrote", "Use rye."]
    expect tab.value("Your reply") == "Why?" and tab.is_focused("Your reply")
    tab.click("Post reply")
    expect lines(tab, within: "form") == [] and tab.value("Your reply") == ""

    reader = nia.open_tab("/topics/{bread}")
    expect lines(reader) == ["Use rye.", "ann wrote", "Use rye.", "Why?"]
    _ = ann.send(Server.profiles.rename(Edit.of("ann", "Anna")))
    reader.visit("/members/{id_of(bo)}")
    expect lines(reader) == ["Anna wrote", "Use rye.", "Why?"]
  })
}

test "the writer can choose another quote or drop it, and a quote leaves out the one in its post" {
  play(() => {
    (ann, bo) = (regular("ann"), regular("bo"))
    bread = start_bread(ann)
    why = quote(bo, bread, bread, "Why?")
    first = ann.open_tab("/topics/{bread}")
    press_quote(first, bread)
    press_quote(first, why)
    send(first, "For the taste.")
    second = bo.open_tab("/topics/{bread}")
    press_quote(second, bread)
    second.type("Your reply", "Thanks")
    second.click("Drop the quote")
    second.click("Post reply")
    expect lines(second) == [
      "Use rye.", "ann wrote", "Use rye.", "Why?", "bo wrote", "Why?", "For the taste.", "Thanks",
    ]
  })
}

test "a long post is cut in the form as it will be in the reply, and a quote alone isn't sent" {
  play(() => {
    ann = regular("ann")
    bread = start_bread(ann)
    long = reply(ann, bread, "é".repeat(201))
    tab = regular("bo").open_tab("/topics/{bread}")
    press_quote(tab, long)
    send(tab, " ")
    expect tab.is_visible("Write something, in up to 10,000 characters.")
    expect lines(tab, within: "form") == ["ann wrote", "é".repeat(200) + "…"]
    send(tab, "Why?")
    expect tab.texts(css(".quote blockquote")) == ["é".repeat(200) + "…"]
  })
}

test "a quote is marked once its post is edited, and stays while its reply is" {
  play(() => {
    (ann, bo) = (regular("ann"), regular("bo"))
    bread = start_bread(ann)
    _ = quote(bo, bread, bread, "Why?")
    wait(1h)
    set_body(ann, bread, "Use spelt.")
    tab = bo.open_tab("/topics/{bread}")
    tab.click("Edit")
    tab.type("Your post", "Why not wheat?")
    tab.click("Save")
    expect lines(tab) == ["Use spelt.", "ann wrote", "edited since", "Use rye.", "Why not wheat?"]
  })
}

test "a reply is refused if its post was edited after Quote was pressed, and can be sent again" {
  has_seen_edit = each(false, true)
  play(() => {
    (ann, bo) = (regular("ann"), regular("bo"))
    bread = start_bread(ann)
    tab = bo.open_tab("/topics/{bread}")
    press_quote(tab, bread)
    tab.type("Your reply", "Why?")
    set_body(ann, bread, "Use spelt.")
    if has_seen_edit { wait(5s) }
    tab.click("Post reply")
    expect tab.has_text(css("form"), "The post that you quoted has been edited since.")
    expect tab.value("Your reply") == "Why?" and bodies(bo, bread) == ["Use spelt."]
    press_quote(tab, bread)
    tab.click("Post reply")
    expect lines(tab) == ["Use spelt.", "ann wrote", "Use spelt.", "Why?"]
  })
}

test "a reply with a quote is posted once whatever the network does, even if an edit follows" {
  play(() => {
    (ann, bo) = (regular("ann"), regular("bo"))
    bread = start_bread(ann)
    tab = bo.open_tab("/topics/{bread}")
    press_quote(tab, bread)
    tab.set_network(each(:lost_reply(1), :repeat(5s)))
    send(tab, "Why?")
    set_body(ann, bread, "Use spelt.")
    wait(45s)
    expect lines(tab) == ["Use spelt.", "ann wrote", "edited since", "Use rye.", "Why?"]
    expect lines(tab, within: "form") == [] and tab.value("Your reply") == ""
  })
}

test "a quote's link leads to its post's page, and one that's attached stays within its topic" {
  play(() => {
    (ann, bo) = (regular("ann"), regular("bo"))
    (bread, jam) = (start_bread(ann), start_topic(ann, "Jam"))
    first = reply(ann, bread, "Reply 1")
    for number in 2..=34 { _ = reply(ann, bread, "Reply {number}") }
    tab = bo.open_tab("/topics/{bread}")
    press_quote(tab, first)
    send(tab, "Why?")
    expect tab.count(css(".post")) == 6
    expect lines(tab)[4..] == ["Reply 34", "ann wrote", "Reply 1", "Why?"]
    tab.click("ann wrote")
    expect tab.address().ends_with("#post-{first}")
    expect lines(tab, within: "#post-{first}") == ["Reply 1"]

    press_quote(tab, bread)
    tab.type("Your reply", "And")
    tab.click("Later posts")
    expect lines(tab, within: "form") == ["ann wrote", "Use rye."]
    expect tab.value("Your reply") == "And"
    tab.visit("/topics/{jam}")
    expect lines(tab, within: "form") == []
  })
}

test "only a published post has a Quote button, and only while its topic takes replies" {
  play(() => {
    (mo, ann) = (signed_in("admin"), regular("ann"))
    bread = start_bread(ann)
    _ = (reply(ann, bread, "Up"), reply(joined("nia"), bread, "Waiting"))
    remove(mo, reply(ann, bread, "Removed"))
    tab = mo.open_tab("/topics/{bread}")
    expect tab.count(css(".post")) == 4 and tab.count(css(".post button", text: "Quote")) == 2
    expect tab.count(css(".post.published button", text: "Quote")) == 2
    remove(mo, bread)
    wait(5s)
    expect not tab.is_visible("Quote")
  })
}

test "once a post is removed, it can't be quoted, and a quote of it says only that it's gone" {
  play(() => {
    (mo, ann, bo) = (signed_in("admin"), regular("ann"), regular("bo"))
    bread = start_bread(bo)
    spam = reply(ann, bread, "Buy mine")
    _ = quote(bo, bread, spam, "No")
    tab = bo.open_tab("/topics/{bread}")
    press_quote(tab, spam)
    remove(mo, spam)
    send(tab, "Never")
    expect tab.has_text(css("form"), "Drop the quote, or choose another.")
    tab.click("Drop the quote")
    tab.click("Post reply")
    expect lines(tab)
      == ["Use rye.", "The post that this quotes has been taken down.", "No", "Never"]
    expect lines(mo.open_tab("/members/{id_of(bo)}"))
      == ["Never", "ann wrote", "taken down since", "Buy mine", "No", "Use rye."]
  })
}

test "a newcomer's reply waits with its quote, which a moderator and a sponsor see, and then counts" {
  play(() => {
    (ann, bo, nia) = (regular("ann"), regular("bo"), joined("nia"))
    bread = start_bread(ann)
    writer = nia.open_tab("/topics/{bread}")
    press_quote(writer, bread)
    send(writer, "Which kind?")
    expect writer.is_visible("Waiting for a moderator") and quotes_in(ann, bread) == []
    writer.close()
    moderator = signed_in("admin").open_tab("/queue")
    expect lines(moderator) == ["ann wrote", "Use rye.", "Which kind?"]
    moderator.close()

    sponsor = bo.open_tab("/vouches")
    sponsor.click("Vouch for nia")
    expect sponsor.texts(css("dialog .quoted :is(a, blockquote, p)"))
      == ["ann wrote", "Use rye.", "Which kind?"]
    sponsor.click("Lend my vouch")
    sponsor.visit("/topics/{bread}")
    expect lines(sponsor) == ["Use rye.", "ann wrote", "Use rye.", "Which kind?"]
    sponsor.close()
    wait(168h - 1m)
    expect stood(nia) == 0
    wait(2m)
    expect nia.open_tab("/").is_visible("1 of 5 posts have stood for a week")
  })
}

test "a moderator sees a reported reply's quote, even once the reply is withdrawn" {
  play(() => {
    (ann, bo) = (regular("ann"), regular("bo"))
    bread = start_bread(ann)
    rude = PostVersion { id: quote(bo, bread, bread, "Fool"), words: Wording { body: "Fool" } }
    _ = ann.send(Server.reporting.report(rude.id, 0, "Rude"))
    tab = signed_in("admin").open_tab("/queue?tray=reported")
    expect lines(tab) == ["ann wrote", "Use rye.", "Fool"]
    bo.send(Server.revising.withdraw(Seen.of(rude)))
    wait(5s)
    expect lines(tab) == ["ann wrote", "Use rye."]
    expect tab.is_visible("When they reported it, it said: Fool")

    // The report wasn't about the quoted post, so it doesn't keep that one's words.
    ann.send(Server.revising.withdraw(cast.seen(ann, bread)))
    wait(5s)
    expect lines(tab) == ["The post that this quotes has been taken down."]
  })
}
