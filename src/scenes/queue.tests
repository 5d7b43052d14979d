// Moderating, through the page.
import test_tabs { css }
import server/scenarios { wait }
import ../account { joined, signed_in }
import ../cast { approve, regular, set_body, start_topic, titles, vouch_for }
import ../main { play }

with scenarios, test_tabs

test "a moderator works through the queue, oldest first, and the author learns why" {
  play(() => {
    (nia, ola) = (joined("nia"), joined("ola"))
    (hello, spam) = (start_topic(ola, "Hello"), start_topic(nia, "Spam"))
    tab = signed_in("admin").open_tab("/queue")
    expect tab.texts(css(".post h3")) == ["Hello", "Spam"]
      and tab.texts(css("a[href='/queue'] .count")) == ["2"]
    tab.click(css("#post-{hello} button", text: "Approve"))
    wait(2s)
    tab.click("Decline")
    tab.type("Reason", "No adverts, please.")
    tab.click("Decline post")
    expect tab.is_visible("Nothing is waiting.") and titles(nia) == ["Hello"]
    expect nia.open_tab("/topics/{spam}").is_visible("Admin: No adverts, please.")
  })
}

test "the queue counts every waiting post, and lists the fifty that have waited longest" {
  set_time_limit(2m)
  play(() => {
    (mo, authors) = (signed_in("admin"), List.filled_by(6, at => joined("new{at}")))
    all_titles = List.filled_by(51, at => "T{at + 1}")
    var ids = List<Text>()
    for at, title in all_titles { ids.push(start_topic(authors[at % 6], title)) }
    tab = mo.open_tab("/queue")
    expect tab.texts(css(".count")) == ["51", "51"]
    expect tab.texts(css(".post h3")) == all_titles[..50]
    approve(mo, ids[0])
    wait(5s)
    expect tab.texts(css(".count")) == ["50", "50"]
    expect tab.texts(css(".post h3")) == all_titles[1..]
  })
}

test "a moderator sees just the posts that a vouch let through, latest first" {
  play(() => {
    (mo, ann, nia) = (signed_in("admin"), regular("ann"), joined("nia"))
    approve(mo, start_topic(nia, "Approved"))
    _ = start_topic(nia, "Was waiting")
    wait(1m)
    vouch_for(ann, nia)
    _ = (start_topic(nia, "Skipped"), start_topic(ann, "A regular's"))
    tab = mo.open_tab("/queue")
    tab.click("Skipped the queue")
    expect tab.texts(css(".post h3")) == ["Skipped", "Was waiting"]
  })
}

test "Approve is stopped once if the post changed while the moderator looked away" {
  play(() => {
    nia = joined("nia")
    hello = start_topic(nia, "Hello")
    tab = signed_in("admin").open_tab("/queue")
    tab.hide()
    set_body(nia, hello, "Buy now")
    tab.show()
    tab.click("Approve")
    expect tab.has_text(css("body"), "has changed since") and titles(nia) == []
    tab.click("Approve")
    expect titles(nia) == ["Hello"]
  })
}
