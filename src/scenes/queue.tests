// Moderating, through the page.
import test_tabs { css }
import server/scenarios { wait }
import ../account { joined, signed_in }
import ../cast { start_topic, titles }
import ../main { play }

with scenarios, test_tabs

test "a moderator works through the queue, oldest first, and the author learns why" {
  play(() => {
    (nia, ola) = (joined("nia"), joined("ola"))
    (hello, spam) = (start_topic(ola, "Hello"), start_topic(nia, "Spam"))
    tab = signed_in("admin").open_tab("/queue")
    expect tab.texts(css(".post h3")) == ["Hello", "Spam"]
      and tab.texts(css("a[href='/queue'] .count")) == ["2"]
    tab.click(css("#post-{hello} button", text: "Approve"))
    wait(2s)
    tab.click("Decline")
    tab.type("Reason", "No adverts, please.")
    tab.click("Decline post")
    expect tab.is_visible("Nothing is waiting.") and titles(nia) == ["Hello"]
    expect nia.open_tab("/topics/{spam}").is_visible("Admin: No adverts, please.")
  })
}
