// A reader's place in a long topic, while its posts come and go.
import calls { Seen }
import test_tabs { BrowserTab, css }
import server/scenarios { TestClient, wait }
import ../account { joined, signed_in }
import ../cast { overturn, regular, remove, reply, start_topic }
import ../main { play }
import ../posting
import ../revising
import ../shown { PostVersion, Wording }

with scenarios, test_tabs

// Each post says its number, which is its position in `ids`. The opening post is 0.
data LongTopic { ids: List<Text> }

fn long_topic(author: TestClient, replies: Int) -> LongTopic {
  var topic = LongTopic { ids: [author.send(Server.posting.start_topic(:general, "Bread", "0"))] }
  for _ in 0..replies { topic.add(author) }
  topic
}

fn LongTopic.add(edit self, author: TestClient) { @ids.push(reply(author, @ids[0], "{@ids.size}")) }

fn LongTopic.seen(self, number: Int) -> Seen<PostVersion> {
  Seen.of(PostVersion { id: @ids[number], words: Wording { body: "{number}" } })
}

fn LongTopic.open(self, reader: TestClient, pages_on: Int = 0) -> BrowserTab {
  tab = reader.open_tab("/topics/{@ids[0]}")
  for _ in 0..pages_on { tab.click("Later posts") }
  tab
}

fn numbers(first: Int, last: Int) -> List<Int> {
  List.filled_by(last - first + 1, at => first + at)
}

// The posts that it shows, once it has had time to hear of any change.
fn on_screen(tab: BrowserTab) -> List<Int> {
  wait(3s)
  tab.texts(css(".post .body")).map(body => body.to_int() else panic("each post is a number"))
}

// Goes back to the first page, and then lists the posts on each page in turn.
fn read_through(tab: BrowserTab) -> List<Int> {
  while tab.is_visible("Earlier posts") {
    tab.click("Earlier posts")
    wait(1s)
  }

  var found = on_screen(tab)
  while tab.is_visible("Later posts") {
    tab.click("Later posts")
    found += on_screen(tab)
  }

  found
}

test "a reader keeps their page, and what they've typed, as posts come down and come back" {
  play(() => {
    (mo, topic) = (signed_in("admin"), long_topic(regular("ann"), 65))
    tab = topic.open(regular("bo"), pages_on: 1)
    tab.type("Your reply", "I think")
    expect on_screen(tab) == numbers(30, 59)
    remove(mo, topic.ids[3])
    expect on_screen(tab) == numbers(30, 59)
    overturn(mo, topic.ids[3])
    expect on_screen(tab) == numbers(30, 59)
    remove(mo, topic.ids[30])
    expect on_screen(tab) == numbers(31, 59)
    expect read_through(tab) == numbers(0, 29) + numbers(31, 65)
    expect tab.value("Your reply") == "I think"
  })
}

test "a reader whose posts have all come down gets the nearest, and then keeps those" {
  play(() => {
    (mo, ann) = (signed_in("admin"), regular("ann"))
    topic = long_topic(ann, 65)
    tab = topic.open(regular("bo"), pages_on: 2)
    tab.type("Your reply", "I think")
    expect on_screen(tab) == numbers(60, 65)
    ann.send(Server.revising.withdraw(topic.seen(60)))
    expect on_screen(tab) == numbers(61, 65)
    for id in topic.ids[61..] { remove(mo, id) }
    expect on_screen(tab) == numbers(30, 59)
    overturn(mo, topic.ids[61])
    expect on_screen(tab) == numbers(30, 59) and tab.is_visible("Later posts")
    expect tab.value("Your reply") == "I think" and tab.is_focused("Your reply")
  })
}
