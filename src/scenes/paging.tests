// A reader's place in a long topic, while its posts come and go.
import calls { Seen }
import random
import test_tabs { BrowserTab, css }
import server/scenarios { TestClient, wait }
import ../account { joined, signed_in }
import ../cast { bodies, overturn, regular, remove, reply, start_topic }
import ../main { play }
import ../moderating
import ../posting
import ../reading
import ../revising
import ../shown { PostVersion, Wording }
import ./dice { by_weight }

with scenarios, test_tabs

// Each post says its number, which is its position in `ids`. The opening post is 0.
data LongTopic { ids: List<Text> }

fn long_topic(author: TestClient, replies: Int) -> LongTopic {
  var topic = LongTopic { ids: [author.send(Server.posting.start_topic(:general, "Bread", "0"))] }
  for _ in 0..replies { topic.add(author) }
  topic
}

fn LongTopic.add(edit self, author: TestClient) { @ids.push(reply(author, @ids[0], "{@ids.size}")) }

fn LongTopic.seen(self, number: Int) -> Seen<PostVersion> {
  Seen.of(PostVersion { id: @ids[number], words: Wording { body: "{number}" } })
}

fn LongTopic.open(self, reader: TestClient, pages_on: Int = 0) -> BrowserTab {
  tab = reader.open_tab("/topics/{@ids[0]}")
  for _ in 0..pages_on { tab.click("Later posts") }
  tab
}

fn numbers(first: Int, last: Int) -> List<Int> {
  List.filled_by(last - first + 1, at => first + at)
}

// The posts that it shows, once it has had time to hear of any change.
fn on_screen(tab: BrowserTab) -> List<Int> {
  wait(3s)
  tab.texts(css(".post .body")).map(body => body.to_int() else panic("each post is a number"))
}

// Goes back to the first page, and then lists the posts on each page in turn.
fn read_through(tab: BrowserTab) -> List<Int> {
  while tab.is_visible("Earlier posts") {
    tab.click("Earlier posts")
    wait(1s)
  }

  var found = on_screen(tab)
  while tab.is_visible("Later posts") {
    tab.click("Later posts")
    found += on_screen(tab)
  }

  found
}

test "a reader keeps their page, and what they've typed, as posts come down and come back" {
  play(() => {
    (mo, topic) = (signed_in("admin"), long_topic(regular("ann"), 65))
    tab = topic.open(regular("bo"), pages_on: 1)
    tab.type("Your reply", "I think")
    expect on_screen(tab) == numbers(30, 59)
    remove(mo, topic.ids[3])
    expect on_screen(tab) == numbers(30, 59)
    overturn(mo, topic.ids[3])
    expect on_screen(tab) == numbers(30, 59)
    remove(mo, topic.ids[30])
    expect on_screen(tab) == numbers(31, 59)
    expect read_through(tab) == numbers(0, 29) + numbers(31, 65)
    expect tab.value("Your reply") == "I think"
  })
}

test "a reader whose posts have all come down gets the nearest, and then keeps those" {
  play(() => {
    (mo, ann) = (signed_in("admin"), regular("ann"))
    topic = long_topic(ann, 65)
    tab = topic.open(regular("bo"), pages_on: 2)
    tab.type("Your reply", "I think")
    expect on_screen(tab) == numbers(60, 65)
    ann.send(Server.revising.withdraw(topic.seen(60)))
    expect on_screen(tab) == numbers(61, 65)
    for id in topic.ids[61..] { remove(mo, id) }
    expect on_screen(tab) == numbers(30, 59)
    overturn(mo, topic.ids[61])
    expect on_screen(tab) == numbers(30, 59) and tab.is_visible("Later posts")
    expect tab.value("Your reply") == "I think" and tab.is_focused("Your reply")
  })
}

test "an approval moves a reply to the topic's end, but not off a screen that showed it waiting" {
  play(() => {
    (mo, ann, nia) = (signed_in("admin"), regular("ann"), joined("nia"))
    var topic = long_topic(ann, 5)
    _ = cast.quote(ann, topic.ids[0], topic.ids[1], "99")
    tab = topic.open(nia)
    tab.type("Your reply", "6")
    tab.click("Post reply")
    topic.ids.push(nia.send(Server.reading.my_waiting_posts())[0].id)
    for _ in 0..30 { topic.add(ann) }
    expect on_screen(tab) == numbers(0, 5) + [99] + numbers(6, 28)
    if each(false, true) { tab.click("ann wrote") }
    mo.send(Server.moderating.approve(topic.seen(6)))
    expect on_screen(tab) == numbers(0, 5) + [99] + numbers(7, 28) + [6]
    tab.click("Later posts")
    expect on_screen(tab) == numbers(29, 36) + [6]
    tab.visit("/topics/{topic.ids[0]}?at={topic.ids[6]}")
    expect on_screen(tab) == numbers(29, 36) + [6]
  })
}

test "a reply that was never up leaves no trace in the pages of someone who didn't see it" {
  play(() => {
    (mo, ann, bo, nia) = (signed_in("admin"), regular("ann"), regular("bo"), joined("nia"))
    var topic = long_topic(ann, 10)
    for _ in 0..3 { topic.add(nia) }
    mo.send(Server.moderating.decline(topic.seen(11), "No"))
    nia.send(Server.revising.withdraw(topic.seen(12)))
    for _ in 0..20 { topic.add(ann) }
    topic.add(nia)
    first = bo.send(Server.reading.thread(topic.ids[0], ""))
    expect first.posts.size == 30
    for hidden in [11, 12, 13, 34].map(number => copy topic.ids[number]) {
      expect bo.send(Server.reading.thread(topic.ids[0], hidden, held: [hidden])) == first
    }
  })
}

test "a reply that waited keeps its place while it's down, but then shows when it was written" {
  play(() => {
    (mo, ann) = (signed_in("admin"), regular("ann"))
    var topic = long_topic(ann, 0)
    topic.add(joined("nia"))
    topic.add(ann)
    written_at = mo.send(Server.moderating.queue()).waiting[0].at
    wait(1h)
    mo.send(Server.moderating.approve(topic.seen(1)))
    topic.add(ann)
    reading = Server.reading.thread(topic.ids[0], "")
    placed_at = mo.send(reading).posts[2].at
    expect placed_at >= written_at + 1h

    wait(1h)
    remove(mo, topic.ids[1])
    expect bodies(mo, topic.ids[0]) == ["0", "2", "1", "3"]
    expect mo.send(reading).posts[2].at == written_at
    overturn(mo, topic.ids[1])
    expect bodies(mo, topic.ids[0]) == ["0", "2", "1", "3"]
    expect mo.send(reading).posts[2].at == placed_at
  })
}

fn is_in_sight(tab: BrowserTab, post_id: Str) -> Bool {
  0.0 <= tab.bounding_box(css("#post-{post_id}")).y <= 750.0
}

test "the post that's being read stays in the window, and the nearest is brought into it" {
  set_time_limit(5m)
  play(() => {
    (mo, ann, nia) = (signed_in("admin"), regular("ann"), joined("nia"))
    var topic = long_topic(ann, 55)
    tab = nia.open_tab("/topics/{topic.ids[0]}?at={topic.ids[45]}#post-{topic.ids[45]}")
    tab.resize(1280, 800)
    expect is_in_sight(tab, topic.ids[45])
    topic.add(nia)
    for id in topic.ids[30..40] { remove(mo, id) }
    expect on_screen(tab) == numbers(40, 56) and is_in_sight(tab, topic.ids[45])
    nia.send(Server.revising.withdraw(topic.seen(56)))
    tab.close()

    other = regular("bo").open_tab("/topics/{topic.ids[0]}?at={topic.ids[40]}#post-{topic.ids[40]}")
    other.resize(1280, 800)
    for id in topic.ids[40..56] { remove(mo, id) }
    expect on_screen(other) == numbers(0, 29) and is_in_sight(other, topic.ids[29])
  })
}

test "a link brings its post into the window, even on a page where a reply is waiting" {
  set_time_limit(5m)
  play(() => {
    ann = regular("ann")
    var topic = long_topic(ann, 20)
    topic.add(joined("nia"))
    for _ in 0..20 { topic.add(ann) }
    tab = signed_in("admin").open_tab("/queue")
    tab.resize(1280, 800)
    tab.click("Bread")
    expect on_screen(tab) == numbers(0, 29) and is_in_sight(tab, topic.ids[21])
    expect tab.address().ends_with("#post-{topic.ids[21]}")
    tab.click("Later posts")
    expect on_screen(tab) == numbers(30, 41) and is_in_sight(tab, topic.ids[30])
    tab.click("Earlier posts")
    expect on_screen(tab) == numbers(0, 29) and is_in_sight(tab, topic.ids[29])
    tab.back()
    expect on_screen(tab) == numbers(30, 41)
  })
}

// ## Random histories

type Fate = waiting | up | removed | gone

// What's tried, and how often. If there's no post to try it on, a reader turns a page instead.
table Move           | weight: Size {
  remove_one         | 1
  remove_a_screenful | 1
  overturn           | 2
  withdraw           | 1
  end_a_wait         | 2
  add_ten            | 2
  add_one_waiting    | 2
  turn_page          | 3
}

// What the test knows of the posts. `order` has those that have ever been up, as they first went
// up.
data Known { fates: List<Fate>, order: List<Int>, overturns: Map<Int, Int> = Map() }

fn Known.having(self, fate: Fate) -> List<Int> {
  numbers(0, @fates.size - 1).filter(number => @fates[number] == fate)
}

// The posts that are up, just before and just after those that were shown.
fn Known.neighbors(self, shown: [Int]) -> List<Int> {
  first = @order.find(shown[0]) else panic("it was up")
  is_up = @having(:up)
  [
    @order[..first].last_where(it => is_up.has(it)) else -1,
    @order[first..].first_where(it => is_up.has(it)) else -1,
  ]
}

// A regular sees only what's up. A newcomer also sees their own posts, and a moderator nearly all.
test "whatever is done to a topic's posts, each that's up stays on its reader's screen" {
  set_time_limit(10m)
  seed = each(1..=4)
  play(() => {
    (mo, ann, nia) = (signed_in("admin"), regular("ann"), joined("nia"))
    var topic = long_topic(ann, 20), dice = random.new(seed)
    var known = Known { fates: List.filled(21, Fate.up), order: numbers(0, 20) }
    var by_nia = List<Int>()
    tabs = [topic.open(regular("bo")), topic.open(nia), topic.open(mo)]
    var screens = tabs.map(tab => on_screen(tab))
    for _ in 0..60 {
      before = copy screens
      var moved: Int? = none
      replies = known.having(:up).filter(it => it > 0)
      match by_weight(edit dice, Move.all, it => it.weight) {
        :remove_one if dice.choice(replies) is some(number) => {
          remove(mo, topic.ids[number])
          known.fates[number] = :removed
        }
        :remove_a_screenful => {
          for number in before[0].filter(it => it > 0) {
            remove(mo, topic.ids[number])
            known.fates[number] = :removed
          }
        }
        :overturn if dice.choice(known.having(:removed)) is some(number) => {
          overturn(mo, topic.ids[number], number: known.overturns.get(number) else 0)
          known.overturns.get_or_insert(number, 0) += 1
          known.fates[number] = :up
        }
        :withdraw if dice.choice(replies.filter(it => not by_nia.has(it))) is some(number) => {
          ann.send(Server.revising.withdraw(topic.seen(number)))
          known.fates[number] = :gone
        }
        :end_a_wait if dice.choice(known.having(:waiting)) is some(number) => {
          fate = dice.choice([Fate.up, Fate.up, Fate.gone]) else panic("there are three")
          if fate is :up {
            mo.send(Server.moderating.approve(topic.seen(number)))
            known.order.push(number)
          } else if dice.below(2) == 0 {
            mo.send(Server.moderating.decline(topic.seen(number), "No"))
          } else {
            nia.send(Server.revising.withdraw(topic.seen(number)))
          }

          known.fates[number] = fate
        }
        :add_ten if topic.ids.size < 90 => {
          for _ in 0..10 {
            known.order.push(topic.ids.size)
            known.fates.push(:up)
            topic.add(ann)
          }
        }
        :add_one_waiting if known.having(:waiting).size < 10 => {
          by_nia.push(topic.ids.size)
          known.fates.push(:waiting)
          topic.add(nia)
          moved = 1
          tabs[1].visit("/topics/{topic.ids[0]}?at={topic.ids[topic.ids.size - 1]}")
          expect on_screen(tabs[1]).has(topic.ids.size - 1)
        }
        else => {
          reader = dice.below(3)
          link = if dice.below(4) == 0 { "Earlier posts" } else { "Later posts" }
          if tabs[reader].is_visible(link) { tabs[reader].click(link) }
          moved = reader
        }
      }

      screens = tabs.map(tab => on_screen(tab))
      for reader, after in screens {
        expect 1 <= after.size <= 30
        if moved == reader { continue }
        still_up = before[reader].filter(it => known.fates[it] is :up)
        expect still_up.filter(it => not after.has(it)) == []
        if reader == 0 and still_up.is_empty() {
          expect known.neighbors(before[0]).any(it => after.has(it))
        }
      }
    }

    for tab in tabs {
      expect read_through(tab).filter(it => known.fates[it] is :up)
        == known.order.filter(it => known.fates[it] is :up)
    }
  })
}
