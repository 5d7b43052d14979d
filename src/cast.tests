// The people in the scenes, and the things that they often do.
import calls { Edit, ExportCall, Seen }
import server/scenarios { TestClient }
import ./account { joined, signed_in }
import ./appealing
import ./home
import ./inbox
import ./moderating
import ./overturning
import ./people
import ./posting { Quoting }
import ./reading
import ./removals { Removal }
import ./reporting
import ./revising
import ./rows/post { Reason }
import ./shown { PostVersion, ShownQuote, ShownRemoval, Wording }
import ./sponsors
import ./vouching

pub fn id_of(member: TestClient) -> Text { member.send(Server.home.me()).id }

pub fn is_regular(member: TestClient) -> Bool { member.send(Server.home.me()).is_regular }

// Has someone join, and the admin name them a regular.
pub fn regular(name: Str) -> TestClient {
  member = joined(name)
  signed_in("admin").send(Server.people.name_regular(id_of(member)))
  member
}

pub fn start_topic(author: TestClient, title: Str) -> Text {
  author.send(Server.posting.start_topic(:general, title, "About {title}"))
}

// A topic whose words are short enough to quote whole.
pub fn start_bread(author: TestClient) -> Text {
  author.send(Server.posting.start_topic(:general, "Bread", "Use rye."))
}

pub fn reply(author: TestClient, topic_id: Str, body: Str) -> Text {
  author.send(Server.posting.reply(topic_id, none, body))
}

// Replies with a quote of a post, as it was after that many edits.
pub fn quote(author: TestClient, topic_id: Str, post_id: Str, body: Str, edits: Int = 0) -> Text {
  author.send(Server.posting.reply(topic_id, Quoting { post_id, edits }, body))
}

// The quotes that the reader is shown on a topic's first page.
pub fn quotes_in(reader: TestClient, topic_id: Str) -> List<ShownQuote> {
  reader.send(Server.reading.thread(topic_id, "")).posts.filter_map(post => copy post.quote)
}

pub fn titles(reader: TestClient, search: Str = "") -> List<Text> {
  reader.send(Server.reading.topics(none, search, "")).topics.map(topic => topic.title)
}

pub fn bodies(reader: TestClient, topic_id: Str) -> List<Text> {
  reader.send(Server.reading.thread(topic_id, "")).posts.map(post => Text(post.version.words.body))
}

// Whether the reader is shown a topic's opening post.
pub fn can_read(reader: TestClient, topic_id: Str) -> Bool {
  thread = reader.send(Server.reading.thread(topic_id, "")) catch e {
    expect e.kind is :not_found
    return false
  }

  thread.posts[0].id == topic_id
}

// The reasons for the removals that hold each of a sponsor's frozen vouches.
pub fn holds(sponsor: TestClient) -> List<List<Text>> {
  sponsor.send(Server.sponsors.mine()).current.filter_map(own => {
    :frozen(_, found) = own.outcome else return none
    some(found.map(hold => copy hold.reason))
  })
}

// A topic's opening post, as the reader sees it now.
pub fn seen(reader: TestClient, topic_id: Str) -> Seen<PostVersion> {
  Seen.of(reader.send(Server.reading.thread(topic_id, "")).posts[0].version)
}

// Edits a topic's opening post.
pub fn set_body(author: TestClient, topic_id: Str, body: Str) {
  words = seen(author, topic_id).value.words
  _ = author.send(Server.revising.reword(topic_id, Edit.of(words, Wording { ..words, body })))
}

pub fn approve(moderator: TestClient, topic_id: Str) {
  moderator.send(Server.moderating.approve(seen(moderator, topic_id)))
}

pub fn remove(moderator: TestClient, post_id: Str, reason: Reason = "Spam") {
  moderator.send(Server.moderating.remove(post_id, reason))
}

// The call that closes the first reported post's reports, as the moderator's page would make it
// now.
pub fn dismissal(moderator: TestClient) -> ExportCall<()> {
  Server.reporting.dismiss(Seen.of(moderator.send(Server.reporting.open())[0].complaint))
}

// Has someone join, and the admin make them a moderator.
pub fn new_moderator(name: Str) -> TestClient {
  member = joined(name)
  signed_in("admin").send(Server.people.set_role(id_of(member), :moderator))
  member
}

// A post's first removal, or a later one, as a screen would have shown it.
pub fn removal(post_id: Str, number: Int = 0) -> Seen<Removal> {
  Seen.of(Removal { post_id, number })
}

pub fn appeal(party: TestClient, post_id: Str, number: Int = 0, reason: Reason = "It's fine") {
  party.send(Server.appealing.appeal(removal(post_id, number: number), reason))
}

pub fn reject(judge: TestClient, post_id: Str, number: Int = 0, reason: Reason = "No") {
  judge.send(Server.appealing.reject(removal(post_id, number: number), reason))
}

// The removal of a topic's opening post, as the reader sees it now.
pub fn shown_removal(reader: TestClient, topic_id: Str) -> ShownRemoval {
  reader.send(Server.reading.thread(topic_id, "")).posts[0].removal else panic("it isn't removed")
}

pub fn overturn(judge: TestClient, post_id: Str, number: Int = 0) {
  judge.send(Server.overturning.overturn(removal(post_id, number: number)))
}

// How many of their five posts have stood, or none if they're a regular.
pub fn stood(member: TestClient) -> Int? {
  if member.send(Server.home.standing()) is :newcomer(progress, _, _) {
    progress.stood
  } else {
    none
  }
}

// What their inbox says, with the oldest first.
pub fn news(member: TestClient) -> List<Text> {
  member.send(Server.inbox.list()).map(it => it.text).reversed()
}

pub fn start_topics(author: TestClient, count: Size) -> List<Text> {
  var ids = List<Text>()
  for number in 1..=count { ids.push(start_topic(author, "Topic {number}")) }
  ids
}

// The call that vouches for the newcomer, as the sponsor's page would make it now.
pub fn lending(sponsor: TestClient, newcomer: TestClient) -> ExportCall<()> {
  Server.vouching.lend(Seen.of(sponsor.send(Server.vouching.offer(id_of(newcomer))).stake))
}

pub fn vouch_for(sponsor: TestClient, newcomer: TestClient) {
  sponsor.send(lending(sponsor, newcomer))
}

// How many of a regular's vouches are free, lent and frozen.
pub fn wallet(sponsor: TestClient) -> (Int, Int, Int) {
  :regular(it) = sponsor.send(Server.home.standing()) else panic("only a regular has vouches")
  (it.free, it.lent, it.frozen)
}
