// The people in the scenes, and the things that they often do.
import server/scenarios { TestClient }
import ./account { joined, signed_in }
import ./home
import ./people
import ./posting
import ./reading

pub fn id_of(member: TestClient) -> Text { member.send(Server.home.me()).id }

pub fn is_regular(member: TestClient) -> Bool { member.send(Server.home.me()).is_regular }

// Has someone join, and the admin name them a regular.
pub fn regular(name: Str) -> TestClient {
  member = joined(name)
  signed_in("admin").send(Server.people.name_regular(id_of(member)))
  member
}

pub fn start_topic(author: TestClient, title: Str) -> Text {
  author.send(Server.posting.start_topic(:general, title, "About {title}"))
}

pub fn reply(author: TestClient, topic_id: Str, body: Str) -> Text {
  author.send(Server.posting.reply(topic_id, body))
}

pub fn titles(reader: TestClient, search: Str = "") -> List<Text> {
  reader.send(Server.reading.topics(none, search, "")).topics.map(topic => topic.title)
}

pub fn bodies(reader: TestClient, topic_id: Str) -> List<Text> {
  reader.send(Server.reading.thread(topic_id, "")).posts.map(post => Text(post.words.body))
}
