// The people in the scenes, and the things that they often do.
import server/scenarios { TestClient }
import ./account { joined, signed_in }
import ./home
import ./people

pub fn id_of(member: TestClient) -> Text { member.send(Server.home.me()).id }

pub fn is_regular(member: TestClient) -> Bool { member.send(Server.home.me()).is_regular }

// Has someone join, and the admin name them a regular.
pub fn regular(name: Str) -> TestClient {
  member = joined(name)
  signed_in("admin").send(Server.people.name_regular(id_of(member)))
  member
}
