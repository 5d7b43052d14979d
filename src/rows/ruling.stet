// A moderator's word is enough to publish a waiting post, or to make a regular. The rules can't see
// which mutation made a change, so they ask for a Ruling. Only the two functions here make one, and
// main.stet lists who may call them.

type Subject = post(id: Text) | person(id: Text)

pub type Ruling { subject: Subject }

pub fn approval(post_id: Str) -> Ruling { Ruling { subject: :post(post_id) } }

pub fn naming(person_id: Str) -> Ruling { Ruling { subject: :person(person_id) } }

pub fn Ruling.approves(self, post_id: Str) -> Bool { @subject is :post(id) and id == post_id }

pub fn Ruling.names(self, person_id: Str) -> Bool { @subject is :person(id) and id == person_id }
