// A moderator's word is enough to publish a waiting post, to make a regular, or to overturn a
// removal. The rules can't see which mutation made a change, so they ask for a Ruling. Only the
// three functions here make one, and main.stet lists who may call them.

type Subject = post(id: Text) | person(id: Text) | removal(post_id: Text, number: Int)

pub type Ruling { subject: Subject }

pub fn approval(post_id: Str) -> Ruling { Ruling { subject: :post(post_id) } }

pub fn naming(person_id: Str) -> Ruling { Ruling { subject: :person(person_id) } }

pub fn overturning(post_id: Str, number: Int) -> Ruling {
  Ruling { subject: :removal(post_id, number) }
}

pub fn Ruling.approves(self, post_id: Str) -> Bool { @subject is :post(id) and id == post_id }

pub fn Ruling.names(self, person_id: Str) -> Bool { @subject is :person(id) and id == person_id }

pub fn Ruling.overturns(self, post_id: Str, number: Int) -> Bool {
  @subject is :removal(id, its_number) and id == post_id and its_number == number
}
